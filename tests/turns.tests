import directions { Heading, Instruction, Options, Phrases, RouteError }

import ./support/helpers { segment, texts, with_exit }

// Returns what's said at a junction that's entered from the south.
fn turn(heading: Heading, exits: [Heading]) -> Text {
  texts([segment("", 5, 0), segment("", 5, heading, exits)])[1].trim_suffix(" and go 5 m.")
}

expect texts([]).is_empty()

test "each instruction is tied to its segments" {
  route = [
    segment("Mill Lane", 60.2, 0),
    segment("Mill Lane", 61, 5, [90]),
    segment("Oak Road", 42, 275, [5]),
  ]

  expect directions.describe(route, Phrases.english()) == [
    Instruction { text: "Head north on Mill Lane and go 120 m.", first: 0, end: 2, length: 121.2 },
    Instruction {
      text: "Turn left onto Oak Road and go 40 m. That brings you to your destination.",
      first: 2,
      end: 3,
      length: 42,
    },
  ]
}

test "a turn says whether the name changes" {
  route = [segment("Oak Road", 5, 0), segment("oak road ", 5, 90, [0]), segment(" ", 5, 270)]
  expect texts(route)[1..]
    == ["Turn right to stay on oak road and go 5 m.", "Double back and go 5 m."]
}

test "a turn and its mirror image differ only in their side" {
  (heading, exits, wording) = each(
    (40, [-90, -150], "Bear right"),
    (90, [0, -90], "Turn right"),
    (150, [0, -90], "Turn sharp right"),
    (90, [-90, -150], "At the end, turn right"),
    (20, [-20, 90], "Keep right at the fork"),
    (60, [120, 0], "Take the gentler of the two rights"),
    (120, [60, 0], "Take the sharper of the two rights"),
  )

  expect turn(heading, exits) == wording
  expect turn(-heading, exits.map(exit => -exit)) == wording.replace("right", "left")
}

test "a crowded junction is counted in words, and then in digits" {
  expect turn(90, [0, 50, 130]) == "Of the 4 ways, take the third from the left"
  expect turn(90, [-90, -50, 0, 50, 130]) == "Of the 6 ways, take the fifth from the left"
  expect turn(130, [-90, -50, 0, 50, 90]) == "Of the 6 ways, take number 6 from the left"
}

expect turn(180, [0]) == "Turn around"

test "a way that shares its heading is named" {
  (heading, action) = each((0, "Continue straight"), (90, "Turn right"), (180, "Turn around"))
  ramp = segment("the ramp", 5, heading, [heading])
  expect texts([segment("", 5, 0), ramp])[1] == "{action} onto the ramp and go 5 m."
}

test "a route sets off toward the nearest compass point" {
  points = ["north", "northeast", "east", "southeast", "south", "southwest", "west", "northwest"]
  for at, point in points {
    for offset in [-22, 0, 22] {
      expect texts([segment("", 5, at * 45 + offset)]) == ["Head {point} and go 5 m."]
    }
  }
}

test "distances are summed before they're rounded" {
  expect texts(List.filled(100, segment("", 0.4, 0))) == ["Head north and go 40 m."]
  expect texts(List.filled(10, segment("", 104.9, 0))) == ["Head north and go 1.0 km."]
  expect texts(List.filled(10, segment("", 126, 0))) == ["Head north and go 1.3 km."]
}

test "distances are given in either kind of units" {
  imperial = Options { units: :imperial }
  expect texts([segment("", 0.2, 0)]) == ["Head north and go less than 1 m."]
  expect texts([segment("", 0.1, 0)], imperial) == ["Head north and go less than 1 ft."]
  expect texts([segment("", 100, 0)], imperial) == ["Head north and go 330 ft."]
  expect texts([segment("", 4_000, 0)], imperial) == ["Head north and go 2.5 mi."]
}

test "a negative length is refused, even if the total isn't negative" {
  expect texts([segment("", 5, 0), segment("", -1, 0)]) fails :negative_length(1)
}

test "a name that turns off is left with a word, even after a bridge that has no name" {
  oak_road = with_exit("Mill Lane", 90, segment("Oak Road", 5, 0))
  var route = [segment("Mill Lane", 5, 0), segment("", 5, 0), oak_road]
  expect texts(route)
    == ["Head north on Mill Lane and go 10 m.", "Continue straight onto Oak Road and go 5 m."]

  route[2].name = "Mill Lane"
  expect texts(route) == ["Head north on Mill Lane and go 15 m."]
}

test "an error says what's wrong, and where" {
  (error, message) = each(
    (RouteError.negative_length(2), "segment 2 has a negative length"),
    (:too_long(2), "the lengths up to segment 2 are too large to add up"),
    (
      :indistinguishable_exit(2),
      "an exit has the same heading as segment 2, and no name tells them apart",
    ),
    (:unnamed_landmark(2), "a landmark of segment 2 has no name"),
    (:misplaced_landmark(2), "a landmark of segment 2 is beyond one of its ends"),
    (:unnamed_destination, "the destination has no name"),
  )

  expect "{error}" == message
}

test "a way that's picked out by its name still says how sharply it turns" {
  // The stairs run beside the ramp, and a corridor leaves at a right angle.
  (heading, action) = each((25, "Bear right"), (170, "Turn sharp right"))
  ramp = segment("the ramp", 5, heading, [heading, 90])
  expect texts([segment("", 5, 0), ramp])[1] == "{action} onto the ramp and go 5 m."
}
