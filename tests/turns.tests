// The words that pick out one way at a junction.
import directions { Heading }

import ./support/helpers { segment, texts }

// Returns what's said at a junction that's entered from the south.
fn turn(heading: Heading, exits: [Heading]) -> Text {
  texts([segment("", 5, 0), segment("", 5, heading, exits)])[1].trim_suffix(" and go 5 m.")
}

test "a turn and its mirror image differ only in their side" {
  (heading, exits, wording) = each(
    (40, [-90, -150], "Bear right"),
    (90, [0, -90], "Turn right"),
    (150, [0, -90], "Turn sharp right"),
    (90, [-90, -150], "At the end, turn right"),
    (20, [-20, 90], "Keep right at the fork"),
    (60, [120, 0], "Take the gentler of the two rights"),
    (120, [60, 0], "Take the sharper of the two rights"),
  )

  expect turn(heading, exits) == wording
  expect turn(-heading, exits.map(exit => -exit)) == wording.replace("right", "left")
}

test "a crowded junction is counted in words, and then in digits" {
  expect turn(90, [0, 50, 130]) == "Of the 4 ways, take the third from the left"
  expect turn(90, [-90, -50, 0, 50, 130]) == "Of the 6 ways, take the fifth from the left"
  expect turn(130, [-90, -50, 0, 50, 90]) == "Of the 6 ways, take number 6 from the left"
}

expect turn(180, [0]) == "Turn around"

test "a way that shares its heading is named" {
  (heading, action) = each((0, "Continue straight"), (90, "Turn right"), (180, "Turn around"))
  ramp = segment("the ramp", 5, heading, [heading])
  expect texts([segment("", 5, 0), ramp])[1] == "{action} onto the ramp and go 5 m."
}

test "a way that's picked out by its name still says how sharply it turns" {
  // The stairs run beside the ramp, and a corridor leaves at a right angle.
  (heading, action) = each((25, "Bear right"), (170, "Turn sharp right"))
  ramp = segment("the ramp", 5, heading, [heading, 90])
  expect texts([segment("", 5, 0), ramp])[1] == "{action} onto the ramp and go 5 m."
}
