// Elevators, stairs and other changes of floor.
import directions { Destination, FloorChange, Heading, Meters, Options, Phrases, Segment }

import ./support/helpers { numbered, point_by, ride, segment, texts, with_exit, with_landmarks }

fn leaving(heading_off: Heading, flight: Segment) -> Segment {
  change = flight.floor_change else panic("it's a change of floor")
  Segment { ..flight, floor_change: FloorChange { ..change, heading_off } }
}

const point = segment("", 0, 0)

test "a floor needs a name" {
  route = [segment("", 10, 0), point, ride(:stairs, :up, " ", segment("", 5, 0))]
  expect texts(route) fails :unnamed_floor(2)
}

test "a change of floor is never a point" {
  lines = numbered([segment("", 10, 0), ride(:elevator, :up, "floor 2", segment("", 0, 90, [0]))])
  expect lines.map(line => Text(line.cut(' ').0)) == ["0..1", "1..2"]
}

test "an elevator is counted to like any turn, and is left by the door that it was entered at" {
  route = [
    segment("the lobby", 14, 0),
    segment("the lobby", 8, 0, [270]),
    ride(:elevator, :up, "floor 3", segment("", 0, 270, [0])),
    segment("the east wing", 30, 180, [0]),
  ]

  options = Options { facing: 0, destination: Destination { name: "Room 312", bearing: 90 } }
  expect numbered(route, options) == [
    "0..2 Head straight ahead on the lobby and go 20 m.",
    "2..3 Take the second left. Take the elevator up to floor 3. Step out.",
    "3..4 Turn right onto the east wing and go 30 m. You will then find Room 312 on your left.",
  ]
}

test "going straight on or off a ride is told if there's another way" {
  expect numbered([
    segment("", 10, 90),
    segment("", 10, 90, [180]),
    ride(:escalator, :up, "the mezzanine", segment("", 15, 90, [0])),
    segment("", 8, 90, [180]),
  ])
    == [
      "0..2 Head east and go 20 m. Go past the first opening on your right.",
      "2..3 Continue straight. Take the escalator up to the mezzanine.",
      "3..4 Continue straight and go 8 m. That brings you to your destination.",
    ]
}

test "one ride may follow another, and a corner at either end of one isn't mentioned" {
  expect numbered([
    segment("", 10, 0),
    ride(:stairs, :up, "the bridge", segment("", 6, 90)),
    ride(:stairs, :down, "the platform", segment("", 6, 180, [0])),
    ride(:ramp, :down, "the street", segment("", 20, 180)),
    segment("", 7, 270),
  ])
    == [
      "0..1 Head north and go 10 m.",
      "1..2 Take the stairs up to the bridge.",
      "2..3 Turn right. Take the stairs down to the platform.",
      "3..4 Take the ramp down to the street.",
      "4..5 Go 7 m. That brings you to your destination.",
    ]
}

test "two elevators side by side are told apart by name, or not at all" {
  car = ride(:elevator, :up, "floor 9", with_exit("Car A", 90, segment("Car B", 2, 90, [0])))
  var route = [segment("", 10, 0), car, segment("the foyer", 5, 270)]
  expect numbered(route) == [
    "0..1 Head north and go 10 m.",
    "1..2 Turn right. Take the elevator (Car B) up to floor 9. Step out.",
    "2..3 Follow the foyer for 5 m. That brings you to your destination.",
  ]

  route[1].name = ""
  expect texts(route) fails :indistinguishable_exit(1)
}

test "a ride that opens the route has the usual departure" {
  expect numbered([point, ride(:elevator, :up, " Mezz. ", segment(" ", 0, 270))]) == [
    "0..2 Head west. Take the elevator up to Mezz. Step out. That brings you to your destination.",
  ]

  stairs = ride(:stairs, :down, "B1", segment(" Stair C ", 4, 10, [350]))
  expect texts([stairs], Options { facing: 90 }) == [
    "Of the 2 ways leading to your left, take the second from the left. "
      + "Take the stairs (Stair C) down to B1.",
  ]
}

test "the way onto a ride may reverse, be at the end, or come after a corner" {
  (hall, ramp) = (segment("", 5, 0), ride(:ramp, :up, "L2", segment("", 5, 180)))
  expect texts([hall, ramp])[1] == "Double back. Take the ramp up to L2."
  expect texts([hall, ride(:ramp, :up, "L2", segment("", 5, 90, [270]))])[1]
    == "At the end, turn right. Take the ramp up to L2."
  expect texts([hall, segment("", 5, 90), ride(:ramp, :up, "L2", segment("", 5, 180, [90]))]) == [
    "Head north and go 10 m. The way bends right. The next turn is at a junction, not a corner.",
    "Turn right. Take the ramp up to L2.",
  ]
}

test "the junction after a ride is judged from the heading off" {
  car = ride(:elevator, :up, "L2", segment("", 0, 0))
  expect texts([car, segment("", 5, 90, [270])])[1] == "Turn left and go 5 m."
  expect texts([leaving(0, car), segment("", 5, 90, [270])])[1] == "Turn right and go 5 m."
  expect texts([car, segment("", 5, 0)])[1] == "Double back and go 5 m."
  expect texts([leaving(0, car), segment("", 5, 0)])[1] == "Go 5 m."

  // An exit that's listed is a choice, even if it's in line with the elevator's own door.
  expect texts([car, segment("", 5, 90, [0])])[1] == "Turn left and go 5 m."
}

const stairs_north = ride(:stairs, :up, "floor 2", segment("", 4, 0))

test "a way that leads straight back is a choice on getting off a ride, and only there" {
  onward = with_exit("the gallery", 180, segment("", 20, 90))
  expect numbered([stairs_north, onward]) == [
    "0..1 Head north. Take the stairs up to floor 2.",
    "1..2 Turn right and go 20 m. That brings you to your destination.",
  ]

  expect texts([stairs_north, segment("", 20, 0, [180])])[1] == "Continue straight and go 20 m."
  expect numbered([segment("Ash", 30, 0), onward]) == [
    "0..2 Head north on Ash and go 50 m. The way bends right. That brings you to your destination.",
  ]
}

test "a way straight back is a choice between two rides, but not on the way to one or within one" {
  ramp = ride(:ramp, :up, "floor 3", segment("", 9, 270, [180]))
  expect texts([stairs_north, ramp])[1] == "Turn left. Take the ramp up to floor 3."
  expect texts([segment("", 5, 0), ramp])[1] == "Take the ramp up to floor 3."
  expect texts([stairs_north, ride(:stairs, :up, "floor 3", ramp)])
    == ["Head north. Take the stairs up to floor 3."]
}

test "a way straight back from a ride is on neither side, unless it's a degree off" {
  (heading, exits, action): (Heading, List<Heading>, Str) = each(
    (30, [180], "Bear right"),
    (179, [180], "Turn sharp right"),
    (90, [180, 0], "Turn right"),
    (0, [30, 180, -30], "Of the 3 ways, take the second from the left"),
    (90, [179], "Take the gentler of the two rights"),
    (90, [181], "Turn right"),
    (180, [0], "Turn around"),
  )

  expect texts([stairs_north, segment("", 20, heading, exits)])[1] == "{action} and go 20 m."
}

test "a ride's name isn't followed after it, though a turn may stay on it" {
  stairs = ride(:stairs, :up, "floor 2", segment("Stair B", 4, 0))
  landing = segment("", 10, 0)
  expect numbered([stairs, landing, with_exit("Stair B", 90, landing)]) == [
    "0..1 Head north. Take the stairs (Stair B) up to floor 2.",
    "1..3 Go 20 m. That brings you to your destination.",
  ]

  expect numbered([stairs, segment("Stair B", 3, 90, [270])])[1]
    == "1..2 Turn right to stay on Stair B and go 3 m. That brings you to your destination."
}

test "an elevator may have any number as its heading" (heading: Int) {
  room = Destination { name: "Room 1", bearing: heading }
  [text] = texts([ride(:elevator, :up, "L2", segment("", 0, heading))], Options {
    destination: room,
  }) else panic("it's one ride")

  expect text.ends_with("You will then find Room 1 behind you.")
}

test "a stairwell's flights are one ride, to the floor of the last" {
  flight = segment("Stair B", 9, 90, [0])
  route = [
    segment("the hall", 20, 0),
    leaving(270, ride(:stairs, :up, "floor 2", flight)),
    with_landmarks([("the mural", 0, 0)], segment("", 0, 0, [180])),
    leaving(270, ride(:stairs, :up, "floor 3", flight)),
    segment("the gallery", 12, 0, [270]),
  ]

  expect numbered(route) == [
    "0..1 Head north on the hall and go 20 m.",
    "1..4 Turn right. Take the stairs (Stair B) up to floor 3.",
    "4..5 Turn right onto the gallery and go 12 m. That brings you to your destination.",
  ]

  expect directions.describe(route, Phrases.english())[1].length == 18
}

test "flights are one ride only with the same means, direction and name" {
  (first, way) = (ride(:stairs, :up, "L1", segment("B", 3, 0)), segment(" b ", 3, 90))
  expect texts([first, ride(:stairs, :up, "L2", way)])
    == ["Head north. Take the stairs (B) up to L2."]

  (second, told) = each(
    (ride(:ramp, :up, "L2", way), "Take the ramp (b) up to L2."),
    (ride(:stairs, :down, "L2", way), "Take the stairs (b) down to L2."),
    (ride(:stairs, :up, "L2", segment("C", 3, 90)), "Take the stairs (C) up to L2."),
    (ride(:stairs, :up, "L2", segment("", 3, 90)), "Take the stairs up to L2."),
  )

  expect texts([first, second]) == ["Head north. Take the stairs (B) up to L1.", told]
  expect texts([second, first])[1] == "Take the stairs (B) up to L1."
}

test "a landing that's given as a walk splits a staircase" {
  flight = ride(:stairs, :up, "L2", segment("", 3, 0))
  expect texts([flight, segment("", 2, 90, [270]), flight]) == [
    "Head north. Take the stairs up to L2.",
    "Turn right and go 2 m.",
    "Take the stairs up to L2.",
  ]
}

test "nothing within a ride is counted, warned of or refused as an exit" {
  expect texts([
    ride(:stairs, :up, "L1", segment("", 3, 0)),
    ride(:stairs, :up, "L2", segment(" ", 3, 0, [0, 90])),
    ride(:stairs, :up, "L3", segment("", 3, 90)),
    segment("", 5, 180, [90]),
  ]) == ["Head north. Take the stairs up to L3.", "Turn right and go 5 m."]
}

test "each flight of a ride is checked for faults" {
  flight = ride(:stairs, :up, "L2", segment("", 3, 0))
  expect texts([flight, ride(:stairs, :up, "", flight), flight]) fails :unnamed_floor(1)
  expect texts([flight, Segment { ..flight, length: -1 }]) fails :negative_length(1)

  longest = Segment { ..flight, length: Meters.units(Int.max_value()) }
  expect texts([flight, point, longest]) fails :too_long(2)
}

test "landmarks after a ride, and the destination, are placed from the heading off" {
  inside = with_landmarks([("the mirror", 0, 90)], segment("", 0, 0))
  (car, desk) = (ride(:elevator, :down, "the basement", inside), point_by("the desk", 90))
  options = Options { destination: Destination { name: "Lab 2", bearing: 270 } }
  expect numbered([car, desk], options) == [
    "0..2 Head north. Take the elevator down to the basement. Step out. "
      + "Look for the desk on your left. You will then find Lab 2 on your right.",
  ]

  expect numbered([leaving(0, car), desk], options) == [
    "0..2 Head north. Take the elevator down to the basement. Step out. "
      + "Look for the desk on your right. You will then find Lab 2 on your left.",
  ]
}

test "a ride mentions only the last landmarks of the points just after it" {
  flight = ride(:stairs, :up, "L2", with_landmarks([("X", 3, 90)], segment("", 3, 0)))
  expect texts([flight]) == ["Head north. Take the stairs up to L2."]

  hidden = point_by("Y", 90)
  route = [hidden, flight, hidden, flight, point_by("A", 0), point_by("B", 90), point_by("C", 270)]
  told = "Head north. Take the stairs up to L2."
  expect texts(route) == ["{told} Look for B on your right. Look for C on your left."]
  expect texts(route, Options { landmarks_per_instruction: 0 }) == [told]
  expect texts(route, Options { landmarks_per_instruction: 9 })[0].count("Look for") == 3
}

test "a point just before a ride is seen from the walk that leads to it" {
  expect texts([segment("", 5, 0), point_by("A", 90), ride(:elevator, :up, "L2", point)])
    == ["Head north and go 5 m. Look for A on your right.", "Take the elevator up to L2. Step out."]
}

test "the landmarks that a ride doesn't mention are checked for faults" {
  flight = ride(:stairs, :up, "L2", segment("", 3, 0))
  expect texts([flight, point_by(" ", 0), flight]) fails :unnamed_landmark(1)
  expect texts([with_landmarks([("X", 4, 0)], flight)]) fails :misplaced_landmark(0)
}
