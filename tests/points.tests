// A segment of no length is just a point.
import random

import directions { Destination, Meters, Options }

import ./support/helpers { numbered, point_by, segment, texts, with_landmarks, wording }
import ./support/random_routes { random_options, random_route, with_rides }

test "a repeated point doesn't turn the traveler around" {
  expect numbered([segment("Ash", 80, 180), segment("Ash", 0, 0), segment("Ash", 50, 180)])
    == ["0..3 Head south on Ash and go 130 m. That brings you to your destination."]
}

test "a last point doesn't put a landmark or the destination on the wrong side" {
  route = [segment("Ash", 80, 180), with_landmarks([("the fountain", 0, 90)], segment("Ash", 0, 0))]
  options = Options { destination: Destination { name: "Room 12", bearing: 90 } }
  expect numbered(route, options) == [
    "0..2 Head south on Ash and go 80 m. Look for the fountain on your left. "
      + "You will then find Room 12 on your left.",
  ]
}

test "a point's exits join those of the next segment that isn't a point" {
  expect numbered([
    segment("Ash", 40, 180),
    segment("", 0, 0, [90]),
    segment("Ash", 40, 180),
    segment("", 0, 0, [180]),
    segment("Elm", 50, 90),
  ])
    == [
      "0..4 Head south on Ash and go 80 m.",
      "4..5 Take the second left onto Elm and go 50 m. That brings you to your destination.",
    ]

  expect texts([segment("", 0, 180, [350]), segment("", 0, 90, [20]), segment("", 5, 10, [340])])
    == ["Of the 4 ways leading north, take the third from the left and go 5 m."]
}

test "a point's exits are ignored if only points follow" {
  expect texts([segment("", 5, 0), segment("", 0, 90, [0, 90])]) == ["Head north and go 5 m."]
}

test "a point that opens the route belongs to the first instruction" {
  expect numbered([segment("Elm", 0, 0), segment("Ash", 80, 180)])
    == ["0..2 Head south on Ash and go 80 m. That brings you to your destination."]
}

test "with nothing but points, the first is treated as though it weren't one" {
  expect numbered([segment("Ash", 0, 90), segment("Elm", 0, 0)])
    == ["0..2 Head east on Ash and go less than 1 m. That brings you to your destination."]
  expect texts([segment("", 0, 90, [100]), with_landmarks([("A", 0, 0)], segment("", 0, 0, [90]))])
    == [
      "Of the 2 ways leading east, take the first from the left and go less than 1 m. "
        + "Look for A on your left.",
    ]
}

test "a point's landmarks come before or after those of the segment that they're seen from" {
  hall = with_landmarks([("D", 9, 90), ("C", 0, 90)], segment("", 9, 180))
  route = [point_by("A", 90), point_by("B", 270), hall, point_by("E", 270), point_by("F", 180)]
  expect texts(route + [segment("", 5, 90, [180])], Options { landmarks_per_instruction: 9 }) == [
    "Head south and go 9 m. Look for A on your left. Look for B on your right. "
      + "Look for C on your left. Look for D on your left. Look for E on your right. "
      + "Look for F ahead of you.",
    "Turn left and go 5 m.",
  ]
}

test "an error has the caller's own segment number" {
  (ash, point) = (segment("Ash", 80, 180), segment("", 0, 0))
  expect texts([ash, segment("", 0, 0, [90]), segment("", 50, 90)]) fails :indistinguishable_exit(2)
  expect texts([segment("", 0, 0, [90]), segment("", 50, 90)]) fails :indistinguishable_exit(1)
  expect texts([point, ash, point, segment("", -1, 0)]) fails :negative_length(3)

  longest = segment("", Meters.units(Int.max_value()), 180)
  expect texts([point, longest, point, longest]) fails :too_long(3)
}

test "a point's landmarks are checked for faults" {
  var route = [segment("Ash", 80, 180), point_by(" ", 90)]
  expect texts(route) fails :unnamed_landmark(1)

  route[1] = with_landmarks([("the mill", 0.001, 90)], segment("", 0, 0))
  expect texts(route) fails :misplaced_landmark(1)
}

test "a repeated point never changes a word, wherever it is" (seed: u64, name: Str, heading: Int) {
  var rng = random.new(seed)
  level = random_route(edit rng)
  options = random_options(edit rng)
  point = segment(name, 0, heading)
  for route in [level, with_rides(edit rng, level)] {
    if route.all(way => way.length == 0 and way.floor_change is none) { continue }
    for at in 0..=route.size {
      expect wording(route[..at] + [point] + route[at..], options) == wording(route, options)
    }
  }
}
