// A recorded track drifts while someone stands still. Less than 0.25 m of that is just points.
import random

import directions { Destination, Meters, Options, Phrases, Segment }

import ./support/ground { is_step }
import ./support/helpers { numbered, ride, segment, texts, with_landmarks }
import ./support/random_routes { random_options, random_route, with_rides }

fn room_on(bearing: Int) -> Options {
  Options { destination: Destination { name: "Room 12", bearing } }
}

fn lengths(route: [Segment]) -> List<Meters> {
  directions.describe(route, Phrases.english()).map(instruction => instruction.length)
}

test "drift before a junction doesn't swap left and right" {
  drift: Meters = each(0.001, 0.05, 0.249)
  route = [segment("Ash", 80, 180), segment("Ash", drift, 10), segment("Elm", 50, 90, [270])]
  expect numbered(route) == [
    "0..2 Head south on Ash and go 80 m.",
    "2..3 At the end, turn left onto Elm and go 50 m. That brings you to your destination.",
  ]

  expect lengths(route) == [drift + 80, 50]
}

test "a quarter of a meter is a step, in one piece or several" {
  pieces: List<Meters> = each([0.25], [0.125, 0, 0.125])
  step = pieces.map(length => segment("Ash", length, 10))
  expect texts([segment("Ash", 80, 180)] + step + [segment("Elm", 50, 90, [270])]) == [
    "Head south on Ash and go 80 m. The way bends left.",
    "At the end, turn right onto Elm and go 50 m.",
  ]
}

test "a quarter of a meter is enough to double back" {
  expect texts([segment("", 5, 180), segment("", 0.25, 0)])
    == ["Head south and go 5 m.", "Double back and go less than 1 m."]
}

test "drift at either end of a route adds only to its length" {
  route = [
    segment("Ash", 0.03, 0),
    segment("Ash", 12.4, 180),
    segment("Ash", 0.05, 10),
    segment("", 0, 0),
    segment("Ash", 0.02, 300),
  ]

  expect numbered(route, room_on(90))
    == ["0..5 Head south on Ash and go 13 m. You will then find Room 12 on your left."]
  expect lengths(route) == [12.5]
}

test "a finely sampled way isn't drift, and nor is a whole route" {
  expect numbered([segment("Ash", 10, 0)] + List.filled(30, segment("Ash", 0.1, 90)), room_on(0))
    == [
      "0..31 Head north on Ash and go 13 m. The way bends right. "
        + "You will then find Room 12 on your left.",
    ]

  expect numbered([segment("", 0, 0), segment("Ash", 0.2, 90)])
    == ["0..2 Head east on Ash and go less than 1 m. That brings you to your destination."]
}

test "drift doesn't split a ride, and a short change of floor is never drift" {
  (flight, drift) = (ride(:stairs, :up, "L2", segment("", 0.1, 0)), segment("", 0.2, 180))
  route = [drift, flight, drift, flight, drift, segment("", 5, 90, [270])]
  expect texts(route) == ["Head north. Take the stairs up to L2.", "Turn right and go 5 m."]
  expect lengths(route) == [0.8, 5]
}

test "the landmarks of drift that opens a route come before those of the first step" {
  route = [
    with_landmarks([("A", 0.2, 90)], segment("", 0.2, 0)),
    with_landmarks([("B", 0, 270)], segment("", 9, 180)),
  ]

  expect texts(route)
    == ["Head south and go 9 m. Look for A on your left. Look for B on your right."]
}

test "the exits and landmarks of drift count, but its name and heading don't" {
  route = [
    segment("Ash", 40, 0),
    segment("Fir", 0.1, 200, [270]),
    segment("Ash", 40, 0),
    with_landmarks([("the gate", 0.1, 90)], segment("", 0.2, 100, [0])),
    segment("Elm", 50, 270),
  ]

  expect numbered(route) == [
    "0..4 Head north on Ash and go 80 m. Look for the gate on your right.",
    "4..5 Take the second left onto Elm and go 50 m. That brings you to your destination.",
  ]

  expect lengths(route) == [80.3, 50]
}

test "drift is checked for faults" {
  (ash, drift) = (segment("Ash", 80, 180), segment("", 0.05, 10))
  expect texts([ash, drift, segment("", -0.01, 0), ash]) fails :negative_length(2)
  expect texts([ash, with_landmarks([("A", 0.051, 90)], drift)]) fails :misplaced_landmark(1)

  (longest, lowest) = (Meters.units(Int.max_value()), Meters.units(Int.min_value()))
  expect texts([ash, segment("", lowest, 0), segment("", lowest, 0)]) fails :negative_length(1)
  expect texts([segment("", longest, 180), drift, ash]) fails :too_long(1)
  expect texts([drift, segment("", longest, 180)]) fails :too_long(1)
}

test "drift beside real steps does just what a longer step would" (seed: u64) {
  var rng = random.new(seed)
  level = random_route(edit rng)
  options = random_options(edit rng)
  var still = with_rides(edit rng, level)
  for edit segment in still {
    if segment.length > 0 and not is_step(segment) { segment.length = 0.25 }
  }

  // Each point drifts, and in the other route its length goes to the step that it belongs with.
  var drifting = copy still, step = still.find_where(is_step) else return, room = 249
  for at in 0..still.size {
    if is_step(still[at]) {
      step = at
      room = 249
      continue
    }

    millimeters = if rng.below(3) == 0 { room } else { rng.below(room + 1) }
    room -= millimeters
    still[step].length += Meters.units(millimeters)
    drifting[at].length = Meters.units(millimeters)
    for edit landmark in drifting[at].landmarks {
      landmark.along = Meters.units(rng.below(millimeters + 1))
    }
  }

  expected = directions.describe(still, Phrases.english(), options) catch e {
    expect directions.describe(drifting, Phrases.english(), options) fails e
    return
  }

  expect directions.describe(drifting, Phrases.english(), options) == expected
}
