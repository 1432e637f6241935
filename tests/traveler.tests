// A simulated traveler follows the directions for random routes. The words alone have to keep them
// on the route, and all else that the words say has to be true of it.
import random

import directions { Options, Phrases, RouteError, Segment }

import ./support/ground { Ground, relative }
import ./support/helpers { segment }
import ./support/random_routes {
  pick, random_options, random_route, round_off, with_rides, with_signs,
}
import ./support/text_checks { check_texts }
import ./support/wayfinding { travel }

// Follows and checks a route's directions, and returns all of their text. It's empty if the route
// is refused.
fn follow(given: [Segment], options: Options) -> Text {
  ground = Ground(given)
  instructions = directions.describe(given, Phrases.english(), options) catch e {
    check_refusal(e, ground)
    return ""
  }

  travel(instructions, ground, options.facing)
  check_texts(instructions, given, ground, options)
  instructions.map(instruction => instruction.text).join(" ")
}

// The only fault that these routes can have is an exit with the route's own heading.
fn check_refusal(error: RouteError, ground: Ground) {
  :indistinguishable_exit(number) = error else panic("{error}")
  refused = ground.route[ground.numbers.find(number) else panic("a point is refused: {error}")]
  expect refused.exits.any(exit => relative(exit.heading, refused.heading) == 0)
}

fn random_walk(seed: u64) -> Text {
  var rng = random.new(seed)
  route = random_route(edit rng)
  follow(route, random_options(edit rng))
}

test "a traveler stays on any route" (seed: u64) { _ = random_walk(seed) }

fn random_trip(seed: u64) -> Text {
  var rng = random.new(seed)
  route = random_route(edit rng)
  trip = with_rides(edit rng, route)
  follow(trip, random_options(edit rng))
}

test "a traveler stays on any route between floors" (seed: u64) { _ = random_trip(seed) }

test "a traveler stays on a route whose corners are rounded off" {
  for seed in 0..500 {
    var rng = random.new(u64(seed))
    route = random_route(edit rng)
    _ = follow(round_off(route, pick(edit rng, [5, 15, 20, 30])), Options {})
  }
}

test "a traveler sets off the right way, however close the other ways are" {
  for heading in [-22, -10, 0, 10, 22] {
    for left in -55..=0 by 5 {
      for right in 1..=55 by 5 {
        expect follow([segment("Ash", 3, heading, [left - 1, right])], Options {}) != ""
      }
    }
  }
}

test "a traveler meets every kind of wording, and stays on the route" {
  var heard = ""
  for seed in 0..1_500 { heard.add(random_walk(u64(seed))) }

  for words in [
    "Continue straight",
    "Bear left",
    "Turn right",
    "Turn sharp left",
    "At the end",
    "at the fork",
    "gentler",
    "sharper",
    "ways, take the",
    "ways, take number",
    "Take the fifth",
    "Turn around",
    "Double back",
    "Go past the",
    "openings on your",
    "not a corner",
    "ways leading north",
    "Head back and to your left",
    "less than 1 m",
    "less than 1 ft",
    " km.",
    " mi.",
    "behind you",
    "Room 12 on your left",
  ] {
    expect heard.contains(words)
  }
}

test "a traveler meets every kind of ride, and gets off at the right floor" {
  var heard = ""
  for seed in 0..1_500 { heard.add(random_trip(u64(seed))) }

  for words in [
    "Head west. Take the elevator",
    "Continue straight. Take the escalator down",
    "Double back. Take the",
    "Turn around. Take the",
    "At the end, turn left. Take the",
    "Take the second right. Take the",
    "Take the ramp (Ash) up",
    "at the fork. Take the",
    "from the left. Take the",
    "not a corner. Turn left. Take the",
    "Step out. Look for",
    "Step out. You will then find",
    "Step out. Take the stairs",
    "Step out. Double back",
    "Step out. Follow Elm for",
    "Step out. Go ",
  ] {
    expect heard.contains(words)
  }
}

test "a traveler stays on the route, however small their screen" {
  for seed in 0..1_500 {
    var rng = random.new(u64(seed))
    level = random_route(edit rng)
    route = if seed % 2 == 0 { level } else { with_rides(edit rng, level) }
    limit = pick(edit rng, [0, 60, 80, 120])
    options = Options { ..random_options(edit rng), characters_per_instruction: limit }
    _ = follow(route, options)
    _ = follow(with_signs(edit rng, route), options)
  }
}
