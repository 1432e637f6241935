// Makes random routes and options.
import random

import directions { Destination, Exit, FloorChange, Landmark, Means, Meters, Options, Segment }

import ./ground { facing_after, relative }

pub fn pick(edit rng: random.Rng, numbers: [Int]) -> Int { numbers[rng.below(numbers.size)] }

// Favors right angles, and the angles at which the wording changes.
fn random_angle(edit rng: random.Rng) -> Int {
  size = pick(edit rng, [0, 20, 21, 44, 45, 60, 90, 90, 90, 120, 179, 180])
  if rng.below(3) == 0 { rng.below(360) } else { size * pick(edit rng, [-1, 1]) }
}

fn random_name(edit rng: random.Rng) -> Str { ["", "", "Ash", "Elm", "Oak"][rng.below(5)] }

// One in five is a point. The lake is seen again and again, and each statue only once.
fn random_segment(edit rng: random.Rng, at: Int, heading: Int, take exits: List<Exit>) -> Segment {
  millimeters = rng.below(pick(edit rng, [1, 900, 9_000, 90_000, 900_000]))
  var landmarks = List<Landmark>()
  for number in 0..pick(edit rng, [0, 0, 0, 1, 3]) {
    landmarks.push(Landmark {
      name: if rng.below(3) == 0 { "the lake" } else { "statue {at}-{number}" },
      along: Meters.units(rng.below(millimeters + 1)),
      bearing: heading + random_angle(edit rng),
    })
  }

  Segment {
    name: random_name(edit rng),
    length: Meters.units(millimeters),
    heading,
    exits,
    landmarks,
  }
}

pub fn random_route(edit rng: random.Rng) -> List<Segment> {
  var heading = rng.below(360), route = List<Segment>()
  calm = pick(edit rng, [1, 3, 12])  // A calm route has long corridors.
  for at in 0..1 + rng.below(30) {
    is_corridor = rng.below(calm) > 0
    var exits = List<Exit>()
    for _ in 0..pick(edit rng, [0, 1, 1, 1, 2, 2, 3, if is_corridor { 1 } else { 7 }]) {
      angle = if is_corridor { pick(edit rng, [-90, 90, -45, 130]) } else { random_angle(edit rng) }
      exits.push(Exit {
        name: if is_corridor { "" } else { random_name(edit rng) },
        heading: heading + angle,
      })
    }

    heading += if is_corridor { rng.below(41) - 20 } else { random_angle(edit rng) }
    route.push(random_segment(edit rng, at, heading, exits))
  }

  route
}

// Makes some segments changes of floor, often as further flights of the last one. What follows is
// turned with the traveler, so that each junction keeps its angles.
pub fn with_rides(edit rng: random.Rng, take route: List<Segment>) -> List<Segment> {
  var turned = 0, last: Segment? = none
  one_in = pick(edit rng, [2, 4, 10])  // With few rides, there's more to count on the way to one.
  for at in 0..route.size {
    edit segment = route[at]
    segment.heading += turned
    for edit exit in segment.exits { exit.heading += turned }
    for edit landmark in segment.landmarks { landmark.bearing += turned }
    if rng.below(one_in) > 0 { continue }

    var change = FloorChange {
      means: Means.all[rng.below(4)],
      going: if rng.below(2) == 0 { :up } else { :down },
      floor: "floor {at}",
      heading_off: if rng.below(2) == 0 { segment.heading + random_angle(edit rng) } else { none },
    }

    if last is some(flight) and flight.floor_change is some(before) {
      if rng.below(5) > 0 { change.means = before.means }
      if rng.below(5) > 0 { change.going = before.going }
      if rng.below(5) > 0 { segment.name = flight.name }
    }

    segment.floor_change = change
    turned += facing_after(segment) - segment.heading
    last = segment
  }

  route
}

// Names some of the exits that have no name, as the side passages of a corridor don't.
pub fn with_signs(edit rng: random.Rng, take route: List<Segment>) -> List<Segment> {
  for edit segment in route {
    for edit exit in segment.exits {
      if exit.name == "" { exit.name = random_name(edit rng) }
    }
  }

  route
}

// Draws each corner as a curve, in steps of a given number of degrees.
pub fn round_off(route: [Segment], step: Int) -> List<Segment> {
  var rounded = List<Segment>()
  for at, segment in route {
    if at > 0 and segment.exits.is_empty() {
      swing = relative(route[at - 1].heading, segment.heading)
      for done in 1..swing.abs().ceil_div(step) {
        heading = route[at - 1].heading + swing.sign() * step * done
        rounded.push(Segment { name: segment.name, length: 0.2, heading })
      }
    }

    rounded.push(segment)
  }

  rounded
}

pub fn random_options(edit rng: random.Rng) -> Options {
  room = Destination { name: "Room 12", bearing: rng.below(360) }
  Options {
    units: if rng.below(2) == 0 { :metric } else { :imperial },
    landmarks_per_instruction: pick(edit rng, [0, 1, 2, 99]),
    destination: if rng.below(2) == 0 { room } else { none },
    facing: if rng.below(2) == 0 { rng.below(720) - 360 } else { none },
  }
}
