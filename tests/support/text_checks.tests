// Checks what the English texts say against the route itself: distances, landmarks, bends, names,
// rides and the arrival. It uses none of the package's code.
import directions { FloorChange, Instruction, Means, Options, Segment }

import ./ground { Ground, facing_after, relative }

pub fn check_texts(
  instructions: [Instruction],
  given: [Segment],
  ground: Ground,
  options: Options,
) {
  for instruction in instructions {
    covered = given[instruction.first..instruction.end]
    expect instruction.length == covered.sum(segment => segment.length)
    check_text(instruction.text, covered, ground.stretch_of(instruction), options)
  }

  last = ground.route[ground.route.size - 1]
  check_arrival(instructions[instructions.size - 1].text, last, options)
}

// `covered` has the segments as the caller gave them, and `stretch` as they are on the ground.
fn check_text(text: Str, covered: [Segment], stretch: [Segment], options: Options) {
  // What's left of a shortened text's remarks is checked in shortening.tests.
  is_full = options.characters_per_instruction is none
  if is_full { check_landmarks(text, stretch, options) }
  if stretch[0].floor_change is some(change) {
    expect stretch.size == 1
    check_ride(text, stretch[0], change, is_full)
    return
  }

  expect find_ride(text) is none
  check_distance(text, covered, options)
  if is_full {
    check_bends(text, stretch)
    check_names(text, stretch)
  }
}

// Returns where a text's sentence about a ride starts.
pub fn find_ride(text: Str) -> Int? {
  Means.all.filter_map(means => text.find_bytes("Take the {means.name} ")).min()
}

// Words that say how sharp a turn is have to be true of it.
pub fn check_sharpness(text: Str, angle: Int) {
  if text.starts_with("Bear ") { expect angle.abs() < 60 }
  if text.starts_with("Turn sharp ") { expect angle.abs() > 120 }
  if ["Turn left", "Turn right", "At the end"].any(words => text.starts_with(words)) {
    expect 60 <= angle.abs() <= 120
  }
}

fn check_distance(text: Str, covered: [Segment], options: Options) {
  before = if text.starts_with("Follow ") {
    " for "
  } else if text.starts_with("Go ") {
    "Go "
  } else {
    " and go "
  }

  said = (text.cut_text(before).1 else panic("no distance in {text}")).cut_text(". ").0
  (number, unit) = said.trim_suffix(".").replace("less than 1", "0").cut(' ')
  amount = number.to_float() else panic("no number in {text}")
  (meters_each, is_large) = match (unit, options.units) {
    (some("m"), :metric) => (1.0, false)
    (some("km"), :metric) => (1_000.0, true)
    (some("ft"), :imperial) => (0.3048, false)
    (some("mi"), :imperial) => (1_609.344, true)
    else => panic("the wrong unit in {text}")
  }

  exact = F64(covered.sum(segment => segment.length.units)) / 1_000.0 / meters_each
  step = if is_large {
    0.1
  } else if exact < 20.0 {
    1.0
  } else if exact < 100.0 {
    5.0
  } else {
    10.0
  }

  expect (amount - exact).abs() <= step / 2.0 + 1e-9
}

// Works out where something is from a cross product on the map. The sine of 20.5 degrees is 0.35.
fn whereabouts(heading: Int, bearing: Int) -> Str {
  (h, b) = (F64(heading).to_radians(), F64(bearing).to_radians())
  leftward = h.sin() * b.cos() - h.cos() * b.sin()
  forward = h.sin() * b.sin() + h.cos() * b.cos()
  if leftward.abs() > 0.35 {
    return if leftward > 0.0 { "on your left" } else { "on your right" }
  }

  if forward > 0.0 { "ahead of you" } else { "behind you" }
}

fn check_landmarks(text: Str, stretch: [Segment], options: Options) {
  var seen = List<Text>()
  for segment in stretch {
    for landmark in segment.landmarks.sorted_by(landmark => landmark.along.units) {
      seen.push("{landmark.name} {whereabouts(facing_after(segment), landmark.bearing)}")
    }
  }

  seen.dedup()
  told = text.split_text("Look for ").list()[1..].map(rest => Text(rest.cut('.').0))
  expect told == seen.last_items(options.landmarks_per_instruction)
}

// A corner of 45 degrees is mentioned, and no bend is mentioned unless the way swings that far.
// Nobody wants to hear of more than two.
fn check_bends(text: Str, walked: [Segment]) {
  expect text.count("The way bends") <= if text.contains("The way winds.") { 0 } else { 2 }
  for (side, sign) in [("left", -1), ("right", 1)] {
    swings = List.filled_by(
      walked.size - 1,
      at => sign * relative(walked[at].heading, walked[at + 1].heading),
    )
    is_mentioned = text.contains("The way bends {side}.") or text.contains("The way winds.")
    if swings.any(swing => swing >= 45) { expect is_mentioned }
    if is_mentioned { expect swings.sum(swing => max(swing, 0)) >= 45 }
  }
}

fn check_names(text: Str, walked: [Segment]) {
  var names = walked.map(segment => segment.name).filter(name => name != "")
  names.dedup()
  told = text.split_text("it becomes ").list()[1..].map(rest => Text(rest.cut('.').0))
  expect told == names[Int(walked[0].name != "")..]
}

// After the ride itself there are only landmarks and the arrival.
fn check_ride(text: Str, ride: Segment, change: FloorChange, is_full: Bool) {
  name = if ride.name == "" { "" } else { " ({ride.name})" }
  steps_out = change.means == :elevator and (is_full or text.contains("Step out."))
  step_out = if steps_out { " Step out." } else { "" }
  told = text[(find_ride(text) else panic("no ride in {text}"))..]
  expected = "Take the {change.means.name}{name} {change.going.name} to {change.floor}.{step_out}"
  expect told.starts_with(expected)
  for sentence in told[expected.size..].split('.') {
    expect sentence == ""
      or [" Look for ", " You will then", " That brings"].any(words => sentence.starts_with(words))
  }
}

fn check_arrival(text: Str, last: Segment, options: Options) {
  expect text.ends_with(match options.destination {
    some(place) =>
      "You will then find {place.name} {whereabouts(facing_after(last), place.bearing)}."
    none => "That brings you to your destination."
  })
}
