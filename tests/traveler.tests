// A traveler who has only the English text follows it through random junctions. The words alone
// have to keep them on the route, and they then check the distances and landmarks against what
// they've walked. They use nothing of the package's.
import random

import directions { Exit, FloorChange, Means, Options, Phrases, Segment }

import ./support/ground {
  Way, facing_after, join_flights, last_name, numbers_walked, on_the_ground, relative, ways_out,
}
import ./support/random_routes {
  pick, random_options, random_route, round_off, with_rides, with_signs,
}

// The side passages that have gone by since the last instruction.
data Passed { left: Int = 0, right: Int = 0 }

const ordinals: List<Text> = ["first", "second", "third", "fourth", "fifth"]

// The words for each eighth of a circle, clockwise from north and from straight ahead.
const compass = "north,northeast,east,southeast,south,southwest,west,northwest"

const around_you = "straight ahead,ahead and to your right,to your right,back and to your right,"
  + "straight back,back and to your left,to your left,ahead and to your left"

// Returns where a text's sentence about a ride starts.
fn find_ride(text: Str) -> Int? {
  Means.all.filter_map(means => text.find_bytes("Take the {means.name} ")).min()
}

// Returns an instruction's first words as a walk would have them, since a ride has its name in a
// later sentence. They're empty if it says nothing of which way to take.
fn way_told(text: Str) -> Text {
  at = find_ride(text) else {
    return if text.starts_with("Follow ") or text.starts_with("Go ") { "" } else { text }
  }

  action = text[..at].trim_suffix(". ")
  expect not action.contains(".") and not action.contains(" and go ")
  name = text.cut('(').1 else return action
  if action == "" { return "" }
  "{action} {if action.starts_with("Head ") { "on" } else { "onto" }} {name.cut(')').0}"
}

// Reads the number or the ordinal that comes after some words.
fn number_after(text: Str, words: Str) -> Int? {
  (_, rest) = text.cut_text(words)
  word = try (try rest).words().first()
  word.to_int() else try ordinals.find(word).map(at => at + 1)
}

// Says whether the traveler has gone past all that an instruction tells them to.
fn has_gone_past(text: Str, passed: Passed) -> Bool {
  wanted = number_after(text, "Go past the ") else number_after(text, "Go past ") else return true
  wanted <= if text.ends_with("left.") { passed.left } else { passed.right }
}

// Returns each way that an instruction could mean here. There are none if this isn't the place.
fn candidates(text: Str, ways: [Way], passed: Passed, arriving_on: Str) -> List<Way> {
  (action, _) = text.cut_text(" and go ")
  is_left = action.contains("left")
  side = ways.filter(way => if is_left { way.angle < -20 } else { 20 < way.angle < 180 })
  ahead = ways.filter(way => way.angle.abs() < 45)

  if number_after(action, "Of the ") is some(count) {
    nth = number_after(action, "take the ") else number_after(action, "take number ") else 0
    return if ways.size == count { [ways[nth - 1]] } else { [] }
  }

  if action.contains("of the two") {
    if side.size != 2 { return [] }
    return [side[Int(action.contains("gentler") == is_left)]]
  }

  if action.contains("fork") {
    // Any two ways that lead roughly onward look like a fork.
    prongs = ways.filter(way => way.angle.abs() < 75)
    return if prongs.size == 2 { [prongs[Int(not is_left)]] } else { [] }
  }

  if action.starts_with("At the end") {
    return if ahead.is_empty() { side } else { [] }
  }

  if action.starts_with("Double back") { return [] }
  if number_after(action, "Take the ") is some(nth) {
    // They count the openings that turn off. The way ahead isn't one, whichever way it leans.
    openings = side.filter(way => way.angle.abs() >= 45)
    before = if is_left { passed.left } else { passed.right }
    return if before + openings.size >= nth { openings } else { [] }
  }

  fitting = if action.starts_with("Continue straight") {
    ahead
  } else if action.starts_with("Turn around") {
    ways.filter(way => way.angle == 180)
  } else {
    side
  }

  name = action.cut_text(" onto ").1 else action.cut_text(" to stay on ").1 else return fitting

  // Any lone opening might carry on the name that leads up to the turn.
  if name == arriving_on and fitting.size == 1 { return fitting }
  fitting.filter(way => way.name == name)
}

// Returns each way that the first instruction could mean.
fn first_steps(text: Str, first: Segment, facing: Int?) -> List<Way> {
  (action, _) = text.cut_text(" and go ")
  (heading_off, name) = action.trim_prefix("Head ").cut_text(" on ")
  direction = (action.cut_text(" leading ").1 else heading_off).cut(',').0
  points = (if facing is none { compass[..] } else { around_you[..] }).split(',').list()
  toward = (facing else 0) + 45 * (points.find(direction) else panic("no direction in {text}"))
  ways = ways_out(toward, first)
  ahead = ways.filter(way => way.angle.abs() < 45)
  count = number_after(action, "Of the ") else {
    return if ahead.size == 1 { ahead } else { ahead.filter(way => way.name == name) }
  }

  // The ways that lead in a direction are those that are nearest to it.
  reach = max(ways.map(way => way.angle.abs()).sorted()[count - 1], 44)
  leading = ways.filter(way => way.angle.abs() <= reach)
  nth = number_after(action, "take the ") else number_after(action, "take number ") else 0
  if leading.size == count { [leading[nth - 1]] } else { leading }
}

// The traveler tries a turn at a corner with no other way out, unless they've been told not to.
// They don't rely on the bends that are mentioned, since one of those may stand for several
// corners.
fn tries_corner(current: Str, next: Str) -> Bool {
  not current.contains("not a corner") and not next.starts_with("Continue straight")
}

// Returns how the corner at the start of the last segment looks. A curve that has swung 45 degrees
// is a corner too, however many segments it's drawn with.
fn corner_seen(walked: [Segment]) -> Way {
  last = walked.size - 1
  swing = relative(walked[last - 1].heading, walked[last].heading)
  var curve = 0
  for at in reverse 1..=last {
    step = relative(walked[at - 1].heading, walked[at].heading)
    if step.sign() != swing.sign() or not walked[at].exits.is_empty() { break }
    curve += step
  }

  angle = if curve.abs() >= 45 { curve.clamp(-179, 179) } else { swing }
  Way { angle, name: walked[last].name, is_route: true }
}

// The same, for someone who notices only the names that their instruction tells them of.
fn last_name_told(text: Str, walked: [Segment]) -> Text {
  last_name(walked.filter(segment => {
    segment.name == walked[0].name or text.contains("it becomes {segment.name}.")
  }))
}

// Returns where a traveler goes with no instruction to follow. They keep to the name that they're
// following, or else take the only way, or the only one ahead.
fn by_default(ways: [Way], followed: Str) -> List<Way> {
  if ways.size == 1 { return ways }

  ahead = ways.filter(way => way.angle.abs() < 45)
  namesakes = ways.filter(way => followed != "" and way.name == followed)
  if namesakes.is_empty() or ahead.any(way => way.name == followed) { ahead } else { namesakes }
}

// Words that say how sharp a turn is have to be true of it.
fn check_sharpness(text: Str, angle: Int) {
  if text.starts_with("Bear ") { expect angle.abs() < 60 }
  if text.starts_with("Turn sharp ") { expect angle.abs() > 120 }
  if ["Turn left", "Turn right", "At the end"].any(words => text.starts_with(words)) {
    expect 60 <= angle.abs() <= 120
  }
}

fn check_distance(text: Str, covered: [Segment], options: Options) {
  before = if text.starts_with("Follow ") {
    " for "
  } else if text.starts_with("Go ") {
    "Go "
  } else {
    " and go "
  }

  said = (text.cut_text(before).1 else panic("no distance in {text}")).cut_text(". ").0
  (number, unit) = said.trim_suffix(".").replace("less than 1", "0").cut(' ')
  amount = number.to_float() else panic("no number in {text}")
  (meters_each, is_large) = match (unit, options.units) {
    (some("m"), :metric) => (1.0, false)
    (some("km"), :metric) => (1_000.0, true)
    (some("ft"), :imperial) => (0.3048, false)
    (some("mi"), :imperial) => (1_609.344, true)
    else => panic("the wrong unit in {text}")
  }

  exact = F64(covered.sum(segment => segment.length.units)) / 1_000.0 / meters_each
  step = if is_large {
    0.1
  } else if exact < 20.0 {
    1.0
  } else if exact < 100.0 {
    5.0
  } else {
    10.0
  }

  expect (amount - exact).abs() <= step / 2.0 + 1e-9
}

// Works out where something is from a cross product on the map. The sine of 20.5 degrees is 0.35.
fn whereabouts(heading: Int, bearing: Int) -> Str {
  (h, b) = (F64(heading).to_radians(), F64(bearing).to_radians())
  leftward = h.sin() * b.cos() - h.cos() * b.sin()
  forward = h.sin() * b.sin() + h.cos() * b.cos()
  if leftward.abs() > 0.35 {
    return if leftward > 0.0 { "on your left" } else { "on your right" }
  }

  if forward > 0.0 { "ahead of you" } else { "behind you" }
}

fn check_landmarks(text: Str, walked: [Segment], options: Options) {
  var seen = List<Text>()
  for segment in walked {
    for landmark in segment.landmarks.sorted_by(landmark => landmark.along.units) {
      seen.push("{landmark.name} {whereabouts(facing_after(segment), landmark.bearing)}")
    }
  }

  seen.dedup()
  told = text.split_text("Look for ").list()[1..].map(rest => Text(rest.cut('.').0))
  expect told == seen.last_items(options.landmarks_per_instruction)
}

// A corner of 45 degrees is mentioned, and no bend is mentioned unless the way swings that far.
// Nobody wants to hear of more than two.
fn check_bends(text: Str, walked: [Segment]) {
  expect text.count("The way bends") <= if text.contains("The way winds.") { 0 } else { 2 }
  for (side, sign) in [("left", -1), ("right", 1)] {
    swings = List.filled_by(
      walked.size - 1,
      at => sign * relative(walked[at].heading, walked[at + 1].heading),
    )
    is_mentioned = text.contains("The way bends {side}.") or text.contains("The way winds.")
    if swings.any(swing => swing >= 45) { expect is_mentioned }
    if is_mentioned { expect swings.sum(swing => max(swing, 0)) >= 45 }
  }
}

fn check_names(text: Str, walked: [Segment]) {
  var names = walked.map(segment => segment.name).filter(name => name != "")
  names.dedup()
  told = text.split_text("it becomes ").list()[1..].map(rest => Text(rest.cut('.').0))
  expect told == names[Int(walked[0].name != "")..]
}

// After the ride itself there are only landmarks and the arrival.
fn check_ride(text: Str, ride: Segment, change: FloorChange, is_full: Bool) {
  name = if ride.name == "" { "" } else { " ({ride.name})" }
  steps_out = change.means == :elevator and (is_full or text.contains("Step out."))
  step_out = if steps_out { " Step out." } else { "" }
  told = text[(find_ride(text) else panic("no ride in {text}"))..]
  expected = "Take the {change.means.name}{name} {change.going.name} to {change.floor}.{step_out}"
  expect told.starts_with(expected)
  for sentence in told[expected.size..].split('.') {
    expect sentence == ""
      or [" Look for ", " You will then", " That brings"].any(words => sentence.starts_with(words))
  }
}

fn check_arrival(text: Str, last: Segment, options: Options) {
  expect text.ends_with(match options.destination {
    some(place) =>
      "You will then find {place.name} {whereabouts(facing_after(last), place.bearing)}."
    none => "That brings you to your destination."
  })
}

// Walks the route, and returns all of its text.
fn follow(given: [Segment], options: Options) -> Text {
  var numbers = numbers_walked(given)
  var route = on_the_ground(given, numbers)
  join_flights(edit route, edit numbers)
  instructions = directions.describe(given, Phrases.english(), options) catch e {
    :indistinguishable_exit(number) = e else panic("{e}")
    at = numbers.find(number) else panic("a point is refused: {e}")
    expect route[at].exits.any(exit => relative(exit.heading, route[at].heading) == 0)
    return ""
  }

  start = first_steps(way_told(instructions[0].text), route[0], options.facing)
  expect start.map(way => way.is_route) == [true]

  var current = 0, first = 0, passed = Passed {}
  for at in 1..route.size {
    ways = ways_out(facing_after(route[at - 1]), route[at])
    next = way_told(instructions.get(current + 1)?.text else "")
    is_off_ride = route[at - 1].floor_change is not none
    is_at_ride = is_off_ride or route[at].floor_change is not none

    // On foot, the way straight back is the one that they came by. Off a ride, it's another.
    has_choice = if is_off_ride { not route[at].exits.is_empty() } else { ways.size > 1 }
    arriving_on = last_name(route[first..numbers.count(each => each < instructions[current].end)])
    is_ready = next != "" and has_gone_past(instructions[current].text, passed)
    meant = if not has_choice and ways[0].angle == 180 {
      ways.filter(_ => next.starts_with("Double back"))
    } else if not has_choice and is_at_ride {
      expect next == ""
      ways
    } else if is_ready and has_choice {
      candidates(next, ways, passed, arriving_on)
    } else if is_ready and tries_corner(instructions[current].text, next) {
      candidates(next, [corner_seen(route[first..=at])], passed, arriving_on)
    } else {
      []
    }

    if meant.is_empty() {
      expect not is_at_ride
      so_far = route[first..at]
      for followed in [last_name(so_far), last_name_told(instructions[current].text, so_far)] {
        expect by_default(ways, followed).map(way => way.is_route) == [true]
      }

      passed.left += ways.count(way => not way.is_route and way.angle < 0)
      passed.right += ways.count(way => not way.is_route and way.angle > 0)
    } else {
      expect meant.map(way => way.is_route) == [true]
      expect not (is_off_ride and next.starts_with("At the end"))
      check_sharpness(next, meant[0].angle)
      current += 1
      first = at
      passed = Passed {}
      expect instructions[current].first == numbers[at]
    }
  }

  expect current == instructions.size - 1

  // What's left of a shortened text's remarks is checked against the full one, by another test.
  is_full = options.characters_per_instruction is none
  for instruction in instructions {
    walked =
      route[numbers.count(at => at < instruction.first)..numbers.count(at => at < instruction.end)]
    covered = given[instruction.first..instruction.end]
    expect instruction.length == covered.sum(segment => segment.length)
    if is_full { check_landmarks(instruction.text, walked, options) }
    if walked[0].floor_change is some(change) {
      expect walked.size == 1
      check_ride(instruction.text, walked[0], change, is_full)
    } else {
      expect find_ride(instruction.text) is none
      check_distance(instruction.text, covered, options)
      if is_full {
        check_bends(instruction.text, walked)
        check_names(instruction.text, walked)
      }
    }
  }

  check_arrival(instructions[current].text, route[route.size - 1], options)
  instructions.map(instruction => instruction.text).join(" ")
}

fn random_walk(seed: u64) -> Text {
  var rng = random.new(seed)
  route = random_route(edit rng)
  follow(route, random_options(edit rng))
}

test "a traveler stays on any route" (seed: u64) { _ = random_walk(seed) }

fn random_trip(seed: u64) -> Text {
  var rng = random.new(seed)
  route = random_route(edit rng)
  trip = with_rides(edit rng, route)
  follow(trip, random_options(edit rng))
}

test "a traveler stays on any route between floors" (seed: u64) { _ = random_trip(seed) }

test "a traveler stays on a route whose corners are rounded off" {
  for seed in 0..500 {
    var rng = random.new(u64(seed))
    route = random_route(edit rng)
    _ = follow(round_off(route, pick(edit rng, [5, 15, 20, 30])), Options {})
  }
}

test "a traveler sets off the right way, however close the other ways are" {
  for heading in [-22, -10, 0, 10, 22] {
    for left in -55..=0 by 5 {
      for right in 1..=55 by 5 {
        exits: List<Exit> = [Exit { heading: left - 1 }, Exit { heading: right }]
        expect follow([Segment { name: "Ash", length: 3, heading, exits }], Options {}) != ""
      }
    }
  }
}

test "a traveler meets every kind of wording, and stays on the route" {
  var heard = ""
  for seed in 0..1_500 { heard.add(random_walk(u64(seed))) }

  for words in [
    "Continue straight",
    "Bear left",
    "Turn right",
    "Turn sharp left",
    "At the end",
    "at the fork",
    "gentler",
    "sharper",
    "ways, take the",
    "ways, take number",
    "Take the fifth",
    "Turn around",
    "Double back",
    "Go past the",
    "openings on your",
    "not a corner",
    "ways leading north",
    "Head back and to your left",
    "less than 1 m",
    "less than 1 ft",
    " km.",
    " mi.",
    "behind you",
    "Room 12 on your left",
  ] {
    expect heard.contains(words)
  }
}

test "a traveler meets every kind of ride, and gets off at the right floor" {
  var heard = ""
  for seed in 0..1_500 { heard.add(random_trip(u64(seed))) }

  for words in [
    "Head west. Take the elevator",
    "Continue straight. Take the escalator down",
    "Double back. Take the",
    "Turn around. Take the",
    "At the end, turn left. Take the",
    "Take the second right. Take the",
    "Take the ramp (Ash) up",
    "at the fork. Take the",
    "from the left. Take the",
    "not a corner. Turn left. Take the",
    "Step out. Look for",
    "Step out. You will then find",
    "Step out. Take the stairs",
    "Step out. Double back",
    "Step out. Follow Elm for",
    "Step out. Go ",
  ] {
    expect heard.contains(words)
  }
}

test "a traveler stays on the route, however small their screen" {
  for seed in 0..1_500 {
    var rng = random.new(u64(seed))
    level = random_route(edit rng)
    route = if seed % 2 == 0 { level } else { with_rides(edit rng, level) }
    limit = pick(edit rng, [0, 60, 80, 120])
    options = Options { ..random_options(edit rng), characters_per_instruction: limit }
    _ = follow(route, options)
    _ = follow(with_signs(edit rng, route), options)
  }
}
