// A traveler who has only the English text, and finds their way by it from junction to junction.
// They use none of the package's code.
import directions { Instruction, Segment }

import ./ground { Ground, Way, facing_after, last_name, relative, ways_out }
import ./text_checks { check_sharpness, find_ride }

const ordinals: List<Text> = ["first", "second", "third", "fourth", "fifth"]

// The words for each eighth of a circle, clockwise from north and from straight ahead.
const compass = "north,northeast,east,southeast,south,southwest,west,northwest"

const around_you = "straight ahead,ahead and to your right,to your right,back and to your right,"
  + "straight back,back and to your left,to your left,ahead and to your left"

// The side passages that have gone by since the last instruction.
data Passed { left: Int = 0, right: Int = 0 }

// They're following instruction `current`, which they started on segment `first` of the ground.
type Traveler {
  ground: read Ground,
  instructions: [Instruction],
  current: Int = 0,
  first: Int = 0,
  passed: Passed = Passed {},
}

// Checks that the words alone keep a traveler on the route, and that they act on each instruction
// just where it starts.
pub fn travel(instructions: [Instruction], ground: Ground, facing: Int?) {
  route = ground.route
  start = first_steps(way_told(instructions[0].text), route[0], facing)
  expect start.map(way => way.is_route) == [true]

  var traveler = Traveler { ground, instructions }
  for at in 1..route.size {
    ways = ways_out(facing_after(route[at - 1]), route[at])
    meant = traveler.ways_meant(at, ways)
    if meant.is_empty() { traveler.go_past(at, ways) } else { traveler.act(at, meant) }
  }

  expect traveler.current == instructions.size - 1
}

// Returns each way that they could take their next instruction to mean, where segment `at` starts.
fn Traveler.ways_meant(self, at: Int, ways: [Way]) -> List<Way> {
  (route, instruction, next) = (@ground.route[..], @instructions[@current], @next_way())

  // On foot, the way straight back is the one that they came by. Off a ride, it's another.
  has_choice = if @is_ride(at - 1) { not route[at].exits.is_empty() } else { ways.size > 1 }
  if not has_choice and ways[0].angle == 180 {
    return ways.filter(_ => next.starts_with("Double back"))
  }

  if not has_choice and (@is_ride(at - 1) or @is_ride(at)) {
    expect next == ""
    return ways
  }

  if next == "" or not has_gone_past(instruction.text, @passed) { return [] }
  arriving_on = last_name(@ground.stretch_of(instruction))
  if has_choice { return candidates(next, ways, @passed, arriving_on) }
  if not tries_corner(instruction.text, next) { return [] }
  candidates(next, [corner_seen(route[@first..=at])], @passed, arriving_on)
}

// They stay on the route with no word to go by, whether or not they notice every change of name.
fn Traveler.go_past(edit self, at: Int, ways: [Way]) {
  expect not @is_ride(at - 1) and not @is_ride(at)
  so_far = @ground.route[@first..at]
  for followed in [last_name(so_far), last_name_told(@instructions[@current].text, so_far)] {
    expect by_default(ways, followed).map(way => way.is_route) == [true]
  }

  @passed.left += ways.count(way => not way.is_route and way.angle < 0)
  @passed.right += ways.count(way => not way.is_route and way.angle > 0)
}

// They act on their next instruction, which has to mean the route and no other way.
fn Traveler.act(edit self, at: Int, meant: [Way]) {
  next = @next_way()
  expect meant.map(way => way.is_route) == [true]
  expect not (@is_ride(at - 1) and next.starts_with("At the end"))
  check_sharpness(next, meant[0].angle)

  @current += 1
  @first = at
  @passed = Passed {}
  expect @instructions[@current].first == @ground.numbers[at]
}

fn Traveler.next_way(self) -> Text { way_told(@instructions.get(@current + 1)?.text else "") }

fn Traveler.is_ride(self, at: Int) -> Bool { @ground.route[at].floor_change is not none }

// Returns an instruction's first words as a walk would have them, since a ride has its name in a
// later sentence. They're empty if it says nothing of which way to take.
fn way_told(text: Str) -> Text {
  at = find_ride(text) else {
    return if text.starts_with("Follow ") or text.starts_with("Go ") { "" } else { text }
  }

  action = text[..at].trim_suffix(". ")
  expect not action.contains(".") and not action.contains(" and go ")
  name = text.cut('(').1 else return action
  if action == "" { return "" }
  "{action} {if action.starts_with("Head ") { "on" } else { "onto" }} {name.cut(')').0}"
}

// Reads the number or the ordinal that comes after some words.
fn number_after(text: Str, words: Str) -> Int? {
  (_, rest) = text.cut_text(words)
  word = try (try rest).words().first()
  word.to_int() else try ordinals.find(word).map(at => at + 1)
}

// Says whether the traveler has gone past all that an instruction tells them to.
fn has_gone_past(text: Str, passed: Passed) -> Bool {
  wanted = number_after(text, "Go past the ") else number_after(text, "Go past ") else return true
  wanted <= if text.ends_with("left.") { passed.left } else { passed.right }
}

// Returns each way that an instruction could mean here. There are none if this isn't the place.
fn candidates(text: Str, ways: [Way], passed: Passed, arriving_on: Str) -> List<Way> {
  (action, _) = text.cut_text(" and go ")
  is_left = action.contains("left")
  side = ways.filter(way => if is_left { way.angle < -20 } else { 20 < way.angle < 180 })
  ahead = ways.filter(way => way.angle.abs() < 45)

  if number_after(action, "Of the ") is some(count) {
    nth = number_after(action, "take the ") else number_after(action, "take number ") else 0
    return if ways.size == count { [ways[nth - 1]] } else { [] }
  }

  if action.contains("of the two") {
    if side.size != 2 { return [] }
    return [side[Int(action.contains("gentler") == is_left)]]
  }

  if action.contains("fork") {
    // Any two ways that lead roughly onward look like a fork.
    prongs = ways.filter(way => way.angle.abs() < 75)
    return if prongs.size == 2 { [prongs[Int(not is_left)]] } else { [] }
  }

  if action.starts_with("At the end") {
    return if ahead.is_empty() { side } else { [] }
  }

  if action.starts_with("Double back") { return [] }
  if number_after(action, "Take the ") is some(nth) {
    // They count the openings that turn off. The way ahead isn't one, whichever way it leans.
    openings = side.filter(way => way.angle.abs() >= 45)
    before = if is_left { passed.left } else { passed.right }
    return if before + openings.size >= nth { openings } else { [] }
  }

  fitting = if action.starts_with("Continue straight") {
    ahead
  } else if action.starts_with("Turn around") {
    ways.filter(way => way.angle == 180)
  } else {
    side
  }

  name = action.cut_text(" onto ").1 else action.cut_text(" to stay on ").1 else return fitting

  // Any lone opening might carry on the name that leads up to the turn.
  if name == arriving_on and fitting.size == 1 { return fitting }
  fitting.filter(way => way.name == name)
}

// Returns each way that the first instruction could mean.
fn first_steps(text: Str, first: Segment, facing: Int?) -> List<Way> {
  (action, _) = text.cut_text(" and go ")
  (heading_off, name) = action.trim_prefix("Head ").cut_text(" on ")
  direction = (action.cut_text(" leading ").1 else heading_off).cut(',').0
  points = (if facing is none { compass[..] } else { around_you[..] }).split(',').list()
  toward = (facing else 0) + 45 * (points.find(direction) else panic("no direction in {text}"))
  ways = ways_out(toward, first)
  ahead = ways.filter(way => way.angle.abs() < 45)
  count = number_after(action, "Of the ") else {
    return if ahead.size == 1 { ahead } else { ahead.filter(way => way.name == name) }
  }

  // The ways that lead in a direction are those that are nearest to it.
  reach = max(ways.map(way => way.angle.abs()).sorted()[count - 1], 44)
  leading = ways.filter(way => way.angle.abs() <= reach)
  nth = number_after(action, "take the ") else number_after(action, "take number ") else 0
  if leading.size == count { [leading[nth - 1]] } else { leading }
}

// The traveler tries a turn at a corner with no other way out, unless they've been told not to.
// They don't rely on the bends that are mentioned, since one of those may stand for several
// corners.
fn tries_corner(current: Str, next: Str) -> Bool {
  not current.contains("not a corner") and not next.starts_with("Continue straight")
}

// Returns how the corner at the start of the last segment looks. A curve that has swung 45 degrees
// is a corner too, however many segments it's drawn with.
fn corner_seen(walked: [Segment]) -> Way {
  last = walked.size - 1
  swing = relative(walked[last - 1].heading, walked[last].heading)
  var curve = 0
  for at in reverse 1..=last {
    step = relative(walked[at - 1].heading, walked[at].heading)
    if step.sign() != swing.sign() or not walked[at].exits.is_empty() { break }
    curve += step
  }

  angle = if curve.abs() >= 45 { curve.clamp(-179, 179) } else { swing }
  Way { angle, name: walked[last].name, is_route: true }
}

// Returns the name that someone is following if they notice only those that their text tells of.
fn last_name_told(text: Str, walked: [Segment]) -> Text {
  last_name(walked.filter(segment => {
    segment.name == walked[0].name or text.contains("it becomes {segment.name}.")
  }))
}

// Returns where a traveler goes with no instruction to follow. They keep to the name that they're
// following, or else take the only way, or the only one ahead.
fn by_default(ways: [Way], followed: Str) -> List<Way> {
  if ways.size == 1 { return ways }

  ahead = ways.filter(way => way.angle.abs() < 45)
  namesakes = ways.filter(way => followed != "" and way.name == followed)
  if namesakes.is_empty() or ahead.any(way => way.name == followed) { ahead } else { namesakes }
}
