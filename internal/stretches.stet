// Splits a route into stretches, each of which a traveler can follow without deciding anything.
import ./angles { Heading, angle_between, straight_limit }
import ./counting { Count }
import ./departure { Departure }
import ./distance { Meters }
import ./junction { Choice, Way }
import ./names { is_same_name }
import ./route { RouteError, Segment }

// What the traveler does at the start of a stretch.
pub type Action = depart(Departure) | choose(Choice) | double_back

// Covers the segments from `first` up to `end`, which isn't included.
pub data Stretch { action: Action, first: Size, end: Size, length: Meters }

pub fn split(segments: [Segment], facing: Heading? = none) -> List<Stretch> fails RouteError {
  var stretches = List<Stretch>(), first = 0
  while first < segments.size {
    stretch = stretch_from(segments, first, facing)
    first = stretch.end
    stretches.push(stretch)
  }

  stretches
}

fn stretch_from(segments: [Segment], first: Size, facing: Heading?) -> Stretch fails RouteError {
  require first < segments.size

  action = action_at(segments, first, facing) else fail :indistinguishable_exit(first)
  var end = first + 1, length = segments[first].length
  while end < segments.size and is_uneventful(segments[end - 1], segments[end]) {
    length = length.checked_add(segments[end].length) else fail :too_long(end)
    end += 1
  }

  Stretch { action, first, end, length }
}

// Returns what to count along a stretch, in order to find where the next one starts.
pub fn count_along(segments: [Segment], stretch: Stretch, next: Stretch) -> Count? {
  :choose(choice) = next.action else return none

  var passages = List<Way>()
  for at in stretch.first + 1..stretch.end {
    passages.append(other_ways(segments[at - 1], segments[at]))
  }

  counting.count_before(choice, segments[next.first].name, passages)
}

fn action_at(segments: [Segment], at: Size, facing: Heading?) -> Action? {
  require at < segments.size

  if at == 0 { return :depart(try departure.depart(segments[0], facing)) }
  (previous, next) = (segments[at - 1], segments[at])
  others = other_ways(previous, next)
  if others.is_empty() { return :double_back }
  :choose(try junction.choose(way_on(previous, next), others))
}

// Says whether a traveler gets from one segment to the next without being told anything.
fn is_uneventful(previous: Segment, next: Segment) -> Bool {
  way = way_on(previous, next)
  others = other_ways(previous, next)
  if others.is_empty() { return way.angle != 180 }

  // Someone who is following a name would turn off with it.
  name_turns_off = not is_same_name(previous.name, next.name)
    and others.any(other => is_same_name(previous.name, other.name))
  way.angle.abs() <= straight_limit
    and not others.any(other => junction.is_ahead(other))
    and not name_turns_off
}

fn way_on(previous: Segment, next: Segment) -> Way {
  Way { angle: angle_between(previous.heading, next.heading), name: next.name }
}

// An exit that leads straight back is the way in, which is no choice. It's kept only if the route
// leads straight back too, as on a stair landing, since it then has to be told from the route.
fn other_ways(previous: Segment, next: Segment) -> List<Way> {
  is_reversing = way_on(previous, next).angle == 180
  next.exits
    .map(exit => Way { angle: angle_between(previous.heading, exit.heading), name: exit.name })
    .filter(way => way.angle != 180 or is_reversing)
}
