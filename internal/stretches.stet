// Splits a route's course into stretches, each of which a traveler can follow without deciding
// anything. A stretch is either a walk or a ride to another floor.
import ./angles { Heading, straight_limit }
import ./approach { Approach, approach_to, finds_junction }
import ./departure { Departure, sets_off_along }
import ./distance { Meters }
import ./following { Followed, name_followed }
import ./junction { Choice }
import ./names { is_same_name }
import ./points { Course }
import ./rides { are_alike, are_on_foot, is_one_ride }
import ./route { RouteError, Segment, is_indistinguishable }
import ./ways { exits_seen, has_choice, is_plain, other_ways, route_seen, swing, way_on }

// What the traveler does at the start of a stretch. They just carry on where they get on or off a
// ride with no other way to go.
pub type Action = depart(Departure) | choose(Choice) | double_back | carry_on

// Covers the course's segments from `first` up to `end`, which isn't included. Its length takes in
// their points too.
pub data Stretch {
  action: Action,
  first: Size,
  end: Size,
  length: Meters,
  approach: Approach = Approach {},
}

pub fn split(course: Course, facing: Heading? = none) -> List<Stretch> fails RouteError {
  claim if fails error and course.given.all(segment => segment.length >= 0) {
    error is :too_long(_) | :indistinguishable_exit(_) and course.has_fault(none, error)
  }

  claim if succeeds { covers(result, course.segments().size) }
  claim if succeeds {
    every stretch in result { is_sound(stretch, course, facing) }
  }

  claim if succeeds { are_all_found(result, course.segments()) }

  segments = course.segments()
  var stretches = List<Stretch>(), first = 0
  while first < segments.size {
    invariant covers(stretches, first) and first <= segments.size
    invariant every done in stretches { is_sound(done, course, facing) }
    invariant are_all_found(stretches, segments)

    decreases segments.size - first

    var stretch = stretch_from(course, first, facing)

    // Nothing within a ride is counted or warned of.
    if stretch.action is :choose(choice)
        and stretches.last() is some(before)
        and segments[first - 1].floor_change is none {
      stretch.approach = approach_to(segments, before.first, first, choice)
    }

    first = stretch.end
    stretches.push(stretch)
  }

  stretches
}

fn stretch_from(course: Course, first: Size, facing: Heading?) -> Stretch fails RouteError {
  require first < course.segments().size
  claim if fails error and course.given.all(segment => segment.length >= 0) {
    error is :too_long(_) | :indistinguishable_exit(_) and course.has_fault(none, error)
  }

  claim if succeeds { result.first == first and first < result.end }
  claim if succeeds and can_start(course.segments(), first) { is_sound(result, course, facing) }
  claim if succeeds { result.approach == Approach {} }

  segments = course.segments()
  action =
    action_at(segments, first, facing) else fail :indistinguishable_exit(course.numbers[first])
  var end = first + 1, followed = Followed(segments[first])
  while end < segments.size and is_uneventful(followed.name, segments[end - 1], segments[end]) {
    invariant followed.name == name_followed(segments, first, end)

    _ = followed.go_onto(segments[end])
    end += 1
  }

  Stretch { action, first, end, length: course.length_between(first, end) }
}

fn action_at(segments: [Segment], at: Size, facing: Heading?) -> Action? {
  require at < segments.size
  claim if result is none { is_indistinguishable(segments, at) }
  claim if result is some(action) and can_start(segments, at) {
    leads_onto(action, segments, at, facing)
  }

  if at == 0 { return :depart(try departure.depart(segments[0], facing)) }
  (previous, next) = (segments[at - 1], segments[at])
  way = way_on(previous, next)
  others = other_ways(previous, next)

  // On a walk, an exit that leads straight back is the way in. Off a ride, it's another way out.
  is_off_ride = previous.floor_change is not none
  is_only_way = if is_off_ride { next.exits.is_empty() } else { others.is_empty() }
  if is_only_way {
    return if way.angle == 180 { :double_back } else { :carry_on }
  }

  choice = try junction.choose(way, others)

  // Someone who has just got off a ride is already at the junction.
  if is_off_ride and choice is :turn_at_end(side) { return :choose(:turn(side, :square)) }

  :choose(choice)
}

// Says whether a traveler who is following a name gets from one segment to the next without being
// told anything.
fn is_uneventful(followed: Str, previous: Segment, next: Segment) -> Bool {
  claim result
    == if are_on_foot(previous, next) {
      is_plain(previous, next) and not turns_off(followed, previous, next)
    } else {
      is_one_ride(previous, next)
    }

  if previous.floor_change is not none { return rides.goes_on(previous, next) }
  if next.floor_change is not none { return false }

  way = way_on(previous, next)
  others = other_ways(previous, next)
  if others.is_empty() { return way.angle != 180 }

  // Someone who is following a name would turn off with it.
  name_turns_off = not is_same_name(followed, next.name)
    and others.any(other => is_same_name(followed, other.name))
  way.angle.abs() <= straight_limit
    and not others.any(other => junction.is_ahead(other))
    and not name_turns_off
}

// Says that the stretches follow each other from segment 0 up to `end`, and that none is empty.
pub spec fn covers(stretches: [Stretch], end: Int) -> Bool {
  (stretches.last()?.end else 0) == end and every at, stretch in stretches {
    stretch.first < stretch.end and stretch.first == if at == 0 { 0 } else { stretches[at - 1].end }
  }
}

// Says that a stretch starts with the right action, runs just until a word is needed, and has the
// exact length of its segments and their points. It's all walked, or all the same kind of ride.
pub spec fn is_sound(stretch: Stretch, course: Course, facing: Heading?) -> Bool {
  (segments, first, end) = (course.segments(), stretch.first, stretch.end)
  if not (first < end <= segments.size and end <= course.numbers.size) { return false }

  (from, to) = (course.boundary(first), course.boundary(end))
  if not (from <= to <= course.given.size) { return false }

  leads_onto(stretch.action, segments, first, facing)
    and stretch.length == course.given[from..to].sum(each => each.length)
    and runs_until_needed(segments, first, end)
    and every at in first..end { are_alike(segments[first], segments[at]) }
}

// Says that an action takes a traveler onto segment `at`, and no other way. It's a turn only if
// they have a choice, and never "at the end" for someone who has just got off a ride.
spec fn leads_onto(action: Action, segments: [Segment], at: Int, facing: Heading?) -> Bool {
  require 0 <= at < segments.size

  if at == 0 {
    return action is :depart(start) and sets_off_along(start, segments[0], facing)
  }

  (previous, next) = (segments[at - 1], segments[at])
  match action {
    :depart(_) => false
    :choose(choice) => has_choice(previous, next)
      and junction.singles_out(choice, route_seen(previous, next), exits_seen(previous, next))
      and (previous.floor_change is none or choice is not :turn_at_end(_))
    :double_back => not has_choice(previous, next) and swing(previous, next.heading) == 180
    :carry_on => not has_choice(previous, next)
      and swing(previous, next.heading) != 180
      and not are_on_foot(previous, next)
  }
}

// Says that a traveler is told enough along each walk to find where the next stretch starts. A ride
// leaves them at that very junction.
pub spec fn are_all_found(stretches: [Stretch], segments: [Segment]) -> Bool {
  every at, stretch in stretches {
    is_after_ride =
      segments.get(stretch.first - 1) is some(previous) and previous.floor_change is not none
    if at > 0 and stretch.action is :choose(choice) and not is_after_ride {
      finds_junction(stretch.approach, choice, segments, stretches[at - 1].first, stretch.first)
    } else {
      stretch.approach == Approach {}
    }
  }
}

// Says that `end` is the first place after `first` that needs a word, or else the end of the route.
pub spec fn runs_until_needed(segments: [Segment], first: Int, end: Int) -> Bool {
  0 <= first < end <= segments.size
    and (end == segments.size or needs_word(segments, first, end))
    and every at in first + 1..end { not needs_word(segments, first, at) }
}

// Says that someone who set out on segment `first` has to be told how to get onto segment `at`.
spec fn needs_word(segments: [Segment], first: Int, at: Int) -> Bool {
  require 0 <= first < at < segments.size

  (previous, next) = (segments[at - 1], segments[at])
  if not are_on_foot(previous, next) { return not is_one_ride(previous, next) }
  not is_plain(previous, next) or turns_off(name_followed(segments, first, at), previous, next)
}

// Says that a name leaves the route here, by an exit other than the way in.
spec fn turns_off(name: Str, previous: Segment, next: Segment) -> Bool {
  not is_same_name(name, next.name) and any exit in next.exits {
    swing(previous, exit.heading) != 180 and is_same_name(name, exit.name)
  }
}

// Says that there's something to tell a traveler here: the start, a choice, a reversal, or one end
// of a ride.
spec fn can_start(segments: [Segment], at: Int) -> Bool {
  require 0 <= at < segments.size

  if at == 0 { return true }
  (previous, next) = (segments[at - 1], segments[at])
  has_choice(previous, next)
    or swing(previous, next.heading) == 180
    or not are_on_foot(previous, next)
}
