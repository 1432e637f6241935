// Splits a route's course into stretches, each of which a traveler can follow without deciding
// anything. A stretch is either a walk or a ride to another floor.
import ./actions { Action, leads_onto, start_at }
import ./angles { Heading, straight_limit }
import ./approach { Approach, finds_junction }
import ./distance { Meters }
import ./following { Followed, name_followed }
import ./junction
import ./names { is_same_name }
import ./points { Course }
import ./rides { are_alike, are_on_foot, is_one_ride }
import ./route { RouteError, Segment }
import ./ways { is_plain, other_ways, swing, way_on }

// Covers the course's segments from `first` up to `end`, which isn't included. Its length takes in
// their points too.
pub data Stretch {
  action: Action,
  first: Size,
  end: Size,
  length: Meters,
  approach: Approach = Approach {},
}

pub fn split(course: Course, facing: Heading? = none) -> List<Stretch> fails RouteError {
  claim if fails error and course.given.all(segment => segment.length >= 0) {
    error is :too_long(_) | :indistinguishable_exit(_) and course.has_fault(none, error)
  }

  claim if succeeds { covers(result, course.segments().size) }
  claim if succeeds {
    every stretch in result { is_sound(stretch, course, facing) }
  }

  claim if succeeds { are_all_found(result, course.segments()) }

  segments = course.segments()
  var stretches = List<Stretch>(), first = 0
  while first < segments.size {
    invariant covers(stretches, first) and first <= segments.size
    invariant every done in stretches { is_sound(done, course, facing) }
    invariant are_all_found(stretches, segments)

    decreases segments.size - first

    since = stretches.last()?.first else 0
    start = start_at(segments, since, first, facing)
      else fail :indistinguishable_exit(course.numbers[first])
    end = end_of_stretch(segments, first)
    length = course.length_between(first, end)
    stretches.push(Stretch { action: start.action, first, end, length, approach: start.approach })
    first = end
  }

  stretches
}

fn end_of_stretch(segments: [Segment], first: Size) -> Size {
  require first < segments.size
  claim runs_until_needed(segments, first, result)
  claim every at in first..result { are_alike(segments[first], segments[at]) }

  var end = first + 1, followed = Followed(segments[first])
  while end < segments.size and is_uneventful(followed.name, segments[end - 1], segments[end]) {
    invariant followed.name == name_followed(segments, first, end)

    _ = followed.go_onto(segments[end])
    end += 1
  }

  end
}

// Says whether a traveler who is following a name gets from one segment to the next without being
// told anything.
fn is_uneventful(followed: Str, previous: Segment, next: Segment) -> Bool {
  claim result
    == if are_on_foot(previous, next) {
      is_plain(previous, next) and not turns_off(followed, previous, next)
    } else {
      is_one_ride(previous, next)
    }

  if previous.floor_change is not none { return rides.goes_on(previous, next) }
  if next.floor_change is not none { return false }

  way = way_on(previous, next)
  others = other_ways(previous, next)
  if others.is_empty() { return way.angle != 180 }

  // Someone who is following a name would turn off with it.
  name_turns_off = not is_same_name(followed, next.name)
    and others.any(other => is_same_name(followed, other.name))
  way.angle.abs() <= straight_limit
    and not others.any(other => junction.is_ahead(other))
    and not name_turns_off
}

// Says that the stretches follow each other from segment 0 up to `end`, and that none is empty.
pub spec fn covers(stretches: [Stretch], end: Int) -> Bool {
  (stretches.last()?.end else 0) == end and every at, stretch in stretches {
    stretch.first < stretch.end and stretch.first == if at == 0 { 0 } else { stretches[at - 1].end }
  }
}

// Says that a stretch starts with the right action, runs just until a word is needed, and has the
// exact length of its segments and their points. It's all walked, or all the same kind of ride.
pub spec fn is_sound(stretch: Stretch, course: Course, facing: Heading?) -> Bool {
  (segments, first, end) = (course.segments(), stretch.first, stretch.end)
  if not (first < end <= segments.size and end <= course.numbers.size) { return false }

  (from, to) = (course.boundary(first), course.boundary(end))
  if not (from <= to <= course.given.size) { return false }

  leads_onto(stretch.action, segments, first, facing)
    and stretch.length == course.given[from..to].sum(each => each.length)
    and runs_until_needed(segments, first, end)
    and every at in first..end { are_alike(segments[first], segments[at]) }
}

// Says that a traveler is told enough along each walk to find where the next stretch starts. A ride
// leaves them at that very junction.
pub spec fn are_all_found(stretches: [Stretch], segments: [Segment]) -> Bool {
  every at, stretch in stretches {
    is_after_ride =
      segments.get(stretch.first - 1) is some(previous) and previous.floor_change is not none
    if at > 0 and stretch.action is :choose(choice) and not is_after_ride {
      finds_junction(stretch.approach, choice, segments, stretches[at - 1].first, stretch.first)
    } else {
      stretch.approach == Approach {}
    }
  }
}

// Says that `end` is the first place after `first` that needs a word, or else the end of the route.
pub spec fn runs_until_needed(segments: [Segment], first: Int, end: Int) -> Bool {
  0 <= first < end <= segments.size
    and (end == segments.size or needs_word(segments, first, end))
    and every at in first + 1..end { not needs_word(segments, first, at) }
}

// Says that someone who set out on segment `first` has to be told how to get onto segment `at`.
spec fn needs_word(segments: [Segment], first: Int, at: Int) -> Bool {
  require 0 <= first < at < segments.size

  (previous, next) = (segments[at - 1], segments[at])
  if not are_on_foot(previous, next) { return not is_one_ride(previous, next) }
  not is_plain(previous, next) or turns_off(name_followed(segments, first, at), previous, next)
}

// Says that a name leaves the route here, by an exit other than the way in.
spec fn turns_off(name: Str, previous: Segment, next: Segment) -> Bool {
  not is_same_name(name, next.name) and any exit in next.exits {
    swing(previous, exit.heading) != 180 and is_same_name(name, exit.name)
  }
}
