// Works out how a traveler will know the junction where their next instruction starts.
import ./angles { angle_between, side_of, straight_limit }
import ./bends { Curve }
import ./counting { Count, is_exact, needs_no_count, openings }
import ./following { Followed, name_followed }
import ./junction { Choice, Way, fits, leads_onward, looks_ahead, looks_on }
import ./names { is_named, is_same_name }
import ./route { Segment }
import ./ways { exits_seen, has_choice, is_plain, other_ways, route_seen }

part proofs/approach

// What a traveler has to be told about the stretch before, so as not to act too soon.
pub data Approach { count: Count? = none, has_misleading_corner: Bool = false }

// Takes the walk from `first` up to `end`, and the choice that's made where it ends.
pub fn approach_to(segments: [Segment], first: Size, end: Size, choice: Choice) -> Approach {
  require first < end < segments.size
  spec is_one_stretch = every at in first + 1..end {
    segments[at - 1].floor_change is none and is_plain(segments[at - 1], segments[at])
  }

  spec has_rival = if choice is :ranked(rank) { rank.among > 1 } else { true }

  claim if is_one_stretch and has_rival { finds_junction(result, choice, segments, first, end) }

  var passages = List<Way>(), curve = Curve(), has_misleading_corner = false
  var followed = Followed(segments[first])
  for at in first + 1..end {
    invariant followed.name == name_followed(segments, first, at)
    invariant passages == passages_between(segments, first, at)
    invariant if is_one_stretch {
      every passage in passages { looks_on(:left, passage) or looks_on(:right, passage) }
    }

    invariant has_misleading_corner
      or not (is_one_stretch and has_rival)
      or every done in first + 1..at {
        not is_misleading_corner(choice, segments[end].name, segments[done - 1], segments[done])
      }

    (previous, next) = (segments[at - 1], segments[at])
    others = other_ways(previous, next)
    turn = angle_between(previous.heading, next.heading)

    // A corner may be rounded off, and then it's a bend of several small swings.
    is_bend = curve.follow(turn) is not none
    is_corner = is_bend or (others.is_empty() and turn.abs() > straight_limit)
    if is_corner and junction.suits_corner(choice, side_of(turn)) { has_misleading_corner = true }
    passages.append(others)
    _ = followed.go_onto(next)
  }

  count = counting.count_before(choice, segments[end].name, followed.name, passages)
  prove every at in first + 1..end {
    if is_one_stretch { not stops_at(count, choice, segments, first, at, end) }
  } by {
    no_early_stop(count, choice, segments, first, at, end)
  }

  Approach { count, has_misleading_corner }
}

// Says that someone who sets out on segment `first`, and counts as they're told to, has finished
// counting by the start of segment `end`, and acts at no junction or corner before it.
pub spec fn finds_junction(
  approach: Approach,
  choice: Choice,
  segments: [Segment],
  first: Int,
  end: Int,
) -> Bool {
  if not (0 <= first < end < segments.size) { return false }

  passages = passages_between(segments, first, end)
  if approach.count is some(count) and not is_exact(count, choice, passages) { return false }
  every at in first + 1..end {
    not stops_at(approach.count, choice, segments, first, at, end)
      and (approach.has_misleading_corner
        or not is_misleading_corner(choice, segments[end].name, segments[at - 1], segments[at]))
  }
}

// Says that the same traveler would make their choice too soon, at the junction where segment `at`
// starts: they've finished counting, and the words fit one of its ways or it looks like their fork.
spec fn stops_at(
  count: Count?,
  choice: Choice,
  segments: [Segment],
  first: Int,
  at: Int,
  end: Int,
) -> Bool {
  require 0 <= first < at < end < segments.size

  (previous, next, name) = (segments[at - 1], segments[at], segments[end].name)
  passed = passages_between(segments, first, at)
  if count is some(told) and openings(passed, told.side) < told.passed { return false }

  // Nobody measures the angles of a fork, so any two ways that lead roughly onward will do.
  all = exits_seen(previous, next) + [route_seen(previous, next)]
  if choice is :fork(_) and all.count(leads_onward) >= 2 { return true }

  // They're expected to look for a name only in place of a count of more than four, and never for
  // the one that they're on.
  goes_by_name = count is none
    and is_named(name)
    and not is_same_name(name, name_followed(segments, first, end))
    and choice is :turn(side, _)
    and openings(passages_between(segments, first, end), side) > 4
  has_choice(previous, next) and any way in all {
    fits(choice, name, way, all) and (not goes_by_name or is_same_name(name, way.name))
  }
}

// Says that the route is the only way on, and that the words fit it. Nobody takes a corner for
// "Continue straight".
spec fn is_misleading_corner(choice: Choice, name: Str, previous: Segment, next: Segment) -> Bool {
  way = route_seen(previous, next)
  not has_choice(previous, next)
    and choice is not :straight | :named_straight
    and fits(choice, name, way, [way])
}

// The side passages that go by between setting out on segment `first` and reaching segment `end`.
spec fn passages_between(segments: [Segment], first: Int, end: Int) -> [Way] {
  require 0 <= first < end <= segments.size

  last = end - 1
  if last == first { return [] }
  passages_between(segments, first, last) + exits_seen(segments[last - 1], segments[last])
}
