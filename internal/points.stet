// A segment of no length is just a point, and has no real heading or name, unless it's a change of
// floor. So is the drift that a track records while someone stands still. This takes the points out
// of a route, which leaves its course. Other modules choose their words from the course alone. They
// come back here for the two things that take in points: lengths, and the caller's numbers.
import ./distance { Meters }
import ./route { Destination, Landmark, RouteError, Segment }

part proofs/points

// Any less than this, in one segment or several in a row, is taken for drift.
const shortest_step: Meters = 0.25

// The whole route without its points. It has both the walks and the rides.
pub type Course {
  pub readonly given: [Segment],

  // The caller's number for each.
  pub readonly numbers: List<Size>,

  // This is none if the route needs no change, since copying it can take longer than describing it.
  gathered: List<Segment>? = none,
}

pub fn Course.new(given: [Segment]) -> Course {
  claim result.given == given and result.is_faithful()

  (numbers, has_ride) = survey(given)
  var course = Course { given, numbers }
  needs_change = course.numbers.size < given.size or has_ride
  proof if not needs_change { nothing_to_gather(course) }
  if needs_change {
    course.gathered = List.filled_by(course.numbers.size, at => course.gather(at))
  }

  course
}

// Returns the numbers of the course's segments, and whether any is a change of floor. It's one
// pass, since a second one slows a long route. With nothing but points, the first is treated as
// though it weren't one.
fn survey(given: [Segment]) -> (List<Size>, Bool) {
  claim are_course_numbers(result.0, given)
  claim result.1 == given.any(segment => segment.floor_change is not none)

  var numbers = List<Size>(), has_ride = false, is_drifting = false
  for number, segment in given {
    invariant are_non_points_before(numbers, given, number)
    invariant if number > 0 and is_short(given[number - 1]) {
      is_drifting == is_drift(given, run_start(given, number), run_end(given, number))
    }

    if segment.floor_change is not none { has_ride = true }
    if is_short(segment) {
      if number == 0 or not is_short(given[number - 1]) { is_drifting = drifts_from(given, number) }
      if is_drifting or segment.length == 0 { continue }
    }

    numbers.push(number)
  }

  prove if numbers.size > 0 { not is_point(given, numbers[0]) }
  if numbers.is_empty() and not given.is_empty() { numbers.push(0) }
  (numbers, has_ride)
}

fn is_short(segment: Segment) -> Bool {
  claim result == (0 <= segment.length < 0.25 and segment.floor_change is none)

  0 <= segment.length < shortest_step and segment.floor_change is none
}

// Says whether the run of short segments that starts at `first` is drift.
fn drifts_from(given: [Segment], first: Size) -> Bool {
  require first < given.size
  claim result == is_drift(given, first, run_end(given, first))

  var end = first, total: Meters = 0
  while end < given.size and is_short(given[end]) {
    total += given[end].length
    end += 1
  }

  total < shortest_step and end - first < given.size
}

// Returns a segment with the exits of the points before it, and the landmarks of those that go with
// it. A change of floor keeps only the landmarks that are seen on getting off.
fn Course.gather(self, at: Size) -> Segment {
  number = @numbers[at]
  segment = @given[number]
  junction = @given[(if at == 0 { 0 } else { @numbers[at - 1] + 1 })..=number]
  at_end = landmarks_at(segment.length, @given[number + 1..@boundary(at + 1)])
  Segment {
    ..segment,
    exits: junction.flat_map(each => each.exits),
    landmarks: if segment.floor_change is none {
      landmarks_at(0, @given[@boundary(at)..number]) + segment.landmarks + at_end
    } else {
      at_end
    },
  }
}

// Returns the landmarks of some points, as they're seen from one spot along a segment.
fn landmarks_at(along: Meters, points: [Segment]) -> List<Landmark> {
  points.flat_map(point => point.landmarks).map(landmark => Landmark { ..landmark, along })
}

pub fn Course.segments(self) -> [Segment] {
  if @gathered is some(segments) { segments } else { @given }
}

// Returns the caller's number for the place where the first `count` segments end. A point goes with
// the segment before it, or with the first if it opens the route.
pub fn Course.boundary(self, count: Size) -> Size {
  if count == 0 { 0 } else if count == @numbers.size { @given.size } else { @numbers[count] }
}

// Returns the length of the segments from `first` up to `end`, with that of their points.
pub fn Course.length_between(self, first: Size, end: Size) -> Meters fails RouteError {
  require first < end <= @numbers.size, @boundary(first) <= @boundary(end) <= @given.size
  claim if succeeds {
    result == @given[@boundary(first)..@boundary(end)].sum(each => each.length)
  }

  claim if fails error and @given.all(segment => segment.length >= 0) {
    error is :too_long(_) and route.has_fault(@given, none, error)
  }

  var length: Meters = 0
  for number in @boundary(first)..@boundary(end) {
    length = length.checked_add(@given[number].length) else fail :too_long(number)
  }

  length
}

// Says that a course has each segment that isn't a point, with all that the points around it bring.
pub spec fn Course.is_faithful(self) -> Bool {
  opaque

  are_course_numbers(@numbers, @given)
    and @segments().size == @numbers.size
    and every at, segment in @segments() { @is_gathered(at, segment) }
}

// Says that a segment has no length or is part of some drift, and isn't a change of floor.
pub spec fn is_point(given: [Segment], at: Int) -> Bool {
  require 0 <= at < given.size

  is_short(given[at])
    and (given[at].length == 0 or is_drift(given, run_start(given, at), run_end(given, at)))
}

// Says that a run of short segments is under 0.25 m in all, and isn't the whole route.
spec fn is_drift(given: [Segment], first: Int, end: Int) -> Bool {
  require 0 <= first <= end <= given.size

  given[first..end].sum(segment => segment.length) < 0.25 and (first > 0 or end < given.size)
}

// Where the short segments that lead up to segment `at` start.
spec fn run_start(given: [Segment], at: Int) -> Int {
  require 0 <= at <= given.size
  claim 0 <= result <= at

  if at > 0 and is_short(given[at - 1]) { run_start(given, at - 1) } else { at }
}

// Where the short segments from segment `at` on end.
spec fn run_end(given: [Segment], at: Int) -> Int {
  require 0 <= at <= given.size
  claim at <= result <= given.size

  if at < given.size and is_short(given[at]) { run_end(given, at + 1) } else { at }
}

spec fn are_course_numbers(numbers: [Size], given: [Segment]) -> Bool {
  if given.size > 0 and every at in 0..given.size { is_point(given, at) } { return numbers == [0] }
  are_non_points_before(numbers, given, given.size)
}

// Says that the numbers are those of just the segments before `end` that aren't points, in order.
spec fn are_non_points_before(numbers: [Size], given: [Segment], end: Int) -> Bool {
  require 0 <= end <= given.size

  (every at, number in numbers {
    number < end and every earlier in 0..at { numbers[earlier] < number }
  }) and every number in 0..end { numbers.has(number) == not is_point(given, number) }
}

// Says that a segment keeps its own name, length, heading and change of floor. Its exits are all
// those since the segment before. Its landmarks are those of its points and its own, in order. The
// ones that come before it are seen from its start, and those after it from its end. A change of
// floor has only the last.
spec fn Course.is_gathered(self, at: Int, segment: Segment) -> Bool {
  require are_course_numbers(@numbers, @given), 0 <= at < @numbers.size

  number = @numbers[at]
  own = @given[number]
  since = if at == 0 { 0 } else { @numbers[at - 1] + 1 }
  (first, end) = (if at == 0 { 0 } else { number }, @numbers.get(at + 1) else @given.size)
  earlier = if own.floor_change is none {
    @given[first..number]
        .flat_map(point => point.landmarks)
        .map(landmark => Landmark { ..landmark, along: 0 })
      + own.landmarks
  } else {
    []
  }

  later = @given[number + 1..end].flat_map(point => point.landmarks)
  segment.name == own.name
    and segment.length == own.length
    and segment.heading == own.heading
    and segment.floor_change == own.floor_change
    and segment.exits == @given[since..=number].flat_map(each => each.exits)
    and segment.landmarks
      == earlier + later.map(landmark => Landmark { ..landmark, along: own.length })
}

// How many of the course's segments come before one of the caller's.
pub spec fn Course.count_before(self, number: Int) -> Int { @numbers.count(each => each < number) }

// Says that an error is true of the route, by the caller's numbers. A junction is judged with the
// exits of its points.
pub spec fn Course.has_fault(self, destination: Destination?, error: RouteError) -> Bool {
  :indistinguishable_exit(number) = error else return route.has_fault(@given, destination, error)
  any at, each in @numbers {
    each == number and route.is_indistinguishable(@segments(), at)
  }
}
