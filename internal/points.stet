// A segment of no length is just a point, and has no real heading or name, unless it's a change of
// floor. This takes the points out of a route, so that no other module has to know about them.
import ./route { Destination, Landmark, RouteError, Segment }

part proofs/points

// The segments that are really walked, out of those that the caller gave.
pub type Walk {
  pub readonly given: [Segment],

  // The caller's number for each.
  pub readonly numbers: List<Size>,

  // This is none if the route needs no change, since copying it can take longer than describing it.
  gathered: List<Segment>? = none,
}

pub fn Walk.new(given: [Segment]) -> Walk {
  claim result.given == given and result.is_faithful()

  (numbers, has_ride) = survey(given)
  var walk = Walk { given, numbers }
  needs_change = walk.numbers.size < given.size or has_ride
  proof if not needs_change { nothing_to_gather(walk) }
  if needs_change {
    walk.gathered = List.filled_by(walk.numbers.size, at => walk.gather(at))
  }

  walk
}

// Returns the numbers of the segments that are walked, and whether any is a change of floor. It's
// one pass, since a second one slows a long route. With nothing but points, the first is treated as
// though it had a length.
fn survey(given: [Segment]) -> (List<Size>, Bool) {
  claim are_walked(result.0, given)
  claim result.1 == given.any(segment => segment.floor_change is not none)

  var numbers = List<Size>(), has_ride = false
  for number, segment in given {
    if segment.floor_change is not none { has_ride = true }
    if segment.length != 0 or segment.floor_change is not none { numbers.push(number) }
  }

  if numbers.is_empty() and not given.is_empty() { numbers.push(0) }
  (numbers, has_ride)
}

// Returns a segment with the exits of the points before it, and the landmarks of those that go with
// it. A change of floor keeps only the landmarks that are seen on getting off.
fn Walk.gather(self, at: Size) -> Segment {
  number = @numbers[at]
  segment = @given[number]
  junction = @given[(if at == 0 { 0 } else { @numbers[at - 1] + 1 })..=number]
  at_end = landmarks_of(@given[number + 1..@boundary(at + 1)])
    .map(landmark => Landmark { ..landmark, along: segment.length })
  Segment {
    ..segment,
    exits: junction.flat_map(each => each.exits),
    landmarks: if segment.floor_change is none {
      landmarks_of(@given[@boundary(at)..=number]) + at_end
    } else {
      at_end
    },
  }
}

fn landmarks_of(segments: [Segment]) -> List<Landmark> {
  segments.flat_map(segment => segment.landmarks)
}

pub fn Walk.segments(self) -> [Segment] {
  if @gathered is some(segments) { segments } else { @given }
}

// Returns the caller's number for the place where the first `count` segments end. A point goes with
// the segment before it, or with the first if it opens the route.
pub fn Walk.boundary(self, count: Size) -> Size {
  if count == 0 { 0 } else if count == @numbers.size { @given.size } else { @numbers[count] }
}

// Returns an error about one of the walk's segments, with the caller's number for it.
pub fn Walk.renumbered(self, error: RouteError) -> RouteError {
  match error {
    :negative_length(at) => :negative_length(@numbers[at])
    :too_long(at) => :too_long(@numbers[at])
    :indistinguishable_exit(at) => :indistinguishable_exit(@numbers[at])
    :unnamed_landmark(at) => :unnamed_landmark(@numbers[at])
    :misplaced_landmark(at) => :misplaced_landmark(@numbers[at])
    :unnamed_destination => :unnamed_destination
    :unnamed_floor(at) => :unnamed_floor(@numbers[at])
  }
}

// Says that a walk has each segment that's walked, with all that the points around it bring.
pub spec fn Walk.is_faithful(self) -> Bool {
  opaque

  are_walked(@numbers, @given)
    and @segments().size == @numbers.size
    and every at, segment in @segments() { @is_gathered(at, segment) }
}

pub spec fn is_point(segment: Segment) -> Bool {
  segment.length == 0 and segment.floor_change is none
}

spec fn are_walked(numbers: [Size], given: [Segment]) -> Bool {
  if given.size > 0 and every segment in given { is_point(segment) } { return numbers == [0] }
  are_lengths_before(numbers, given, given.size)
}

// Says that the numbers are those of just the segments before `end` that aren't points, in order.
spec fn are_lengths_before(numbers: [Size], given: [Segment], end: Int) -> Bool {
  require 0 <= end <= given.size

  (every at, number in numbers {
    number < end and every earlier in 0..at { numbers[earlier] < number }
  }) and every number in 0..end { numbers.has(number) == not is_point(given[number]) }
}

// Says that a segment keeps its own name, length, heading and change of floor. Its exits are all
// those since the segment before. Its landmarks are those of its points and its own, in order, and
// the ones that come after it are seen from its end. A change of floor has only those.
spec fn Walk.is_gathered(self, at: Int, segment: Segment) -> Bool {
  require are_walked(@numbers, @given), 0 <= at < @numbers.size

  number = @numbers[at]
  own = @given[number]
  since = if at == 0 { 0 } else { @numbers[at - 1] + 1 }
  (first, end) = (if at == 0 { 0 } else { number }, @numbers.get(at + 1) else @given.size)
  earlier = if own.floor_change is none {
    @given[first..=number].flat_map(each => each.landmarks)
  } else {
    []
  }

  later = @given[number + 1..end].flat_map(point => point.landmarks)
  segment.name == own.name
    and segment.length == own.length
    and segment.heading == own.heading
    and segment.floor_change == own.floor_change
    and segment.exits == @given[since..=number].flat_map(each => each.exits)
    and segment.landmarks
      == earlier + later.map(landmark => Landmark { ..landmark, along: own.length })
}

// How many of the walk's segments come before one of the caller's.
pub spec fn Walk.count_before(self, number: Int) -> Int { @numbers.count(each => each < number) }

// Says that an error is true of the route, by the caller's numbers. A junction is judged with the
// exits of its points.
pub spec fn Walk.has_fault(self, destination: Destination?, error: RouteError) -> Bool {
  :indistinguishable_exit(number) = error else return route.has_fault(@given, destination, error)
  any at, each in @numbers {
    each == number and route.is_indistinguishable(@segments(), at)
  }
}
