// A segment of no length is just a point, and has no real heading or name. This takes the points
// out of a route, so that no other module has to know about them.
import ./route { Landmark, RouteError, Segment }

// The segments that are really walked, out of those that the caller gave.
pub type Walk {
  given: [Segment],

  // The caller's number for each.
  numbers: List<Size>,

  // This is none if there are no points, since copying a route can take longer than describing it.
  without_points: List<Segment>? = none,
}

pub fn Walk.new(given: [Segment]) -> Walk {
  var walk = Walk { given, numbers: numbers_walked(given) }
  if walk.numbers.size < given.size {
    walk.without_points = List.filled_by(walk.numbers.size, at => walk.gather(at))
  }

  walk
}

// With nothing but points, the first is treated as though it had a length.
fn numbers_walked(given: [Segment]) -> List<Size> {
  var numbers = List<Size>()
  for number, segment in given {
    if segment.length != 0 { numbers.push(number) }
  }

  if numbers.is_empty() and not given.is_empty() { [0] } else { numbers }
}

// Returns a segment with the exits of the points before it, and the landmarks of those that go with
// it.
fn Walk.gather(self, at: Size) -> Segment {
  number = @numbers[at]
  segment = @given[number]
  junction = @given[(if at == 0 { 0 } else { @numbers[at - 1] + 1 })..=number]
  at_end = landmarks_of(@given[number + 1..@boundary(at + 1)])
    .map(landmark => Landmark { ..landmark, along: segment.length })
  Segment {
    ..segment,
    exits: junction.flat_map(each => each.exits),
    landmarks: landmarks_of(@given[@boundary(at)..=number]) + at_end,
  }
}

fn landmarks_of(segments: [Segment]) -> List<Landmark> {
  segments.flat_map(segment => segment.landmarks)
}

pub fn Walk.segments(self) -> [Segment] {
  if @without_points is some(segments) { segments } else { @given }
}

// Returns the caller's number for the place where the first `count` segments end. A point goes with
// the segment before it, or with the first if it opens the route.
pub fn Walk.boundary(self, count: Size) -> Size {
  if count == 0 { 0 } else if count == @numbers.size { @given.size } else { @numbers[count] }
}

// Returns an error about one of the walk's segments, with the caller's number for it.
pub fn Walk.renumbered(self, error: RouteError) -> RouteError {
  match error {
    :negative_length(at) => :negative_length(@numbers[at])
    :too_long(at) => :too_long(@numbers[at])
    :indistinguishable_exit(at) => :indistinguishable_exit(@numbers[at])
    :unnamed_landmark(at) => :unnamed_landmark(@numbers[at])
    :misplaced_landmark(at) => :misplaced_landmark(@numbers[at])
    :unnamed_destination => :unnamed_destination
  }
}
