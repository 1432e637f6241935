// What the caller supplies, and what can be wrong with it.
import ./angles { Heading }
import ./distance { Meters }
import ./names { is_named }

// A straight piece of the route. A curve is several segments with no exits between them.
pub data Segment {
  name: Text = "",
  length: Meters,
  heading: Heading,

  // The other ways out of the junction where this segment starts.
  exits: List<Exit> = [],
  landmarks: List<Landmark> = [],
}

// The heading is the direction in which the exit leads away from the junction.
pub data Exit { name: Text = "", heading: Heading }

// `along` is how far from the start of its segment the landmark is nearest, and `bearing` is its
// compass direction from there. A side would depend on the direction of travel, and a bearing
// doesn't.
pub data Landmark { name: Text, along: Meters, bearing: Heading }

// The bearing is its compass direction from the end of the route.
pub data Destination { name: Text, bearing: Heading }

// A number is the index of the segment that's at fault.
pub type RouteError =
  | negative_length(Int)
  | too_long(Int)
  | indistinguishable_exit(Int)
  | unnamed_landmark(Int)
  | misplaced_landmark(Int)
  | unnamed_destination

RouteError is Shown {
  fn text(self) -> Text {
    match self {
      :negative_length(at) => "segment {at} has a negative length"
      :too_long(at) => "the lengths up to segment {at} are too large to add up"
      :indistinguishable_exit(at) =>
        "an exit has the same heading as segment {at}, and no name tells them apart"
      :unnamed_landmark(at) => "a landmark of segment {at} has no name"
      :misplaced_landmark(at) => "a landmark of segment {at} is beyond one of its ends"
      :unnamed_destination => "the destination has no name"
    }
  }
}

pub fn check(segments: [Segment], destination: Destination?) fails RouteError {
  if destination is some(place) and not is_named(place.name) { fail :unnamed_destination }
  for at, segment in segments {
    if segment.length < 0 { fail :negative_length(at) }
    for landmark in segment.landmarks {
      if not is_named(landmark.name) { fail :unnamed_landmark(at) }
      if not (0 <= landmark.along <= segment.length) { fail :misplaced_landmark(at) }
    }
  }
}
