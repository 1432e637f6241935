// What the caller supplies, and what can be wrong with it.
import ./angles { Heading }
import ./distance { Meters }

// A straight piece of the route. A curve is several segments with no exits between them.
pub data Segment {
  name: Text = "",
  length: Meters,
  heading: Heading,

  // The other ways out of the junction where this segment starts.
  exits: List<Exit> = [],
}

// The heading is the direction in which the exit leads away from the junction.
pub data Exit { name: Text = "", heading: Heading }

// Each case holds the index of the segment that's at fault.
pub type RouteError = negative_length(Int) | too_long(Int) | indistinguishable_exit(Int)

RouteError is Shown {
  fn text(self) -> Text {
    match self {
      :negative_length(at) => "segment {at} has a negative length"
      :too_long(at) => "the lengths up to segment {at} are too large to add up"
      :indistinguishable_exit(at) =>
        "an exit has the same heading as segment {at}, and no name tells them apart"
    }
  }
}

pub fn check(segments: [Segment]) fails RouteError {
  for at, segment in segments {
    if segment.length < 0 { fail :negative_length(at) }
  }
}
