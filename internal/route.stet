// What the caller supplies, and what can be wrong with it.
import ./angles { Heading, relative }
import ./distance { Meters }
import ./junction { look_alike }
import ./names { is_named, is_same_name }

// A straight piece of the route. A curve is several segments with no exits between them.
pub data Segment {
  name: Text = "",
  length: Meters,
  heading: Heading,

  // The other ways out of the junction where this segment starts.
  exits: List<Exit> = [],
  landmarks: List<Landmark> = [],

  // With this, the heading is the way that the traveler faces on getting on.
  floor_change: FloorChange? = none,
}

pub type Means = elevator | stairs | escalator | ramp
pub type Vertical = up | down

// `floor` is the name of the floor that it leads to, and `heading_off` is the way that the traveler
// faces on leaving it. By default they leave an elevator by the door that they came in at.
pub data FloorChange { means: Means, going: Vertical, floor: Text, heading_off: Heading? = none }

// Returns the way that a traveler faces at the end of a segment.
pub fn heading_off(segment: Segment) -> Heading {
  claim if segment.floor_change is none { result == segment.heading }
  claim if segment.floor_change is some(change) {
    match change.heading_off {
      some(given) => result == given
      none => relative(segment.heading, result) == if change.means == :elevator { 180 } else { 0 }
    }
  }

  change = segment.floor_change else return segment.heading
  if change.heading_off is some(heading) { return heading }
  if change.means == :elevator { segment.heading.floor_mod(360) + 180 } else { segment.heading }
}

// The heading is the direction in which the exit leads away from the junction.
pub data Exit { name: Text = "", heading: Heading }

// `along` is how far from the start of its segment the landmark is nearest, and `bearing` is its
// compass direction from there. A side would depend on the direction of travel, and a bearing
// doesn't.
pub data Landmark { name: Text, along: Meters, bearing: Heading }

// The bearing is its compass direction from the end of the route.
pub data Destination { name: Text, bearing: Heading }

// A number is the index of the segment that's at fault.
pub type RouteError =
  | negative_length(Int)
  | too_long(Int)
  | indistinguishable_exit(Int)
  | unnamed_landmark(Int)
  | misplaced_landmark(Int)
  | unnamed_destination
  | unnamed_floor(Int)

RouteError is Shown {
  fn text(self) -> Text {
    match self {
      :negative_length(at) => "segment {at} has a negative length"
      :too_long(at) => "the lengths up to segment {at} are too large to add up"
      :indistinguishable_exit(at) =>
        "an exit has the same heading as segment {at}, and no name tells them apart"
      :unnamed_landmark(at) => "a landmark of segment {at} has no name"
      :misplaced_landmark(at) => "a landmark of segment {at} is beyond one of its ends"
      :unnamed_destination => "the destination has no name"
      :unnamed_floor(at) => "segment {at} leads to a floor with no name"
    }
  }
}

pub fn check(segments: [Segment], destination: Destination?) fails RouteError {
  claim succeeds == is_well_formed(segments, destination)
  claim if fails error { has_fault(segments, destination, error) }
  claim if fails error { error is not :indistinguishable_exit(_) }

  if destination is some(place) and not is_named(place.name) { fail :unnamed_destination }
  for at, segment in segments {
    if segment.length < 0 { fail :negative_length(at) }
    if segment.floor_change is some(change) and not is_named(change.floor) {
      fail :unnamed_floor(at)
    }

    for landmark in segment.landmarks {
      if not is_named(landmark.name) { fail :unnamed_landmark(at) }
      if not (0 <= landmark.along <= segment.length) { fail :misplaced_landmark(at) }
    }
  }
}

pub spec fn is_well_formed(segments: [Segment], destination: Destination?) -> Bool {
  (if destination is some(place) { is_named(place.name) } else { true })
    and every segment in segments {
      segment.length >= 0
        and (if segment.floor_change is some(change) { is_named(change.floor) } else { true })
        and every landmark in segment.landmarks {
          is_named(landmark.name) and 0 <= landmark.along <= segment.length
        }
    }
}

// Says that an error is true of the route, and names the segment that's at fault.
pub spec fn has_fault(segments: [Segment], destination: Destination?, error: RouteError) -> Bool {
  match error {
    :negative_length(at) => segments.get(at) is some(segment) and segment.length < 0
    :too_long(at) => 0 <= at < segments.size and any first in 0..at {
      segments[first..at + 1].sum(segment => segment.length.units) > Int.max_value()
    }
    :indistinguishable_exit(at) => is_indistinguishable(segments, at)
    :unnamed_landmark(at) => segments.get(at) is some(segment)
      and any landmark in segment.landmarks { not is_named(landmark.name) }
    :misplaced_landmark(at) => segments.get(at) is some(segment)
      and any landmark in segment.landmarks {
        landmark.along < 0 or landmark.along > segment.length
      }
    :unnamed_destination => destination is some(place) and not is_named(place.name)
    :unnamed_floor(at) => segments.get(at) is some(segment)
      and segment.floor_change is some(change)
      and not is_named(change.floor)
  }
}

// Says that neither its heading nor a name of its own tells segment `at` from its exits. An exit
// that leads plainly elsewhere may have its name, as the other half of a cross street does.
pub spec fn is_indistinguishable(segments: [Segment], at: Int) -> Bool {
  segment = segments.get(at) else return false
  has_namesake = any exit in segment.exits {
    is_same_name(segment.name, exit.name)
      and if at == 0 {
        sets_off_alike(segment, exit)
      } else {
        facing = heading_off(segments[at - 1])
        look_alike(relative(facing, segment.heading), relative(facing, exit.heading))
      }
  }

  has_twin(segment) and (has_namesake or not is_named(segment.name))
}

// The direction that's named is within 22 degrees of the first segment, and fits any way within 44
// of it.
pub spec fn sets_off_alike(first: Segment, exit: Exit) -> Bool {
  relative(first.heading, exit.heading).abs() <= 22 + 44
}

// Says that one of the other exits has exactly the segment's heading.
pub spec fn has_twin(segment: Segment) -> Bool {
  any exit in segment.exits { (exit.heading - segment.heading).floor_mod(360) == 0 }
}
