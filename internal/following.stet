// Keeps track of the name that a traveler is following along a stretch. It's the last one that
// they've been on, so a segment with no name, such as a bridge, doesn't interrupt the name around
// it.
import ./names { is_named }
import ./route { Segment }

// The name is blank until the stretch has had one.
pub type Followed { pub readonly name: Str }

pub fn Followed.new(first: Segment) -> Followed { Followed { name: first.name } }

// If the next segment has a name, that takes over, and the one that it replaces is returned. The
// two may be the same name.
pub fn Followed.go_onto(edit self, take next: read Segment) -> Str? {
  if is_named(next.name) { replace(edit @name, next.name) } else { none }
}

// The same name for claims, after the segments from `first` up to `end`.
pub spec fn name_followed(segments: [Segment], first: Int, end: Int) -> Str {
  require 0 <= first < end <= segments.size

  // `no_early_stop` passes this to `is_same_name`. That's ordinary code, which takes only a text of
  // a size that could be stored, and a spec function's result has no such limit unless it says so.
  claim result.size <= Size.max_items()

  name = segments[end - 1].name[..]
  if is_named(name) or end - 1 == first { name } else { name_followed(segments, first, end - 1) }
}
