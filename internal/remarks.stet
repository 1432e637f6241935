// Finds what's worth mentioning along a stretch, where the traveler has nothing to decide.
import ./angles { Side, angle_between }
import ./bends { Curve }
import ./following { Followed, name_followed }
import ./landmarks { Sighting }
import ./names { is_named, is_same_name }
import ./route { Segment }

pub type Remark = bend(Side) | winding | new_name(Text) | landmark(Sighting)

// A way with more bends than this is just said to wind.
const most_bends = 2

// Takes the segments of one stretch, and returns its remarks in travel order.
pub fn along(segments: [Segment], most_landmarks: Size) -> List<Remark> {
  require segments.size > 0
  claim every remark in result { is_true(remark, segments) }
  claim result.count(remark => remark is :bend(_)) <= 2
  claim every at in 1..segments.size {
    if changes_name(segments, at) { result.has(:new_name(segments[at].name)) }
  }

  sightings = landmarks.sightings(segments, most_landmarks)
  var remarks = List<Remark>(), curve = Curve(), followed = Followed(segments[0]), mentioned = 0
  for at, segment in segments {
    invariant followed.name == name_followed(segments, 0, max(at, 1))
    invariant every done in 1..at {
      if changes_name(segments, done) { remarks.has(:new_name(segments[done].name)) }
    }

    if at > 0 {
      turn = angle_between(segments[at - 1].heading, segment.heading)
      if curve.follow(turn) is some(side) { remarks.push(:bend(side)) }
      if followed.go_onto(segment) is some(before) and not is_same_name(before, segment.name) {
        remarks.push(:new_name(segment.name))
      }
    }

    while sightings.get(mentioned) is some(sighting) and sighting.at == at {
      decreases sightings.size - mentioned

      remarks.push(:landmark(sighting))
      mentioned += 1
    }
  }

  sum_up_bends(edit remarks)
  remarks
}

fn sum_up_bends(edit remarks: List<Remark>) {
  if remarks.count(remark => remark is :bend(_)) <= most_bends { return }

  first = remarks.find_where(remark => remark is :bend(_)) else panic("there are bends")
  remarks[first] = :winding
  remarks.retain(remark => remark is not :bend(_))
}

// Says that a segment has a name, and that it isn't the last one before it.
pub spec fn changes_name(segments: [Segment], at: Int) -> Bool {
  require 0 < at < segments.size

  is_named(segments[at].name)
    and not is_same_name(name_followed(segments, 0, at), segments[at].name)
}

// Says that a landmark is where it's said to be, and that a name is that of one of the segments.
pub spec fn is_true(remark: Remark, segments: [Segment]) -> Bool {
  match remark {
    :landmark(sighting) => landmarks.is_true(sighting, segments)
    :new_name(name) => any segment in segments { segment.name == name }
    :bend(_) | :winding => true
  }
}
