// Picks the landmarks to mention along a stretch, and works out where the traveler sees each one.
import ./angles { Position, position_of }
import ./names { is_same_name }
import ./route { Landmark, Segment, heading_off }

// `at` is the index of the segment that it's seen from.
pub data Sighting { at: Size, name: Text, position: Position }

// Returns up to `most_landmarks` sightings, in travel order. It keeps the last ones, since those
// tell the traveler that the next instruction is near. Those of a change of floor are seen on
// getting off.
pub fn sightings(segments: [Segment], most_landmarks: Size) -> List<Sighting> {
  claim result.size <= most_landmarks
  claim every sighting in result { is_true(sighting, segments) }
  claim if most_landmarks > 0 and segments.any(segment => segment.landmarks.size > 0) {
    result.size > 0
  }

  // While there's room, a landmark is mentioned in each position that it's seen in.
  claim if result.size < most_landmarks { are_all_seen(result, segments) }

  var seen = List<Sighting>()
  for at, segment in segments {
    in_order = segment.landmarks.sorted_by(landmark => landmark.along.units)
    for done, landmark in in_order {
      // Those of the segments before are seen, and so are this one's so far.
      invariant are_all_seen(seen, segments[..at])
      invariant every earlier in in_order[..done] { is_seen(seen, earlier, heading_off(segment)) }

      position = position_of(heading_off(segment), landmark.bearing)

      // A long building may be listed for each segment that runs beside it.
      is_repeat = seen.last() is some(last)
        and last.position == position
        and is_same_name(last.name, landmark.name)
      if not is_repeat { seen.push(Sighting { at, name: landmark.name, position }) }
    }
  }

  seen.last_items(most_landmarks)
}

// Says that the segment has a landmark of that name, which is in that position for someone on it.
pub spec fn is_true(sighting: Sighting, segments: [Segment]) -> Bool {
  segment = segments.get(sighting.at) else return false
  any landmark in segment.landmarks {
    landmark.name == sighting.name
      and sighting.position == position_of(heading_off(segment), landmark.bearing)
  }
}

spec fn are_all_seen(sightings: [Sighting], segments: [Segment]) -> Bool {
  every segment in segments {
    every landmark in segment.landmarks { is_seen(sightings, landmark, heading_off(segment)) }
  }
}

spec fn is_seen(sightings: [Sighting], landmark: Landmark, heading: Int) -> Bool {
  any sighting in sightings {
    sighting.position == position_of(heading, landmark.bearing)
      and (sighting.name == landmark.name or is_same_name(sighting.name, landmark.name))
  }
}
