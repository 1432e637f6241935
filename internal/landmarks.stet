// Picks the landmarks to mention along a stretch, and works out where the traveler sees each one.
import ./angles { Position, position_of }
import ./names { is_same_name }
import ./route { Segment }

// `at` is the index of the segment that it's seen from.
pub data Sighting { at: Size, name: Text, position: Position }

// Returns up to `limit` sightings, in travel order. It keeps the last ones, since those tell the
// traveler that the next instruction is near.
pub fn sightings(segments: [Segment], limit: Size) -> List<Sighting> {
  claim result.size <= limit
  claim every sighting in result { is_true(sighting, segments) }
  claim if limit > 0 and segments.any(segment => segment.landmarks.size > 0) { result.size > 0 }

  var seen = List<Sighting>()
  for at, segment in segments {
    for landmark in segment.landmarks.sorted_by(landmark => landmark.along.units) {
      position = position_of(segment.heading, landmark.bearing)

      // A long building may be listed for each segment that runs beside it.
      is_repeat = seen.last() is some(last)
        and last.position == position
        and is_same_name(last.name, landmark.name)
      if not is_repeat { seen.push(Sighting { at, name: landmark.name, position }) }
    }
  }

  seen.last_items(limit)
}

// Says that the segment has a landmark of that name, which is in that position for someone on it.
pub spec fn is_true(sighting: Sighting, segments: [Segment]) -> Bool {
  segment = segments.get(sighting.at) else return false
  any landmark in segment.landmarks {
    landmark.name == sighting.name
      and sighting.position == position_of(segment.heading, landmark.bearing)
  }
}
