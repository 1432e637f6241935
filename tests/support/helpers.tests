// Short ways to write a route, and to read its directions.
import directions {
  Exit, FloorChange, Heading, Landmark, Means, Meters, Options, Phrases, Segment, Vertical,
}

pub fn segment(name: Str, length: Meters, heading: Heading, exits: [Heading] = []) -> Segment {
  Segment { name, length, heading, exits: exits.map(exit => Exit { heading: exit }) }
}

// Adds an exit that has a name. Those that `segment` takes have none.
pub fn with_exit(name: Str, heading: Heading, way: Segment) -> Segment {
  Segment { ..way, exits: [Exit { name, heading }] + way.exits }
}

// Each landmark is given as its name, how far along it is, and its bearing.
pub fn with_landmarks(landmarks: [(Str, Meters, Heading)], way: Segment) -> Segment {
  added = landmarks.map(((name, along, bearing)) => Landmark { name, along, bearing })
  Segment { ..way, landmarks: way.landmarks + added }
}

// Returns a point from which one landmark is seen.
pub fn point_by(name: Str, bearing: Heading) -> Segment {
  with_landmarks([(name, 0, bearing)], segment("", 0, 0))
}

pub fn ride(means: Means, going: Vertical, floor: Str, way: Segment) -> Segment {
  Segment { ..way, floor_change: FloorChange { means, going, floor } }
}

// Returns the text of each instruction in English, without the usual last sentence.
pub fn texts(segments: [Segment], options: Options = Options {}) -> List<Text> {
  directions.describe(segments, Phrases.english(), options)
    .map(instruction => Text(instruction.text.trim_suffix(" That brings you to your destination.")))
}

// Returns each instruction in English, after its range of segments.
pub fn numbered(route: [Segment], options: Options = Options {}) -> List<Text> {
  directions.describe(route, Phrases.english(), options)
    .map(instruction => "{instruction.first}..{instruction.end} {instruction.text}")
}

// Returns each instruction's text, or none if the route is refused.
pub fn wording(route: [Segment], options: Options) -> List<Text>? {
  instructions = directions.describe(route, Phrases.english(), options) catch _ { return none }
  instructions.map(instruction => instruction.text)
}
