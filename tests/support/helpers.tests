import directions {
  Exit, FloorChange, Heading, Landmark, Means, Meters, Options, Phrases, Segment, Vertical,
}

pub fn segment(name: Str, length: Meters, heading: Heading, exits: [Heading] = []) -> Segment {
  Segment { name, length, heading, exits: exits.map(exit => Exit { heading: exit }) }
}

pub fn ride(means: Means, going: Vertical, floor: Str, way: Segment) -> Segment {
  Segment { ..way, floor_change: FloorChange { means, going, floor } }
}

// Returns the text of each instruction in English, without the usual last sentence.
pub fn texts(segments: [Segment], options: Options = Options {}) -> List<Text> {
  directions.describe(segments, Phrases.english(), options)
    .map(instruction => Text(instruction.text.trim_suffix(" That brings you to your destination.")))
}

// Returns each instruction in English, after its range of segments.
pub fn numbered(route: [Segment], options: Options = Options {}) -> List<Text> {
  directions.describe(route, Phrases.english(), options)
    .map(instruction => "{instruction.first}..{instruction.end} {instruction.text}")
}

pub fn landmark(name: Str, along: Meters, bearing: Heading) -> Landmark {
  Landmark { name, along, bearing }
}

pub fn point_by(name: Str, bearing: Heading) -> Segment {
  Segment { length: 0, heading: 0, landmarks: [landmark(name, 0, bearing)] }
}

// Returns each instruction's text, or none if the route is refused.
pub fn wording(route: [Segment], options: Options) -> List<Text>? {
  instructions = directions.describe(route, Phrases.english(), options) catch _ { return none }
  instructions.map(instruction => instruction.text)
}
