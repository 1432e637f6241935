import directions { Exit, Heading, Meters, Options, Phrases, Segment }

pub fn segment(name: Str, length: Meters, heading: Heading, exits: [Heading] = []) -> Segment {
  Segment { name, length, heading, exits: exits.map(exit => Exit { heading: exit }) }
}

// Returns the text of each instruction in English, without the usual last sentence.
pub fn texts(segments: [Segment], options: Options = Options {}) -> List<Text> {
  directions.describe(segments, Phrases.english(), options)
    .map(instruction => Text(instruction.text.trim_suffix(" That brings you to your destination.")))
}
