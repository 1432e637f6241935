// Turns a route and its surrounding junctions into short written directions, which mention a turn
// only where a traveler has a real choice.

pub module

import ./internal/angles
import ./internal/distance
import ./internal/phrases
import ./internal/route
import ./internal/stretches
import ./internal/wording

pub type Heading = angles.Heading
pub type Meters = distance.Meters
pub type Units = distance.Units
pub type Segment = route.Segment
pub type Exit = route.Exit
pub type RouteError = route.RouteError
pub type Phrase = phrases.Phrase
pub type Phrases = phrases.Phrases
pub type PhraseError = phrases.PhraseError

pub data Options { units: Units = :metric }

// What to do along the segments from `first` up to `end`, which isn't included. The length is their
// exact total.
pub data Instruction { text: Text, first: Size, end: Size, length: Meters }

// Returns the instructions for a route, in travel order.
pub fn describe(
  segments: [Segment],
  words: Phrases,
  options: Options = Options {},
) -> List<Instruction> fails RouteError {
  route.check(segments)
  stretches.split(segments).map(stretch => {
    var sentences: List<Text> = [wording.opening(words, segments, stretch, options.units)]
    if stretch.end == segments.size { sentences.push(phrases.say(words, :arrive)) }

    text = sentences.join(phrases.say(words, :separator))
    Instruction { text, first: stretch.first, end: stretch.end, length: stretch.length }
  })
}
