// The words that directions are made of. No other module has any that a traveler reads.
import unicode

// The place that a phrase takes in the text. Two that can take the same place have to be worded
// differently, or a traveler couldn't tell them apart. Glue only joins other phrases.
pub type Role =
  | glue
  | action
  | sentence
  | position
  | ordinal
  | direction
  | distance
  | means
  | vertical

// A phrase in any language has the same placeholders as the English one, in any order.
pub table Phrase   | role: Role | english: Str {
  // The sentence that opens an instruction.
  depart           | :glue      | `Head {direction} and go {distance}.`
  depart_on        | :glue      | `Head {direction} on {name} and go {distance}.`
  go               | :glue      | `{action} and go {distance}.`
  go_onto          | :glue      | `{action} onto {name} and go {distance}.`
  go_staying_on    | :glue      | `{action} to stay on {name} and go {distance}.`

  // The same, after a ride, where there's only one way on.
  walk             | :glue      | `Go {distance}.`
  walk_along       | :glue      | `Follow {name} for {distance}.`

  // The way onto a ride.
  depart_to_ride   | :glue      | `Head {direction}.`
  go_to_ride       | :glue      | `{action}.`

  // An {action}.
  straight         | :action    | "Continue straight"
  slight_left      | :action    | "Bear left"
  slight_right     | :action    | "Bear right"
  turn_left        | :action    | "Turn left"
  turn_right       | :action    | "Turn right"
  sharp_left       | :action    | "Turn sharp left"
  sharp_right      | :action    | "Turn sharp right"
  end_left         | :action    | "At the end, turn left"
  end_right        | :action    | "At the end, turn right"
  fork_left        | :action    | "Keep left at the fork"
  fork_right       | :action    | "Keep right at the fork"
  nth_left         | :action    | `Take the {ordinal} left`
  nth_right        | :action    | `Take the {ordinal} right`
  gentler_left     | :action    | "Take the gentler of the two lefts"
  gentler_right    | :action    | "Take the gentler of the two rights"
  sharper_left     | :action    | "Take the sharper of the two lefts"
  sharper_right    | :action    | "Take the sharper of the two rights"
  ranked           | :action    | `Of the {count} ways, take the {ordinal} from the left`
  ranked_by_number | :action    | `Of the {count} ways, take number {number} from the left`
  depart_ranked    | :action    | `Of the {count} ways leading {direction}, take the {ordinal} from the left`
  depart_by_number | :action    | `Of the {count} ways leading {direction}, take number {number} from the left`
  turn_around      | :action    | "Turn around"
  double_back      | :action    | "Double back"

  // The other sentences.
  bend_left        | :sentence  | "The way bends left."
  bend_right       | :sentence  | "The way bends right."
  winding          | :sentence  | "The way winds."
  new_name         | :sentence  | `On the way it becomes {name}.`
  landmark         | :sentence  | `Look for {name} {position}.`
  pass_nth_left    | :sentence  | `Go past the {ordinal} opening on your left.`
  pass_nth_right   | :sentence  | `Go past the {ordinal} opening on your right.`
  pass_many_left   | :sentence  | `Go past {number} openings on your left.`
  pass_many_right  | :sentence  | `Go past {number} openings on your right.`
  not_a_corner     | :sentence  | "The next turn is at a junction, not a corner."
  ride             | :sentence  | `Take {means} {up_or_down} to {floor}.`
  ride_named       | :sentence  | `Take {means} ({name}) {up_or_down} to {floor}.`
  step_out         | :sentence  | "Step out."
  arrive           | :sentence  | "That brings you to your destination."
  arrive_at        | :sentence  | `You will then find {name} {position}.`

  // A {position}.
  ahead            | :position  | "ahead of you"
  on_left          | :position  | "on your left"
  on_right         | :position  | "on your right"
  behind           | :position  | "behind you"

  // An {ordinal}.
  first            | :ordinal   | "first"
  second           | :ordinal   | "second"
  third            | :ordinal   | "third"
  fourth           | :ordinal   | "fourth"
  fifth            | :ordinal   | "fifth"

  // A {direction}.
  north            | :direction | "north"
  northeast        | :direction | "northeast"
  east             | :direction | "east"
  southeast        | :direction | "southeast"
  south            | :direction | "south"
  southwest        | :direction | "southwest"
  west             | :direction | "west"
  northwest        | :direction | "northwest"
  forward          | :direction | "straight ahead"
  forward_right    | :direction | "ahead and to your right"
  rightward        | :direction | "to your right"
  back_right       | :direction | "back and to your right"
  back             | :direction | "straight back"
  back_left        | :direction | "back and to your left"
  leftward         | :direction | "to your left"
  forward_left     | :direction | "ahead and to your left"

  // A {distance}.
  under_a_meter    | :distance  | "less than 1 m"
  meters           | :distance  | `{number} m`
  kilometers       | :distance  | `{whole}.{tenths} km`
  under_a_foot     | :distance  | "less than 1 ft"
  feet             | :distance  | `{number} ft`
  miles            | :distance  | `{whole}.{tenths} mi`

  // A ride's {means}.
  elevator         | :means     | "the elevator"
  stairs           | :means     | "the stairs"
  escalator        | :means     | "the escalator"
  ramp             | :means     | "the ramp"

  // Its {up_or_down}.
  up               | :vertical  | "up"
  down             | :vertical  | "down"

  // What goes between two sentences.
  separator        | :glue      | " "
}

// Each of these would lose something that a traveler needs, or print something that they don't.
pub type PhraseError =
  | missing(Phrase)
  | blank(Phrase)
  | wrong_placeholders(Phrase)
  | same_words(Phrase, Phrase)

PhraseError is Shown {
  fn text(self) -> Text {
    match self {
      :missing(phrase) => "the phrase {phrase.name} is missing"
      :blank(phrase) => "the phrase {phrase.name} is blank"
      :wrong_placeholders(phrase) =>
        "the phrase {phrase.name} needs the same placeholders as \"{phrase.english}\""
      :same_words(a, b) => "the phrases {a.name} and {b.name} have the same words"
    }
  }
}

// A complete set of phrases that has been checked.
pub type Phrases { templates: List<Text> } where templates.size == Phrase.all.size

pub fn Phrases.english() -> Phrases {
  Phrases { templates: Phrase.all.map(phrase => Text(phrase.english)) }
}

// Makes a set from a template for every phrase, so that none is silently left in English.
pub fn Phrases.of(templates: [(Phrase, Str)]) -> Phrases fails PhraseError {
  for phrase in Phrase.all {
    if not templates.any(((given, _)) => given == phrase) { fail :missing(phrase) }
  }

  Phrases.english().reworded(templates)
}

// Returns this set with some phrases changed. If one is given twice, the later template is used.
pub fn Phrases.reworded(self, changes: [(Phrase, Str)]) -> Phrases fails PhraseError {
  var templates = copy @templates
  for (phrase, template) in changes { templates[Int(phrase)] = template }

  for at, phrase in Phrase.all {
    template = templates[at]
    if phrase != :separator and is_blank(template) { fail :blank(phrase) }
    if placeholders(template) != placeholders(phrase.english) { fail :wrong_placeholders(phrase) }
    for earlier in Phrase.all[..at] {
      if must_differ(earlier, phrase) and have_same_words(templates[Int(earlier)], template) {
        fail :same_words(earlier, phrase)
      }
    }
  }

  Phrases { templates }
}

fn must_differ(a: Phrase, b: Phrase) -> Bool {
  a.role == b.role and a.role != :glue and (a, b) != (Phrase.turn_around, Phrase.double_back)
}

// Unlike `Str.is_blank`, this doesn't take a zero-width character for a space.
fn is_blank(template: Str) -> Bool { unicode.trim(template).is_empty() }

// A template isn't a name, so the spaces within it count.
fn have_same_words(a: Str, b: Str) -> Bool { unicode.name_key(a) == unicode.name_key(b) }

// Returns none if a brace isn't part of a placeholder.
fn placeholders(template: Str) -> Set<Text>? {
  if template.count("\{") != template.count("}") { return none }

  var names = Set<Text>()
  for piece in template.split('{').list()[1..] {
    (name, rest) = piece.cut('}')
    if rest is none { return none }
    names.add(name)
  }

  names
}

// Fills in a phrase's placeholders. It makes one pass, so braces in a value are left as they are.
pub fn say(phrases: Phrases, phrase: Phrase, values: [(Str, Str)] = []) -> Text {
  pieces = phrases.templates[Int(phrase)].split('{').list()
  var text = Text(pieces[0])
  for piece in pieces[1..] {
    (name, rest) = piece.cut('}')
    (_, value) =
      values.first_where(((key, _)) => key == name) else panic("every placeholder is given a value")
    after = rest else panic("the template's braces were checked")
    text.add(value)

    // The period of an abbreviation ends the sentence too.
    text.add(if value.ends_with(".") { after.trim_prefix(".") } else { after })
  }

  text
}
