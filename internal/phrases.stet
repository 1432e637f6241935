// The words that directions are made of. No other module has any that a traveler reads.
import ./names { is_named, is_same_name }

// A phrase in any language has the same placeholders as the English one, in any order.
pub table Phrase   | english: Str {
  // The sentence that opens an instruction.
  depart           | `Head {direction} and go {distance}.`
  depart_on        | `Head {direction} on {name} and go {distance}.`
  go               | `{action} and go {distance}.`
  go_onto          | `{action} onto {name} and go {distance}.`
  go_staying_on    | `{action} to stay on {name} and go {distance}.`

  // Its {action}.
  straight         | "Continue straight"
  slight_left      | "Bear left"
  slight_right     | "Bear right"
  turn_left        | "Turn left"
  turn_right       | "Turn right"
  sharp_left       | "Turn sharp left"
  sharp_right      | "Turn sharp right"
  end_left         | "At the end, turn left"
  end_right        | "At the end, turn right"
  fork_left        | "Keep left at the fork"
  fork_right       | "Keep right at the fork"
  nth_left         | `Take the {ordinal} left`
  nth_right        | `Take the {ordinal} right`
  gentler_left     | "Take the gentler of the two lefts"
  gentler_right    | "Take the gentler of the two rights"
  sharper_left     | "Take the sharper of the two lefts"
  sharper_right    | "Take the sharper of the two rights"
  ranked           | `Of the {count} ways, take the {ordinal} from the left`
  ranked_by_number | `Of the {count} ways, take number {number} from the left`
  depart_ranked    | `Of the {count} ways that lead {direction}, take the {ordinal} from the left`
  depart_by_number | `Of the {count} ways that lead {direction}, take number {number} from the left`
  turn_around      | "Turn around"
  double_back      | "Double back"

  // The other sentences.
  bend_left        | "The way bends left."
  bend_right       | "The way bends right."
  winding          | "The way winds."
  new_name         | `On the way it becomes {name}.`
  landmark         | `Look for {name} {position}.`
  pass_nth_left    | `Go past the {ordinal} opening on your left.`
  pass_nth_right   | `Go past the {ordinal} opening on your right.`
  pass_many_left   | `Go past {number} openings on your left.`
  pass_many_right  | `Go past {number} openings on your right.`
  arrive           | "That brings you to your destination."
  arrive_at        | `You will then find {name} {position}.`

  // A {position}.
  ahead            | "ahead of you"
  on_left          | "on your left"
  on_right         | "on your right"
  behind           | "behind you"

  // An {ordinal}.
  first            | "first"
  second           | "second"
  third            | "third"
  fourth           | "fourth"
  fifth            | "fifth"

  // A {direction}.
  north            | "north"
  northeast        | "northeast"
  east             | "east"
  southeast        | "southeast"
  south            | "south"
  southwest        | "southwest"
  west             | "west"
  northwest        | "northwest"
  forward          | "straight ahead"
  forward_right    | "ahead and to your right"
  rightward        | "to your right"
  back_right       | "back and to your right"
  back             | "straight back"
  back_left        | "back and to your left"
  leftward         | "to your left"
  forward_left     | "ahead and to your left"

  // A {distance}.
  under_a_meter    | "less than 1 m"
  meters           | `{number} m`
  kilometers       | `{whole}.{tenths} km`
  under_a_foot     | "less than 1 ft"
  feet             | `{number} ft`
  miles            | `{whole}.{tenths} mi`

  // What goes between two sentences.
  separator        | " "
}

// Each of these would lose something that a traveler needs, or print something that they don't.
pub type PhraseError =
  | missing(Phrase)
  | blank(Phrase)
  | wrong_placeholders(Phrase)
  | same_words(Phrase, Phrase)

PhraseError is Shown {
  fn text(self) -> Text {
    match self {
      :missing(phrase) => "the phrase {phrase.name} is missing"
      :blank(phrase) => "the phrase {phrase.name} is blank"
      :wrong_placeholders(phrase) =>
        "the phrase {phrase.name} needs the same placeholders as \"{phrase.english}\""
      :same_words(a, b) => "the phrases {a.name} and {b.name} have the same words"
    }
  }
}

// A complete set of phrases that has been checked.
pub type Phrases { templates: List<Text> } where templates.size == Phrase.all.size

pub fn Phrases.english() -> Phrases {
  Phrases { templates: Phrase.all.map(phrase => Text(phrase.english)) }
}

// Makes a set from a template for every phrase, so that none is silently left in English.
pub fn Phrases.of(templates: [(Phrase, Str)]) -> Phrases fails PhraseError {
  for phrase in Phrase.all {
    if not templates.any(((given, _)) => given == phrase) { fail :missing(phrase) }
  }

  Phrases.english().reworded(templates)
}

// Returns this set with some phrases changed. If one is given twice, the later template is used.
pub fn Phrases.reworded(self, changes: [(Phrase, Str)]) -> Phrases fails PhraseError {
  var templates = copy @templates
  for (phrase, template) in changes { templates[Int(phrase)] = template }

  for at, phrase in Phrase.all {
    template = templates[at]
    if phrase != :separator and not is_named(template) { fail :blank(phrase) }
    if placeholders(template) != placeholders(phrase.english) { fail :wrong_placeholders(phrase) }
    if templates[..at].find_where(earlier => is_same_name(earlier, template)) is some(twin) {
      fail :same_words(Phrase.all[twin], phrase)
    }
  }

  Phrases { templates }
}

// Returns none if a brace isn't part of a placeholder.
fn placeholders(template: Str) -> Set<Text>? {
  if template.count("\{") != template.count("}") { return none }

  var names = Set<Text>()
  for piece in template.split('{').list()[1..] {
    (name, rest) = piece.cut('}')
    if rest is none { return none }
    names.add(name)
  }

  names
}

// Fills in a phrase's placeholders. It makes one pass, so braces in a value are left as they are.
pub fn say(phrases: Phrases, phrase: Phrase, values: [(Str, Str)] = []) -> Text {
  pieces = phrases.templates[Int(phrase)].split('{').list()
  var text = Text(pieces[0])
  for piece in pieces[1..] {
    (name, rest) = piece.cut('}')
    (_, value) =
      values.first_where(((key, _)) => key == name) else panic("every placeholder is given a value")
    text.add(value)
    text.add(rest else panic("the template's braces were checked"))
  }

  text
}
