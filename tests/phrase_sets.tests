import directions { Options, Phrase, Phrases }

import ./support/helpers { segment, with_landmarks }

// Returns a template such as "go({action},{distance})", which shows what a text was made from.
fn label(phrase: Phrase) -> Text {
  slots = phrase.english.split('{').list()[1..].map(piece => `{` + piece.cut('}').0 + `}`)
  if slots.is_empty() { phrase.name } else { "{phrase.name}({slots.join(",")})" }
}

test "every word comes from the supplied set or the route" {
  labels = Phrase.all.map(phrase => label(phrase))
  words = Phrases.of(Phrase.all.map(phrase => (phrase, labels[Int(phrase)][..])))

  route = [
    with_landmarks([("B", 1, 90)], segment("A", 700, 0)),
    segment("A", 500, 0, [270]),
    segment(`{name}`, 5, 270, [0]),
  ]

  texts = directions.describe(route, words).map(instruction => instruction.text)
  expect texts.map(text => text.replace("separator", " ")) == [
    "depart_on(north,A,kilometers(1,2)) landmark(B,on_right)",
    `go_onto(nth_left(second),{name},meters(5)) arrive`,
  ]
}

test "a name or a unit that ends in a period isn't given a second one" {
  route = [segment("Main St.", 60, 0), segment("Oak Ave.", 40, 0)]
  words = Phrases.english().reworded([(:feet, `{number} ft.`)])
  (units, distance) = each((directions.Units.metric, "100 m."), (:imperial, "330 ft."))
  [instruction] =
    directions.describe(route, words, Options { units }) else panic("it's one stretch")
  expect (instruction.first, instruction.end) == (0, 2)
  expect instruction.text
    == "Head north on Main St. and go {distance} On the way it becomes Oak Ave. "
      + "That brings you to your destination."
}
