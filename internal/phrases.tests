test "English passes the checks that any other set has to" {
  phrases = Phrases.of(Phrase.all.map(phrase => (phrase, phrase.english)))
  expect phrases == Phrases.english()
}

test "placeholders are filled in the template's order, and only once" {
  phrases = Phrases.english().reworded([(:go, `In {distance}: {action}!`)])
  text = say(phrases, :go, [("action", `{distance}`), ("distance", "5 m")])
  expect text == `In 5 m: {distance}!`
}

test "a set has to be complete" {
  all_but_east = Phrase.all.filter(phrase => phrase != :east)
  expect Phrases.of(all_but_east.map(phrase => (phrase, phrase.english))) fails :missing(:east)
}

test "a template has to have just the right placeholders" {
  template = each("m", `{numbr} m`, `{number} {unit}`, `{number m`, `{number}} m`, `}{number}{`)
  expect Phrases.english().reworded([(:meters, template)]) fails :wrong_placeholders(:meters)
}

test "only the separator may be blank" {
  expect Phrases.english().reworded([(:turn_left, " ")]) fails :blank(:turn_left)
  expect say(Phrases.english().reworded([(:separator, "")]), :separator) == ""
}

test "two phrases that can take the same place can't have the same words" {
  expect Phrases.english().reworded([(:turn_right, "turn left")]) fails :same_words(
    :turn_left, :turn_right,
  )
}

test "phrases that can't be mistaken for each other may have the same words" {
  french = Phrases.english().reworded([
    (:on_left, "à gauche"),
    (:leftward, "à gauche"),
    (:turn_around, "Faites demi-tour"),
    (:double_back, "Faites demi-tour"),
  ])

  expect say(french, :leftward) == say(french, :on_left)
}

test "any template that's accepted can be filled in" (before: Str, after: Str) {
  phrases = Phrases.english().reworded([(:meters, before + `{number}` + after)]) catch _ { return }
  expect say(phrases, :meters, [("number", "42")]).contains("42")
}
