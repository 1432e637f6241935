test "English passes the checks that any other set has to" {
  phrases = Phrases.of(Phrase.all.map(phrase => (phrase, phrase.english)))
  expect phrases == Phrases.english()
}

test "placeholders are filled in the template's order, and only once" {
  phrases = Phrases.english().reworded([(:go, `In {distance}: {action}!`)])
  text = say(phrases, :go, [("action", `{distance}`), ("distance", "5 m")])
  expect text == `In 5 m: {distance}!`
}

test "a set has to be complete" {
  all_but_east = Phrase.all.filter(phrase => phrase != :east)
  expect Phrases.of(all_but_east.map(phrase => (phrase, phrase.english))) fails :missing(:east)
}

test "a template has to have just the right placeholders" {
  template = each("m", `{numbr} m`, `{number} {unit}`, `{number m`, `{number}} m`, `}{number}{`)
  expect Phrases.english().reworded([(:meters, template)]) fails :wrong_placeholders(:meters)
}

test "only the separator may be blank" {
  expect Phrases.english().reworded([(:turn_left, " ")]) fails :blank(:turn_left)
  expect say(Phrases.english().reworded([(:separator, "")]), :separator) == ""
}

test "a template is blank if it has only white space, which a zero-width character isn't" {
  expect Phrases.english().reworded([(:turn_left, "\u{a0}\u{3000}")]) fails :blank(:turn_left)
  expect say(Phrases.english().reworded([(:turn_left, "\u{200b}")]), :turn_left) == "\u{200b}"
}

test "two phrases that can take the same place can't have the same words" {
  expect Phrases.english().reworded([(:turn_right, "turn left")]) fails :same_words(
    :turn_left, :turn_right,
  )
}

test "templates aren't names, so the spaces within them tell them apart" {
  _ = Phrases.english().reworded([(:under_a_foot, "less than 1\u{a0}m")])
}

test "up and down can't have the same words, and nor can two means" {
  english = Phrases.english()
  expect english.reworded([(:down, "up")]) fails :same_words(:up, :down)
  expect english.reworded([(:stairs, "the elevator")]) fails :same_words(:elevator, :stairs)
  expect english.reworded([(:escalator, "the ramp")]) fails :same_words(:escalator, :ramp)
}

test "a ride's sentence can't leave out which way it goes" {
  changes: List<(Phrase, Str)> = [(:ride, `Take {means} to {floor}.`)]
  expect Phrases.english().reworded(changes) fails :wrong_placeholders(:ride)
}

test "phrases that can't be mistaken for each other may have the same words" {
  french = Phrases.english().reworded([
    (:on_left, "à gauche"),
    (:leftward, "à gauche"),
    (:turn_around, "Faites demi-tour"),
    (:double_back, "Faites demi-tour"),
  ])

  expect say(french, :leftward) == say(french, :on_left)
}

test "any template that's accepted can be filled in" (before: Str, after: Str) {
  phrases = Phrases.english().reworded([(:meters, before + `{number}` + after)]) catch _ { return }
  expect say(phrases, :meters, [("number", "42")]).contains("42")
}

// The claims on the text stop at which phrase is said, and with what values. These go on from
// there.
test "each placeholder gets its own value, and the rest of a template is kept" (
  action: Str,
  name: Str,
) {
  phrases = Phrases.english().reworded([(:go_onto, `é{name}{distance}, {action} → {name}`)])
  text = say(phrases, :go_onto, [("action", action), ("name", name), ("distance", "5 m")])
  expect text == "é{name}5 m, {action} → {name}"
}

test "a period is left out just where a value's own runs into the template's" {
  marks: List<Text> = ["", "a", ".", "a.", ".a", "...", ". ", " .", "!", "?", ",", "。"]
  for between in marks {
    for after in marks {
      template = `{action}` + between + `{distance}` + after
      phrases = Phrases.english().reworded([(:go, template)])
      for action in marks {
        for distance in marks {
          // The brackets show where each value starts and ends.
          marked = "[{action}]{between}[{distance}]{after}"
          expect say(phrases, :go, [("action", action[..]), ("distance", distance[..])])
            == marked.replace(".].", ".").replace("[", "").replace("]", "")
        }
      }
    }
  }
}

test "no phrase doubles a period, whichever of its values end in one" {
  for phrase in Phrase.all {
    names = (placeholders(phrase.english) else panic("English is well formed")).keys()
    text = say(Phrases.english(), phrase, names.map(name => (name[..], "Ave."[..])))
    expect not text.contains("..") and text.count("Ave.") == names.size
  }
}

test "an English phrase names the side that its key does, and not the other" {
  for phrase in Phrase.all {
    words = phrase.english.replace("from the left", "").replace("straight", "")
    expect words.contains("left") == phrase.name.contains("left")
    expect words.contains("right") == phrase.name.contains("right")
  }
}

test "a phrase and its mirror image differ only in their side" {
  for left in Phrase.all.filter(phrase => phrase.name.contains("left")) {
    right = Phrase.from_name(left.name.replace("left", "right")) else panic("{left} has no mirror")
    expect left.english.replace("left", "right") == right.english
  }
}

test "an error says which phrase is wrong" {
  (error, message) = each(
    (PhraseError.missing(:east), "the phrase east is missing"),
    (:blank(:east), "the phrase east is blank"),
    (:wrong_placeholders(:feet), `the phrase feet needs the same placeholders as "{number} ft"`),
    (:same_words(:east, :west), "the phrases east and west have the same words"),
  )

  expect "{error}" == message
}
