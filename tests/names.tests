// Changes of name, and what counts as the same name.
import random
import unicode

import directions { Options, Segment }

import ./support/helpers { numbered, segment, texts, with_exit, wording }
import ./support/random_routes { random_options, random_route, with_rides }

test "a new name is mentioned, and isn't a turn" {
  route = [segment("Mill Lane", 5, 0), segment("Oak Road", 5, 0, [90]), segment("Oak Road", 5, 90)]
  expect texts(route)
    == ["Head north on Mill Lane and go 15 m. On the way it becomes Oak Road. The way bends right."]
}

test "a segment with no name doesn't change the name" {
  route = [segment("Mill Lane", 5, 0), segment("", 5, 0), segment("Mill Lane", 5, 0)]
  expect texts(route) == ["Head north on Mill Lane and go 15 m."]
  expect texts(route[1..]) == ["Head north and go 10 m. On the way it becomes Mill Lane."]
}

test "a turn says whether the name changes" {
  route = [segment("Oak Road", 5, 0), segment("oak road ", 5, 90, [0]), segment(" ", 5, 270)]
  expect texts(route)[1..]
    == ["Turn right to stay on oak road and go 5 m.", "Double back and go 5 m."]
}

test "a name that turns off is left with a word, even after a bridge that has no name" {
  oak_road = with_exit("Mill Lane", 90, segment("Oak Road", 5, 0))
  var route = [segment("Mill Lane", 5, 0), segment("", 5, 0), oak_road]
  expect texts(route)
    == ["Head north on Mill Lane and go 10 m.", "Continue straight onto Oak Road and go 5 m."]

  route[2].name = "Mill Lane"
  expect texts(route) == ["Head north on Mill Lane and go 15 m."]
}

// Map data mixes plain, doubled and no-break spaces.
test "a name turns off, whichever space it's spelled with" {
  elm = with_exit("Mill\u{a0}Lane", 50, segment("Elm", 100, 0))
  expect numbered([segment("Mill Lane", 100, 0), elm]) == [
    "0..1 Head north on Mill Lane and go 100 m.",
    "1..2 Continue straight onto Elm and go 100 m. That brings you to your destination.",
  ]
}

test "a doubled space doesn't make a new name, but a space where there was none does" {
  expect numbered([
    segment("Mill Lane", 100, 0),
    segment("Mill  Lane", 100, 0),
    segment("Millbrook", 50, 0),
    segment("Mill brook", 50, 0),
  ])
    == [
      "0..4 Head north on Mill Lane and go 300 m. On the way it becomes Millbrook. "
        + "On the way it becomes Mill brook. That brings you to your destination.",
    ]
}

test "a name is spelled as it was given" {
  expect texts([segment("Mill  Lane", 5, 0), segment("Mill\u{a0}Lane", 5, 90, [0])])
    == ["Head north on Mill  Lane and go 5 m.", "Turn right to stay on Mill\u{a0}Lane and go 5 m."]
}

// All of Unicode's white space.
const spaces = "\t\n\u{b}\u{c}\r \u{85}\u{a0}\u{1680}\u{2000}\u{2001}\u{2002}\u{2003}\u{2004}"
  + "\u{2005}\u{2006}\u{2007}\u{2008}\u{2009}\u{200a}\u{2028}\u{2029}\u{202f}\u{205f}\u{3000}"

// Gives a name a second word, after one to three of some characters.
fn respell(edit rng: random.Rng, edit name: Text, gaps: [Char]) {
  if name == "" { return }

  for _ in 0..=rng.below(min(gaps.size, 3)) { name.push_char(gaps[rng.below(gaps.size)]) }
  name.add("Walk")
}

fn respelled(edit rng: random.Rng, take route: List<Segment>, gaps: [Char]) -> List<Segment> {
  for edit segment in route {
    respell(edit rng, edit segment.name, gaps)
    for edit exit in segment.exits { respell(edit rng, edit exit.name, gaps) }
    for edit landmark in segment.landmarks { respell(edit rng, edit landmark.name, gaps) }
  }

  route
}

test "the spaces within a name change nothing but how it's spelled" (seed: u64) {
  var rng = random.new(seed)
  level = random_route(edit rng)
  options = Options {
    ..random_options(edit rng),
    characters_per_instruction: if rng.below(2) == 0 { 0 } else { none },
  }

  for route in [level, with_rides(edit rng, level)] {
    plain = respelled(edit rng, route, [' '])
    odd = respelled(edit rng, route, spaces.char_list())
    expect wording(odd, options).map(texts => texts.map(text => unicode.words(text).join(" ")))
      == wording(plain, options)
  }
}
