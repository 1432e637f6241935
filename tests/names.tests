// Map data mixes plain, doubled and no-break spaces.
import directions { Exit, Segment }

import ./support/helpers { numbered, segment, texts }

test "a name turns off, whichever space it's spelled with" {
  exits: List<Exit> = [Exit { name: "Mill\u{a0}Lane", heading: 50 }]
  expect numbered([segment("Mill Lane", 100, 0), Segment { ..segment("Elm", 100, 0), exits }]) == [
    "0..1 Head north on Mill Lane and go 100 m.",
    "1..2 Continue straight onto Elm and go 100 m. That brings you to your destination.",
  ]
}

test "a doubled space doesn't make a new name, but a space where there was none does" {
  expect numbered([
    segment("Mill Lane", 100, 0),
    segment("Mill  Lane", 100, 0),
    segment("Millbrook", 50, 0),
    segment("Mill brook", 50, 0),
  ])
    == [
      "0..4 Head north on Mill Lane and go 300 m. On the way it becomes Millbrook. "
        + "On the way it becomes Mill brook. That brings you to your destination.",
    ]
}

test "a name is spelled as it was given" {
  expect texts([segment("Mill  Lane", 5, 0), segment("Mill\u{a0}Lane", 5, 90, [0])])
    == ["Head north on Mill  Lane and go 5 m.", "Turn right to stay on Mill\u{a0}Lane and go 5 m."]
}
