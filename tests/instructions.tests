// What `describe` returns.
import directions { Instruction, Phrases }

import ./support/helpers { segment, texts }

expect texts([]).is_empty()

test "each instruction is tied to its segments" {
  route = [
    segment("Mill Lane", 60.2, 0),
    segment("Mill Lane", 61, 5, [90]),
    segment("Oak Road", 42, 275, [5]),
  ]

  expect directions.describe(route, Phrases.english()) == [
    Instruction { text: "Head north on Mill Lane and go 120 m.", first: 0, end: 2, length: 121.2 },
    Instruction {
      text: "Turn left onto Oak Road and go 40 m. That brings you to your destination.",
      first: 2,
      end: 3,
      length: 42,
    },
  ]
}
