import directions { Heading }

import ./helpers { segment, texts }

// Returns what's said after the first sentence, about a path with no junctions.
fn remarks(headings: [Heading]) -> Text {
  [text] = texts(headings.map(heading => segment("", 1, heading))) else panic("it's one stretch")
  (_, rest) = text.cut_text(". ")
  rest else ""
}

test "a corner with no other way out is a bend" {
  expect remarks([0, 90]) == "The way bends right."
  expect remarks([0, -45]) == "The way bends left."
  expect remarks([0, 179]) == "The way bends right."
  expect remarks([0, 44]) == ""
}

test "a gradual curve is one bend, even with a wobble in it" {
  expect remarks([0, 20, 40, 60, 80, 100, 120]) == "The way bends right."
  expect remarks([20, 0, 340, 342, 320]) == "The way bends left."
  expect remarks([0, 150, 149, 150, 149]) == "The way bends right."
  expect remarks([0, 15, 0, 15, 0, 15, 0, 15]) == ""
}

test "two bends are listed, and more are summed up" {
  expect remarks([0, 90, 0]) == "The way bends right. The way bends left."
  expect remarks([0, 90, 0, 90, 0]) == "The way winds."
}

test "a new name is mentioned, and isn't a turn" {
  route = [segment("Mill Lane", 5, 0), segment("Oak Road", 5, 0, [90]), segment("Oak Road", 5, 90)]
  expect texts(route)
    == ["Head north on Mill Lane and go 15 m. On the way it becomes Oak Road. The way bends right."]
}

test "a segment with no name doesn't change the name" {
  route = [segment("Mill Lane", 5, 0), segment("", 5, 0), segment("Mill Lane", 5, 0)]
  expect texts(route) == ["Head north on Mill Lane and go 15 m."]
  expect texts(route[1..]) == ["Head north and go 10 m. On the way it becomes Mill Lane."]
}
