import directions { Heading }

import ./support/helpers { segment, texts }

// Returns what's said after the first sentence, about a path with no junctions.
fn remarks(headings: [Heading]) -> Text {
  [text] = texts(headings.map(heading => segment("", 1, heading))) else panic("it's one stretch")
  (_, rest) = text.cut_text(". ")
  rest else ""
}

test "a corner with no other way out is a bend" {
  expect remarks([0, 90]) == "The way bends right."
  expect remarks([0, -45]) == "The way bends left."
  expect remarks([0, 179]) == "The way bends right."
  expect remarks([0, 44]) == ""
}

test "a gradual curve is one bend, even with a wobble in it" {
  expect remarks([0, 20, 40, 60, 80, 100, 120]) == "The way bends right."
  expect remarks([20, 0, 340, 342, 320]) == "The way bends left."
  expect remarks([0, 150, 149, 150, 149]) == "The way bends right."
  expect remarks([0, 15, 0, 15, 0, 15, 0, 15]) == ""
}

test "two bends are listed, and more are summed up" {
  expect remarks([0, 90, 0]) == "The way bends right. The way bends left."
  expect remarks([0, 90, 0, 90, 0]) == "The way winds."
}

test "three bends are enough for the way to wind" {
  expect texts([0, 90, 0, 90].map(heading => segment("", 10, heading)))
    == ["Head north and go 40 m. The way winds."]
}

test "a corner isn't left to be taken for the next turn" {
  corners = [segment("", 5, 0), segment("", 5, 270), segment("", 5, 180)]
  expect texts(corners + [segment("", 5, 90, [270])]) == [
    "Head north and go 15 m. The way bends left. The next turn is at a junction, not a corner.",
    "At the end, turn left and go 5 m.",
  ]
}

test "a corner is warned of only if the next turn's words would fit it" {
  (corner, turn, exits, is_warned) = each(
    (21, 90, [0, -90], true),
    (20, 90, [0, -90], false),
    (179, 40, [-90, -150], true),
    (-90, 90, [0, -90], false),
    (90, 90, [90, 0], true),     // Only the name tells it from the exit beside it.
    (90, 60, [120, 0], false),   // The gentler of two.
    (30, 20, [-20, 90], false),  // A fork.
  )

  side = each(1, -1)
  facing = side * corner
  last = segment("the ramp", 5, facing + side * turn, exits.map(exit => facing + side * exit))
  before = texts([segment("", 5, 0), segment("", 5, facing), last])[0]
  expect before.ends_with("not a corner.") == is_warned
}

test "a corner isn't left to be counted as one of the turns" {
  route = [segment("", 5, 0), segment("", 5, 90), segment("", 5, 90, [180])]
  expect texts(route + [segment("", 5, 180, [90])]) == [
    "Head north and go 15 m. The way bends right. The next turn is at a junction, not a corner.",
    "Take the second right and go 5 m.",
  ]
}

test "a corner that's rounded off isn't left to be taken for the next turn either" {
  // Two corners to the left, each given as a curve of six segments.
  corners = List.filled_by(13, at => segment("", if at % 6 == 0 { 5 } else { 0.2 }, -15 * at))
  expect texts(corners + [segment("", 5, 90, [270])]) == [
    "Head north and go 17 m. The way bends left. The next turn is at a junction, not a corner.",
    "At the end, turn left and go 5 m.",
  ]
}

test "a curve is warned of only if it's a bend on the side of the next turn" {
  (step, is_warned) = each((15, true), (14, false), (-15, false))
  side = each(1, -1)
  curve = List.filled_by(4, at => segment("", 5, side * step * at))
  facing = curve[3].heading
  before = texts(curve + [segment("", 5, facing + side * 90, [facing])])[0]
  expect before.ends_with("not a corner.") == is_warned
}
