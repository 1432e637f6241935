import directions { Heading, Options, Segment }

import ./support/helpers { numbered, ride, segment, texts, with_exit }

// Returns a corridor that runs north, past a junction for each list of exits.
fn corridor(junctions: [List<Heading>]) -> List<Segment> {
  [segment("", 1, 0)] + junctions.map(exits => segment("", 1, 0, exits))
}

test "only the passages on the side of the turn are counted" {
  passed = corridor([[-90], [90], [-90, 90], [90]])
  expect texts(passed + [segment("", 1, -90, [0])])
    == ["Head north and go 5 m.", "Take the third left and go 1 m."]
  expect texts(passed + [segment("", 1, 90, [0])])[1] == "Take the fourth right and go 1 m."
}

test "there's no count for the first turn on a side, at the end or at a fork" {
  expect texts(corridor([[90]]) + [segment("", 1, -90, [0])])[1] == "Turn left and go 1 m."
  expect texts(corridor([[-90]]) + [segment("", 1, -90, [90])])
    == ["Head north and go 2 m.", "At the end, turn left and go 1 m."]
  expect texts(corridor([[-90]]) + [segment("", 1, -20, [20])])
    == ["Head north and go 2 m.", "Keep left at the fork and go 1 m."]
}

test "the count starts again after each turn, and leaves out that junction's own exits" {
  route = corridor([[90]]) + [segment("", 1, 90, [0, -90]), segment("", 1, 0, [90])]
  expect texts(route)[2] == "Turn left and go 1 m."
}

test "a count carries on around a bend, on the traveler's side" {
  route = corridor([[-90]]) + [segment("", 1, 90), segment("", 1, 90, [0]), segment("", 1, 0, [90])]

  expect texts(route)[1] == "Take the third left and go 1 m."
}

test "a long count gives way to a name, unless a passage has that name too" {
  var passed = corridor(List.filled(7, [90]))
  expect texts(passed + [segment("", 1, 90, [0])])
    == ["Head north and go 8 m. Go past 7 openings on your right.", "Turn right and go 1 m."]

  crescent = segment("Elm Crescent", 1, 90, [0])
  expect texts(passed + [crescent])
    == ["Head north and go 8 m.", "Turn right onto Elm Crescent and go 1 m."]

  passed[2] = with_exit("Elm Crescent", 90, segment("", 1, 0))
  expect texts(passed + [crescent])[0] == "Head north and go 8 m. Go past 7 openings on your right."
}

// A trail with five unnamed paths on its left.
fn ridge_trail() -> List<Segment> {
  [segment("Ridge Trail", 100, 0)] + List.filled(5, segment("Ridge Trail", 100, 0, [270]))
}

test "a long count doesn't give way to the name that the traveler is already on" {
  left = segment("Ridge Trail", 100, 270, [0])
  expect numbered(ridge_trail() + [left]) == [
    "0..6 Head north on Ridge Trail and go 600 m. Go past the fifth opening on your left.",
    "6..7 Turn left to stay on Ridge Trail and go 100 m. That brings you to your destination.",
  ]

  expect texts(ridge_trail() + [segment("", 10, 0), left]) == [
    "Head north on Ridge Trail and go 610 m. Go past the fifth opening on your left.",
    "Turn left onto Ridge Trail and go 100 m.",
  ]

  expect texts(ridge_trail() + [ride(:ramp, :up, "the ridge", left)])[0]
    == "Head north on Ridge Trail and go 600 m. Go past the fifth opening on your left."
}

test "a long count still gives way to any name but the last one of the instruction before" {
  fox_path = segment("Fox Path", 100, 270, [0])
  expect texts(ridge_trail() + [fox_path])
    == ["Head north on Ridge Trail and go 600 m.", "Turn left onto Fox Path and go 100 m."]
  expect texts([segment("Fox Path", 100, 0)] + ridge_trail() + [fox_path])[0]
    == "Head north on Fox Path and go 700 m. On the way it becomes Ridge Trail."

  unnamed = [segment("", 1, 0, [90])] + List.filled(5, segment("", 1, 0, [270]))
  expect texts([segment("Fox Path", 100, 90)] + unnamed + [fox_path])[1] == "Turn left and go 6 m."
}

test "an earlier name doesn't keep a long count, even if the text leaves out the last one" {
  elm = [segment("Elm", 100, 0)] + List.filled(5, segment("Elm", 100, 0, [270]))
  route = elm + [segment("Oak", 10, 0), segment("Elm", 100, 270, [0])]
  expect numbered(route, Options { characters_per_instruction: 40 }) == [
    "0..7 Head north on Elm and go 610 m.",
    "7..8 Turn left onto Elm and go 100 m. That brings you to your destination.",
  ]
}

test "a long count gives way to a ride's name, if it has one" {
  hall = [segment("the hall", 10, 0)] + List.filled(5, segment("the hall", 10, 0, [270]))
  expect numbered(hall + [ride(:stairs, :up, "floor 2", segment("Stair B", 4, 270, [0]))]) == [
    "0..6 Head north on the hall and go 60 m.",
    "6..7 Turn left. Take the stairs (Stair B) up to floor 2. That brings you to your destination.",
  ]

  expect numbered(hall + [ride(:stairs, :up, "floor 2", segment("", 4, 270, [0]))])[0]
    == "0..6 Head north on the hall and go 60 m. Go past the fifth opening on your left."
}

test "the fifth turn is the last that's counted in the turn itself" {
  left = segment("", 1, -90, [0])
  expect texts(corridor(List.filled(4, [-90])) + [left])[1] == "Take the fifth left and go 1 m."
  expect texts(corridor(List.filled(5, [-90])) + [left])
    == ["Head north and go 6 m. Go past the fifth opening on your left.", "Turn left and go 1 m."]
}

test "a junction that needs more words is found by the openings before it" {
  expect texts(corridor([[-60, -120], [90]]) + [segment("", 1, -120, [-60])]) == [
    "Head north and go 3 m. Go past the second opening on your left.",
    "Take the sharper of the two lefts and go 1 m.",
  ]

  expect texts(corridor([[-90], [90]]) + [segment("", 1, 180, [0])]) == [
    "Head north and go 3 m. Go past the first opening on your right.",
    "Turn around and go 1 m.",
  ]
}

test "the way ahead isn't counted as one of the turns, though it leans to their side" {
  // The road leans right at a junction on its left. The second right is further on.
  onward = [segment("", 1, 25, [-90]), segment("", 1, 25, [115])]
  expect texts(corridor([[90]]) + onward)
    == ["Head north and go 2 m. Go past the first opening on your right.", "Bear right and go 2 m."]
}

test "a junction that looks like a fork isn't left to be taken for the next one" {
  // The first junction is a wider Y than the second.
  route = [segment("", 1, 0), segment("", 1, -20, [45]), segment("", 1, 10, [-50])]
  expect texts(route) == [
    "Head north and go 2 m. Go past the first opening on your right.",
    "Keep right at the fork and go 1 m.",
  ]
}

test "a fork is counted up to only if a passage led off at less than 75 degrees" {
  (passage, is_counted) = each((45, true), (74, true), (75, false))
  side = each(1, -1)
  before = texts(corridor([[side * passage], [90]]) + [segment("", 1, -20, [20])])[0]
  expect before.contains("Go past") == is_counted
}
