import ./route { Exit }

const north: Action = :depart(Departure { toward: 0 })

fn segment(heading: Int, exits: [Int] = []) -> Segment {
  Segment { length: 10.4, heading, exits: exits.map(exit => Exit { heading: exit }) }
}

fn actions(segments: [Segment]) -> List<Action> {
  split(Walk(segments)).map(stretch => stretch.action)
}

expect split(Walk([])).is_empty()

test "bends and side passages are merged into one stretch" {
  segments = [segment(0), segment(90), segment(95, [0, 180]), segment(265)]
  expect split(Walk(segments)) == [Stretch { action: north, first: 0, end: 4, length: 41.6 }]
}

test "the same corner is a turn if there's another way to go" {
  expect split(Walk([segment(0), segment(0), segment(90, [0])])) == [
    Stretch { action: north, first: 0, end: 2, length: 20.8 },
    Stretch { action: :choose(:turn(:right, :square)), first: 2, end: 3, length: 10.4 },
  ]
}

test "listing the way in as an exit doesn't make a bend a turn" {
  expect actions([segment(0), segment(90, [180])]) == [north]
}

test "going straight is mentioned at a fork, and where the named way turns off" {
  expect actions([segment(0), segment(0, [30])]) == [north, :choose(:fork(:left))]

  mill_lane = Segment { ..segment(0), name: "Mill Lane" }
  exits: List<Exit> = [Exit { name: "Mill Lane", heading: 90 }]
  expect actions([mill_lane, Segment { ..segment(0), exits }]) == [north, :choose(:straight)]
  expect actions([mill_lane, Segment { ..mill_lane, exits }]) == [north]
}

test "a route that reverses starts a new stretch" {
  expect actions([segment(0), segment(180)]) == [north, :double_back]
  expect actions([segment(0), segment(180, [0])]) == [north, :choose(:around)]
}

test "an exit that can't be told from the route is refused" {
  expect split(Walk([segment(0), segment(90, [450])])) fails :indistinguishable_exit(1)
  expect split(Walk([segment(0), segment(180, [180])])) fails :indistinguishable_exit(1)
}

test "lengths that overflow are refused" {
  longest = Segment { length: Meters.units(Int.max_value()), heading: 0 }
  expect split(Walk([longest, longest])) fails :too_long(1)
}
