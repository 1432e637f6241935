import /tests/support/helpers { segment, with_exit }
import ./departure { Departure }

const north: Action = :depart(Departure { toward: 0 })

fn unnamed(heading: Int, exits: [Int] = []) -> Segment { segment("", 10.4, heading, exits) }

fn actions_of(segments: [Segment]) -> List<Action> {
  split(Course(segments)).map(stretch => stretch.action)
}

expect split(Course([])).is_empty()

test "bends and side passages are merged into one stretch" {
  segments = [unnamed(0), unnamed(90), unnamed(95, [0, 180]), unnamed(265)]
  expect split(Course(segments)) == [Stretch { action: north, first: 0, end: 4, length: 41.6 }]
}

test "the same corner is a turn if there's another way to go" {
  expect split(Course([unnamed(0), unnamed(0), unnamed(90, [0])])) == [
    Stretch { action: north, first: 0, end: 2, length: 20.8 },
    Stretch { action: :choose(:turn(:right, :square)), first: 2, end: 3, length: 10.4 },
  ]
}

test "listing the way in as an exit doesn't make a bend a turn" {
  expect actions_of([unnamed(0), unnamed(90, [180])]) == [north]
}

test "going straight is mentioned at a fork, and where the named way turns off" {
  expect actions_of([unnamed(0), unnamed(0, [30])]) == [north, :choose(:fork(:left))]

  mill_lane = segment("Mill Lane", 10.4, 0)
  expect actions_of([mill_lane, with_exit("Mill Lane", 90, unnamed(0))])
    == [north, :choose(:straight)]
  expect actions_of([mill_lane, with_exit("Mill Lane", 90, mill_lane)]) == [north]
}

test "a route that reverses starts a new stretch" {
  expect actions_of([unnamed(0), unnamed(180)]) == [north, :double_back]
  expect actions_of([unnamed(0), unnamed(180, [0])]) == [north, :choose(:around)]
}

test "an exit that can't be told from the route is refused" {
  expect split(Course([unnamed(0), unnamed(90, [450])])) fails :indistinguishable_exit(1)
  expect split(Course([unnamed(0), unnamed(180, [180])])) fails :indistinguishable_exit(1)
}

test "lengths that overflow are refused" {
  longest = Segment { length: Meters.units(Int.max_value()), heading: 0 }
  expect split(Course([longest, longest])) fails :too_long(1)
}
