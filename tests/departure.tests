import directions { Options }

import ./support/helpers { segment, texts, with_exit }

test "a route sets off toward the nearest compass point" {
  points = ["north", "northeast", "east", "southeast", "south", "southwest", "west", "northwest"]
  for at, point in points {
    for offset in [-22, 0, 22] {
      expect texts([segment("", 5, at * 45 + offset)]) == ["Head {point} and go 5 m."]
    }
  }
}

test "a traveler who faces a known way is told no compass points" {
  ways = [
    "straight ahead",
    "ahead and to your right",
    "to your right",
    "back and to your right",
    "straight back",
    "back and to your left",
    "to your left",
    "ahead and to your left",
  ]

  for at, way in ways {
    expect texts([segment("Main Hall", 5, 100 + at * 45)], Options { facing: 100 })
      == ["Head {way} on Main Hall and go 5 m."]
  }
}

test "ways that set off in much the same direction are told apart" {
  expect texts([segment("", 5, 10, [350, 90, 180])])
    == ["Of the 2 ways leading north, take the second from the left and go 5 m."]
  expect texts([segment("Elm Walk", 5, 170, [190, 200])], Options { facing: 0 }) == [
    "Of the 3 ways leading straight back, take the first from the left onto Elm Walk and go 5 m.",
  ]
  expect texts([segment("", 5, 22, [50])])
    == ["Of the 2 ways leading north, take the first from the left and go 5 m."]
  expect texts([segment("", 5, 20, [-30, -20, -10, 0, 10])])
    == ["Of the 6 ways leading north, take number 6 from the left and go 5 m."]
  expect texts([segment("", 5, 0, [45, 315])]) == ["Head north and go 5 m."]
}

test "a way that's nearer the named direction than one that's counted is counted too" {
  expect texts([segment("", 5, 22, [50, -46])])
    == ["Of the 3 ways leading north, take the second from the left and go 5 m."]
  expect texts([segment("", 5, 22, [50, -51])])
    == ["Of the 2 ways leading north, take the first from the left and go 5 m."]
}

test "a first segment that shares its heading needs a name of its own" {
  expect texts([segment("the ramp", 5, 0, [0])]) == ["Head north on the ramp and go 5 m."]
  expect texts([segment("", 5, 0, [0])]) fails :indistinguishable_exit(0)

  ramp = with_exit("The Ramp", 0, segment("the ramp", 5, 0))
  expect texts([ramp]) fails :indistinguishable_exit(0)
}
