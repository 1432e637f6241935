import directions { Destination, Options }

import ./support/helpers { segment, texts, with_landmarks }

const north = segment("", 10, 0)

test "where a landmark is seen depends on the direction of travel" {
  (heading, toward, position) = each(
    (0, "north", "on your right"),
    (180, "south", "on your left"),
    (90, "east", "ahead of you"),
    (270, "west", "behind you"),
  )

  expect texts([with_landmarks([("the mill", 5, 90)], segment("", 10, heading))])
    == ["Head {toward} and go 10 m. Look for the mill {position}."]
}

test "after a bend, the side is that of the segment that passes the landmark" {
  route = [
    with_landmarks([("the mill", 5, 90)], north),
    with_landmarks([("the pond", 5, 90)], segment("", 10, 170)),
  ]

  expect texts(route) == [
    "Head north and go 20 m. Look for the mill on your right. The way bends right. "
      + "Look for the pond on your left.",
  ]
}

test "the last landmarks of a stretch are mentioned, in travel order" {
  route = [with_landmarks([("C", 10, 90), ("A", 0, 90), ("B", 4, 270)], north)]
  expect texts(route)
    == ["Head north and go 10 m. Look for B on your left. Look for C on your right."]
  expect texts(route, Options { landmarks_per_instruction: 0 }) == ["Head north and go 10 m."]
  expect texts(route, Options { landmarks_per_instruction: 9 })[0].count("Look for") == 3
}

test "a landmark that's listed for several segments is mentioned once" {
  expect texts(List.filled(3, with_landmarks([("the wall", 5, 90)], north)))
    == ["Head north and go 30 m. Look for the wall on your right."]
}

test "a landmark is mentioned again once it's in another position" {
  shore = with_landmarks([("the lake", 20, 270), ("the lake", 80, 90)], segment("", 100, 0))
  expect texts([shore])
    == ["Head north and go 100 m. Look for the lake on your left. Look for the lake on your right."]
}

test "a landmark needs a name, and a place on its segment" {
  expect texts([with_landmarks([(" ", 5, 90)], north)]) fails :unnamed_landmark(0)
  expect texts([with_landmarks([("the mill", 10.001, 90)], north)]) fails :misplaced_landmark(0)
  expect texts([with_landmarks([("the mill", -0.001, 90)], north)]) fails :misplaced_landmark(0)
}

test "the destination is placed by the last segment's heading" {
  options = Options { destination: Destination { name: "Room 12", bearing: 0 } }
  expect texts([north, segment("", 10, 90)], options)
    == ["Head north and go 20 m. The way bends right. You will then find Room 12 on your left."]
}

test "a destination needs a name" {
  options = Options { destination: Destination { name: "", bearing: 0 } }
  expect texts([north], options) fails :unnamed_destination
}
