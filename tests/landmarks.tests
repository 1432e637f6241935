import directions { Destination, Heading, Landmark, Meters, Options, Segment }

import ./support/helpers { texts }

fn path(heading: Heading, landmarks: [(Str, Meters, Heading)]) -> Segment {
  Segment {
    length: 10,
    heading,
    landmarks: landmarks.map(((name, along, bearing)) => Landmark { name, along, bearing }),
  }
}

test "where a landmark is seen depends on the direction of travel" {
  (heading, toward, position) = each(
    (0, "north", "on your right"),
    (180, "south", "on your left"),
    (90, "east", "ahead of you"),
    (270, "west", "behind you"),
  )

  expect texts([path(heading, [("the mill", 5, 90)])])
    == ["Head {toward} and go 10 m. Look for the mill {position}."]
}

test "after a bend, the side is that of the segment that passes the landmark" {
  expect texts([path(0, [("the mill", 5, 90)]), path(170, [("the pond", 5, 90)])]) == [
    "Head north and go 20 m. Look for the mill on your right. The way bends right. "
      + "Look for the pond on your left.",
  ]
}

test "the last landmarks of a stretch are mentioned, in travel order" {
  route = [path(0, [("C", 10, 90), ("A", 0, 90), ("B", 4, 270)])]
  expect texts(route)
    == ["Head north and go 10 m. Look for B on your left. Look for C on your right."]
  expect texts(route, Options { landmarks_per_instruction: 0 }) == ["Head north and go 10 m."]
  expect texts(route, Options { landmarks_per_instruction: 9 })[0].count("Look for") == 3
}

test "a landmark that's listed for several segments is mentioned once" {
  expect texts(List.filled(3, path(0, [("the wall", 5, 90)])))
    == ["Head north and go 30 m. Look for the wall on your right."]
}

test "a landmark is mentioned again once it's in another position" {
  shore = Segment { ..path(0, [("the lake", 20, 270), ("the lake", 80, 90)]), length: 100 }
  expect texts([shore])
    == ["Head north and go 100 m. Look for the lake on your left. Look for the lake on your right."]
}

test "a landmark needs a name, and a place on its segment" {
  expect texts([path(0, [(" ", 5, 90)])]) fails :unnamed_landmark(0)
  expect texts([path(0, [("the mill", 10.001, 90)])]) fails :misplaced_landmark(0)
  expect texts([path(0, [("the mill", -0.001, 90)])]) fails :misplaced_landmark(0)
}

test "the destination is placed by the last segment's heading" {
  options = Options { destination: Destination { name: "Room 12", bearing: 0 } }
  expect texts([path(0, []), path(90, [])], options)
    == ["Head north and go 20 m. The way bends right. You will then find Room 12 on your left."]
}

test "a destination needs a name" {
  options = Options { destination: Destination { name: "", bearing: 0 } }
  expect texts([path(0, [])], options) fails :unnamed_destination
}
