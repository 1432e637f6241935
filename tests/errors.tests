// Routes that are refused, and the messages for them. A fault that belongs to one subject, such as
// a misplaced landmark, is tried in that subject's file.
import directions { Destination, Options, RouteError }

import ./support/helpers { segment, texts, with_landmarks }

test "a negative length is refused, even if the total isn't negative" {
  expect texts([segment("", 5, 0), segment("", -1, 0)]) fails :negative_length(1)
}

test "of several faults, the destination's comes first, then a segment's, and then an exit's" {
  route = [
    segment("", 10, 0),
    segment("", 10, 90, [90]),
    with_landmarks([("the hut", 11, 0)], segment("", 10, 90)),
    segment("", -1, 90),
  ]

  nowhere = Options { destination: Destination { name: " ", bearing: 0 } }
  expect texts(route, nowhere) fails :unnamed_destination
  expect texts(route) fails :misplaced_landmark(2)
  expect texts(route[..2]) fails :indistinguishable_exit(1)
}

test "an error says what's wrong, and where" {
  (error, message) = each(
    (RouteError.negative_length(2), "segment 2 has a negative length"),
    (:too_long(2), "the lengths up to segment 2 are too large to add up"),
    (
      :indistinguishable_exit(2),
      "an exit has the same heading as segment 2, and no name tells them apart",
    ),
    (:unnamed_landmark(2), "a landmark of segment 2 has no name"),
    (:misplaced_landmark(2), "a landmark of segment 2 is beyond one of its ends"),
    (:unnamed_destination, "the destination has no name"),
    (:unnamed_floor(2), "segment 2 leads to a floor with no name"),
  )

  expect "{error}" == message
}
