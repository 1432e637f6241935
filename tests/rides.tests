// Elevators, stairs and other changes of floor.
import directions { FloorChange, Means, RouteError, Segment, Vertical }

import ./helpers { numbered, segment, texts }

fn ride(means: Means, going: Vertical, floor: Str, way: Segment) -> Segment {
  Segment { ..way, floor_change: FloorChange { means, going, floor } }
}

const point = segment("", 0, 0)

test "a floor needs a name" {
  route = [segment("", 10, 0), point, ride(:stairs, :up, " ", segment("", 5, 0))]
  expect texts(route) fails :unnamed_floor(2)
  expect "{RouteError.unnamed_floor(2)}" == "segment 2 leads to a floor with no name"
}

test "a change of floor is never a point" {
  lines = numbered([segment("", 10, 0), ride(:elevator, :up, "floor 2", segment("", 0, 90, [0]))])
  expect lines.map(line => Text(line.cut(' ').0)) == ["0..1", "1..2"]
}
