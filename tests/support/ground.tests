// A slow model of a route as it lies on the ground: its junctions, its points and its rides. It
// uses none of the package's code, so that a slip there can't change it too.
import directions { FloorChange, Instruction, Landmark, Segment }

// `route` has no points, and one segment for each ride. `numbers` has the caller's number for each.
pub data Ground { route: List<Segment>, numbers: List<Int> }

pub fn Ground.new(given: [Segment]) -> Ground {
  var numbers = numbers_of_non_points(given)
  var route = on_the_ground(given, numbers)
  join_flights(edit route, edit numbers)
  Ground { route, numbers }
}

pub fn Ground.stretch_of(self, instruction: Instruction) -> [Segment] {
  @route[@numbers.count(at => at < instruction.first)..@numbers.count(at => at < instruction.end)]
}

pub data Way { angle: Int, name: Text, is_route: Bool }

// Returns the ways out of a junction from left to right. One that leads straight back is neither,
// unless the route does too.
pub fn ways_out(facing: Int, next: Segment) -> List<Way> {
  route = Way { angle: relative(facing, next.heading), name: next.name, is_route: true }
  var ways = next.exits
    .map(exit => Way { angle: relative(facing, exit.heading), name: exit.name, is_route: false })
    .filter(way => way.angle != 180 or route.angle == 180)
  ways.push(route)
  ways.sorted_by(way => way.angle)
}

pub fn relative(facing: Int, heading: Int) -> Int { 180 - (180 + facing - heading).floor_mod(360) }

// Returns the way that someone faces at the end of a segment.
pub fn facing_after(segment: Segment) -> Int {
  change = segment.floor_change else return segment.heading
  change.heading_off else (segment.heading + if change.means == :elevator { 180 } else { 0 })
}

pub fn last_name(segments: [Segment]) -> Text {
  segments.last_where(segment => segment.name != "")?.name else ""
}

pub fn is_step(segment: Segment) -> Bool {
  segment.length >= 0.25 or segment.floor_change is not none
}

// Says whether all that lies between the steps around a segment is too little to be a step itself.
fn is_drift(given: [Segment], at: Int) -> Bool {
  if is_step(given[at]) or not given.any(is_step) { return false }

  first = given[..at].find_last_where(is_step).map(step => step + 1) else 0
  end = given[at..].find_where(is_step).map(step => at + step) else given.size
  given[first..end].sum(segment => segment.length) < 0.25
}

// Returns the numbers of the segments that are more than just points on a map.
fn numbers_of_non_points(given: [Segment]) -> List<Int> {
  numbers = List
    .filled_by(given.size, at => Int(at))
    .filter(at => given[at].length > 0 or given[at].floor_change is not none)
    .filter(at => not is_drift(given, at))
  if numbers.is_empty() { [0] } else { numbers }
}

// Returns those segments as they are on the ground. A point's exits are where the next one starts,
// and its landmarks are where the one before ends, or else where the first starts. Nobody looks
// for one until they're off a change of floor.
fn on_the_ground(given: [Segment], numbers: [Int]) -> List<Segment> {
  var route = numbers.map(at => Segment { ..given[at], exits: [], landmarks: [] })
  for at, segment in given {
    if numbers.find_where(number => number >= at) is some(next) {
      route[next].exits.extend(segment.exits)
    }

    from = numbers.find_last_where(number => number <= at) else 0
    if route[from].floor_change is not none and at <= numbers[from] { continue }
    spot = if numbers[from] < at { route[from].length } else { 0 }
    for landmark in segment.landmarks {
      along = if numbers[from] == at { landmark.along } else { spot }
      route[from].landmarks.push(Landmark { ..landmark, along })
    }
  }

  route
}

// Makes one segment of each ride, which is got on at its first flight and left at its last.
fn join_flights(edit route: List<Segment>, edit numbers: List<Int>) {
  for at in reverse 1..route.size {
    below = route[at - 1].floor_change else continue
    above = route[at].floor_change else continue
    if (below.means, below.going) != (above.means, above.going) { continue }
    if route[at - 1].name != route[at].name { continue }

    rest = route.remove(at)
    _ = numbers.remove(at)
    route[at - 1].landmarks = rest.landmarks
    route[at - 1].floor_change = FloorChange { ..above, heading_off: facing_after(rest) }
  }
}
