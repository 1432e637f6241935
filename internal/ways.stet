// The ways out of the junction between two segments, as they look to a traveler who arrives there.
import ./angles { Heading, angle_between, relative }
import ./junction { Way }
import ./route { Segment, heading_off }

pub fn way_on(previous: Segment, next: Segment) -> Way {
  Way { angle: angle_between(heading_off(previous), next.heading), name: next.name }
}

pub fn listed_exits(previous: Segment, next: Segment) -> List<Way> {
  claim result == all_exits_seen(previous, next)

  next.exits.map(exit => Way {
    angle: angle_between(heading_off(previous), exit.heading),
    name: exit.name,
  })
}

// Returns the exits that the words for a way have to allow for. One that leads straight back is on
// neither side, so it's kept only if the way leads straight back too, as on a stair landing.
pub fn rivals_of(way: Way, take exits: List<Way>) -> List<Way> {
  exits.retain(exit => exit.angle != 180 or way.angle == 180)
  exits
}

// Returns the other ways out for someone on a walk. Those are just the route's rivals, since any
// other exit is the way that they came in by.
pub fn other_ways(previous: Segment, next: Segment) -> List<Way> {
  claim result == exits_seen(previous, next)

  // Most segments have no exits, and this saves the work on each of them.
  if next.exits.is_empty() { return [] }
  rivals_of(way_on(previous, next), listed_exits(previous, next))
}

// How the route looks from the end of the segment before.
pub spec fn route_seen(previous: Segment, next: Segment) -> Way {
  Way { angle: relative(heading_off(previous), next.heading), name: next.name }
}

// How the other exits look from there, leaving out any straight back unless the route is too.
pub spec fn exits_seen(previous: Segment, next: Segment) -> [Way] {
  all_exits_seen(previous, next)
    .filter(way => way.angle != 180 or swing(previous, next.heading) == 180)
}

spec fn all_exits_seen(previous: Segment, next: Segment) -> [Way] {
  next.exits.map(exit => Way {
    angle: relative(heading_off(previous), exit.heading),
    name: exit.name,
  })
}

// Says that there's a way out other than the route and the way in. Only on a walk is an exit that
// leads straight back taken for the way in.
pub spec fn has_choice(previous: Segment, next: Segment) -> Bool {
  any exit in next.exits {
    swing(previous, exit.heading) != 180
      or swing(previous, next.heading) == 180
      or previous.floor_change is not none
  }
}

// Says that the route is the only way on, or else goes straight with no other way ahead.
pub spec fn is_plain(previous: Segment, next: Segment) -> Bool {
  turn = swing(previous, next.heading)
  if not has_choice(previous, next) { return turn != 180 }
  (turn <= 20 or turn >= 340)
    and every exit in next.exits { 45 <= swing(previous, exit.heading) <= 315 }
}

// Degrees clockwise, from 0 to 359.
pub spec fn swing(previous: Segment, heading: Heading) -> Int {
  (heading - heading_off(previous)).floor_mod(360)
}
