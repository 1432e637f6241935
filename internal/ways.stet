// The ways out of the junction between two segments, as they look to a traveler who arrives there.
import ./angles { Heading, angle_between, relative }
import ./junction { Way }
import ./route { Segment, heading_off }

pub fn way_on(previous: Segment, next: Segment) -> Way {
  Way { angle: angle_between(heading_off(previous), next.heading), name: next.name }
}

// An exit that leads straight back is the way in, which is no choice. It's kept only if the route
// leads straight back too, as on a stair landing, since it then has to be told from the route.
pub fn other_ways(previous: Segment, next: Segment) -> List<Way> {
  claim result == exits_seen(previous, next)

  is_reversing = way_on(previous, next).angle == 180
  next.exits
    .map(exit => Way { angle: angle_between(heading_off(previous), exit.heading), name: exit.name })
    .filter(way => way.angle != 180 or is_reversing)
}

// How the route looks from the end of the segment before.
pub spec fn route_seen(previous: Segment, next: Segment) -> Way {
  Way { angle: relative(heading_off(previous), next.heading), name: next.name }
}

// How the other exits look from there, without the way in.
pub spec fn exits_seen(previous: Segment, next: Segment) -> [Way] {
  next.exits
    .map(exit => Way { angle: relative(heading_off(previous), exit.heading), name: exit.name })
    .filter(way => way.angle != 180 or swing(previous, next.heading) == 180)
}

// Says that there's a way out other than the route and the way in.
pub spec fn has_choice(previous: Segment, next: Segment) -> Bool {
  any exit in next.exits {
    swing(previous, exit.heading) != 180 or swing(previous, next.heading) == 180
  }
}

// Says that the route is the only way on, or else goes straight with no other way ahead.
pub spec fn is_plain(previous: Segment, next: Segment) -> Bool {
  turn = swing(previous, next.heading)
  if not has_choice(previous, next) { return turn != 180 }
  (turn <= 20 or turn >= 340)
    and every exit in next.exits { 45 <= swing(previous, exit.heading) <= 315 }
}

// Degrees clockwise, from 0 to 359.
pub spec fn swing(previous: Segment, heading: Heading) -> Int {
  (heading - heading_off(previous)).floor_mod(360)
}
