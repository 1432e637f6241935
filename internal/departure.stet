// Says which way to set off.
import ./angles { Heading, angle_between, relative }
import ./junction { Rank, Way }
import ./names { is_named, is_same_name }
import ./route { Segment }

part proofs/departure

// There's a rank if other ways lead in much the same direction, and it's among those alone.
pub data Departure { toward: Octant, rank: Rank? = none }

// One of eight directions, counting clockwise from north or from the way that the traveler faces.
pub type Octant = Int where 0 <= it < 8

// Returns none if nothing tells the first segment apart from one of its exits.
pub fn depart(first: Segment, facing: Heading?) -> Departure? {
  claim if result is some(start) { sets_off_along(start, first, facing) }
  claim if result is none and is_named(first.name) {
    any exit in first.exits {
      is_same_name(first.name, exit.name) and route.sets_off_alike(first, exit)
    }
  }

  origin = facing else 0
  toward = nearest_octant(angle_between(origin, first.heading))
  line_of_sight = origin.floor_mod(360) + toward * 45

  way = Way { angle: angle_between(line_of_sight, first.heading), name: first.name }
  others = first.exits.map(exit => Way {
    angle: angle_between(line_of_sight, exit.heading),
    name: exit.name,
  })

  rivals = others.filter(other => junction.is_ahead(other) or junction.is_close(other, way))
  if rivals.is_empty() { return Departure { toward } }
  if rivals.all(rival => rival.angle != way.angle) {
    // A traveler counts the ways that are nearest the direction, so none of those can be left out.
    reach = rivals.map(rival => rival.angle.abs()).max() else panic("there are rivals")
    counted = others.filter(other => other.angle.abs() <= reach)
    rank = junction.rank(way, counted)
    proof rank_is_within(reach, rank, origin + 45 * toward, first, way, others, counted)
    return Departure { toward, rank }
  }

  has_namesake = rivals.any(rival => is_same_name(way.name, rival.name))
  proof if has_namesake { namesake_is_near(line_of_sight, first, way, others, rivals) }
  if has_namesake or not is_named(way.name) { none } else { Departure { toward } }
}

fn nearest_octant(angle: angles.Angle) -> Octant {
  claim angle_between(result * 45, angle).abs() <= 22

  (angle.floor_mod(360) + 22) / 45 % 8
}

// Says that the direction is the nearest one, and that no exit could be taken for the route.
pub spec fn sets_off_along(start: Departure, first: Segment, facing: Heading?) -> Bool {
  direction = (facing else 0) + 45 * start.toward
  relative(direction, first.heading).abs() <= 22 and match start.rank {
    some(rank) => any reach in 44..=51 { is_rank_within(reach, rank, direction, first) }
    none => every exit in first.exits {
      relative(direction, exit.heading).abs() >= 45
        or (is_named(first.name)
          and not is_same_name(first.name, exit.name)
          and route.has_twin(first))
    }
  }
}

// Says that a rank is the segment's place among all the ways within `reach` degrees of a direction.
spec fn is_rank_within(reach: Int, rank: Rank, direction: Int, first: Segment) -> Bool {
  angle = relative(direction, first.heading)
  not route.has_twin(first)
    and rank.among
      == first.exits.count(exit => -reach <= relative(direction, exit.heading) <= reach) + 1
    and rank.from_left
      == first.exits.count(exit => -reach <= relative(direction, exit.heading) < angle) + 1
}
