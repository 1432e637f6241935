// Shows that what `depart` finds among the ways that it sees is true of the segment's own exits.
part of departure

proof fn rank_is_within(
  reach: Int,
  rank: Rank,
  direction: Int,
  first: Segment,
  way: Way,
  others: [Way],
  counted: [Way],
) {
  spec wide = max(reach, 44)

  require way.angle == relative(direction, first.heading), way.angle.abs() <= 22
  require others.size == first.exits.size
  require every at, exit in first.exits { others[at].angle == relative(direction, exit.heading) }
  require every other in others {
    other.angle != way.angle and (other.angle.abs() <= reach) == (other.angle.abs() <= wide)
  }

  require counted == others.filter(other => other.angle.abs() <= reach)
  require rank.among == counted.size + 1
  require rank.from_left == counted.count(other => other.angle < way.angle) + 1

  claim is_rank_within(wide, rank, direction, first)

  prove counted.size == others.count(other => -wide <= other.angle <= wide)
  prove counted.count(other => other.angle < way.angle)
    == others.count(other => -wide <= other.angle < way.angle)
}

proof fn namesake_is_near(direction: Int, first: Segment, way: Way, others: [Way], rivals: [Way]) {
  require way.angle == relative(direction, first.heading), way.angle.abs() <= 22
  require others.size == first.exits.size
  require every at, exit in first.exits {
    others[at].angle == relative(direction, exit.heading) and others[at].name == exit.name
  }

  require rivals
    == others.filter(other => junction.is_ahead(other) or junction.is_close(other, way))
  require rivals.any(rival => is_same_name(first.name, rival.name))

  claim any exit in first.exits {
    is_same_name(first.name, exit.name) and route.sets_off_alike(first, exit)
  }

  prove every at, exit in first.exits {
    if (others[at].angle - way.angle).abs() <= 66 { route.sets_off_alike(first, exit) }
  }
}
