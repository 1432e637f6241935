// Shows that a rank among the ways that `depart` counts is a rank among the segment's own exits.
part of departure

proof fn rank_is_within(
  reach: Int,
  rank: Rank,
  direction: Int,
  first: Segment,
  way: Way,
  others: [Way],
  counted: [Way],
) {
  spec wide = max(reach, 44)

  require way.angle == relative(direction, first.heading), way.angle.abs() <= 22
  require others.size == first.exits.size
  require every at, exit in first.exits { others[at].angle == relative(direction, exit.heading) }
  require every other in others {
    other.angle != way.angle and (other.angle.abs() <= reach) == (other.angle.abs() <= wide)
  }

  require counted == others.filter(other => other.angle.abs() <= reach)
  require rank.among == counted.size + 1
  require rank.from_left == counted.count(other => other.angle < way.angle) + 1

  claim is_rank_within(wide, rank, direction, first)

  prove counted.size == others.count(other => -wide <= other.angle <= wide)
  prove counted.count(other => other.angle < way.angle)
    == others.count(other => -wide <= other.angle < way.angle)
}
