// Shows that a traveler who counts side passages doesn't stop at a junction that the route passes.
part of approach

proof fn no_early_stop(
  count: Count?,
  choice: Choice,
  segments: [Segment],
  first: Int,
  at: Int,
  end: Int,
) {
  require 0 <= first < at < end < segments.size

  spec followed = name_followed(segments, first, end)

  require segments[at - 1].floor_change is none, is_plain(segments[at - 1], segments[at])
  require if count is some(told) {
    is_exact(told, choice, passages_between(segments, first, end))
  } else {
    needs_no_count(choice, segments[end].name, followed, passages_between(segments, first, end))
  }

  claim not stops_at(count, choice, segments, first, at, end)

  (previous, next, name) = (segments[at - 1], segments[at], segments[end].name)
  if not has_choice(previous, next) { return }

  passages_only_grow(segments, first, at + 1, end)
  (before, here) = (passages_between(segments, first, at), exits_seen(previous, next))
  all = passages_between(segments, first, end)
  rest = all[before.size + here.size..]
  prove all == before + here + rest
  if count is some(told) and openings(here + rest, told.side) > 0 { return }  // Still counting.

  onward = route_seen(previous, next)
  prove every way in here + [onward] {
    if fits(choice, name, way, here + [onward]) {
      count is none
        and choice is :turn(side, _)
        and openings(all, side) > 4
        and is_named(name)
        and not is_same_name(name, followed)
        and not is_same_name(name, way.name)
    }
  } by {
    passed_way(count, choice, name, followed, before, here, rest, onward, way)
  }
}

proof fn passages_only_grow(segments: [Segment], first: Int, at: Int, end: Int) {
  require 0 <= first < at <= end <= segments.size
  claim passages_between(segments, first, at).is_prefix_of(passages_between(segments, first, end))
}

// Once the counting is done, the words fit a way out of a junction that's passed only if the
// traveler is going by a name, which that way doesn't have.
proof fn passed_way(
  count: Count?,
  choice: Choice,
  name: Str,
  followed: Str,
  before: [Way],
  here: [Way],
  rest: [Way],
  onward: Way,
  way: Way,
) {
  spec all = before + here + rest

  // Only a program that imports the package needs this.
  require name.size <= Size.max_items(), followed.size <= Size.max_items()
  require here.size > 0, -20 <= onward.angle <= 20
  require every passage in here { not looks_ahead(passage) }
  require way == onward or here.has(way)
  require fits(choice, name, way, here + [onward])
  require if count is some(told) {
    is_exact(told, choice, all) and openings(here + rest, told.side) == 0
  } else {
    needs_no_count(choice, name, followed, all)
  }

  claim count is none
    and choice is :turn(side, _)
    and openings(all, side) > 4
    and is_named(name)
    and not is_same_name(name, followed)
    and not is_same_name(name, way.name)
}
