// Shows that what's true of a walk's segments is true of the caller's, by their own numbers.
part of points

proof fn nothing_to_gather(walk: Walk) {
  require are_walked(walk.numbers, walk.given), walk.numbers.size >= walk.given.size
  require every segment in walk.given { segment.floor_change is none }
  claim walk.numbers.size == walk.given.size
  claim every at, segment in walk.given { walk.is_gathered(at, segment) }

  prove every at, number in walk.numbers { at <= number }
  prove every at, number in walk.numbers { number + walk.numbers.size - at <= walk.given.size }
}

// Says that some of a walk's segments, and those that the caller gave for them, have the same
// place.
pub spec fn Walk.is_same_span(self, first: Int, end: Int) -> Bool {
  if not (0 <= first < end <= @numbers.size and @numbers.size == @segments().size) { return false }

  (from, to) = (@boundary(first), @boundary(end))
  from < to <= @given.size
    and (first == 0 or not is_point(@given, from))
    and @count_before(from) == first
    and @count_before(to) == end
}

pub proof fn span_carries_over(walk: Walk, first: Int, end: Int) {
  require walk.is_faithful(), 0 <= first < end <= walk.numbers.size
  claim walk.is_same_span(first, end)

  // Both ends are in the same place.
  boundary_is_counted(walk, first)
  boundary_is_counted(walk, end)
}

proof fn boundary_is_counted(walk: Walk, count: Int) {
  require walk.is_faithful(), 0 <= count <= walk.numbers.size
  claim walk.count_before(walk.boundary(count)) == count
}
