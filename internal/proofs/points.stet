// Shows that what's true of a walk's segments is true of the caller's, by their own numbers.
part of points

proof fn nothing_to_gather(walk: Walk) {
  require are_walked(walk.numbers, walk.given), walk.numbers.size >= walk.given.size
  require every segment in walk.given { segment.floor_change is none }
  claim walk.numbers.size == walk.given.size
  claim every at, segment in walk.given { walk.is_gathered(at, segment) }

  prove every at, number in walk.numbers { at <= number }
  prove every at, number in walk.numbers { number + walk.numbers.size - at <= walk.given.size }
}

// Says that some of a walk's segments, and those that the caller gave for them, have the same place
// and length.
pub spec fn Walk.is_same_span(self, first: Int, end: Int) -> Bool {
  if not (0 <= first < end <= @numbers.size and @numbers.size == @segments().size) { return false }

  (from, to) = (@boundary(first), @boundary(end))
  from < to <= @given.size
    and (first == 0 or not is_point(@given[from]))
    and @count_before(from) == first
    and @count_before(to) == end
    and @segments()[first..end].sum(each => each.length)
      == @given[from..to].sum(each => each.length)
}

pub proof fn span_carries_over(walk: Walk, first: Int, end: Int) {
  require walk.is_faithful(), 0 <= first < end <= walk.numbers.size
  claim walk.is_same_span(first, end)

  // Both ends are in the same place, and the length between them is the same.
  boundary_is_counted(walk, first)
  boundary_is_counted(walk, end)
  lengths_agree(walk, first, end)
}

proof fn boundary_is_counted(walk: Walk, count: Int) {
  require walk.is_faithful(), 0 <= count <= walk.numbers.size
  claim walk.count_before(walk.boundary(count)) == count
}

// Points add nothing to a length.
proof fn lengths_agree(walk: Walk, first: Int, end: Int) {
  require walk.is_faithful(), 0 <= first <= end <= walk.numbers.size
  claim walk.boundary(first) <= walk.boundary(end) <= walk.given.size
  claim walk.segments()[first..end].sum(each => each.length)
    == walk.given[walk.boundary(first)..walk.boundary(end)].sum(each => each.length)

  if first == end { return }
  lengths_agree(walk, first, end - 1)
  (from, number, to) = (walk.boundary(end - 1), walk.numbers[end - 1], walk.boundary(end))
  prove every other in from..to { other == number or walk.given[other].length == 0 }
  prove walk.given[number + 1..to].sum(each => each.length) == 0
}

pub proof fn fault_carries_over(walk: Walk, destination: Destination?, error: RouteError) {
  require walk.is_faithful(), every segment in walk.given { segment.length >= 0 }
  require error is :too_long(_) | :indistinguishable_exit(_)
  require route.has_fault(walk.segments(), none, error)
  claim walk.has_fault(destination, walk.renumbered(error))

  :too_long(at) = error else return
  number = walk.numbers[at]
  prove every first in 0..at {
    walk.boundary(first) < number
      and walk.segments()[first..at + 1].sum(each => each.length.units)
        == walk.given[walk.boundary(first)..number + 1].sum(each => each.length.units)
  } by {
    lengths_agree(walk, first, at)
  }
}
