// Routers give a stairwell flight by flight. This says which changes of floor make up one ride.
import ./names { is_named, is_same_name }
import ./route { Segment }

// Says whether a traveler stays on the same ride from one segment to the next.
pub fn goes_on(previous: Segment, next: Segment) -> Bool {
  claim result == is_one_ride(previous, next)

  before = previous.floor_change else return false
  after = next.floor_change else return false
  is_same_way = if is_named(previous.name) {
    is_same_name(previous.name, next.name)
  } else {
    not is_named(next.name)
  }

  before.means == after.means and before.going == after.going and is_same_way
}

// Says that two segments are changes of floor with the same means and direction, and with the same
// name or none.
pub spec fn is_one_ride(previous: Segment, next: Segment) -> Bool {
  previous.floor_change is some(before)
    and next.floor_change is some(after)
    and (before.means, before.going) == (after.means, after.going)
    and (is_same_name(previous.name, next.name)
      or (not is_named(previous.name) and not is_named(next.name)))
}

// Says that neither segment is a change of floor.
pub spec fn are_on_foot(previous: Segment, next: Segment) -> Bool {
  previous.floor_change is none and next.floor_change is none
}

// Says that a traveler gets on or off a ride between two segments.
pub spec fn starts_or_ends(previous: Segment, next: Segment) -> Bool {
  not are_on_foot(previous, next) and not is_one_ride(previous, next)
}

// Says that both are walked, or else that both change floor by the same means and the same way.
pub spec fn are_alike(a: Segment, b: Segment) -> Bool {
  match a.floor_change {
    none => b.floor_change is none
    some(change) =>
      b.floor_change is some(other) and other.means == change.means and other.going == change.going
  }
}
