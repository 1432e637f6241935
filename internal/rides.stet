// Routers give a stairwell flight by flight. This says which changes of floor make up one ride.
import ./names { is_named, is_same_name }
import ./route { Segment }

// Says whether a traveler stays on the same ride from one segment to the next.
pub fn goes_on(previous: Segment, next: Segment) -> Bool {
  before = previous.floor_change else return false
  after = next.floor_change else return false
  is_same_way = if is_named(previous.name) {
    is_same_name(previous.name, next.name)
  } else {
    not is_named(next.name)
  }

  before.means == after.means and before.going == after.going and is_same_way
}
