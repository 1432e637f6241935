// Decides when counting side passages helps a traveler to find the junction where they turn.
import ./angles { Side, side_of }
import ./junction { Choice, Way, is_in_fork, leads_onward, looks_on }
import ./names { is_named, is_same_name }

// How many side passages go by on one side, between the last instruction and this one.
pub data Count { side: Side, passed: Int }

// People lose count beyond this, so a name is the better guide if there's one to go by.
const easy_count = 4

// Takes the choice ahead, the name of the way that it leads onto, the name that the traveler is
// following until then, and the side passages that come before it, in travel order. Returns none if
// the traveler can't mistake the place anyway.
pub fn count_before(choice: Choice, name: Str, followed: Str, passages: [Way]) -> Count? {
  spec are_beside = every passage in passages {
    looks_on(:left, passage) or looks_on(:right, passage)
  }

  claim if are_beside and result is some(count) { is_exact(count, choice, passages) }
  claim if are_beside and result is none { needs_no_count(choice, name, followed, passages) }

  side = try side_to_count(choice, passages)
  passed = passages.count(passage => side_of(passage.angle) == side)
  if passed == 0 { return none }

  if choice is :turn(_, _) and passed > easy_count and is_new_name(name, followed, passages) {
    return none
  }

  Count { side, passed }
}

// The name that's being followed marks no junction, since any passage might carry it on.
fn is_new_name(name: Str, followed: Str, passages: [Way]) -> Bool {
  is_named(name)
    and not is_same_name(name, followed)
    and not passages.any(other => is_same_name(name, other.name))
}

fn side_to_count(choice: Choice, passages: [Way]) -> Side? {
  match choice {
    // No junction that's passed without a word looks like these.
    :turn_at_end(_) => none
    :fork(_) if not passages.any(passage => is_in_fork(passage)) => none
    :turn(side, _) | :gentler(side) | :sharper(side) | :named_turn(side, _) => side

    // These aren't tied to a side, so the count has to reach the last junction that's passed.
    :straight | :around | :fork(_) | :ranked(_) | :named_straight | :named_around =>
      passages.last().map(last => side_of(last.angle))
  }
}

// Says that a count takes in every passage on its side. That's the side of the turn if it has one,
// and otherwise of the last passage.
pub spec fn is_exact(count: Count, choice: Choice, passages: [Way]) -> Bool {
  is_right_side = match choice {
    :turn_at_end(_) => false
    :turn(side, _) | :gentler(side) | :sharper(side) | :named_turn(side, _) => count.side == side
    else => passages.last() is some(last) and looks_on(count.side, last)
  }

  is_right_side and count.passed > 0 and count.passed == openings(passages, count.side)
}

pub spec fn needs_no_count(choice: Choice, name: Str, followed: Str, passages: [Way]) -> Bool {
  match choice {
    :turn_at_end(_) => true
    :fork(_) => every passage in passages { not leads_onward(passage) }
    :turn(side, _) if openings(passages, side) > 4 => is_named(name)
      and not is_same_name(name, followed)
      and every passage in passages { not is_same_name(name, passage.name) }
    :turn(side, _) | :gentler(side) | :sharper(side) | :named_turn(side, _) =>
      openings(passages, side) == 0
    else => passages.is_empty()
  }
}

pub spec fn openings(passages: [Way], side: Side) -> Int {
  passages.count(passage => looks_on(side, passage))
}
