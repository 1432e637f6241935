// Works out how a traveler will know the junction where their next instruction starts.
import ./angles { angle_between }
import ./counting { Count }
import ./junction { Choice, Way }
import ./route { Segment }
import ./ways { other_ways }

// What a traveler has to be told about the stretch before, so as not to act too soon.
pub data Approach { count: Count? = none, has_misleading_corner: Bool = false }

// Takes the stretch from `first` up to `end`, and the choice that's made where it ends.
pub fn approach_to(segments: [Segment], first: Size, end: Size, choice: Choice) -> Approach {
  var passages = List<Way>(), has_misleading_corner = false
  for at in first + 1..end {
    (previous, next) = (segments[at - 1], segments[at])
    others = other_ways(previous, next)
    turn = angle_between(previous.heading, next.heading)
    if others.is_empty() and junction.suits_corner(choice, turn) { has_misleading_corner = true }
    passages.append(others)
  }

  count = counting.count_before(choice, segments[end].name, passages)
  Approach { count, has_misleading_corner }
}
