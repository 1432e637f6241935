// Decides what a traveler is told to do where a stretch starts: at the start of the route, after a
// walk, or on getting off a ride.
import ./angles { Heading }
import ./approach { Approach, approach_to, finds_junction }
import ./departure { Departure, sets_off_along }
import ./junction { Choice, Way }
import ./rides { are_on_foot }
import ./route { Segment, is_indistinguishable }
import ./ways {
  exits_seen, has_choice, is_plain, listed_exits, other_ways, rivals_of, route_seen, swing, way_on,
}

// What the traveler does at the start of a stretch. They just carry on where they get on or off a
// ride with no other way to go.
pub type Action = depart(Departure) | choose(Choice) | double_back | carry_on

// An action, and what the stretch before has to say so that it's taken at the right junction.
pub data Start { action: Action, approach: Approach = Approach {} }

// Returns how to get onto segment `at`, or none if nothing tells it from one of its exits. The
// stretch before, if there is one, starts on segment `since`.
pub fn start_at(segments: [Segment], since: Size, at: Size, facing: Heading?) -> Start? {
  require at < segments.size, at == 0 or since < at
  spec is_after_walk = at > 0 and segments[at - 1].floor_change is none
  spec is_one_walk = every passed in since + 1..at {
    segments[passed - 1].floor_change is none and is_plain(segments[passed - 1], segments[passed])
  }

  claim if result is none { is_indistinguishable(segments, at) }
  claim if result is some(start) and can_start(segments, at) {
    leads_onto(start.action, segments, at, facing)
  }

  claim if result is some(start) {
    if is_after_walk and start.action is :choose(choice) {
      not is_one_walk or finds_junction(start.approach, choice, segments, since, at)
    } else {
      start.approach == Approach {}
    }
  }

  if at == 0 {
    return Start { action: :depart(try departure.depart(segments[0], facing)) }
  }

  if segments[at - 1].floor_change is none {
    after_walk(segments, since, at)
  } else {
    after_ride(segments[at - 1], segments[at])
  }
}

// Takes the walk from `first` up to `end`.
fn after_walk(segments: [Segment], first: Size, end: Size) -> Start? {
  require first < end < segments.size

  (previous, next) = (segments[end - 1], segments[end])
  (way, others) = (way_on(previous, next), other_ways(previous, next))
  if others.is_empty() { return with_no_choice(way) }

  choice = try junction.choose(way, others)
  Start { action: :choose(choice), approach: approach_to(segments, first, end, choice) }
}

// The junction where a traveler gets off a ride differs from one that they walk up to in three
// ways.
// - No exit is the way in, so even one that leads straight back gives them a choice.
// - They're already there, so no turn is "at the end".
// - They can't turn too soon, so nothing before it is counted or warned of.
fn after_ride(last_flight: Segment, next: Segment) -> Start? {
  (way, exits) = (way_on(last_flight, next), listed_exits(last_flight, next))
  if exits.is_empty() { return with_no_choice(way) }

  choice = try junction.choose(way, rivals_of(way, exits), may_say_end: false)
  Start { action: :choose(choice) }
}

fn with_no_choice(way: Way) -> Start {
  Start { action: if way.angle == 180 { :double_back } else { :carry_on } }
}

// Says that an action takes a traveler onto segment `at`, and no other way. It's a turn only if
// they have a choice, and never "at the end" for someone who has just got off a ride.
pub spec fn leads_onto(action: Action, segments: [Segment], at: Int, facing: Heading?) -> Bool {
  require 0 <= at < segments.size

  if at == 0 {
    return action is :depart(start) and sets_off_along(start, segments[0], facing)
  }

  (previous, next) = (segments[at - 1], segments[at])
  match action {
    :depart(_) => false
    :choose(choice) => has_choice(previous, next)
      and junction.singles_out(choice, route_seen(previous, next), exits_seen(previous, next))
      and (previous.floor_change is none or choice is not :turn_at_end(_))
    :double_back => not has_choice(previous, next) and swing(previous, next.heading) == 180
    :carry_on => not has_choice(previous, next)
      and swing(previous, next.heading) != 180
      and not are_on_foot(previous, next)
  }
}

// Says that there's something to tell a traveler here: the start, a choice, a reversal, or one end
// of a ride.
pub spec fn can_start(segments: [Segment], at: Int) -> Bool {
  require 0 <= at < segments.size

  if at == 0 { return true }
  (previous, next) = (segments[at - 1], segments[at])
  has_choice(previous, next)
    or swing(previous, next.heading) == 180
    or not are_on_foot(previous, next)
}
