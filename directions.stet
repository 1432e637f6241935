// Turns a route and its surrounding junctions into short written directions, which mention a turn
// only where a traveler has a real choice.

pub module

import ./internal/angles
import ./internal/distance
import ./internal/phrases
import ./internal/points { Walk }
import ./internal/reading
import ./internal/rides
import ./internal/route
import ./internal/stretches
import ./internal/wording
import ./internal/ways

pub type Heading = angles.Heading
pub type Meters = distance.Meters
pub type Units = distance.Units
pub type Segment = route.Segment
pub type FloorChange = route.FloorChange
pub type Means = route.Means
pub type Vertical = route.Vertical
pub type Exit = route.Exit
pub type Landmark = route.Landmark
pub type Destination = route.Destination
pub type RouteError = route.RouteError
pub type Phrase = phrases.Phrase
pub type Role = phrases.Role
pub type Phrases = phrases.Phrases
pub type PhraseError = phrases.PhraseError
pub type Options = wording.Options

// What to do along the segments from `first` up to `end`, which isn't included. The length is their
// exact total.
pub data Instruction { text: Text, first: Size, end: Size, length: Meters }

// Returns the instructions for a route, in travel order.
pub fn describe(
  segments: [Segment],
  words: Phrases,
  options: Options = Options {},
) -> List<Instruction> fails RouteError {
  // The route without its points, whose exits and landmarks have gone to the segments around them.
  spec ground = Walk(segments)
  spec walked = ground.segments()

  // Every segment belongs to exactly one instruction, in travel order.
  claim if succeeds {
    (result.last()?.end else 0) == segments.size and every at, instruction in result {
      instruction.first < instruction.end
        and instruction.first == if at == 0 { 0 } else { result[at - 1].end }
    }
  }

  // A point never starts an instruction, unless it opens the route.
  claim if succeeds {
    every instruction in result {
      instruction.first == 0 or not points.is_point(segments, instruction.first)
    }
  }

  // No length is rounded as it's added.
  claim if succeeds {
    every instruction in result {
      instruction.length == segments[instruction.first..instruction.end].sum(each => each.length)
    }
  }

  // A new instruction starts only at a choice, where the route reverses, or at one end of a ride.
  claim if succeeds {
    every instruction in result {
      at = ground.count_before(instruction.first)
      at == 0
        or ways.has_choice(walked[at - 1], walked[at])
        or ways.swing(walked[at - 1], walked[at].heading) == 180
        or rides.starts_or_ends(walked[at - 1], walked[at])
    }
  }

  // No junction is passed in silence unless the way on is plain, or it's within a ride.
  claim if succeeds {
    every instruction in result {
      (first, end) = (ground.count_before(instruction.first), ground.count_before(instruction.end))
      every at in first + 1..end {
        (previous, next) = (walked[at - 1], walked[at])
        rides.is_one_ride(previous, next)
          or (rides.are_on_foot(previous, next) and ways.is_plain(previous, next))
      }
    }
  }

  // Uneventful stretches are merged: an instruction ends at the first place that needs a word.
  claim if succeeds {
    every instruction in result {
      (first, end) = (ground.count_before(instruction.first), ground.count_before(instruction.end))
      stretches.runs_until_needed(walked, first, end)
    }
  }

  // No change of floor is hidden in a walk, or in a ride of another means or direction.
  claim if succeeds {
    every instruction in result {
      (first, end) = (ground.count_before(instruction.first), ground.count_before(instruction.end))
      every at in first..end { rides.are_alike(walked[first], walked[at]) }
    }
  }

  // Each text is true of its own segments. Its action picks out the route and no other exit, and
  // with its count, no earlier junction or corner. Its distance and landmarks are the true ones,
  // and so are a ride's means, direction and floor. All that holds at any limit on its characters,
  // and it's over the limit only if nothing more can go.
  claim if succeeds {
    any walk: Walk {
      walk.given == segments
        and walk.is_faithful()
        and any plan: List<stretches.Stretch> { are_true_of(walk, plan, result, words, options) }
    }
  }

  // A route is refused only for a fault that it really has, and a bad one is never described.
  claim if fails error { ground.has_fault(options.destination, error) }
  claim if succeeds { route.is_well_formed(segments, options.destination) }

  walk = Walk(segments)
  route.check(segments, options.destination)
  all = stretches.split(walk, options.facing)
  prove every stretch in all { walk.is_same_span(stretch.first, stretch.end) } by {
    points.span_carries_over(walk, stretch.first, stretch.end)
  }

  // A stretch starts where the one before had to end. Without this, the prover searches at length.
  prove every at in 1..all.size {
    all[at].first == all[at - 1].end
      and not rides.is_one_ride(walked[all[at].first - 1], walked[all[at].first])
  }

  instructions = List.filled_by(all.size, at => Instruction {
    text: wording.text_for(words, walk.segments(), all, at, options),
    first: walk.boundary(all[at].first),
    end: walk.boundary(all[at].end),
    length: all[at].length,
  })

  prove are_true_of(walk, all, instructions, words, options)
  instructions
}

// Says that each instruction gives its stretch of a walk, and has the caller's numbers for it.
spec fn are_true_of(
  walk: Walk,
  plan: [stretches.Stretch],
  instructions: [Instruction],
  words: Phrases,
  options: Options,
) -> Bool {
  walked = walk.segments()
  plan.size == instructions.size
    and stretches.are_all_found(plan, walked)
    and every at, stretch in plan {
      stretches.is_sound(stretch, walk, options.facing)
        and instructions[at].first == walk.boundary(stretch.first)
        and instructions[at].end == walk.boundary(stretch.end)
        and reading.is_instruction(words, instructions[at].text, walked, plan, at, options)
    }
}
