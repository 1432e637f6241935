// Turns a route and its surrounding junctions into short written directions, which mention a turn
// only where a traveler has a real choice.

pub module

import ./internal/angles
import ./internal/distance
import ./internal/phrases
import ./internal/points { Course }
import ./internal/reading
import ./internal/rides
import ./internal/route
import ./internal/stretches
import ./internal/wording
import ./internal/ways

pub type Heading = angles.Heading
pub type Meters = distance.Meters
pub type Units = distance.Units
pub type Segment = route.Segment
pub type FloorChange = route.FloorChange
pub type Means = route.Means
pub type Vertical = route.Vertical
pub type Exit = route.Exit
pub type Landmark = route.Landmark
pub type Destination = route.Destination
pub type RouteError = route.RouteError
pub type Phrase = phrases.Phrase
pub type Role = phrases.Role
pub type Phrases = phrases.Phrases
pub type PhraseError = phrases.PhraseError
pub type Options = wording.Options

// What to do along the segments from `first` up to `end`, which isn't included. The length is their
// exact total.
pub data Instruction { text: Text, first: Size, end: Size, length: Meters }

// Returns the instructions for a route, in travel order.
pub fn describe(
  segments: [Segment],
  words: Phrases,
  options: Options = Options {},
) -> List<Instruction> fails RouteError {
  // The route without its points, whose exits and landmarks have gone to the segments around them.
  spec course_segments = Course(segments).segments()

  // Every segment belongs to exactly one instruction, in travel order.
  claim if succeeds {
    (result.last()?.end else 0) == segments.size and every at, instruction in result {
      instruction.first < instruction.end
        and instruction.first == if at == 0 { 0 } else { result[at - 1].end }
    }
  }

  // A point never starts an instruction, unless it opens the route.
  claim if succeeds {
    every instruction in result {
      instruction.first == 0 or not points.is_point(segments, instruction.first)
    }
  }

  // No length is rounded as it's added.
  claim if succeeds {
    every instruction in result {
      instruction.length == segments[instruction.first..instruction.end].sum(each => each.length)
    }
  }

  // A new instruction starts only at a choice, where the route reverses, or at one end of a ride.
  claim if succeeds {
    every instruction in result {
      (at, _) = span_on_course(segments, instruction)
      at == 0
        or ways.has_choice(course_segments[at - 1], course_segments[at])
        or ways.swing(course_segments[at - 1], course_segments[at].heading) == 180
        or rides.starts_or_ends(course_segments[at - 1], course_segments[at])
    }
  }

  // Uneventful stretches are merged: an instruction ends at the first place that needs a word.
  // So no junction is passed in silence unless the way on is plain, or it's within a ride.
  claim if succeeds {
    every instruction in result {
      (first, end) = span_on_course(segments, instruction)
      stretches.runs_until_needed(course_segments, first, end)
    }
  }

  // No change of floor is hidden in a walk, or in a ride of another means or direction.
  claim if succeeds {
    every instruction in result {
      (first, end) = span_on_course(segments, instruction)
      every at in first..end { rides.are_alike(course_segments[first], course_segments[at]) }
    }
  }

  // Each text is true of its own segments. Its action picks out the route and no other exit, and
  // with its count, no earlier junction or corner. Its distance and landmarks are the true ones,
  // and so are a ride's means, direction and floor. All that holds at any limit on its characters,
  // and it's over the limit only if nothing more can go.
  claim if succeeds {
    any course: Course {
      course.given == segments
        and course.is_faithful()
        and any plan: List<stretches.Stretch> { are_true_of(course, plan, result, words, options) }
    }
  }

  // A route is refused only for a fault that it really has, and a bad one is never described.
  claim if fails error { Course(segments).has_fault(options.destination, error) }
  claim if succeeds { route.is_well_formed(segments, options.destination) }

  course = Course(segments)
  route.check(segments, options.destination)
  all = stretches.split(course, options.facing)
  prove every stretch in all { course.is_same_span(stretch.first, stretch.end) } by {
    points.span_carries_over(course, stretch.first, stretch.end)
  }

  // A stretch starts where the one before had to end. Without this, the prover searches at length.
  prove every at in 1..all.size {
    all[at].first == all[at - 1].end
      and not rides.is_one_ride(course_segments[all[at].first - 1], course_segments[all[at].first])
  }

  instructions = List.filled_by(all.size, at => Instruction {
    text: wording.text_for(words, course.segments(), all, at, options),
    first: course.boundary(all[at].first),
    end: course.boundary(all[at].end),
    length: all[at].length,
  })

  prove are_true_of(course, all, instructions, words, options)
  instructions
}

// Where an instruction starts and ends among the segments of the route's course.
spec fn span_on_course(segments: [Segment], instruction: Instruction) -> (Int, Int) {
  course = Course(segments)
  (course.count_before(instruction.first), course.count_before(instruction.end))
}

// Says that each instruction gives its stretch of a course, and has the caller's numbers for it.
spec fn are_true_of(
  course: Course,
  plan: [stretches.Stretch],
  instructions: [Instruction],
  words: Phrases,
  options: Options,
) -> Bool {
  segments = course.segments()
  plan.size == instructions.size
    and stretches.are_all_found(plan, segments)
    and every at, stretch in plan {
      stretches.is_sound(stretch, course, options.facing)
        and instructions[at].first == course.boundary(stretch.first)
        and instructions[at].end == course.boundary(stretch.end)
        and reading.is_instruction(words, instructions[at].text, segments, plan, at, options)
    }
}
