// Says what it takes for a text to be true of a route, in the words of any phrase set. Only claims
// use this. It names each phrase afresh, so that a slip in the wording can't change it too.
import unicode

import ./angles { relative }
import ./counting { Count }
import ./departure { Departure }
import ./distance { Distance, Meters, Units, is_nearest }
import ./junction { Choice }
import ./names { is_named, is_same_name }
import ./phrases { Phrase, Phrases, say }
import ./remarks { changes_name }
import ./route { Destination, FloorChange, Segment, heading_off }
import ./shortening { Sentence, is_shortened, joined, meets_old_name }
import ./stretches { Stretch }
import ./wording { Options }

// Says that a text tells a walk or a ride, and then all that a traveler needs in order to know
// where it ends. It holds nothing else. A limit may cost it only the sentences that are spare.
pub spec fn is_instruction(
  words: Phrases,
  text: Str,
  segments: [Segment],
  all: [Stretch],
  at: Int,
  options: Options,
) -> Bool {
  stretch = all.get(at) else return false
  if not (stretch.first < stretch.end <= segments.size) { return false }

  last = segments[stretch.end - 1]
  separator = say(words, :separator)
  any body: List<Sentence> {
    (match last.floor_change {
      some(change) => tells_ride(words, body, segments, stretch, change, options)
      none => tells_walk(words, body, segments, stretch, options)
    })
      and any closing: List<Sentence> {
        is_closing(words, closing, last, all.get(at + 1), options)
          and match options.characters_per_instruction {
            none => text == joined(body + closing, separator)
            some(limit) => any kept: List<Sentence> {
              is_shortened(kept, body + closing, separator, limit)
                and text == joined(kept, separator)
            }
          }
      }
  }
}

// Says that the sentences are an opening one, which isn't spare, and then any remarks. Those take
// in each change of name.
pub spec fn tells_walk(
  words: Phrases,
  sentences: [Sentence],
  segments: [Segment],
  stretch: Stretch,
  options: Options,
) -> Bool {
  require stretch.first < stretch.end <= segments.size

  walked = segments[stretch.first..stretch.end]
  keeps_names = options.characters_per_instruction is not none
    and meets_old_name(segments, stretch.first, stretch.end)
  sentences.size > 0
    and is_opening(words, sentences[0].text, segments, stretch, options)
    and not sentences[0].is_spare
    and tells_names(words, sentences[1..], walked, keeps_names)
    and every remark in sentences[1..] { is_remark(words, remark, walked, keeps_names) }
}

pub spec fn tells_names(
  words: Phrases,
  sentences: [Sentence],
  walked: [Segment],
  keeps_names: Bool,
) -> Bool {
  every at in 1..walked.size {
    if changes_name(walked, at) {
      any sentence in sentences { is_new_name(words, sentence, walked[at], keeps_names) }
    }
  }
}

// Says that the sentences are the way on if it's needed, the ride just once, and then landmarks
// that are seen on getting off. Just those after the ride are spare. `change` is that of its last
// flight.
pub spec fn tells_ride(
  words: Phrases,
  sentences: [Sentence],
  segments: [Segment],
  stretch: Stretch,
  change: FloorChange,
  options: Options,
) -> Bool {
  require stretch.first < stretch.end <= segments.size

  start = Int(stretch.action != :carry_on)
  end = start + if change.means == :elevator { 2 } else { 1 }
  end <= sentences.size <= end + options.landmarks_per_instruction
    and (start == 0 or is_way_on(words, sentences[0].text, stretch, options))
    and gives_ride(words, sentences[start].text, segments[stretch.first].name, change)
    and (change.means != :elevator or sentences[start + 1].text == say(words, :step_out))
    and (every at, sentence in sentences { sentence.is_spare == (at > start) })
    and every sentence in sentences[end..] {
      is_landmark(words, sentence, segments[stretch.end - 1])
    }
}

// Says that a sentence gives a stretch's action, with no name or distance.
pub spec fn is_way_on(words: Phrases, text: Str, stretch: Stretch, options: Options) -> Bool {
  if stretch.action is :depart(start) and start.rank is none {
    return text
      == say(words, :depart_to_ride, [("direction", say(words, direction(start, options)))])
  }

  any action: Text {
    gives_action(words, action, stretch, options)
      and text == say(words, :go_to_ride, [("action", action)])
  }
}

pub spec fn gives_ride(words: Phrases, text: Str, name: Str, change: FloorChange) -> Bool {
  means: Phrase = match change.means {
    :elevator => :elevator
    :stairs => :stairs
    :escalator => :escalator
    :ramp => :ramp
  }

  up_or_down: Phrase = match change.going {
    :up => :up
    :down => :down
  }

  text == say(words, if is_named(name) { :ride_named } else { :ride }, [
    ("means", say(words, means)),
    ("name", unicode.trim(name)),
    ("up_or_down", say(words, up_or_down)),
    ("floor", unicode.trim(change.floor)),
  ])
}

// Says that the sentences warn of a misleading corner, and give a count that isn't part of the next
// turn. The last stretch ends with the arrival instead. None of them is spare.
pub spec fn is_closing(
  words: Phrases,
  sentences: [Sentence],
  last: Segment,
  next: read Stretch?,
  options: Options,
) -> Bool {
  if any sentence in sentences { sentence.is_spare } { return false }
  ahead = next else return sentences is [arrival]
    and is_arrival(words, arrival.text, last, options.destination)

  warnings = Int(ahead.approach.has_misleading_corner)
  if warnings == 1
      and not (sentences is [warning, ..] and warning.text == say(words, :not_a_corner)) {
    return false
  }

  if ahead.approach.count is some(count) and nth_turn(ahead) is none {
    sentences.size == warnings + 1 and gives_count(words, sentences[warnings].text, count)
  } else {
    sentences.size == warnings
  }
}

// The ordinal that a turn is counted by, if it has one. The turn comes after the passages that are
// passed, so it's one more than their count. Only a turn that plainly leaves the way is counted.
spec fn nth_turn(stretch: Stretch) -> Phrase? {
  if stretch.action is :choose(:turn(_, sharpness))
      and sharpness != :slight
      and stretch.approach.count is some(count) {
    ordinal(count.passed + 1)
  } else {
    none
  }
}

// Says that a sentence gives a stretch's action, the name of its first segment, and its length.
pub spec fn is_opening(
  words: Phrases,
  text: Str,
  segments: [Segment],
  stretch: Stretch,
  options: Options,
) -> Bool {
  first = segments.get(stretch.first) else return false
  name = unicode.trim(first.name)
  is_staying = stretch.first > 0 and is_same_name(name, segments[stretch.first - 1].name)
  any how_far: Text {
    gives_length(words, how_far, stretch.length, options.units)
      and if stretch.action is :depart(start) and start.rank is none {
        text == say(words, if is_named(name) { :depart_on } else { :depart }, [
          ("direction", say(words, direction(start, options))),
          ("name", name),
          ("distance", how_far),
        ])
      } else if stretch.action == :carry_on {
        text == say(words, if is_named(name) { :walk_along } else { :walk }, [
          ("name", name),
          ("distance", how_far),
        ])
      } else {
        frame: Phrase = if is_staying {
          :go_staying_on
        } else if is_named(name) {
          :go_onto
        } else {
          :go
        }

        any action: Text {
          gives_action(words, action, stretch, options)
            and text
              == say(words, frame, [("action", action), ("name", name), ("distance", how_far)])
        }
      }
  }
}

pub spec fn gives_action(words: Phrases, text: Str, stretch: Stretch, options: Options) -> Bool {
  match stretch.action {
    :depart(start) => start.rank is some(rank)
      and gives_number(words, text, rank.from_left, :depart_ranked, :depart_by_number, [
        ("count", "{rank.among}"),
        ("direction", say(words, direction(start, options))),
      ])

    :choose(:turn(side, _)) if nth_turn(stretch) is some(nth) => text
      == say(words, if side == :left { :nth_left } else { :nth_right }, [
        ("ordinal", say(words, nth)),
      ])
    :choose(choice) => gives_choice(words, text, choice)
    :double_back => text == say(words, :double_back)
    :carry_on => false
  }
}

pub spec fn gives_choice(words: Phrases, text: Str, choice: Choice) -> Bool {
  phrase: Phrase = match choice {
    :straight | :named_straight => :straight
    :around | :named_around => :turn_around
    :turn(:left, :slight) | :named_turn(:left, :slight) => :slight_left
    :turn(:left, :square) | :named_turn(:left, :square) => :turn_left
    :turn(:left, :sharp) | :named_turn(:left, :sharp) => :sharp_left
    :turn_at_end(:left) => :end_left
    :fork(:left) => :fork_left
    :gentler(:left) => :gentler_left
    :sharper(:left) => :sharper_left
    :turn(:right, :slight) | :named_turn(:right, :slight) => :slight_right
    :turn(:right, :square) | :named_turn(:right, :square) => :turn_right
    :turn(:right, :sharp) | :named_turn(:right, :sharp) => :sharp_right
    :turn_at_end(:right) => :end_right
    :fork(:right) => :fork_right
    :gentler(:right) => :gentler_right
    :sharper(:right) => :sharper_right
    :ranked(rank) => return gives_number(words, text, rank.from_left, :ranked, :ranked_by_number, [
      ("count", "{rank.among}"),
    ])
  }

  text == say(words, phrase)
}

spec fn direction(start: Departure, options: Options) -> Phrase {
  (by_compass, by_body): (Phrase, Phrase) = match 45 * start.toward {
    0 => (:north, :forward)
    45 => (:northeast, :forward_right)
    90 => (:east, :rightward)
    135 => (:southeast, :back_right)
    180 => (:south, :back)
    225 => (:southwest, :back_left)
    270 => (:west, :leftward)
    else => (:northwest, :forward_left)
  }

  if options.facing is none { by_compass } else { by_body }
}

// Says that a sentence has a traveler go past just the passages that were counted.
pub spec fn gives_count(words: Phrases, text: Str, count: Count) -> Bool {
  match count.side {
    :left => gives_number(words, text, count.passed, :pass_nth_left, :pass_many_left, [])
    :right => gives_number(words, text, count.passed, :pass_nth_right, :pass_many_right, [])
  }
}

pub spec fn gives_number(
  words: Phrases,
  text: Str,
  number: Int,
  in_words: Phrase,
  in_digits: Phrase,
  others: [(Str, Str)],
) -> Bool {
  match ordinal(number) {
    some(nth) => text == say(words, in_words, others + [("ordinal", say(words, nth)[..])])
    none => text == say(words, in_digits, others + [("number", "{number}"[..])])
  }
}

spec fn ordinal(number: Int) -> Phrase? {
  match number {
    1 => :first
    2 => :second
    3 => :third
    4 => :fourth
    5 => :fifth
    else => none
  }
}

// Says that a text gives a length in the right units, rounded to the nearest step.
pub spec fn gives_length(words: Phrases, text: Str, length: Meters, units: Units) -> Bool {
  any distance: Distance {
    is_nearest(distance, length) and gives_distance(words, text, distance, units)
  }
}

pub spec fn gives_distance(words: Phrases, text: Str, distance: Distance, units: Units) -> Bool {
  match distance {
    :meters(0) => units == :metric and text == say(words, :under_a_meter)
    :meters(n) => units == :metric and text == say(words, :meters, [("number", "{n}")])
    :tenths_of_km(n) => units == :metric
      and text == say(words, :kilometers, [("whole", "{n / 10}"), ("tenths", "{n % 10}")])
    :feet(0) => units == :imperial and text == say(words, :under_a_foot)
    :feet(n) => units == :imperial and text == say(words, :feet, [("number", "{n}")])
    :tenths_of_mile(n) => units == :imperial
      and text == say(words, :miles, [("whole", "{n / 10}"), ("tenths", "{n % 10}")])
  }
}

// Says that a sentence places a landmark of one of the segments, as it's seen from that segment, or
// else is about a bend or a name. It's spare, unless it's a name and those are kept.
pub spec fn is_remark(
  words: Phrases,
  sentence: Sentence,
  walked: [Segment],
  keeps_names: Bool,
) -> Bool {
  is_bend = sentence.text == say(words, :bend_left)
    or sentence.text == say(words, :bend_right)
    or sentence.text == say(words, :winding)
  (is_bend and sentence.is_spare) or any segment in walked {
    is_new_name(words, sentence, segment, keeps_names) or is_landmark(words, sentence, segment)
  }
}

spec fn is_new_name(
  words: Phrases,
  sentence: Sentence,
  segment: Segment,
  keeps_names: Bool,
) -> Bool {
  sentence.text == say(words, :new_name, [("name", unicode.trim(segment.name))])
    and sentence.is_spare == not keeps_names
}

pub spec fn is_landmark(words: Phrases, sentence: Sentence, segment: Segment) -> Bool {
  sentence.is_spare and any landmark in segment.landmarks {
    places(
      words,
      sentence.text,
      :landmark,
      landmark.name,
      relative(heading_off(segment), landmark.bearing),
    )
  }
}

pub spec fn is_arrival(
  words: Phrases,
  text: Str,
  last: Segment,
  destination: Destination?,
) -> Bool {
  place = destination else return text == say(words, :arrive)
  places(words, text, :arrive_at, place.name, relative(heading_off(last), place.bearing))
}

// Says that a sentence puts something where it is, at an angle from straight ahead.
pub spec fn places(words: Phrases, text: Str, frame: Phrase, name: Str, angle: Int) -> Bool {
  position: Phrase = match angle {
    -159..=-21 => :on_left
    -20..=20 => :ahead
    21..=159 => :on_right
    else => :behind
  }

  text == say(words, frame, [("name", unicode.trim(name)), ("position", say(words, position))])
}
