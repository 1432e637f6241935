// Puts stretches into sentences.
import unicode

import ./angles { Heading, Position, Side, position_of }
import ./counting { Count }
import ./departure { Departure }
import ./distance { Meters, Units }
import ./junction { Choice, Sharpness }
import ./landmarks
import ./names { is_named, is_same_name }
import ./phrases { Phrase, Phrases, say }
import ./reading
import ./remarks { Remark }
import ./route { Destination, FloorChange, Means, Segment, heading_off }
import ./shortening { Sentence, shorten }
import ./stretches { Stretch }

const ordinals: [Phrase; 5] = [:first, :second, :third, :fourth, :fifth]

const compass_points: [Phrase; 8] = [
  :north,
  :northeast,
  :east,
  :southeast,
  :south,
  :southwest,
  :west,
  :northwest,
]

const relative_points: [Phrase; 8] = [
  :forward,
  :forward_right,
  :rightward,
  :back_right,
  :back,
  :back_left,
  :leftward,
  :forward_left,
]

pub data Options {
  units: Units = :metric,
  landmarks_per_instruction: Size = 2,
  destination: Destination? = none,

  // The way that the traveler faces at the start, as at a kiosk. With it, they need no compass.
  facing: Heading? = none,

  // The most code points that a text should have. It may still have more, since only whole
  // sentences are left out, and never one that a traveler needs.
  characters_per_instruction: Size? = none,
}

// Returns the text for one of a route's stretches.
pub fn text_for(
  words: Phrases,
  segments: [Segment],
  all: [Stretch],
  at: Size,
  options: Options,
) -> Text {
  require at < all.size and all[at].first < all[at].end <= segments.size
  claim reading.is_instruction(words, result, segments, all, at, options)

  stretch = all[at]
  last = segments[stretch.end - 1]
  var sentences = match last.floor_change {
    some(change) => ride_sentences(words, segments, stretch, change, options)
    none => walk_sentences(words, segments, stretch, options)
  }

  sentences.append(closing(words, last, all.get(at + 1), options))

  separator = say(words, :separator)
  if options.characters_per_instruction is some(most_characters) {
    shorten(edit sentences, separator, most_characters)
  }

  shortening.join(sentences, separator)
}

fn walk_sentences(
  words: Phrases,
  segments: [Segment],
  stretch: Stretch,
  options: Options,
) -> List<Sentence> {
  require stretch.first < stretch.end <= segments.size
  claim reading.tells_walk(words, result, segments, stretch, options)

  // Without a limit nothing is left out, so there's no need to look.
  keeps_names = options.characters_per_instruction is not none
    and shortening.passes_old_name(segments, stretch.first, stretch.end)
  walked = segments[stretch.first..stretch.end]
  var sentences: List<Sentence> = [Sentence { text: opening(words, segments, stretch, options) }]
  sentences.append(remark_sentences(words, walked, options.landmarks_per_instruction, keeps_names))
  sentences
}

// `change` is that of the ride's last flight.
fn ride_sentences(
  words: Phrases,
  segments: [Segment],
  stretch: Stretch,
  change: FloorChange,
  options: Options,
) -> List<Sentence> {
  require stretch.first < stretch.end <= segments.size
  claim reading.tells_ride(words, result, segments, stretch, change, options)

  var sentences = List<Sentence>()
  if way_onto_ride(words, stretch, options) is some(text) { sentences.push(Sentence { text }) }
  sentences.push(Sentence { text: ride_text(words, segments[stretch.first].name, change) })
  if change.means == :elevator {
    sentences.push(Sentence { text: say(words, :step_out), is_spare: true })
  }

  // A ride has no remarks but the landmarks that are seen on getting off.
  last_flight = segments[stretch.end - 1..stretch.end]
  seen = landmarks.sightings(last_flight, options.landmarks_per_instruction)
  sentences.append(seen.map(sighting => remark_sentence(words, :landmark(sighting))))
  sentences
}

// Returns the sentences that tell a traveler where a stretch ends. None is spare, since without it
// they could turn too soon.
fn closing(words: Phrases, last: Segment, next: read Stretch?, options: Options) -> List<Sentence> {
  claim reading.is_closing(words, result, last, next, options)

  ahead = next else return [Sentence { text: arrival_text(words, last, options.destination) }]
  var sentences = List<Sentence>()
  if ahead.approach.has_misleading_corner {
    sentences.push(Sentence { text: say(words, :not_a_corner) })
  }

  if ahead.approach.count is some(count) and turn_ordinal(ahead) is none {
    sentences.push(Sentence { text: passing_text(words, count) })
  }

  sentences
}

// Returns the sentence that says how to get onto a walk, and how long it is.
fn opening(words: Phrases, segments: [Segment], stretch: Stretch, options: Options) -> Text {
  claim reading.is_opening(words, result, segments, stretch, options)

  name = unicode.trim(segments[stretch.first].name)
  how_far = distance_text(words, stretch.length, options.units)
  if stretch.action is :depart(start) and start.rank is none {
    return setting_off(words, direction_text(words, start, options), name, how_far)
  }

  action = action_text(words, stretch, options) else return walking_on(words, name, how_far)
  is_staying = stretch.first > 0 and is_same_name(name, segments[stretch.first - 1].name)
  frame: Phrase = if is_staying { :go_staying_on } else if is_named(name) { :go_onto } else { :go }
  say(words, frame, [("action", action), ("name", name), ("distance", how_far)])
}

fn setting_off(words: Phrases, direction: Str, name: Str, how_far: Str) -> Text {
  frame: Phrase = if is_named(name) { :depart_on } else { :depart }
  say(words, frame, [("direction", direction), ("name", name), ("distance", how_far)])
}

fn walking_on(words: Phrases, name: Str, how_far: Str) -> Text {
  frame: Phrase = if is_named(name) { :walk_along } else { :walk }
  say(words, frame, [("name", name), ("distance", how_far)])
}

// Returns the sentence that says how to get onto a ride, if it needs one.
fn way_onto_ride(words: Phrases, stretch: Stretch, options: Options) -> Text? {
  claim (result is none) == (stretch.action == :carry_on)
  claim if result is some(text) { reading.is_way_on(words, text, stretch, options) }

  if stretch.action is :depart(start) and start.rank is none {
    return say(words, :depart_to_ride, [("direction", direction_text(words, start, options))])
  }

  action = try action_text(words, stretch, options)
  say(words, :go_to_ride, [("action", action)])
}

fn ride_text(words: Phrases, name: Str, change: FloorChange) -> Text {
  claim reading.gives_ride(words, result, name, change)

  say(words, if is_named(name) { :ride_named } else { :ride }, [
    ("means", say(words, means_phrase(change.means))),
    ("name", unicode.trim(name)),
    ("up_or_down", say(words, if change.going == :up { :up } else { :down })),
    ("floor", unicode.trim(change.floor)),
  ])
}

// Returns the words that pick out the way onto a stretch, or none if there's no need to.
fn action_text(words: Phrases, stretch: Stretch, options: Options) -> Text? {
  claim if result is some(text) { reading.gives_action(words, text, stretch, options) }

  match stretch.action {
    :depart(start) => {
      rank = try start.rank
      direction = direction_text(words, start, options)
      values = [("count", "{rank.among}"[..]), ("direction", direction[..])]
      say_nth(words, rank.from_left, :depart_ranked, :depart_by_number, values)
    }

    :choose(:turn(side, _)) if turn_ordinal(stretch) is some(ordinal) =>
      say(words, by_side(side, :nth_left, :nth_right), [("ordinal", say(words, ordinal))])
    :choose(choice) => choice_text(words, choice)
    :double_back => say(words, :double_back)
    :carry_on => none
  }
}

fn direction_text(words: Phrases, start: Departure, options: Options) -> Text {
  points = if options.facing is none { compass_points } else { relative_points }
  say(words, points[start.toward])
}

// Returns the "third" of "Take the third left", if the count fits into the turn itself. Any other
// count is a sentence of the stretch before. A slight turn may look like the way ahead, which
// nobody would count.
fn turn_ordinal(stretch: Stretch) -> Phrase? {
  if stretch.action is not :choose(:turn(_, :square | :sharp)) { return none }
  ordinals.get(try stretch.approach.count?.passed)
}

fn remark_sentences(
  words: Phrases,
  walked: [Segment],
  most_landmarks: Size,
  keeps_names: Bool,
) -> List<Sentence> {
  claim every sentence in result { reading.is_remark(words, sentence, walked, keeps_names) }
  claim reading.tells_names(words, result, walked, keeps_names)

  remarks.along(walked, most_landmarks).map(remark => remark_sentence(words, remark, keeps_names))
}

fn remark_sentence(words: Phrases, remark: Remark, keeps_names: Bool = false) -> Sentence {
  text = match remark {
    :bend(side) => say(words, by_side(side, :bend_left, :bend_right))
    :winding => say(words, :winding)
    :new_name(name) => say(words, :new_name, [("name", unicode.trim(name))])
    :landmark(sighting) => place_text(words, :landmark, sighting.name, sighting.position)
  }

  Sentence { text, is_spare: not (keeps_names and remark is :new_name(_)) }
}

fn arrival_text(words: Phrases, last: Segment, destination: Destination?) -> Text {
  claim reading.is_arrival(words, result, last, destination)

  place = destination else return say(words, :arrive)
  place_text(words, :arrive_at, place.name, position_of(heading_off(last), place.bearing))
}

fn place_text(words: Phrases, frame: Phrase, name: Str, position: Position) -> Text {
  whereabouts = say(words, position_phrase(position))
  say(words, frame, [("name", unicode.trim(name)), ("position", whereabouts)])
}

fn passing_text(words: Phrases, count: Count) -> Text {
  claim reading.gives_count(words, result, count)

  in_words = by_side(count.side, :pass_nth_left, :pass_nth_right)
  in_digits = by_side(count.side, :pass_many_left, :pass_many_right)
  say_nth(words, count.passed, in_words, in_digits)
}

fn choice_text(words: Phrases, choice: Choice) -> Text {
  claim reading.gives_choice(words, result, choice)

  phrase: Phrase = match choice {
    :straight | :named_straight => :straight
    :around | :named_around => :turn_around
    :turn(side, sharpness) | :named_turn(side, sharpness) => turn_phrase(side, sharpness)
    :turn_at_end(side) => by_side(side, :end_left, :end_right)
    :fork(side) => by_side(side, :fork_left, :fork_right)
    :gentler(side) => by_side(side, :gentler_left, :gentler_right)
    :sharper(side) => by_side(side, :sharper_left, :sharper_right)
    :ranked(rank) => {
      among = "{rank.among}"
      return say_nth(words, rank.from_left, :ranked, :ranked_by_number, [("count", among)])
    }
  }

  say(words, phrase)
}

// A phrase set has only a few ordinals, so a larger number takes another phrase, with digits.
fn say_nth(
  words: Phrases,
  number: Int,
  in_words: Phrase,
  in_digits: Phrase,
  values: [(Str, Str)] = [],
) -> Text {
  claim reading.gives_number(words, result, number, in_words, in_digits, values)

  if ordinals.get(number - 1) is some(ordinal) {
    say(words, in_words, values + [("ordinal", say(words, ordinal)[..])])
  } else {
    say(words, in_digits, values + [("number", "{number}"[..])])
  }
}

fn distance_text(words: Phrases, length: Meters, units: Units) -> Text {
  require length >= 0
  claim reading.gives_length(words, result, length, units)

  match distance.round(length, units) {
    :meters(0) => say(words, :under_a_meter)
    :meters(number) => say(words, :meters, [("number", "{number}")])
    :tenths_of_km(tenths) => say_tenths(words, :kilometers, tenths)
    :feet(0) => say(words, :under_a_foot)
    :feet(number) => say(words, :feet, [("number", "{number}")])
    :tenths_of_mile(tenths) => say_tenths(words, :miles, tenths)
  }
}

fn say_tenths(words: Phrases, phrase: Phrase, tenths: Int) -> Text {
  say(words, phrase, [("whole", "{tenths / 10}"), ("tenths", "{tenths % 10}")])
}

fn by_side(side: Side, left: Phrase, right: Phrase) -> Phrase {
  if side == :left { left } else { right }
}

fn position_phrase(position: Position) -> Phrase {
  match position {
    :ahead => :ahead
    :beside(side) => by_side(side, :on_left, :on_right)
    :behind => :behind
  }
}

table means_phrase(means: Means) -> Phrase {
  :elevator  => :elevator
  :stairs    => :stairs
  :escalator => :escalator
  :ramp      => :ramp
}

table turn_phrase(side: Side, sharpness: Sharpness) -> Phrase {
  :left  | :slight => :slight_left
  :left  | :square => :turn_left
  :left  | :sharp  => :sharp_left
  :right | :slight => :slight_right
  :right | :square => :turn_right
  :right | :sharp  => :sharp_right
}
