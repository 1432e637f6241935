// Says what it takes for a text to be true of a route, in the words of any phrase set. Only claims
// use this. It names each phrase afresh, so that a slip in the wording can't change it too.
import unicode

import ./angles { relative }
import ./distance { Distance, Meters, Units, is_nearest }
import ./phrases { Phrase, Phrases, say }
import ./route { Destination, Segment }

// Says that a text gives a length in the right units, rounded to the nearest step.
pub spec fn gives_length(words: Phrases, text: Str, length: Meters, units: Units) -> Bool {
  any distance: Distance {
    is_nearest(distance, length) and gives_distance(words, text, distance, units)
  }
}

pub spec fn gives_distance(words: Phrases, text: Str, distance: Distance, units: Units) -> Bool {
  match distance {
    :meters(0) => units == :metric and text == say(words, :under_a_meter)
    :meters(n) => units == :metric and text == say(words, :meters, [("number", "{n}")])
    :tenths_of_km(n) => units == :metric
      and text == say(words, :kilometers, [("whole", "{n / 10}"), ("tenths", "{n % 10}")])
    :feet(0) => units == :imperial and text == say(words, :under_a_foot)
    :feet(n) => units == :imperial and text == say(words, :feet, [("number", "{n}")])
    :tenths_of_mile(n) => units == :imperial
      and text == say(words, :miles, [("whole", "{n / 10}"), ("tenths", "{n % 10}")])
  }
}

// Says that a sentence places a landmark of one of the segments, as it's seen from that segment, or
// else is about a bend or a name.
pub spec fn is_remark(words: Phrases, text: Str, walked: [Segment]) -> Bool {
  text == say(words, :bend_left)
    or text == say(words, :bend_right)
    or text == say(words, :winding)
    or any segment in walked {
      text == say(words, :new_name, [("name", unicode.trim(segment.name))])
        or any landmark in segment.landmarks {
          places(words, text, :landmark, landmark.name, relative(segment.heading, landmark.bearing))
        }
    }
}

pub spec fn is_arrival(
  words: Phrases,
  text: Str,
  last: Segment,
  destination: Destination?,
) -> Bool {
  place = destination else return text == say(words, :arrive)
  places(words, text, :arrive_at, place.name, relative(last.heading, place.bearing))
}

// Says that a sentence puts something where it is, at an angle from straight ahead.
pub spec fn places(words: Phrases, text: Str, frame: Phrase, name: Str, angle: Int) -> Bool {
  position: Phrase = match angle {
    -159..=-21 => :on_left
    -20..=20 => :ahead
    21..=159 => :on_right
    else => :behind
  }

  text == say(words, frame, [("name", unicode.trim(name)), ("position", say(words, position))])
}
