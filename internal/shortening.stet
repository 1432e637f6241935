// Fits an instruction's sentences onto a small screen.
import ./following { Followed, name_followed }
import ./names { NameSet, is_same_name }
import ./route { Segment }
import ./ways { exits_seen, other_ways }

part proofs/shortening

// A spare sentence is only a help, and a traveler can find their way without it.
pub data Sentence { text: Text, is_spare: Bool = false }

pub fn join(sentences: [Sentence], separator: Str) -> Text {
  claim result == joined(sentences, separator)

  sentences.map(sentence => sentence.text[..]).join(separator)
}

// Leaves out spare sentences, earliest first, until the text has at most `limit` characters. The
// others stay, whether or not it then fits.
pub fn shorten(edit sentences: List<Sentence>, separator: Str, limit: Size) {
  require sentences is [first, ..] and not first.is_spare
  claim is_shortened(sentences, old sentences, separator, limit)

  var characters = join(sentences, separator).char_count(), resume = 0
  while characters > limit and resume < sentences.size {
    invariant characters == size_without(sentences, resume, separator)
    invariant every earlier in 0..resume { size_without(sentences, earlier, separator) > limit }

    decreases sentences.size - resume

    proof one_less(sentences, resume, separator)
    if sentences[resume].is_spare {
      characters -= separator.char_count() + sentences[resume].text.char_count()
    }

    resume += 1
  }

  if resume == 0 { return }
  rest = sentences.split_off(resume)
  sentences.retain(sentence => not sentence.is_spare)
  sentences.append(rest)
}

// Says whether a walk passes an exit with a name that it was on earlier and has left. Someone who
// missed the change of name would turn off there, so none of that walk's changes of name is spare.
pub fn passes_old_name(segments: [Segment], first: Size, end: Size) -> Bool {
  require first < end <= segments.size
  claim result == meets_old_name(segments, first, end)

  var replaced = NameSet(), followed = Followed(segments[first])
  for at in first + 1..end {
    invariant followed.name == name_followed(segments, first, at)
    invariant any earlier in first..at { segments[earlier].name == followed.name }

    // No junction so far had such an exit.
    invariant not meets_old_name(segments, first, at)

    // Each name that the walk has been on is either replaced or being followed.
    invariant every name: Text {
      (replaced.has(name) or is_same_name(followed.name, name))
        == any earlier in first..at { is_same_name(segments[earlier].name, name) }
    }

    // A name that was replaced hasn't been left if the walk is on it again.
    (previous, next) = (segments[at - 1], segments[at])
    if not replaced.is_empty() {
      for way in other_ways(previous, next) {
        if replaced.has(way.name) and not is_same_name(followed.name, way.name) { return true }
      }
    }

    // The spellings are compared just to save time, as most segments repeat the name exactly.
    if followed.go_onto(next) is some(before) and before != next.name { replaced.add(before) }
  }

  false
}

// Says that what's kept is the full list but for the spare sentences before some place. That's the
// first place at which the text fits, or else the end.
pub spec fn is_shortened(kept: [Sentence], full: [Sentence], separator: Str, limit: Int) -> Bool {
  any resume in 0..=full.size {
    kept == without(full, resume)
      and (resume == full.size or size_without(full, resume, separator) <= limit)
      and every earlier in 0..resume { size_without(full, earlier, separator) > limit }
  }
}

pub spec fn joined(sentences: [Sentence], separator: Str) -> Text {
  sentences.map(sentence => sentence.text[..]).join(separator)
}

// What's left if the spare sentences before `end` are left out.
spec fn without(sentences: [Sentence], end: Int) -> [Sentence] {
  require 0 <= end <= sentences.size

  sentences[..end].filter(sentence => not sentence.is_spare) + sentences[end..]
}

// The code points in the text that's then left.
spec fn size_without(sentences: [Sentence], end: Int, separator: Str) -> Int {
  require 0 <= end <= sentences.size

  joined(without(sentences, end), separator).char_count()
}

// Says that a name that's been left leads off from a junction between `first` and `end`.
pub spec fn meets_old_name(segments: [Segment], first: Int, end: Int) -> Bool {
  require 0 <= first < end <= segments.size

  any at in first + 1..end {
    any way in exits_seen(segments[at - 1], segments[at]) {
      has_left(way.name, segments, first, at)
    }
  }
}

// Says that someone who has walked from `first` up to `end` was on a name, and is now following
// another.
spec fn has_left(name: Str, segments: [Segment], first: Int, end: Int) -> Bool {
  require 0 <= first < end <= segments.size

  not is_same_name(name_followed(segments, first, end), name)
    and any at in first..end { is_same_name(segments[at].name, name) }
}
