// Fits an instruction's sentences onto a small screen.

part proofs/shortening

// A spare sentence is only a help, and a traveler can find their way without it.
pub data Sentence { text: Text, is_spare: Bool = false }

pub fn join(sentences: [Sentence], separator: Str) -> Text {
  claim result == joined(sentences, separator)

  sentences.map(sentence => sentence.text[..]).join(separator)
}

// Leaves out spare sentences, earliest first, until the text has at most `limit` characters. The
// others stay, whether or not it then fits.
pub fn shorten(edit sentences: List<Sentence>, separator: Str, limit: Size) {
  require sentences is [first, ..] and not first.is_spare
  claim is_shortened(sentences, old sentences, separator, limit)

  var characters = join(sentences, separator).char_count(), resume = 0
  while characters > limit and resume < sentences.size {
    invariant characters == size_without(sentences, resume, separator)
    invariant every earlier in 0..resume { size_without(sentences, earlier, separator) > limit }

    decreases sentences.size - resume

    proof one_less(sentences, resume, separator)
    if sentences[resume].is_spare {
      characters -= separator.char_count() + sentences[resume].text.char_count()
    }

    resume += 1
  }

  if resume == 0 { return }
  rest = sentences.split_off(resume)
  sentences.retain(sentence => not sentence.is_spare)
  sentences.append(rest)
}

// Says that what's kept is the full list but for the spare sentences before some place. That's the
// first place at which the text fits, or else the end.
pub spec fn is_shortened(kept: [Sentence], full: [Sentence], separator: Str, limit: Int) -> Bool {
  any resume in 0..=full.size {
    kept == without(full, resume)
      and (resume == full.size or size_without(full, resume, separator) <= limit)
      and every earlier in 0..resume { size_without(full, earlier, separator) > limit }
  }
}

pub spec fn joined(sentences: [Sentence], separator: Str) -> Text {
  sentences.map(sentence => sentence.text[..]).join(separator)
}

// What's left if the spare sentences before `end` are left out.
spec fn without(sentences: [Sentence], end: Int) -> [Sentence] {
  require 0 <= end <= sentences.size

  sentences[..end].filter(sentence => not sentence.is_spare) + sentences[end..]
}

// The code points in the text that's then left.
spec fn size_without(sentences: [Sentence], end: Int, separator: Str) -> Int {
  require 0 <= end <= sentences.size

  joined(without(sentences, end), separator).char_count()
}
