// Fits an instruction's sentences onto a small screen.

part proofs/shortening

// Leaves out the sentences from `first` up to `end`, earliest first, until the text has at most
// `limit` characters. The others stay, whether or not it then fits.
pub fn shorten(edit sentences: List<Text>, first: Size, end: Size, separator: Str, limit: Size) {
  require 0 < first <= end <= sentences.size
  claim is_shortened(sentences, old sentences, first, end, separator, limit)

  var characters = sentences.join(separator).char_count(), resume = first
  while characters > limit and resume < end {
    invariant characters == size_without(sentences, first, resume, separator)
    invariant every earlier in first..resume {
      size_without(sentences, first, earlier, separator) > limit
    }

    decreases end - resume

    proof one_less(sentences, first, resume, separator)
    characters -= separator.char_count() + sentences[resume].char_count()
    resume += 1
  }

  sentences.remove_range(first, resume)
}

// Says that what's kept is the full list but for a run of sentences that starts at `first`. The run
// stops as soon as the text fits, or else at `end`.
pub spec fn is_shortened(
  kept: [Text],
  full: [Text],
  first: Int,
  end: Int,
  separator: Str,
  limit: Int,
) -> Bool {
  resume = first + full.size - kept.size
  0 <= first <= resume <= end <= full.size
    and kept == full[..first] + full[resume..]
    and (resume == end or kept.join(separator).char_count() <= limit)
    and every earlier in first..resume { size_without(full, first, earlier, separator) > limit }
}

// The code points in the text, if the sentences from `first` up to `end` are left out.
spec fn size_without(sentences: [Text], first: Int, end: Int, separator: Str) -> Int {
  require 0 <= first <= end <= sentences.size

  (sentences[..first] + sentences[end..]).join(separator).char_count()
}
