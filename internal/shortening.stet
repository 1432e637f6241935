// Fits an instruction's sentences onto a small screen.

// Leaves out the sentences from `first` up to `end`, earliest first, until the text has at most
// `limit` characters. The others stay, whether or not it then fits.
pub fn shorten(edit sentences: List<Text>, first: Size, end: Size, separator: Str, limit: Size) {
  require 0 < first <= end <= sentences.size

  var characters = sentences.join(separator).char_count(), resume = first
  while characters > limit and resume < end {
    decreases end - resume

    characters -= separator.char_count() + sentences[resume].char_count()
    resume += 1
  }

  sentences.remove_range(first, resume)
}
