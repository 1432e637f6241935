// Shows that a text's size can be kept up to date without joining its sentences again.
part of shortening

proof fn one_less(sentences: [Text], first: Int, at: Int, separator: Str) {
  require 0 < first <= at < sentences.size
  claim size_without(sentences, first, at + 1, separator)
    == size_without(sentences, first, at, separator)
      - separator.char_count()
      - sentences[at].char_count()

  joined_size(sentences[..first] + sentences[at..], separator)
  joined_size(sentences[..first] + sentences[at + 1..], separator)
}

proof fn joined_size(sentences: [Text], separator: Str) {
  require sentences.size > 0
  claim sentences.join(separator).char_count() + separator.char_count()
    == sentences.sum(sentence => sentence.char_count() + separator.char_count())

  last = sentences.size - 1
  if last > 0 { joined_size(sentences[..last], separator) }
}
