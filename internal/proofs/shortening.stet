// Shows that a text's size can be kept up to date without joining its sentences again.
part of shortening

proof fn one_less(sentences: [Sentence], at: Int, separator: Str) {
  require 0 <= at < sentences.size, not sentences[0].is_spare
  claim size_without(sentences, at + 1, separator)
    == size_without(sentences, at, separator)
      - if sentences[at].is_spare {
        separator.char_count() + sentences[at].text.char_count()
      } else {
        0
      }

  joined_size(without(sentences, at).map(sentence => sentence.text[..]), separator)
  joined_size(without(sentences, at + 1).map(sentence => sentence.text[..]), separator)
}

proof fn joined_size(sentences: [Str], separator: Str) {
  require sentences.size > 0
  claim sentences.join(separator).char_count() + separator.char_count()
    == sentences.sum(sentence => sentence.char_count() + separator.char_count())

  last = sentences.size - 1
  if last > 0 { joined_size(sentences[..last], separator) }
}
