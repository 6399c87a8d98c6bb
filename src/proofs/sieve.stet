// A sieve only gains bits, so it never takes a print that it has seen for a new one.
part of sieve

spec fn may_have(words: [u64], word_bits: WordBits, print: u32) -> Bool {
  words.get(word_of(print, word_bits)) is some(word) and word | bits_for(print) == word
}

spec fn remembers(words: [u64], word_bits: WordBits, seen: [u32]) -> Bool {
  every print in seen { may_have(words, word_bits, print) }
}

proof fn print_is_added(before: [u64], after: [u64], word_bits: WordBits, seen: [u32], print: u32) {
  require remembers(before, word_bits, seen)

  spec at = word_of(print, word_bits)

  require at < before.size, after == before.with_item_at(at, before[at] | bits_for(print))

  claim remembers(after, word_bits, seen + [print])
  claim may_have(before, word_bits, print) or not seen.has(print)

  prove every other in seen { may_have(after, word_bits, other) }
}
