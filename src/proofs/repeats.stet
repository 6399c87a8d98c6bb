// The filter only gains bits, so it never takes a print that it has seen for a new one.
part of repeats

spec fn bits_for(print: u32) -> u64 {
  opaque
  mask_of(print)
}

spec fn may_have(filter: [u64], word_bits: Int, print: u32) -> Bool {
  1 <= word_bits <= 26
    and filter.get(print >> (32 - word_bits)) is some(word)
    and word | bits_for(print) == word
}

spec fn remembers(filter: [u64], word_bits: Int, seen: [u32]) -> Bool {
  every print in seen { may_have(filter, word_bits, print) }
}

proof fn print_is_added(before: [u64], after: [u64], word_bits: Int, seen: [u32], print: u32) {
  require 1 <= word_bits <= 26, remembers(before, word_bits, seen)

  spec at = Int(print >> (32 - word_bits))

  require at < before.size, after == before.with_item_at(at, before[at] | bits_for(print))

  claim remembers(after, word_bits, seen + [print])
  claim may_have(before, word_bits, print) or not seen.has(print)

  prove every other in seen { may_have(after, word_bits, other) }
}

// Whether every copy of each print is in that print's own part.
spec fn are_parts(parts: [List<u32>], part_bits: Int, prints: [u32]) -> Bool {
  1 <= part_bits <= 32 and parts.size == 1 << part_bits and every print: u32 {
    parts.get(part_of(print, part_bits)) is some(part)
      and part.count_of(print) == prints.count_of(print)
  }
}
