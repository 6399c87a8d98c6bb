part of repeats

// Whether every copy of each print is in that print's own part.
spec fn are_parts(parts: [List<u32>], part_bits: Int, prints: [u32]) -> Bool {
  1 <= part_bits <= 32 and parts.size == 1 << part_bits and every print: u32 {
    parts.get(part_of(print, part_bits)) is some(part)
      and part.count_of(print) == prints.count_of(print)
  }
}
