// The scanner's first pass copies a field for each separator, which is any byte but a digit.
part of scanner

spec fn is_digit(byte: u8) -> Bool { '0' <= byte <= '9' }

// Where the separators are, from the start of the span up to `end`.
spec fn separators(text: [u8], end: Int) -> List<Int> {
  opaque

  require end <= text.size
  decreases end
  claim result.size <= max(end - margin_before, 0)
  claim every at in result { margin_before <= at < end }

  if end <= margin_before { return [] }
  separators(text, end - 1) + if is_digit(text[end - 1]) { [] } else { [end - 1] }
}

proof fn digits_add_no_separator(text: [u8], from: Int, to: Int) {
  require margin_before <= from <= to <= text.size, every at in from..to { is_digit(text[at]) }
  decreases to
  claim separators(text, to) == separators(text, from)

  if from < to { digits_add_no_separator(text, from, to - 1) }
}

spec fn has_field(fields: [u8], index: Int, text: [u8], last: Int) -> Bool {
  0 <= index
    and (index + 1) * field_size <= fields.size
    and field_size <= last + 1 <= text.size
    and fields[index * field_size..(index + 1) * field_size]
      == text[last + 1 - field_size..last + 1]
}

spec fn has_fields(fields: [u8], text: [u8], lasts: [Int]) -> Bool {
  opaque
  every index, last in lasts { has_field(fields, index, text, last) }
}

proof fn fields_are_kept(before: [u8], after: [u8], text: [u8], lasts: [Int]) {
  require has_fields(before, text, lasts), lasts.size * field_size <= min(before.size, after.size)
  require every at in 0..lasts.size * field_size { after[at] == before[at] }
  claim has_fields(after, text, lasts)
}

// Whether a mask has a bit for each separator that's from `from` to `end`, in the 64 bytes at `at`.
spec fn marks_separators(mask: u64, text: [u8], at: Int, from: Int, end: Int) -> Bool {
  0 <= at and at + 64 <= text.size and every k in 0..64 {
    has_bit(mask, k) == (from <= at + k < end and not is_digit(text[at + k]))
  }
}

// Where the first separator that's left in a window is, or else the end.
spec fn next_stop(left: u64, at: Int, end: Int) -> Int {
  if left == 0 { end } else { at + masks.first_set_bit(left) }
}

// The fields have been copied up to the first separator that's `left`, and there are `total` in
// all.
spec fn is_partway(fields: [u8], text: [u8], at: Int, end: Int, left: u64, total: Int) -> Bool {
  opaque
  stop = next_stop(left, at, end)
  margin_before <= at <= stop <= end <= at + 64
    and marks_separators(left, text, at, stop, end)
    and has_fields(fields, text, separators(text, stop))
    and separators(text, stop).size + left.count_ones() == total
}

proof fn window_starts(fields: [u8], text: [u8], at: Int, end: Int, mask: u64) {
  require margin_before <= at <= end <= at + 64, marks_separators(mask, text, at, at, end)
  require has_fields(fields, text, separators(text, at))
  claim is_partway(fields, text, at, end, mask, separators(text, at).size + mask.count_ones())

  stop = next_stop(mask, at, end)
  digits_add_no_separator(text, at, stop)
}

proof fn clearing_counts(mask: u64) {
  claim masks.clear_first_set_bit(mask).count_ones() == max(mask.count_ones() - 1, 0)
  claim (mask.count_ones() == 0) == (mask == 0)
}

proof fn window_advances(
  before: [u8],
  after: [u8],
  text: [u8],
  at: Int,
  end: Int,
  left: u64,
  total: Int,
  index: Int,
) {
  require is_partway(before, text, at, end, left, total), before.size == after.size
  require if left == 0 { total <= index } else { index + left.count_ones() == total }
  require has_field(after, index, text, at + masks.first_set_bit(left))
  require every place in 0..index * field_size { after[place] == before[place] }
  claim is_partway(after, text, at, end, masks.clear_first_set_bit(left), total)

  unfold is_partway(before, text, at, end, left, total)
  (stop, rest) = (next_stop(left, at, end), masks.clear_first_set_bit(left))
  clearing_counts(left)
  fields_are_kept(before, after, text, separators(text, stop))
  if left != 0 {
    prove marks_separators(rest, text, at, stop + 1, end)
    next = next_stop(rest, at, end)
    prove every place in stop + 1..next { is_digit(text[place]) }

    digits_add_no_separator(text, stop + 1, next)
    prove marks_separators(rest, text, at, next, end)
  }
}
