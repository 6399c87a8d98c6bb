// Parses many lines of a board at once, with vector code.
//
// A *simple* line is a row, one space, a column and an LF, with at most ten digits in each number.
// The text is taken a span at a time, and a span with any other line goes to `board.parse_line`.
//
// A span is parsed in two passes. The first copies the 16 bytes that end at each byte that isn't a
// digit. That lines up the numbers as *fields*, and the second pass converts 16 fields at a time.
part proofs/separators, proofs/digits, proofs/spans

import masks
import ./board { Mat, paired }
import ./listing { is_cut, is_good_line, is_good_text, mats_in, mats_on }

const max_span = 4096
const field_size = 16

// The first pass reads this far beyond a span. Lines that are nearer the text's ends are parsed
// one by one.
const margin_before = field_size
const margin_after = 65

// Each byte of a span may end a field, and both passes may write beyond the last one.
const fields_size = (max_span + 64) * field_size

// Holds the buffers, so that they can be used again.
pub type Scanner { fields: List<u8>, numbers: List<u32>, count: Size }
  where fields.size == fields_size and count <= numbers.size
  claim @count % 2 == 0

pub spec fn Scanner.mats(self) -> [Mat] { paired(@numbers[..@count]) }

pub fn Scanner.new() -> Scanner {
  Scanner { fields: List.filled(fields_size, u8(0)), numbers: [], count: 0 }
}

// The row and the column of each mat in the text that was last scanned.
pub fn Scanner.coordinates(self) -> [u32] {
  claim paired(result) == @mats()

  @numbers[..@count]
}

// Fails with the first bad line's `syntax.Problem`. It doesn't look for repeated mats.
pub fn Scanner.scan(edit self, text: [u8]) {
  claim terminates
  claim succeeds == is_good_text(text)
  claim if succeeds { @mats() == mats_in(text) }

  proof listing.empty_text(text[..0])
  @count = 0
  var at: Size = 0
  while at < text.size {
    // Whole lines have been read so far, and each of their mats once.
    invariant is_cut(text, at), is_good_text(text[..at]), @mats() == mats_in(text[..at])

    if simple_span_size(text, at) is some(size) {
      proof listing.next_piece(text, at, at + size)
      with_margins = text[at - margin_before..at + size + margin_after]
      if not @add_simple_lines(with_margins) { @add_lines(text[at..at + size]) }
      at += size
    } else {
      at = @add_line_at(text, at)
    }
  }
}

// Returns the size of the longest span of whole lines that starts here and has both its margins.
inline fn simple_span_size(text: [u8], at: Size) -> Size? {
  end = min(at + max_span, text.size - margin_after)
  if at < margin_before or end <= at { return none }
  1 + try text[at..end].find_last('\n')
}

fn Scanner.add_lines(edit self, text: [u8]) {
  spec before = (old self).mats()
  claim succeeds == is_good_text(text)
  claim if succeeds { @mats() == before + mats_in(text) }

  var at: Size = 0
  loop {
    invariant is_cut(text, at), is_good_text(text[..at]), @mats() == before + mats_in(text[..at])

    start = text.skip(at, "\n")
    proof listing.blank_lines(text[at..start])
    proof listing.next_piece(text, at, start)
    if start == text.size { return }
    at = @add_line_at(text, start)
  }
}

// Returns where the next line starts.
inline fn Scanner.add_line_at(edit self, text: [u8], at: Size) -> Size {
  require at < text.size
  proved require is_cut(text, at), is_good_text(text[..at])
  claim if fails { not is_good_text(text) }
  claim if succeeds {
    at < result
      and is_cut(text, result)
      and is_good_text(text[..result])
      and @mats() == (old self).mats() + mats_in(text[at..result])
      and mats_in(text[..result]) == mats_in(text[..at]) + mats_in(text[at..result])
  }

  end = at + text[at..].find_or_end('\n')
  next = min(end + 1, text.size)
  proof {
    listing.line_with_ending(text[at..next], end - at)
    listing.next_piece(text, at, next)
  }

  @add_line(text[at..end])
  next
}

fn Scanner.add_line(edit self, line: [u8]) {
  claim succeeds == is_good_line(line)
  claim if succeeds { @mats() == (old self).mats() + mats_on(line) }

  mat = board.parse_line(line) else return
  @make_room(2)
  @numbers[@count] = mat.row
  @numbers[@count + 1] = mat.column
  @count += 2
}

inline fn Scanner.make_room(edit self, more: Size) {
  if @numbers.size < @count + more { @numbers.grow_to(@count + more, 0) }
}

// Takes a span with its margins. Adds nothing and returns false, unless every line is simple.
fn Scanner.add_simple_lines(edit self, text: [u8]) -> Bool {
  require 0 < text.size - margin_before - margin_after <= max_span
  proved require is_span(text)
  spec span = text[margin_before..text.size - margin_after]
  claim if result {
    is_good_text(span) and @mats() == (old self).mats() + mats_in(span)
  }

  claim result or @mats() == (old self).mats()

  count = copy_fields(text, edit @fields)
  if count % 2 != 0 { return false }

  padded = count.round_up(16)
  @fields[count * field_size..][..filler.size].copy_from(filler)
  @make_room(padded)
  is_simple = convert(@fields[..padded * field_size], edit @numbers[@count..@count + padded])
  if not is_simple { return false }

  proof span_is_simple(@fields[..padded * field_size], text, @numbers[@count..@count + count])
  @count += count
  true
}

// These are the fields of simple lines, which fill up the last vector.
const filler = "              0               0\n".repeat(7).into_bytes()

// Returns the number of fields.
simd fn copy_fields(text: [u8], edit fields: [u8]) -> Size {
  require 0 < text.size - margin_before - margin_after <= max_span, fields.size == fields_size
  spec end = text.size - margin_after
  claim result <= max_span
  claim result == separators(text, end).size, has_fields(fields, text, separators(text, end))

  last_byte = text.size - margin_before - margin_after - 1
  last = last_byte / 64
  var ends = [u64(0); max_span / 64]
  for i in 0..=last {
    invariant every j in 0..i {
      marks_separators(ends[j], text, window(j), window(j), window(j + 1))
    }

    ends[i] = non_digits(text, window(i))
  }

  ends[last] = up_to(ends[last], last_byte % 64)

  var count: Size = 0
  for i in 0..last + 1 {
    spec done = separators(text, min(window(i), end))

    invariant count == done.size, has_fields(fields, text, done)

    copy_window(text, window(i), proof_only(min(window(i + 1), end)), ends[i], edit fields, count)
    count += ends[i].count_ones()
  }

  count
}

// Where a span's windows of 64 bytes start.
inline fn window(i: Int) -> Int { margin_before + 64 * i }

inline fn non_digits(text: [u8], at: Size) -> u64 {
  require at + 64 <= text.size
  claim marks_separators(result, text, at, at, at + 64)

  var digits = [u8(0); 64]
  for k in 0..64 { digits[k] = text[at + k] -% '0' }
  masks.bitmask_x64(k => digits[k] > 9)
}

inline fn up_to(mask: u64, last_bit: masks.Lane64) -> u64 {
  claim every k in 0..64 { has_bit(result, k) == (has_bit(mask, k) and k <= last_bit) }

  mask & (u64.max_value() >> (63 - last_bit))
}

// Copies the fields that end in 64 bytes of text. Six are copied whether they're there or not,
// since that's usually all, and a spare copy costs less than a mispredicted branch.
inline fn copy_window(
  text: [u8],
  at: Size,
  end: ProofOnly<Int>,
  ends: u64,
  edit fields: [u8],
  first: Size,
) {
  proved require margin_before <= at <= end <= at + 64, marks_separators(ends, text, at, at, end)
  proved require first == separators(text, at).size, has_fields(fields, text, separators(text, at))
  spec total = first + ends.count_ones()
  claim total == separators(text, end).size, has_fields(fields, text, separators(text, end))

  proof window_starts(fields, text, at, end, ends)
  var left = ends
  for k in 0..6 {
    // A spare copy lands beyond the last real field, so it spoils none.
    invariant is_partway(fields, text, at, end, left, total)
    invariant if left == 0 { total <= first + k } else { first + k + left.count_ones() == total }

    spec before = fields
    copy_field(text, at + masks.first_set_bit(left), edit fields, first + k)
    proof window_advances(before, fields, text, at, end, left, total, first + k)
    proof clearing_counts(left)
    left = masks.clear_first_set_bit(left)
  }

  var index = first + 6
  while left != 0 {
    invariant is_partway(fields, text, at, end, left, total)
    invariant left == 0 or index + left.count_ones() == total

    if index >= max_span { panic("a span has no more fields than bytes") }
    spec before = fields
    copy_field(text, at + masks.first_set_bit(left), edit fields, index)
    proof window_advances(before, fields, text, at, end, left, total, index)
    proof clearing_counts(left)
    left = masks.clear_first_set_bit(left)
    index += 1
  }
}

inline fn copy_field(text: [u8], last: Size, edit fields: [u8], index: Size) {
  claim has_field(fields, index, text, last)
  claim every at in 0..index * field_size { fields[at] == (old fields)[at] }

  to = index * field_size
  fields[to..to + field_size].copy_from(text[last + 1 - field_size..last + 1])
}

// There's one lane for each of 16 fields.
type Lanes = [u32; 16]

// Among the bytes of simple lines, this bit is set just in the digits.
const digit_bits: u32 = 0x1010_1010

// A field has to end with a digit, and then a space for a row or an LF for a column.
const ending_bits: u32 = 0xff10_0000
const endings = alternate(0x2010_0000, 0x0a10_0000)

fn alternate(row: u32, column: u32) -> Lanes {
  var lanes = [u32(0); 16]
  for k in 0..16 {
    lanes[k] = if k % 2 == 0 { row } else { column }
  }

  lanes
}

// Returns whether the fields all come from simple lines, and their numbers fit in 32 bits.
//
// A field's last 12 bytes are three words. The low one has three digits and the separator, and the
// others have four digits each. Whatever comes before the number's first digit is *junk*.
simd fn convert(fields: [u8], edit numbers: [u32]) -> Bool {
  require fields.size == numbers.size * field_size
  claim if result {
    every i in 0..numbers.size / 16 * 16 { is_converted(fields, i, numbers[i]) }
  }

  var wrong_ending = [u32(0); 16], has_start = [u32(1); 16]
  var most_high = [u32(0); 16], carries = [u32(0); 16]
  var at: Size = 0
  while at + 16 <= numbers.size {
    invariant at % 16 == 0, at <= numbers.size, every k in 0..16 { has_start[k] <= 1 }
    invariant if all_pass(wrong_ending, has_start, most_high, carries) {
      every i in 0..at { is_converted(fields, i, numbers[i]) }
    }

    spec (old_ending, old_start, old_high, old_carries) =
      (wrong_ending, has_start, most_high, carries)
    (high, middle, low) = load_words(fields, at * field_size)
    var high_junk = [u32(0); 16], middle_junk = [u32(0); 16], low_junk = [u32(0); 16]
    for k in 0..16 {
      low_junk[k] = junk(~low[k] & (digit_bits >> 8))
      middle_junk[k] = if low_junk[k] != 0 { all_junk } else { junk(~middle[k] & digit_bits) }
      high_junk[k] = if middle_junk[k] != 0 { all_junk } else { junk(~high[k] & digit_bits) }
      wrong_ending[k] |= low[k] ^ endings[k]
      has_start[k] &= high_junk[k]
    }

    highs = word_values(high, high_junk, four_digits, 100)
    middles = word_values(middle, middle_junk, four_digits, 100)
    lows = word_values(low, low_junk, three_digits, 10)

    // A number is too large if its high part is, or if adding the rest clears the top bit.
    var sums = [u32(0); 16]
    for k in 0..16 {
      scaled = highs[k] *% 10_000_000
      sums[k] = scaled +% middles[k] *% 1000 +% lows[k]
      most_high[k] = max(most_high[k], highs[k])
      carries[k] |= scaled & ~sums[k]
    }

    prove every k in 0..16 {
      if passes(wrong_ending[k], has_start[k], most_high[k], carries[k]) {
        passes(old_ending[k], old_start[k], old_high[k], old_carries[k])
          and is_converted(fields, at + k, sums[k])
      }
    } by {
      field = nth_field(fields, at + k)
      prove field.junk_bits()
        == Field { high: high_junk[k], middle: middle_junk[k], low: low_junk[k] }

      prove field.value() == highs[k] * 10_000_000 + middles[k] * 1000 + lows[k]

      prove endings[k] == if (at + k) % 2 == 0 { 0x2010_0000 } else { 0x0a10_0000 }
      failures_stay(
        old_ending[k],
        low[k] ^ endings[k],
        old_start[k],
        high_junk[k],
        old_carries[k],
        (highs[k] *% 10_000_000) & ~sums[k],
      )
      sum_is_exact(highs[k], middles[k], lows[k])
      ending_is_right(low[k], endings[k])
    }

    for k in 0..16 { numbers[at + k] = sums[k] }
    at += 16
  }

  bad_lanes = masks.bitmask_x16(k => {
    (wrong_ending[k] & ending_bits != 0)
      | (has_start[k] == 0)
      | (most_high[k] > u32.max_value() / 10_000_000)
      | (carries[k] >> 31 != 0)
  })

  bad_lanes == 0
}

// Returns the last three words of 16 fields.
inline fn load_words(fields: [u8], at: Size) -> (Lanes, Lanes, Lanes) {
  claim every k in 0..16 {
    at + 16 * field_size <= fields.size
      and field_at(fields, at + k * field_size + 15)
        == Field { high: result.0[k], middle: result.1[k], low: result.2[k] }
  }

  var rows = [[u32(0); 16]; 4]
  for j in 0..4 {
    for k in 0..16 { rows[j][k] = fields.load_le32(at + 64 * j + 4 * k) }
  }

  (evens_a, odds_a) = (every_other(rows[0], rows[1], 0), every_other(rows[0], rows[1], 1))
  (evens_b, odds_b) = (every_other(rows[2], rows[3], 0), every_other(rows[2], rows[3], 1))
  (every_other(odds_a, odds_b, 0), every_other(evens_a, evens_b, 1), every_other(odds_a, odds_b, 1))
}

inline fn every_other(first: Lanes, second: Lanes, from: Int) -> Lanes {
  proved require from is 0 | 1
  claim every k in 0..16 {
    result[k] == if k < 8 { first[2 * k + from] } else { second[2 * k - 16 + from] }
  }

  var lanes = [u32(0); 16]
  for k in 0..16 {
    lanes[k] = if k < 8 { first[2 * k + from] } else { second[2 * k - 16 + from] }
  }

  lanes
}

const all_junk = u32.max_value()

// Takes the digit bit of each byte that isn't a digit. Returns a mask of all the bits below the
// highest of those, or 0 if there's none.
inline fn junk(non_digit_bits: u32) -> u32 {
  (all_junk >> 1) >> (non_digit_bits | 1).leading_zeros()
}

const four_digits = in_every_word([10, 1, 10, 1])
const three_digits = in_every_word([10, 1, 1, 0])

fn in_every_word(weights: [i8; 4]) -> [i8; 64] {
  var bytes = [i8(0); 64]
  for k in 0..64 { bytes[k] = weights[k % 4] }
  bytes
}

// Joins the digits into pairs by their weights, and then the pairs into a number. Each step is one
// instruction. The clamp never changes a sum, but that instruction has one.
inline fn word_values(
  words: Lanes,
  junk_bits: Lanes,
  weights: [i8; 64],
  pair_weight: i32,
) -> Lanes {
  spec has_four = pair_weight == 100
  proved require weights == if has_four { four_digits } else { three_digits }
  proved require has_four or pair_weight == 10
  claim every k in 0..16 {
    kept_word = kept_digits(words[k], junk_bits[k])
    result[k] == if has_four { four_digit_value(kept_word) } else { three_digit_value(kept_word) }
  }

  var kept = [u32(0); 16], digits = [u8(0); 64], pairs = [i16(0); 32], values = [u32(0); 16]
  for k in 0..16 { kept[k] = words[k] & 0x0f0f_0f0f & ~junk_bits[k] }
  for k in 0..64 { digits[k] = u8.wrap(kept[k / 4] >> (8 * (k % 4))) }
  for k in 0..32 {
    sum = i32(digits[2 * k]) * i32(weights[2 * k])
      + i32(digits[2 * k + 1]) * i32(weights[2 * k + 1])
    pairs[k] = i16(sum.clamp(-32_768, 32_767))
  }

  for k in 0..16 {
    values[k] = u32.wrap(i32(pairs[2 * k]) * pair_weight + i32(pairs[2 * k + 1]))
  }

  prove every k in 0..16 {
    values[k] == if has_four { four_digit_value(kept[k]) } else { three_digit_value(kept[k]) }
  } by {
    prove digits[4 * k] == byte_in(kept[k], 0), digits[4 * k + 1] == byte_in(kept[k], 1)
    prove digits[4 * k + 2] == byte_in(kept[k], 2), digits[4 * k + 3] == byte_in(kept[k], 3)
    prove weights[4 * k] == 10, weights[4 * k + 1] == 1
    prove weights[4 * k + 2] == (if has_four { 10 } else { 1 }),
      weights[4 * k + 3] == (if has_four { 1 } else { 0 })
    prove pairs[2 * k] == digits[4 * k] * 10 + digits[4 * k + 1]
    prove pairs[2 * k + 1]
      == if has_four { digits[4 * k + 2] * 10 + digits[4 * k + 3] } else { Int(digits[4 * k + 2]) }
  }

  values
}
