// The scanner's second pass, one lane at a time: a field that it accepts has the number it says.
part of scanner

// A field's last three words.
data Field { high: u32, middle: u32, low: u32 }

spec fn field_at(bytes: [u8], last: Int) -> Field {
  opaque

  require 11 <= last < bytes.size

  Field {
    high: bytes.load_le32(last - 11),
    middle: bytes.load_le32(last - 7),
    low: bytes.load_le32(last - 3),
  }
}

spec fn nth_field(fields: [u8], index: Int) -> Field {
  require 0 <= index, (index + 1) * field_size <= fields.size

  field_at(fields, index * field_size + 15)
}

spec fn byte_in(word: u32, k: Int) -> Int {
  require 0 <= k < 4

  Int(u8.wrap(word >> (8 * k)))
}

spec fn Field.junk_bits(self) -> Field {
  opaque
  low = junk(~@low & (digit_bits >> 8))
  middle = if low != 0 { all_junk } else { junk(~@middle & digit_bits) }
  high = if middle != 0 { all_junk } else { junk(~@high & digit_bits) }
  Field { high, middle, low }
}

spec fn kept_digits(word: u32, junk_bits: u32) -> u32 { word & 0x0f0f_0f0f & ~junk_bits }

spec fn four_digit_value(kept: u32) -> Int {
  opaque

  claim 0 <= result < 300_000

  (byte_in(kept, 0) * 10 + byte_in(kept, 1)) * 100 + byte_in(kept, 2) * 10 + byte_in(kept, 3)
}

spec fn three_digit_value(kept: u32) -> Int {
  opaque

  claim 0 <= result < 30_000

  (byte_in(kept, 0) * 10 + byte_in(kept, 1)) * 10 + byte_in(kept, 2)
}

spec fn Field.value(self) -> Int {
  opaque
  junk_bits = @junk_bits()
  four_digit_value(kept_digits(@high, junk_bits.high)) * 10_000_000
    + four_digit_value(kept_digits(@middle, junk_bits.middle)) * 1000
    + three_digit_value(kept_digits(@low, junk_bits.low))
}

// Whether a field passes the tests of its lane, and is read as this number.
spec fn Field.is_read_as(self, number: u32, is_row: Bool) -> Bool {
  opaque
  @low & ending_bits == (if is_row { 0x2010_0000 } else { 0x0a10_0000 })
    and @junk_bits().high & 1 == 1
    and number == @value()
}

// The byte that's this far before a field's separator.
spec fn Field.byte(self, back: Int) -> Int {
  require 0 <= back < 12

  byte_in(if back < 4 { @low } else if back < 8 { @middle } else { @high }, 3 - back % 4)
}

proof fn field_has_bytes(bytes: [u8], last: Int) {
  require 11 <= last < bytes.size
  claim every back in 0..12 { field_at(bytes, last).byte(back) == bytes[last - back] }
}

// Whether a field has this many digits, after a space or an LF unless they fill it.
spec fn Field.has_digits(self, count: Int) -> Bool {
  0 <= count
    and (every back in 1..12 {
      if back <= count {
        48 <= @byte(back) <= 57
      } else {
        back != count + 1 or @byte(back) is 32 | 10
      }
    })
}

spec fn Field.digit(self, back: Int, count: Int) -> Int {
  require 0 <= back < 12

  if back <= count { @byte(back) - 48 } else { 0 }
}

proof fn only_digits_are_kept(field: Field, count: Int) {
  require field.has_digits(count), count <= 11

  spec junk_bits = field.junk_bits()
  spec (high, middle, low) = (
    kept_digits(field.high, junk_bits.high),
    kept_digits(field.middle, junk_bits.middle),
    kept_digits(field.low, junk_bits.low),
  )
  claim every k in 0..3 { byte_in(low, k) == field.digit(3 - k, count) } by bits
  claim every k in 0..4 { byte_in(middle, k) == field.digit(7 - k, count) } by bits
  claim every k in 0..4 { byte_in(high, k) == field.digit(11 - k, count) } by bits
  claim (junk_bits.high & 1 == 1) == (count <= 10) by bits
}

// The value of a field's digits, from the one that's this far back.
spec fn Field.digits_value(self, back: Int, count: Int) -> Int {
  require 1 <= back
  decreases 12 - back

  if back >= 12 { 0 } else { @digits_value(back + 1, count) * 10 + @digit(back, count) }
}

proof fn value_is_of_digits(field: Field, count: Int) {
  require field.has_digits(count), count <= 11
  claim field.value() == field.digits_value(1, count)

  only_digits_are_kept(field, count)
  unfold field.value()
  unfold field.digits_value(1, count) 12
}

proof fn digits_match_text(text: [u8], first: Int, last: Int, back: Int) {
  require 11 <= last < text.size, last - 10 <= first <= last, 1 <= back <= 12
  require every at in first..last { is_digit(text[at]) }
  decreases 12 - back
  claim field_at(text, last).digits_value(back, last - first)
    == value_of_digits(text[first..max(last + 1 - back, first)], 10)

  if back < 12 {
    digits_match_text(text, first, last, back + 1)
    field_has_bytes(text, last)
  }
}

proof fn field_is_coordinate(text: [u8], first: Int, last: Int, number: u32, is_row: Bool) {
  require margin_before <= first <= last < text.size, text[first - 1] is ' ' | '\n'
  require every at in first..last { is_digit(text[at]) }
  require field_at(text, last).is_read_as(number, is_row)
  claim first < last, text[last] == if is_row { ' ' } else { '\n' }
  claim listing.coordinate(text[first..last]) == number

  (field, count) = (field_at(text, last), min(last - first, 11))
  field_has_bytes(text, last)
  only_digits_are_kept(field, count)
  value_is_of_digits(field, count)
  digits_match_text(text, first, last, 1)
}

// Rows have the even places, and columns the odd ones.
spec fn is_converted(fields: [u8], index: Int, number: u32) -> Bool {
  0 <= index
    and (index + 1) * field_size <= fields.size
    and nth_field(fields, index).is_read_as(number, index % 2 == 0)
}

// Whether a lane of `convert` has found nothing wrong so far.
spec fn passes(wrong_ending: u32, has_start: u32, most_high: u32, carries: u32) -> Bool {
  wrong_ending & ending_bits == 0 and has_start == 1 and most_high <= 429 and carries >> 31 == 0
}

spec fn all_pass(wrong_ending: Lanes, has_start: Lanes, most_high: Lanes, carries: Lanes) -> Bool {
  every k in 0..16 {
    passes(wrong_ending[k], has_start[k], most_high[k], carries[k])
  }
}

proof fn failures_stay(
  wrong_ending: u32,
  ending: u32,
  has_start: u32,
  start: u32,
  carries: u32,
  carry: u32,
) {
  require has_start <= 1
  claim if (wrong_ending | ending) & ending_bits == 0 {
    wrong_ending & ending_bits == 0 and ending & ending_bits == 0
  }

  claim if has_start & start == 1 { has_start == 1 and start & 1 == 1 }
  claim if (carries | carry) >> 31 == 0 { carries >> 31 == 0 and carry >> 31 == 0 }
}

proof fn sum_is_exact(high: u32, middle: u32, low: u32) {
  require middle < 300_000, low < 30_000

  spec scaled = high *% 10_000_000
  spec sum = scaled +% middle *% 1000 +% low
  claim if high <= 429 and (scaled & ~sum) >> 31 == 0 {
    sum == high * 10_000_000 + middle * 1000 + low
  }

  prove ((scaled & ~sum) >> 31 == 0) == (scaled < 1 << 31 or sum >= 1 << 31) by bits
}

proof fn ending_is_right(low: u32, ending: u32) {
  require ending is 0x2010_0000 | 0x0a10_0000
  claim ((low ^ ending) & ending_bits == 0) == (low & ending_bits == ending)
}
