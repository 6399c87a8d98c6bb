// Every word but zero has an inverse. That rests on `x * x + x` never having the top bit.
part of nimber

spec fn has_top(word: u32, bits: Int) -> Bool {
  require is_width(bits)

  word & top_of(bits) != 0
}

proof fn top_is_in_high_half(word: u32, n: Int) {
  require is_half(n)
  claim has_top(word, 2 * n) == has_top(high_of(word, n), n)
}

proof fn top_of_xor(a: u32, b: u32, bits: Int) {
  require is_width(bits)
  claim has_top(a ^ b, bits) == (has_top(a, bits) != has_top(b, bits))
  claim has_top(top_of(bits), bits)
}

spec fn square(a: u32, bits: Int) -> u32 {
  require is_width(bits)

  times(a, a, bits)
}

proof fn halves_of_square(a: u32, n: Int) {
  require is_half(n)

  spec (high, low) = (square(high_of(a, n), n), square(low_of(a, n), n))
  claim square(a, 2 * n) == joined(high, low ^ times(high, top_of(n), n), n)

  halves_of_product(a, a, n)
  times_commutes(high_of(a, n), low_of(a, n), n)
}

proof fn squaring_keeps_top(a: u32, bits: Int) {
  require is_width(bits)
  decreases bits
  claim has_top(square(a, bits), bits) == has_top(a, bits)

  if bits > 1 {
    n = bits / 2
    halves_of_square(a, n)
    squaring_keeps_top(high_of(a, n), n)
    top_is_in_high_half(square(a, bits), n)
  }
}

spec fn norm_of(a: u32, n: Int) -> u32 {
  require is_half(n)

  (high, low) = (high_of(a, n), low_of(a, n))
  times(low, high ^ low, n) ^ times(square(high, n), top_of(n), n)
}

spec fn conjugate(a: u32, n: Int) -> u32 {
  require is_half(n)

  joined(high_of(a, n), high_of(a, n) ^ low_of(a, n), n)
}

proof fn times_conjugate(a: u32, n: Int) {
  require is_half(n)
  claim times(a, conjugate(a, n), 2 * n) == joined(0, norm_of(a, n), n)

  (high, low) = (high_of(a, n), low_of(a, n))
  right_distributes(high, high, low, n)
  times_commutes(high, low, n)
  (highs, cross) = (square(high, n), times(high, low, n))
  prove highs ^ (highs ^ cross) ^ cross == 0 by bits
}

// This is the step that `invert_by_halves` takes.
proof fn scaled_conjugate_is_inverse(a: u32, scale: u32, n: Int) {
  require is_half(n), fits(scale, n), times(norm_of(a, n), scale, n) == 1

  spec (high, low) = (high_of(a, n), low_of(a, n))
  claim times(a, joined(times(high, scale, n), times(high ^ low, scale, n), n), 2 * n) == 1

  times_conjugate(a, n)
  times_half(conjugate(a, n), scale, n)
  times_associates(a, conjugate(a, n), scale, 2 * n)
  times_half(joined(0, norm_of(a, n), n), scale, n)
  times_zero(scale, n)
  small_words(n)
}

spec fn inverse(a: u32, bits: Int) -> u32 {
  opaque

  require is_width(bits)
  decreases bits
  claim fits(result, bits)

  if bits == 1 { return 1 }
  n = bits / 2
  scale = inverse(norm_of(a, n), n)
  joined(times(high_of(a, n), scale, n), times(high_of(a, n) ^ low_of(a, n), scale, n), n)
}

proof fn inverse_is_right(a: u32, bits: Int) {
  require is_width(bits), fits(a, bits), a != 0
  decreases (bits, 0)
  claim times(a, inverse(a, bits), bits) == 1

  if bits > 1 {
    n = bits / 2
    norm_is_not_zero(a, n)
    inverse_is_right(norm_of(a, n), n)
    scaled_conjugate_is_inverse(a, inverse(norm_of(a, n), n), n)
  }
}

spec fn quotient(a: u32, b: u32, bits: Int) -> u32 {
  require is_width(bits)

  times(a, inverse(b, bits), bits)
}

proof fn quotient_is_right(a: u32, b: u32, bits: Int) {
  require is_width(bits), fits(a, bits), fits(b, bits), b != 0
  decreases (bits, 1)
  claim times(quotient(a, b, bits), b, bits) == a, times(b, quotient(a, b, bits), bits) == a
  claim quotient(times(a, b, bits), b, bits) == a

  inverse_is_right(b, bits)
  factors_swap(a, b, inverse(b, bits), bits)
  times_associates(a, b, inverse(b, bits), bits)
  times_commutes(b, quotient(a, b, bits), bits)
  times_one(a, bits)
}

proof fn times_is_not_zero(a: u32, b: u32, bits: Int) {
  require is_width(bits), fits(a, bits), fits(b, bits), a != 0, b != 0
  decreases (bits, 2)
  claim times(a, b, bits) != 0

  quotient_is_right(a, b, bits)
  times_zero(inverse(b, bits), bits)
}

// If the low half is x times the high one, the norm is the high one's square times
// `x * x + x + F/2`, which has the top bit.
proof fn norm_is_not_zero(a: u32, n: Int) {
  require is_half(n), fits(a, 2 * n), a != 0
  decreases (n, 3)
  claim norm_of(a, n) != 0

  (high, low, top) = (high_of(a, n), low_of(a, n), top_of(n))
  if high == 0 {
    times_is_not_zero(low, low, n)
    times_zero(0, n)
    times_zero(top, n)
  } else {
    x = quotient(low, high, n)
    quotient_is_right(low, high, n)
    factors_regroup(high, x, high, x, n)
    factors_swap(high, x, high, n)
    right_distributes(square(high, n), x, square(x, n), n)
    right_distributes(square(high, n), x ^ square(x, n), top, n)

    // Neither of these factors is zero.
    prove norm_of(a, n) == times(square(high, n), x ^ square(x, n) ^ top, n)
    squaring_keeps_top(x, n)
    top_of_xor(x, square(x, n), n)
    top_of_xor(x ^ square(x, n), top, n)
    times_is_not_zero(square(high, n), x ^ square(x, n) ^ top, n)
  }
}

proof fn factors_regroup(a: u32, b: u32, c: u32, d: u32, bits: Int) {
  require is_width(bits)
  claim times3(a, b, times(c, d, bits), bits) == times3(a, c, times(b, d, bits), bits)

  times_associates(times(a, b, bits), c, d, bits)
  factors_swap(a, b, c, bits)
}

proof fn inverse_is_unique(a: u32, b: u32, bits: Int) {
  require is_width(bits), fits(a, bits), fits(b, bits), a != 0, times(a, b, bits) == 1
  claim b == inverse(a, bits)

  times_commutes(a, b, bits)
  quotient_is_right(b, a, bits)
  times_one(inverse(a, bits), bits)
}
