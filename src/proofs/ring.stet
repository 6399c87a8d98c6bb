// The product as a recursion on halves, and the laws of a ring, each by induction on the width.
part of nimber

spec fn is_width(bits: Int) -> Bool { bits is 1 | 2 | 4 | 8 | 16 | 32 }

// Whether a word has no bits beyond this many.
spec fn fits(word: u32, bits: Int) -> Bool {
  opaque

  require is_width(bits)

  bits == 32 or word >> bits == 0
}

// In these four, `half` is the width of a half.
spec fn is_half(half: Int) -> Bool { half is 1 | 2 | 4 | 8 | 16 }

spec fn high_of(word: u32, half: Int) -> u32 {
  opaque

  require is_half(half)
  claim fits(result, half)

  low_of(word >> half, half)
}

spec fn low_of(word: u32, half: Int) -> u32 {
  opaque

  require is_half(half)
  claim fits(result, half)

  word & ((u32(1) << half) - 1)
}

spec fn joined(high: u32, low: u32, half: Int) -> u32 {
  opaque

  require is_half(half)
  claim fits(result, 2 * half)
  claim if fits(high, half) { high_of(result, half) == high }
  claim if fits(low, half) { low_of(result, half) == low }

  (low_of(high, half) <<% half) | low_of(low, half)
}

spec fn top_of(bits: Int) -> u32 {
  opaque

  require is_width(bits)
  claim fits(result, bits)

  u32(1) << (bits - 1)
}

proof fn xor_fits(a: u32, b: u32, bits: Int) {
  require is_width(bits), fits(a, bits), fits(b, bits)

  about fits(a ^ b, bits)
  claim fits(a ^ b, bits)
}

proof fn halves_of_xor(a: u32, b: u32, half: Int) {
  require is_half(half)
  claim high_of(a ^ b, half) == high_of(a, half) ^ high_of(b, half)
  claim low_of(a ^ b, half) == low_of(a, half) ^ low_of(b, half)
}

proof fn joined_xor(a: u32, b: u32, c: u32, d: u32, half: Int) {
  require is_half(half)
  claim joined(a, b, half) ^ joined(c, d, half) == joined(a ^ c, b ^ d, half)
}

// The product of two words of this width, multiplied out in full.
spec fn times(a: u32, b: u32, bits: Int) -> u32 {
  opaque

  require is_width(bits)
  decreases bits
  claim fits(result, bits)

  if bits == 1 { return a & b & 1 }
  n = bits / 2
  (a1, a0, b1, b0) = (high_of(a, n), low_of(a, n), high_of(b, n), low_of(b, n))
  highs = times(a1, b1, n)
  joined(
    highs ^ times(a1, b0, n) ^ times(a0, b1, n),
    times(a0, b0, n) ^ times(highs, top_of(n), n),
    n,
  )
}

proof fn halves_of_product(a: u32, b: u32, n: Int) {
  require is_half(n)

  spec (a1, a0, b1, b0) = (high_of(a, n), low_of(a, n), high_of(b, n), low_of(b, n))
  spec high = times(a1, b1, n) ^ times(a1, b0, n) ^ times(a0, b1, n)
  spec low = times(a0, b0, n) ^ times(times(a1, b1, n), top_of(n), n)
  claim times(a, b, 2 * n) == joined(high, low, n)
  claim high_of(times(a, b, 2 * n), n) == high, low_of(times(a, b, 2 * n), n) == low
}

proof fn times_commutes(a: u32, b: u32, bits: Int) {
  require is_width(bits)
  decreases bits
  claim times(a, b, bits) == times(b, a, bits)

  if bits > 1 {
    n = bits / 2
    halves_of_product(a, b, n)
    halves_of_product(b, a, n)
    times_commutes(high_of(a, n), high_of(b, n), n)
    times_commutes(high_of(a, n), low_of(b, n), n)
    times_commutes(low_of(a, n), high_of(b, n), n)
    times_commutes(low_of(a, n), low_of(b, n), n)
  }
}

proof fn left_distributes(a: u32, b: u32, c: u32, bits: Int) {
  require is_width(bits)
  decreases bits
  claim times(a ^ b, c, bits) == times(a, c, bits) ^ times(b, c, bits)

  if bits > 1 {
    n = bits / 2
    (a1, a0, b1, b0) = (high_of(a, n), low_of(a, n), high_of(b, n), low_of(b, n))
    (c1, c0) = (high_of(c, n), low_of(c, n))
    halves_of_xor(a, b, n)
    halves_of_product(a, c, n)
    halves_of_product(b, c, n)
    halves_of_product(a ^ b, c, n)
    left_distributes(a1, b1, c1, n)
    left_distributes(a1, b1, c0, n)
    left_distributes(a0, b0, c1, n)
    left_distributes(a0, b0, c0, n)
    left_distributes(times(a1, c1, n), times(b1, c1, n), top_of(n), n)
    (x, y, z) = (times(a, c, bits), times(b, c, bits), times(a ^ b, c, bits))
    prove high_of(z, n) == high_of(x, n) ^ high_of(y, n)
    prove low_of(z, n) == low_of(x, n) ^ low_of(y, n)
    joined_xor(high_of(x, n), low_of(x, n), high_of(y, n), low_of(y, n), n)
  }
}

proof fn right_distributes(a: u32, b: u32, c: u32, bits: Int) {
  require is_width(bits)
  claim times(a, b ^ c, bits) == times(a, b, bits) ^ times(a, c, bits)

  left_distributes(b, c, a, bits)
  times_commutes(a, b ^ c, bits)
}

proof fn karatsuba(a: u32, b: u32, n: Int) {
  require is_half(n)

  spec (a1, a0, b1, b0) = (high_of(a, n), low_of(a, n), high_of(b, n), low_of(b, n))
  claim times(a, b, 2 * n) == joined(
    times(a1 ^ a0, b1 ^ b0, n) ^ times(a0, b0, n),
    times(a0, b0, n) ^ times(times(a1, b1, n), top_of(n), n),
    n,
  )

  halves_of_product(a, b, n)
  left_distributes(a1, a0, b1 ^ b0, n)
  right_distributes(a1, b1, b0, n)
  right_distributes(a0, b1, b0, n)
}

spec fn is_table(products: [[u8; 256]; 256], bits: Int) -> Bool {
  require bits is 1 | 2 | 4 | 8

  every a in 0..1 << bits { is_row(products[a], u32(a), 1 << bits, bits) }
}

spec fn is_row(row: [u8; 256], a: u32, size: Int, bits: Int) -> Bool {
  require is_width(bits), size <= 256

  every b in 0..size { row[b] == times(a, u32(b), bits) }
}

proof fn halves_rejoin(a: u32, half: Int) {
  require is_half(half), fits(a, 2 * half)
  claim joined(high_of(a, half), low_of(a, half), half) == a
}

proof fn small_words(half: Int) {
  require is_half(half)
  claim fits(0, half), fits(1, half), joined(0, 0, half) == 0, joined(0, 1, half) == 1
}

proof fn times_zero(a: u32, bits: Int) {
  require is_width(bits)
  claim times(0, a, bits) == 0, times(a, 0, bits) == 0

  left_distributes(0, 0, a, bits)
  right_distributes(a, 0, 0, bits)
}

proof fn times_one(a: u32, bits: Int) {
  require is_width(bits), fits(a, bits)
  decreases bits
  claim times(a, 1, bits) == a, times(1, a, bits) == a

  times_commutes(a, 1, bits)
  if bits > 1 {
    n = bits / 2
    times_half(a, 1, n)
    times_one(high_of(a, n), n)
    times_one(low_of(a, n), n)
    halves_rejoin(a, n)
  }
}

// A factor that fits in a half multiplies each half of the other.
proof fn times_half(a: u32, factor: u32, n: Int) {
  require is_half(n), fits(factor, n)
  claim times(a, factor, 2 * n)
    == joined(times(high_of(a, n), factor, n), times(low_of(a, n), factor, n), n)

  prove high_of(factor, n) == 0, low_of(factor, n) == factor

  halves_of_product(a, factor, n)
  times_zero(high_of(a, n), n)
  times_zero(low_of(a, n), n)
  times_zero(top_of(n), n)
}

spec fn times3(a: u32, b: u32, c: u32, bits: Int) -> u32 {
  require is_width(bits)

  times(times(a, b, bits), c, bits)
}

proof fn halves_of_times3(a: u32, b: u32, c: u32, n: Int) {
  require is_half(n)

  spec (a1, a0, b1, b0) = (high_of(a, n), low_of(a, n), high_of(b, n), low_of(b, n))
  spec (c1, c0, top) = (high_of(c, n), low_of(c, n), top_of(n))
  spec (t111, t101, t011) = (times3(a1, b1, c1, n), times3(a1, b0, c1, n), times3(a0, b1, c1, n))
  claim high_of(times3(a, b, c, 2 * n), n)
    == (t111 ^ t101 ^ t011)
      ^ (times3(a1, b1, c0, n) ^ times3(a1, b0, c0, n) ^ times3(a0, b1, c0, n))
      ^ (times3(a0, b0, c1, n) ^ times3(times(a1, b1, n), top, c1, n))
  claim low_of(times3(a, b, c, 2 * n), n)
    == (times3(a0, b0, c0, n) ^ times3(times(a1, b1, n), top, c0, n))
      ^ (times(t111, top, n) ^ times(t101, top, n) ^ times(t011, top, n))

  (p11, p10, p01, p00) = (times(a1, b1, n), times(a1, b0, n), times(a0, b1, n), times(a0, b0, n))
  halves_of_product(a, b, n)
  halves_of_product(times(a, b, 2 * n), c, n)
  three_distribute(p11, p10, p01, c1, n)
  three_distribute(p11, p10, p01, c0, n)
  three_distribute(t111, t101, t011, top, n)
  left_distributes(p00, times(p11, top, n), c1, n)
  left_distributes(p00, times(p11, top, n), c0, n)
}

proof fn three_distribute(a: u32, b: u32, c: u32, factor: u32, bits: Int) {
  require is_width(bits)
  claim times(a ^ b ^ c, factor, bits)
    == times(a, factor, bits) ^ times(b, factor, bits) ^ times(c, factor, bits)

  left_distributes(a ^ b, c, factor, bits)
}

proof fn factors_swap(a: u32, b: u32, c: u32, bits: Int) {
  require is_width(bits)
  decreases bits
  claim times3(a, b, c, bits) == times3(a, c, b, bits)

  if bits > 1 {
    n = bits / 2
    (a1, a0, b1, b0) = (high_of(a, n), low_of(a, n), high_of(b, n), low_of(b, n))
    (c1, c0, top) = (high_of(c, n), low_of(c, n), top_of(n))
    halves_of_times3(a, b, c, n)
    halves_of_times3(a, c, b, n)
    factors_swap(a1, b1, c1, n)
    factors_swap(a1, b1, c0, n)
    factors_swap(a1, b0, c1, n)
    factors_swap(a1, b0, c0, n)
    factors_swap(a0, b1, c1, n)
    factors_swap(a0, b1, c0, n)
    factors_swap(a0, b0, c1, n)
    factors_swap(a0, b0, c0, n)
    factors_swap(times(a1, b1, n), top, c1, n)
    factors_swap(times(a1, b1, n), top, c0, n)
    factors_swap(times(a1, c1, n), top, b1, n)
    factors_swap(times(a1, c1, n), top, b0, n)
    (x, y) = (times3(a, b, c, bits), times3(a, c, b, bits))
    (t111, t110, t101) = (times3(a1, b1, c1, n), times3(a1, b1, c0, n), times3(a1, b0, c1, n))
    (t100, t011, t010) = (times3(a1, b0, c0, n), times3(a0, b1, c1, n), times3(a0, b1, c0, n))
    (t001, t000) = (times3(a0, b0, c1, n), times3(a0, b0, c0, n))
    (h111, h110) = (times(t111, top, n), times(t110, top, n))
    (h101, h011) = (times(t101, top, n), times(t011, top, n))
    prove (t111 ^ t101 ^ t011) ^ (t110 ^ t100 ^ t010) ^ (t001 ^ h111)
      == (t111 ^ t110 ^ t011) ^ (t101 ^ t100 ^ t001) ^ (t010 ^ h111) by bits
    prove (t000 ^ h110) ^ (h111 ^ h101 ^ h011) == (t000 ^ h101) ^ (h111 ^ h110 ^ h011) by bits
    halves_rejoin(x, n)
    halves_rejoin(y, n)
  }
}

proof fn times_associates(a: u32, b: u32, c: u32, bits: Int) {
  require is_width(bits)
  claim times3(a, b, c, bits) == times(a, times(b, c, bits), bits)

  times_commutes(a, b, bits)
  factors_swap(b, a, c, bits)
}
