// The product as a recursion on halves, and the laws of a ring, each by induction on the width.
part of nimber

spec fn is_width(bits: Int) -> Bool { bits is 1 | 2 | 4 | 8 | 16 | 32 }

// Whether a word has no bits beyond this many.
spec fn fits(word: u32, bits: Int) -> Bool {
  opaque

  require is_width(bits)

  bits == 32 or word >> bits == 0
}

// In these four, `half` is the width of a half.
spec fn is_half(half: Int) -> Bool { half is 1 | 2 | 4 | 8 | 16 }

spec fn high_of(word: u32, half: Int) -> u32 {
  opaque

  require is_half(half)
  claim fits(result, half)

  low_of(word >> half, half)
}

spec fn low_of(word: u32, half: Int) -> u32 {
  opaque

  require is_half(half)
  claim fits(result, half)

  word & ((u32(1) << half) - 1)
}

spec fn joined(high: u32, low: u32, half: Int) -> u32 {
  opaque

  require is_half(half)
  claim fits(result, 2 * half)
  claim if fits(high, half) { high_of(result, half) == high }
  claim if fits(low, half) { low_of(result, half) == low }

  (low_of(high, half) <<% half) | low_of(low, half)
}

spec fn top_of(bits: Int) -> u32 {
  opaque

  require is_width(bits)
  claim fits(result, bits)

  u32(1) << (bits - 1)
}

proof fn xor_fits(a: u32, b: u32, bits: Int) {
  require is_width(bits), fits(a, bits), fits(b, bits)

  about fits(a ^ b, bits)
  claim fits(a ^ b, bits)
}

proof fn halves_of_xor(a: u32, b: u32, half: Int) {
  require is_half(half)
  claim high_of(a ^ b, half) == high_of(a, half) ^ high_of(b, half)
  claim low_of(a ^ b, half) == low_of(a, half) ^ low_of(b, half)
}

proof fn joined_xor(a: u32, b: u32, c: u32, d: u32, half: Int) {
  require is_half(half)
  claim joined(a, b, half) ^ joined(c, d, half) == joined(a ^ c, b ^ d, half)
}

// The product of two words of this width, multiplied out in full.
spec fn times(a: u32, b: u32, bits: Int) -> u32 {
  opaque

  require is_width(bits)
  decreases bits
  claim fits(result, bits)

  if bits == 1 { return a & b & 1 }
  n = bits / 2
  (a1, a0, b1, b0) = (high_of(a, n), low_of(a, n), high_of(b, n), low_of(b, n))
  highs = times(a1, b1, n)
  joined(
    highs ^ times(a1, b0, n) ^ times(a0, b1, n),
    times(a0, b0, n) ^ times(highs, top_of(n), n),
    n,
  )
}

proof fn halves_of_product(a: u32, b: u32, n: Int) {
  require is_half(n)

  spec (a1, a0, b1, b0) = (high_of(a, n), low_of(a, n), high_of(b, n), low_of(b, n))
  spec high = times(a1, b1, n) ^ times(a1, b0, n) ^ times(a0, b1, n)
  spec low = times(a0, b0, n) ^ times(times(a1, b1, n), top_of(n), n)
  claim times(a, b, 2 * n) == joined(high, low, n)
  claim high_of(times(a, b, 2 * n), n) == high, low_of(times(a, b, 2 * n), n) == low

  unfold times(a, b, 2 * n)
}

proof fn times_commutes(a: u32, b: u32, bits: Int) {
  require is_width(bits)
  decreases bits
  claim times(a, b, bits) == times(b, a, bits)

  if bits > 1 {
    n = bits / 2
    halves_of_product(a, b, n)
    halves_of_product(b, a, n)
    times_commutes(high_of(a, n), high_of(b, n), n)
    times_commutes(high_of(a, n), low_of(b, n), n)
    times_commutes(low_of(a, n), high_of(b, n), n)
    times_commutes(low_of(a, n), low_of(b, n), n)
  }
}

proof fn left_distributes(a: u32, b: u32, c: u32, bits: Int) {
  require is_width(bits)
  decreases bits
  claim times(a ^ b, c, bits) == times(a, c, bits) ^ times(b, c, bits)

  if bits > 1 {
    n = bits / 2
    (a1, a0, b1, b0) = (high_of(a, n), low_of(a, n), high_of(b, n), low_of(b, n))
    (c1, c0) = (high_of(c, n), low_of(c, n))
    halves_of_xor(a, b, n)
    halves_of_product(a, c, n)
    halves_of_product(b, c, n)
    halves_of_product(a ^ b, c, n)
    left_distributes(a1, b1, c1, n)
    left_distributes(a1, b1, c0, n)
    left_distributes(a0, b0, c1, n)
    left_distributes(a0, b0, c0, n)
    left_distributes(times(a1, c1, n), times(b1, c1, n), top_of(n), n)
    (x, y, z) = (times(a, c, bits), times(b, c, bits), times(a ^ b, c, bits))
    prove high_of(z, n) == high_of(x, n) ^ high_of(y, n)
    prove low_of(z, n) == low_of(x, n) ^ low_of(y, n)
    joined_xor(high_of(x, n), low_of(x, n), high_of(y, n), low_of(y, n), n)
  }
}

proof fn right_distributes(a: u32, b: u32, c: u32, bits: Int) {
  require is_width(bits)
  claim times(a, b ^ c, bits) == times(a, b, bits) ^ times(a, c, bits)

  left_distributes(b, c, a, bits)
  times_commutes(a, b ^ c, bits)
  times_commutes(a, b, bits)
  times_commutes(a, c, bits)
}

proof fn karatsuba(a: u32, b: u32, n: Int) {
  require is_half(n)

  spec (a1, a0, b1, b0) = (high_of(a, n), low_of(a, n), high_of(b, n), low_of(b, n))
  claim times(a, b, 2 * n) == joined(
    times(a1 ^ a0, b1 ^ b0, n) ^ times(a0, b0, n),
    times(a0, b0, n) ^ times(times(a1, b1, n), top_of(n), n),
    n,
  )

  halves_of_product(a, b, n)
  left_distributes(a1, a0, b1 ^ b0, n)
  right_distributes(a1, b1, b0, n)
  right_distributes(a0, b1, b0, n)
}

spec fn is_table(products: [[u8; 256]; 256], bits: Int) -> Bool {
  require bits is 1 | 2 | 4 | 8

  every a in 0..1 << bits { is_row(products[a], u32(a), 1 << bits, bits) }
}

spec fn is_row(row: [u8; 256], a: u32, size: Int, bits: Int) -> Bool {
  require is_width(bits), size <= 256

  every b in 0..size { row[b] == times(a, u32(b), bits) }
}
