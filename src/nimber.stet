// Arithmetic on 32-bit nimbers, which form a field. Addition is XOR.
//
// A word of 2n bits is `high * F + low`, where F is 2^n and the halves are n-bit nimbers. Nim
// multiplication by F is an ordinary shift, and the nim square of F is `F + F/2`. So each operation
// on a word comes down to a few on its halves: from 32 bits to 16, and from 16 to a table for 8.
part proofs/ring, proofs/inverses, proofs/textbook

import ./proofs/xor

// The nim product, for claims. The lemmas below say what it is.
pub spec fn product(a: u32, b: u32) -> u32 {
  opaque
  times(a, b, 32)
}

pub spec fn option(a: u32, b: u32, i: u32, j: u32) -> u32 {
  product(i, b) ^ product(a, j) ^ product(i, j)
}

// The textbook defines the product of a and b as the least number that isn't an option, for any i
// below a and j below b. These two lemmas say that of every pair of 32-bit words.
pub proof fn product_is_no_option(a: u32, b: u32, i: u32, j: u32) {
  require i < a, j < b
  claim option(a, b, i, j) != product(a, b)

  option_changes_product(a, b, i, j)
  times_is_not_zero(a ^ i, b ^ j, 32)
  prove product(a ^ i, b ^ j) != 0
}

pub proof fn smaller_number_is_option(a: u32, b: u32, smaller: u32) {
  require smaller < product(a, b)

  spec (i, j) = (option_for(a, b, smaller).0, option_for(a, b, smaller).1)
  claim i < a, j < b, option(a, b, i, j) == smaller

  change = product(a, b) ^ smaller
  (d, e) = factors(a, b, change, 32)
  factors_are_right(a, b, change, 32)
  xor.cancels(a, d)
  xor.cancels(b, e)
  xor.cancels(product(a, b), smaller)
  xor.cancels(product(a, b), option(a, b, i, j))
  option_changes_product(a, b, i, j)
}

pub spec fn option_for(a: u32, b: u32, smaller: u32) -> (u32, u32) {
  opaque
  (d, e) = factors(a, b, product(a, b) ^ smaller, 32)
  (a ^ d, b ^ e)
}

pub proof fn option_changes_product(a: u32, b: u32, i: u32, j: u32) {
  claim product(a, b) ^ option(a, b, i, j) == product(a ^ i, b ^ j)

  product_distributes(a, i, b ^ j)
  product_distributes(b, j, a)
  product_distributes(b, j, i)
  (ab, aj, ib, ij) = (product(a, b), product(a, j), product(i, b), product(i, j))
  prove ab ^ (ib ^ aj ^ ij) == (ab ^ aj) ^ (ib ^ ij) by bits
}

pub proof fn product_commutes(a: u32, b: u32) {
  claim product(a, b) == product(b, a)

  times_commutes(a, b, 32)
}

pub proof fn product_distributes(a: u32, b: u32, c: u32) {
  claim product(a ^ b, c) == product(a, c) ^ product(b, c)
  claim product(c, a ^ b) == product(c, a) ^ product(c, b)

  left_distributes(a, b, c, 32)
  right_distributes(c, a, b, 32)
}

pub fn multiply(a: u32, b: u32) -> u32 {
  claim result == product(a, b)

  proof karatsuba(a, b, 16)
  multiply_by_halves(a, b, 16, multiply_16)
}

inline fn multiply_16(a: u32, b: u32) -> u32 {
  claim if a < 1 << 16 and b < 1 << 16 { result == times(a, b, 16) }

  proof karatsuba(a, b, 8)
  multiply_by_halves(a, b, 8, multiply_8)
}

inline fn multiply_8(a: u32, b: u32) -> u32 {
  claim result == times(a, b, 8)

  byte_table.products[a][b]
}

// The products of words of this many bits.
type Table<bits> { products: [[u8; 256]; 256] }
  claim is_table(@products, bits)

// The table comes from the same halving, carried on down to single bits, whose product is their
// AND.
const byte_table: Table<8> = double_table<4, 8>(double_table<2, 4>(double_table<1, 2>(bit_table())))

fn bit_table() -> Table<1> {
  var products = [[u8(0); 256]; 256]
  products[1][1] = 1
  Table { products }
}

fn Table.multiply<bits>(self, a: u32, b: u32) -> u32 {
  require a < 1 << bits, b < 1 << bits
  claim result == times(a, b, bits)

  @products[a][b]
}

// Multiplies words that are twice as wide as the table's.
fn Table.multiply_pairs<bits>(self, a: u32, b: u32) -> u32 {
  require a < 1 << (2 * bits), b < 1 << (2 * bits)
  claim result == times(a, b, 2 * bits)

  multiply_by_halves(a, b, bits, (x, y) => @multiply(x, y))
}

fn double_table<half_bits, bits>(halves: Table<half_bits>) -> Table<bits> {
  var products = [[u8(0); 256]; 256]
  size = u32(1) << bits
  for a in 0..size {
    invariant every i in 0..a { is_row(products[i], u32(i), size, bits) }

    var row = [u8(0); 256]
    for b in 0..size {
      row[b] = u8.of(halves.multiply_pairs(a, b)) else panic("the product of two bytes is a byte")
    }

    products[a] = row
  }

  Table { products }
}

// This is Karatsuba's method: one product of sums stands in for the two cross terms.
inline fn multiply_by_halves(
  a: u32,
  b: u32,
  half_bits: Int,
  multiply_halves: fn(u32, u32) -> u32,
) -> u32 {
  (a_high, a_low) = split(a, half_bits)
  (b_high, b_low) = split(b, half_bits)
  lows = multiply_halves(a_low, b_low)
  highs = multiply_halves(a_high, b_high)
  sums = multiply_halves(a_high ^ a_low, b_high ^ b_low)
  join(sums ^ lows, lows ^ multiply_halves(highs, top_bit(half_bits)), half_bits)
}

pub fn divide(dividend: u32, divisor: u32) -> u32 {
  require divisor != 0
  claim product(result, divisor) == dividend

  // Dividing undoes multiplying.
  claim every factor: u32 {
    if dividend == product(factor, divisor) { result == factor }
  }

  proof {
    quotient_is_right(dividend, divisor, 32)
    prove every factor: u32 { quotient(product(factor, divisor), divisor, 32) == factor } by {
      quotient_is_right(factor, divisor, 32)
    }
  }

  multiply(dividend, invert(divisor))
}

inline fn invert(a: u32) -> u32 {
  claim if a != 0 { result == inverse(a, 32) }

  prove high_of(a, 16) == a >> 16, low_of(a, 16) == a & 0xffff, top_of(16) == 0x8000
  prove every high: u32 {
    every low: u32 {
      if high < 1 << 16 and low < 1 << 16 { joined(high, low, 16) == high << 16 | low }
    }
  }

  proof if a != 0 { norm_is_not_zero(a, 16) }
  invert_by_halves(a, 16, multiply_16, invert_16)
}

inline fn invert_16(a: u32) -> u32 {
  claim if 0 < a < 1 << 16 { result == inverse(a, 16) }

  proof if 0 < a < 1 << 16 { norm_is_not_zero(a, 8) }
  invert_by_halves(a, 8, multiply_8, invert_8)
}

inline fn invert_8(a: u32) -> u32 {
  claim if a != 0 { result == inverse(a, 8) }

  byte_inverses.of[a]
}

type Inverses { of: [u8; 256] }
  claim every a in 1..256 { @of[a] == inverse(u32(a), 8) }

const byte_inverses = find_byte_inverses()

// Zero has no inverse, and its entry is never read.
fn find_byte_inverses() -> Inverses {
  var inverses = [u8(0); 256]
  for a in u32(1)..256 {
    inverses[a] = u8(byte_table.products[a].find(1) else panic("every nonzero byte has an inverse"))
    proof inverse_is_unique(a, inverses[a], 8)
  }

  Inverses { of: inverses }
}

// A word's conjugate is what it becomes with F + 1 in place of F. The product of the two is its
// norm, which fits in half a word. So the inverse is the conjugate, divided by that smaller number.
inline fn invert_by_halves(
  a: u32,
  half_bits: Int,
  multiply_halves: fn(u32, u32) -> u32,
  invert_half: fn(u32) -> u32,
) -> u32 {
  (high, low) = split(a, half_bits)
  high_squared = multiply_halves(high, high)
  norm = multiply_halves(low, high ^ low) ^ multiply_halves(high_squared, top_bit(half_bits))
  scale = invert_half(norm)
  join(multiply_halves(high, scale), multiply_halves(high ^ low, scale), half_bits)
}

inline fn split(word: u32, half_bits: Int) -> (u32, u32) {
  (word >> half_bits, word & ((u32(1) << half_bits) - 1))
}

inline fn join(high: u32, low: u32, half_bits: Int) -> u32 { (high << half_bits) | low }

// This is the F/2 in the square of F.
inline fn top_bit(half_bits: Int) -> u32 { u32(1) << (half_bits - 1) }
