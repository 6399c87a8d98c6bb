// Slow and obvious versions for the tests to compare with. They call nothing of the program's.
import ./board { Mat }

// The textbook definition: the product of a and b is the least number that isn't
// `i*b + a*j + i*j` for any i below a and j below b. Returns every product of numbers below `size`.
pub fn textbook_products(size: Size) -> List<List<u32>> {
  var products = List.filled(size, List.filled(size, u32(0)))
  for a in 0..size {
    for b in 0..size {
      var is_excluded = List.filled(a * b + 1, false)
      for i in 0..a {
        for j in 0..b {
          option = products[i][b] ^ products[a][j] ^ products[i][j]
          if option < is_excluded.size { is_excluded[option] = true }
        }
      }

      products[a][b] = u32(is_excluded.find(false) else panic("there are more slots than options"))
    }
  }

  products
}

// Multiplies one pair of bits at a time, by Conway's rules for the Fermat powers 2, 4, 16, 256 and
// 65,536: two different ones multiply as usual, and the square of one is one and a half times it.
pub fn product(a: u32, b: u32) -> u32 {
  var total: u32 = 0
  for i in 0..32 {
    for j in 0..32 {
      if (a >> i) & 1 == 1 and (b >> j) & 1 == 1 { total ^= product_of_powers(i, j) }
    }
  }

  total
}

pub fn worth(mats: [Mat]) -> u32 {
  var total: u32 = 0
  for mat in mats { total ^= product(mat.row, mat.column) }
  total
}

// Returns the product of 2^i and 2^j. Each bit of an exponent stands for one Fermat power.
fn product_of_powers(i: Int, j: Int) -> u32 {
  var total = u32(1) << (i ^ j)
  for fermat_exponent in [1, 2, 4, 8, 16] {
    if i & j & fermat_exponent != 0 { total = product(total, u32(3) << (fermat_exponent - 1)) }
  }

  total
}

// Generated numbers lean toward small ones, so this spreads them over all 32 bits.
pub fn scatter(seed: u32) -> u32 { (seed *% 0x9e37_79b9).rotate_left(13) }

// Takes different numbers to different numbers, and leaves no pattern in them.
pub fn shuffle(seed: u32) -> u32 { scatter(scatter(scatter(seed))) }
