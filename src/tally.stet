// Adds up the worth of many mats, without multiplying each one's coordinates.
//
// The nim product distributes over XOR. So the total depends only on, for each bit of a row and
// each bit of a column, whether an odd number of mats have both set. Those 1,024 parities are
// gathered by ANDing rotated rows with rotated columns, and are multiplied out once, at the end.
import ./nimber

// A vector holds 8 mats, and its lanes are ANDed with their neighbors. So a row's lane finds the
// column bits that are some distance above the row's bits, and a column's lane those that are as
// far below. Distances from 0 to 16 then cover all 32.
const distances = 17

// A distance is made by rotating one side left, in steps of 4, and the other right by the rest.
// That takes 7 rotations in place of 16.
const step = 4

pub type Tally {
  parities: [[u32; 16]; distances] = [[0; 16]; distances],
  leftovers: u32 = 0,  // The worth of the mats that didn't fill a vector.
}

pub fn Tally.new() -> Tally { Tally {} }

// Takes each mat's row and then its column.
pub fn Tally.add(edit self, coordinates: [u32]) {
  add_vectors(coordinates, edit @parities)
  for i in coordinates.size / 16 * 8..coordinates.size / 2 {
    @leftovers ^= nimber.multiply(coordinates[2 * i], coordinates[2 * i + 1])
  }
}

simd fn add_vectors(coordinates: [u32], edit parities: [[u32; 16]; distances]) {
  // These start at zero, and not as a copy of `parities`, so that they stay in registers.
  var sums = [[u32(0); 16]; distances], at: Size = 0
  while at + 16 <= coordinates.size {
    var own = [u32(0); 16], neighbors = [u32(0); 16]
    var lefts = [[u32(0); 16]; distances / step + 1], rights = [[u32(0); 16]; step]
    for k in 0..16 { own[k] = coordinates[at + k] }
    for k in 0..16 { neighbors[k] = own[k ^ 1] }
    for i in 0..=distances / step {
      for k in 0..16 { lefts[i][k] = own[k].rotate_left(i * step) }
    }

    for i in 0..step {
      for k in 0..16 { rights[i][k] = neighbors[k].rotate_right(i) }
    }

    for i in 0..distances {
      for k in 0..16 { sums[i][k] ^= lefts[i / step][k] & rights[i % step][k] }
    }

    at += 16
  }

  for i in 0..distances {
    for k in 0..16 { parities[i][k] ^= sums[i][k] }
  }
}

pub fn Tally.worth(self) -> u32 {
  var total = @leftovers
  for distance, lanes in @parities {
    // At 0 and 16, a column's lane finds the same pairs of bits as its row's.
    stride = if distance % 16 == 0 { 2 } else { 1 }
    var odd: u32 = 0
    for k in 0..16 by stride { odd ^= lanes[k] }

    for place in 0..32 {
      bit = odd & (1 << place)
      total ^= nimber.multiply(
        bit.rotate_right(distance / step * step),
        bit.rotate_left(distance % step),
      )
    }
  }

  total
}
