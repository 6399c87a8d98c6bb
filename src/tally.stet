// Adds up the worth of many mats, without multiplying each one's coordinates.
//
// The nim product distributes over XOR. So the total depends only on, for each bit of a row and
// each bit of a column, whether an odd number of mats have both set. Those 1,024 parities are
// gathered by ANDing rotated rows with rotated columns, and are multiplied out once, at the end.
part proofs/tally

import ./board { Mat, paired, worth_of }
import ./nimber { product }
import ./proofs/xor

// A vector holds 8 mats, and its lanes are ANDed with their neighbors. So a row's lane finds the
// column bits that are some distance above the row's bits, and a column's lane those that are as
// far below. Distances from 0 to 16 then cover all 32.
const distances = 17

// A distance is made by rotating one side left, in steps of 4, and the other right by the rest.
// That takes 7 rotations in place of 16.
const step = 4

pub type Tally {
  parities: [[u32; 16]; distances] = [[0; 16]; distances],
  leftovers: u32 = 0,  // The worth of the mats that didn't fill a vector.
  vectored: ProofOnly<List<Mat>> = proof_only([]),  // The mats that did.
}
  claim every distance in 0..distances {
    folded(@parities[distance], distance, 8) == all_pairs(@vectored, distance)
  }

pub spec fn Tally.total(self) -> u32 { @leftovers ^ worth_of(@vectored) }

pub fn Tally.new() -> Tally {
  claim result.total() == 0

  Tally {}
}

// Takes each mat's row and then its column.
pub fn Tally.add(edit self, coordinates: [u32]) {
  claim @total() == (old self).total() ^ worth_of(paired(coordinates))

  in_vectors = coordinates.size / 16 * 8
  spec (mats, whole) = (paired(coordinates), paired(coordinates)[..in_vectors])
  add_vectors(coordinates, edit @parities)
  prove every distance in 0..distances {
    folded(@parities[distance], distance, 8) == all_pairs(@vectored + whole, distance)
  } by {
    pairs_of_both(@vectored, whole, distance)
  }

  proof board.worth_of_both(@vectored, whole)
  @vectored = proof_only(@vectored + whole)

  var rest: u32 = 0
  for i in in_vectors..coordinates.size / 2 {
    invariant rest == worth_of(mats[in_vectors..i])

    rest ^= nimber.multiply(coordinates[2 * i], coordinates[2 * i + 1])
  }

  proof {
    board.worth_of_both(whole, mats[in_vectors..])
    xor.interchanges(@leftovers, rest, worth_of(old @vectored), worth_of(whole))
  }

  @leftovers ^= rest
}

simd fn add_vectors(coordinates: [u32], edit parities: [[u32; 16]; distances]) {
  spec mats = paired(coordinates)
  claim every distance in 0..distances {
    folded(parities[distance], distance, 8)
      == folded((old parities)[distance], distance, 8)
        ^ all_pairs(mats[..coordinates.size / 16 * 8], distance)
  }

  // These start at zero, and not as a copy of `parities`, so that they stay in registers.
  var sums = [[u32(0); 16]; distances], at: Size = 0
  while at + 16 <= coordinates.size {
    invariant at % 16 == 0, at <= coordinates.size
    invariant every distance in 0..distances {
      folded(sums[distance], distance, 8) == all_pairs(mats[..at / 2], distance)
    }

    spec before = sums
    var own = [u32(0); 16], neighbors = [u32(0); 16]
    var lefts = [[u32(0); 16]; distances / step + 1], rights = [[u32(0); 16]; step]
    for k in 0..16 { own[k] = coordinates[at + k] }
    for k in 0..16 { neighbors[k] = own[k ^ 1] }
    for i in 0..=distances / step {
      for k in 0..16 { lefts[i][k] = own[k].rotate_left(i * step) }
    }

    for i in 0..step {
      for k in 0..16 { rights[i][k] = neighbors[k].rotate_right(i) }
    }

    for i in 0..distances {
      for k in 0..16 { sums[i][k] ^= lefts[i / step][k] & rights[i % step][k] }
    }

    prove every distance in 0..distances {
      adds_vector(before[distance], sums[distance], coordinates, at, distance)
    }

    prove mats[..at / 2] + mats[at / 2..at / 2 + 8] == mats[..at / 2 + 8]
    prove every distance in 0..distances {
      folded(sums[distance], distance, 8) == all_pairs(mats[..at / 2 + 8], distance)
    } by {
      vector_is_added(before[distance], sums[distance], coordinates, at, distance, 8)
      pairs_of_both(mats[..at / 2], mats[at / 2..at / 2 + 8], distance)
    }

    at += 16
  }

  for i in 0..distances {
    invariant every distance in 0..i {
      is_xor(parities[distance], (old parities)[distance], sums[distance])
    }

    invariant every distance in i..distances { parities[distance] == (old parities)[distance] }

    var lanes = parities[i]
    for k in 0..16 { lanes[k] ^= sums[i][k] }
    parities[i] = lanes
  }

  prove every distance in 0..distances {
    folded(parities[distance], distance, 8)
      == folded((old parities)[distance], distance, 8) ^ folded(sums[distance], distance, 8)
  } by {
    folded_xor((old parities)[distance], sums[distance], parities[distance], distance, 8)
  }
}

pub fn Tally.worth(self) -> u32 {
  claim result == @total()

  var total: u32 = 0
  for distance, lanes in @parities {
    invariant total == mats_total(@vectored, distance)

    total ^= multiply_out(fold(lanes, distance), distance)
  }

  proof mats_total_is_worth(@vectored)
  @leftovers ^ total
}

fn fold(lanes: [u32; 16], distance: Int) -> u32 {
  claim result == folded(lanes, distance, 8)

  var odd: u32 = 0
  for mat in 0..8 {
    // At 0 and 16, a column's lane finds the same pairs of bits as its row's.
    odd ^= lanes[2 * mat] ^ if distance % 16 == 0 { 0 } else { lanes[2 * mat + 1] }
  }

  odd
}

fn multiply_out(odd: u32, distance: Int) -> u32 {
  require 0 <= distance < distances
  claim result == pairs_worth(odd, distance, 32)

  var total: u32 = 0
  for place in 0..32 {
    invariant total == pairs_worth(odd, distance, place)

    bit = odd & (1 << place)
    total ^= nimber.multiply(
      bit.rotate_right(distance / step * step),
      bit.rotate_left(distance % step),
    )
  }

  total
}
