// Why the parities multiply out to the worth: both are linear in a mat's row and in its column, and
// they agree when each of those is a single bit.
part of tally

spec fn is_distance(distance: Int) -> Bool { 0 <= distance < distances }

// What one lane finds at a distance.
spec fn pairs(own: u32, neighbor: u32, distance: Int) -> u32 {
  require is_distance(distance)

  own.rotate_left(distance / step * step) & neighbor.rotate_right(distance % step)
}

// What a mat's two lanes find, leaving out the column's if it finds the same as the row's.
spec fn mat_pairs(row: u32, column: u32, distance: Int) -> u32 {
  opaque

  require is_distance(distance)

  pairs(row, column, distance) ^ if distance % 16 == 0 { 0 } else { pairs(column, row, distance) }
}

spec fn all_pairs(mats: [Mat], distance: Int) -> u32 {
  require is_distance(distance)

  last = mats.last() else return 0
  all_pairs(mats[..mats.size - 1], distance) ^ mat_pairs(last.row, last.column, distance)
}

// The XOR of the lanes that count, among those of the first few mats.
spec fn folded(lanes: [u32; 16], distance: Int, mats: Int) -> u32 {
  require mats <= 8
  decreases mats

  if mats <= 0 { return 0 }
  column_lane = if distance % 16 == 0 { 0 } else { lanes[2 * mats - 1] }
  folded(lanes, distance, mats - 1) ^ (lanes[2 * mats - 2] ^ column_lane)
}

spec fn is_xor(both: [u32; 16], a: [u32; 16], b: [u32; 16]) -> Bool {
  every k in 0..16 { both[k] == a[k] ^ b[k] }
}

proof fn folded_xor(a: [u32; 16], b: [u32; 16], both: [u32; 16], distance: Int, mats: Int) {
  require mats <= 8, is_xor(both, a, b)
  decreases mats
  claim folded(both, distance, mats) == folded(a, distance, mats) ^ folded(b, distance, mats)

  if mats > 0 {
    folded_xor(a, b, both, distance, mats - 1)
    (row, column) = (2 * mats - 2, 2 * mats - 1)
    xor.interchanges(a[row], b[row], a[column], b[column])
    (rest_a, rest_b) = (folded(a, distance, mats - 1), folded(b, distance, mats - 1))
    xor.interchanges(rest_a, rest_b, a[row] ^ a[column], b[row] ^ b[column])
    xor.interchanges(rest_a, rest_b, a[row], b[row])
  }
}

spec fn adds_vector(
  before: [u32; 16],
  after: [u32; 16],
  coordinates: [u32],
  at: Int,
  distance: Int,
) -> Bool {
  require is_distance(distance), 0 <= at, at + 16 <= coordinates.size

  every k in 0..16 {
    after[k] == before[k] ^ pairs(coordinates[at + k], coordinates[at + (k ^ 1)], distance)
  }
}

proof fn vector_is_added(
  before: [u32; 16],
  after: [u32; 16],
  coordinates: [u32],
  at: Int,
  distance: Int,
  mats: Int,
) {
  require is_distance(distance), 0 <= at, at + 16 <= coordinates.size, at % 2 == 0, 0 <= mats <= 8
  require adds_vector(before, after, coordinates, at, distance)
  decreases mats
  claim folded(after, distance, mats)
    == folded(before, distance, mats)
      ^ all_pairs(paired(coordinates)[at / 2..at / 2 + mats], distance)

  if mats > 0 {
    vector_is_added(before, after, coordinates, at, distance, mats - 1)
    (k, done) = (2 * mats - 2, paired(coordinates)[at / 2..at / 2 + mats - 1])
    (row, column) = (coordinates[at + k], coordinates[at + k + 1])
    prove k ^ 1 == k + 1, (k + 1) ^ 1 == k
    prove after[k] == before[k] ^ pairs(row, column, distance)
    prove after[k + 1] == before[k + 1] ^ pairs(column, row, distance)
    added = mat_pairs(row, column, distance)
    prove paired(coordinates)[at / 2..at / 2 + mats] == done + [Mat { row, column }]
    prove all_pairs(done + [Mat { row, column }], distance) == all_pairs(done, distance) ^ added
    xor.interchanges(
      before[k],
      pairs(row, column, distance),
      before[k + 1],
      pairs(column, row, distance),
    )
    (rest, earlier) = (folded(before, distance, mats - 1), all_pairs(done, distance))
    xor.interchanges(rest, earlier, before[k] ^ before[k + 1], added)
    xor.interchanges(rest, earlier, before[k], added)
  }
}

proof fn pairs_of_both(first: [Mat], second: [Mat], distance: Int) {
  require is_distance(distance)
  claim all_pairs(first + second, distance)
    == all_pairs(first, distance) ^ all_pairs(second, distance)

  if second.last() is some(last) {
    rest = second[..second.size - 1]
    pairs_of_both(first, rest, distance)
    xor.regroups(
      all_pairs(first, distance),
      all_pairs(rest, distance),
      mat_pairs(last.row, last.column, distance),
    )
  }
}

// The worth of the pair of bits that's found in one place.
spec fn pair_worth(bit: u32, distance: Int) -> u32 {
  require is_distance(distance)

  product(bit.rotate_right(distance / step * step), bit.rotate_left(distance % step))
}

spec fn pairs_worth(odd: u32, distance: Int, places: Int) -> u32 {
  opaque

  require is_distance(distance), places <= 32
  decreases places

  if places <= 0 { return 0 }
  pairs_worth(odd, distance, places - 1) ^ pair_worth(odd & (u32(1) << (places - 1)), distance)
}

proof fn pairs_worth_xor(a: u32, b: u32, distance: Int, places: Int) {
  require is_distance(distance), places <= 32
  decreases places
  claim pairs_worth(a ^ b, distance, places)
    == pairs_worth(a, distance, places) ^ pairs_worth(b, distance, places)

  if places > 0 {
    pairs_worth_xor(a, b, distance, places - 1)
    bit = u32(1) << (places - 1)
    (of_a, of_b) = (pair_worth(a & bit, distance), pair_worth(b & bit, distance))
    prove pair_worth((a ^ b) & bit, distance) == of_a ^ of_b
    xor.interchanges(
      pairs_worth(a, distance, places - 1),
      pairs_worth(b, distance, places - 1),
      of_a,
      of_b,
    )
  }
}

proof fn worth_of_one_pair(place: Int, distance: Int, places: Int) {
  require is_distance(distance), 0 <= place < 32, places <= 32
  decreases places
  claim pairs_worth(u32(1) << place, distance, places)
    == if place < places { pair_worth(u32(1) << place, distance) } else { 0 }

  if places > 0 {
    worth_of_one_pair(place, distance, places - 1)
    nimber.product_distributes(0, 0, 0)
    prove pair_worth(0, distance) == 0
    prove (u32(1) << place) & (u32(1) << (places - 1))
      == if place == places - 1 { u32(1) << place } else { 0 }
  }
}

// What the first few distances add to the total, for one mat.
spec fn mat_total(row: u32, column: u32, count: Int) -> u32 {
  opaque

  require count <= distances
  decreases count

  if count <= 0 { return 0 }
  mat_total(row, column, count - 1) ^ pairs_worth(mat_pairs(row, column, count - 1), count - 1, 32)
}

proof fn mat_total_is_linear(a: u32, b: u32, c: u32, count: Int) {
  require count <= distances
  decreases count
  claim mat_total(a ^ b, c, count) == mat_total(a, c, count) ^ mat_total(b, c, count)
  claim mat_total(c, a ^ b, count) == mat_total(c, a, count) ^ mat_total(c, b, count)

  if count > 0 {
    d = count - 1
    mat_total_is_linear(a, b, c, d)
    mat_pairs_are_linear(a, b, c, d)
    pairs_worth_xor(mat_pairs(a, c, d), mat_pairs(b, c, d), d, 32)
    pairs_worth_xor(mat_pairs(c, a, d), mat_pairs(c, b, d), d, 32)
    xor.interchanges(
      mat_total(a, c, d),
      mat_total(b, c, d),
      pairs_worth(mat_pairs(a, c, d), d, 32),
      pairs_worth(mat_pairs(b, c, d), d, 32),
    )
    xor.interchanges(
      mat_total(c, a, d),
      mat_total(c, b, d),
      pairs_worth(mat_pairs(c, a, d), d, 32),
      pairs_worth(mat_pairs(c, b, d), d, 32),
    )
  }
}

proof fn mat_pairs_are_linear(a: u32, b: u32, c: u32, distance: Int) {
  require is_distance(distance)
  claim mat_pairs(a ^ b, c, distance) == mat_pairs(a, c, distance) ^ mat_pairs(b, c, distance)
  claim mat_pairs(c, a ^ b, distance) == mat_pairs(c, a, distance) ^ mat_pairs(c, b, distance)
}

// Bits i and j are found at just one distance, which is the shorter way round from one to the
// other.
spec fn distance_between(i: Int, j: Int) -> Int { min((j - i + 32) % 32, (i - j + 32) % 32) }

proof fn single_bits_pair(i: Int, j: Int, distance: Int) {
  require 0 <= i < 32, 0 <= j < 32, is_distance(distance)

  spec (row, column) = (u32(1) << i, u32(1) << j)
  claim pairs_worth(mat_pairs(row, column, distance), distance, 32)
    == if distance == distance_between(i, j) { product(row, column) } else { 0 }

  one_lane_pair(i, j, distance)
  one_lane_pair(j, i, distance)
  nimber.product_commutes(row, column)
  unfold mat_pairs(row, column, distance)
  pairs_worth_xor(pairs(row, column, distance), pairs(column, row, distance), distance, 32)
}

proof fn one_lane_pair(i: Int, j: Int, distance: Int) {
  require 0 <= i < 32, 0 <= j < 32, is_distance(distance)

  spec (own, neighbor) = (u32(1) << i, u32(1) << j)
  claim pairs_worth(pairs(own, neighbor, distance), distance, 32)
    == if distance == (j - i + 32) % 32 { product(own, neighbor) } else { 0 }

  place = (i + distance / step * step) % 32
  if distance == (j - i + 32) % 32 {
    bit = u32(1) << place
    prove pairs(own, neighbor, distance) == bit by bits
    prove bit.rotate_right(distance / step * step) == own,
      bit.rotate_left(distance % step) == neighbor by bits
    worth_of_one_pair(place, distance, 32)
  } else {
    prove pairs(own, neighbor, distance) == 0 by bits
    pairs_worth_xor(0, 0, distance, 32)
  }
}

proof fn total_of_single_bits(i: Int, j: Int, count: Int) {
  require 0 <= i < 32, 0 <= j < 32, count <= distances
  decreases count

  spec (row, column) = (u32(1) << i, u32(1) << j)
  claim mat_total(row, column, count)
    == if distance_between(i, j) < count { product(row, column) } else { 0 }

  if count > 0 {
    total_of_single_bits(i, j, count - 1)
    single_bits_pair(i, j, count - 1)
  }
}

proof fn total_of_single_row_bit(i: Int, column: u32) {
  require 0 <= i < 32
  decreases column
  claim mat_total(u32(1) << i, column, distances) == product(u32(1) << i, column)

  row = u32(1) << i
  if column == 0 {
    mat_total_is_linear(0, 0, row, distances)
    nimber.product_distributes(0, 0, row)
  } else {
    j = column.trailing_zeros()
    (bit, rest) = (u32(1) << j, column ^ (u32(1) << j))
    prove rest < column, rest ^ bit == column by bits
    total_of_single_row_bit(i, rest)
    total_of_single_bits(i, j, distances)
    mat_total_is_linear(rest, bit, row, distances)
    nimber.product_distributes(rest, bit, row)
  }
}

proof fn mat_total_is_product(row: u32, column: u32) {
  decreases row
  claim mat_total(row, column, distances) == product(row, column)

  if row == 0 {
    mat_total_is_linear(0, 0, column, distances)
    nimber.product_distributes(0, 0, column)
  } else {
    i = row.trailing_zeros()
    (bit, rest) = (u32(1) << i, row ^ (u32(1) << i))
    prove rest < row, rest ^ bit == row by bits
    mat_total_is_product(rest, column)
    total_of_single_row_bit(i, column)
    mat_total_is_linear(rest, bit, column, distances)
    nimber.product_distributes(rest, bit, column)
  }
}

// What the first few distances add to the total, for many mats.
spec fn mats_total(mats: [Mat], count: Int) -> u32 {
  require count <= distances
  decreases count

  if count <= 0 { return 0 }
  mats_total(mats, count - 1) ^ pairs_worth(all_pairs(mats, count - 1), count - 1, 32)
}

proof fn mats_total_splits(mats: [Mat], count: Int) {
  require count <= distances
  decreases count
  claim mats_total(mats, count)
    == if mats.last() is some(last) {
      mats_total(mats[..mats.size - 1], count) ^ mat_total(last.row, last.column, count)
    } else {
      0
    }

  if count > 0 {
    d = count - 1
    mats_total_splits(mats, d)
    pairs_worth_xor(0, 0, d, 32)
    if mats.last() is some(last) {
      rest = mats[..mats.size - 1]
      (earlier, own) = (all_pairs(rest, d), mat_pairs(last.row, last.column, d))
      pairs_worth_xor(earlier, own, d, 32)
      xor.interchanges(
        mats_total(rest, d),
        mat_total(last.row, last.column, d),
        pairs_worth(earlier, d, 32),
        pairs_worth(own, d, 32),
      )
    }
  }
}

proof fn mats_total_is_worth(mats: [Mat]) {
  claim mats_total(mats, distances) == worth_of(mats)

  mats_total_splits(mats, distances)
  if mats.last() is some(last) {
    mats_total_is_worth(mats[..mats.size - 1])
    mat_total_is_product(last.row, last.column)
  }
}
