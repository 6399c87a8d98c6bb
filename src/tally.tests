import ./plain { scatter }

test "each pair of bits counts as its product, wherever its mat is in a vector" {
  for i in 0..32 {
    for j in 0..32 {
      var coordinates = [u32(0); 16], tally = Tally.new()
      mat = (i + j / 4) % 8
      (coordinates[2 * mat], coordinates[2 * mat + 1]) = (1 << i, 1 << j)
      tally.add(coordinates)
      expect tally.worth() == plain.product(1 << i, 1 << j)
    }
  }
}

test "a tally is the XOR of the products, however the mats are batched" (
  sizes: [u8; 3],
  seed: u32,
) {
  var tally = Tally.new(), expected: u32 = 0, next = seed
  for size in sizes {
    var coordinates = List<u32>()
    for _ in 0..size {
      (row, column) = (scatter(next), scatter(scatter(next)))
      coordinates.extend([row, column])
      expected ^= nimber.multiply(row, column)
      next +%= 1
    }

    tally.add(coordinates)
    expect tally.worth() == expected
  }
}
