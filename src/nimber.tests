import ./plain { scatter }

test "every product of two bytes matches the textbook definition" {
  for a, products in plain.textbook_products(256) {
    for b, product in products { expect multiply(u32(a), u32(b)) == product }
  }
}

test "the square of a Fermat power is one and a half times it" {
  power = u32(each(2, 4, 16, 256, 65_536))
  expect multiply(power, power) == power / 2 * 3
}

test "every product of two powers of two follows Conway's rules" {
  for i in 0..32 {
    for j in 0..32 {
      expect multiply(1 << i, 1 << j) == plain.product(1 << i, 1 << j)
    }
  }
}

test "products of whole words follow Conway's rules" (a: u32, b: u32) {
  expect multiply(a, b) == plain.product(a, b)
  expect multiply(scatter(a), scatter(b)) == plain.product(scatter(a), scatter(b))
}

test "multiplication commutes, associates and distributes over XOR" (x: u32, y: u32, z: u32) {
  (a, b, c) = (scatter(x), scatter(y), scatter(z))
  expect multiply(a, b) == multiply(b, a)
  expect multiply(multiply(a, b), c) == multiply(a, multiply(b, c))
  expect multiply(a, b ^ c) == multiply(a, b) ^ multiply(a, c)
}

test "dividing undoes multiplying by anything nonzero" (a: u32, b: u32) {
  if b == 0 { return }
  expect divide(multiply(a, b), b) == a
  expect divide(multiply(scatter(a), scatter(b)), scatter(b)) == scatter(a)
}

test "dividing undoes multiplying by each 16-bit number, in either half of a word or in both" {
  for half in u32(1)..65_536 {
    a = scatter(half)
    for b in [half, half << 16, half << 16 | half] { expect divide(multiply(a, b), b) == a }
  }
}
