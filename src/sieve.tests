import ./plain

test "a sieve passes its own prints, and under one in 200 of the rest" {
  count = each(0, 1, 1000, 100_000)
  prints = List.filled_by(count + 100_000, i => plain.shuffle(u32(i)))
  sieve = Sieve.of(prints[..count])
  expect prints[..count].all(print => sieve.passes(print))
  expect prints[count..].count(print => sieve.passes(print)) < 500
}
