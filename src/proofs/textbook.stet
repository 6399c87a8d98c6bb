// Every number below a product is one of its options. This is Conway's theorem, for 32 bits.
//
// The options of a and b are `a * b + d * e`, where d and e are changes that lower a and b. So any
// change that lowers the product has to be factored as `d * e`, which is done a half at a time.
part of nimber

// Whether a word gets smaller when these bits are flipped, which is when it has the highest of
// them.
spec fn lowers(change: u32, word: u32) -> Bool {
  opaque
  word ^ change < word
}

proof fn lowers_a_term(change: u32, a: u32, b: u32) {
  claim if lowers(change, a ^ b) { lowers(change, a) or lowers(change, b) }
}

proof fn lowering_fits(change: u32, word: u32, bits: Int) {
  require is_width(bits), fits(word, bits), lowers(change, word)
  claim fits(change, bits), change != 0
  claim if word == top_of(bits) { has_top(change, bits) }
}

proof fn lowers_by_halves(change: u32, word: u32, n: Int) {
  require is_half(n), fits(change, 2 * n), fits(word, 2 * n)
  claim lowers(change, word)
    == if high_of(change, n) == 0 {
      lowers(low_of(change, n), low_of(word, n))
    } else {
      lowers(high_of(change, n), high_of(word, n))
    }

  cases n
}

spec fn square_root(a: u32, bits: Int) -> u32 {
  opaque

  require is_width(bits)
  decreases bits
  claim fits(result, bits)

  if bits == 1 { return a & 1 }
  n = bits / 2
  low = low_of(a, n) ^ times(high_of(a, n), top_of(n), n)
  joined(square_root(high_of(a, n), n), square_root(low, n), n)
}

proof fn square_root_is_right(a: u32, bits: Int) {
  require is_width(bits), fits(a, bits)
  decreases bits
  claim square(square_root(a, bits), bits) == a

  if bits > 1 {
    n = bits / 2
    square_root_is_right(high_of(a, n), n)
    square_root_is_right(low_of(a, n) ^ times(high_of(a, n), top_of(n), n), n)
    halves_of_square(square_root(a, bits), n)
    halves_rejoin(a, n)
  }
}

// An x for which `x * x + x` is c, given that c lacks the top bit. The high half has two solutions,
// and one of them leaves a low half that can be solved.
spec fn solution(c: u32, bits: Int) -> u32 {
  opaque

  require is_width(bits)
  decreases bits
  claim fits(result, bits)

  if bits == 1 { return 0 }
  n = bits / 2
  first = solution(high_of(c, n), n)
  high = if has_top(left_to_solve(c, first, n), n) { first ^ 1 } else { first }
  joined(high, solution(left_to_solve(c, high, n), n), n)
}

spec fn left_to_solve(c: u32, high: u32, n: Int) -> u32 {
  require is_half(n)
  claim fits(result, n)

  low_of(c, n) ^ times(square(high, n), top_of(n), n)
}

proof fn other_solution(c: u32, x: u32, n: Int) {
  require is_half(n), fits(x, n)
  claim fits(x ^ 1, n), square(x ^ 1, n) ^ (x ^ 1) == square(x, n) ^ x
  claim has_top(left_to_solve(c, x ^ 1, n), n) != has_top(left_to_solve(c, x, n), n)

  left_distributes(x, 1, x ^ 1, n)
  right_distributes(x, x, 1, n)
  times_one(x, n)
  times_one(x ^ 1, n)
  prove square(x ^ 1, n) == square(x, n) ^ 1
  left_distributes(square(x, n), 1, top_of(n), n)
  times_one(top_of(n), n)
  top_of_xor(left_to_solve(c, x, n), top_of(n), n)
}

proof fn solution_is_right(c: u32, bits: Int) {
  require is_width(bits), fits(c, bits), not has_top(c, bits)
  decreases bits
  claim square(solution(c, bits), bits) ^ solution(c, bits) == c

  if bits > 1 {
    n = bits / 2
    first = solution(high_of(c, n), n)
    high = if has_top(left_to_solve(c, first, n), n) { first ^ 1 } else { first }
    low = solution(left_to_solve(c, high, n), n)
    top_is_in_high_half(c, n)
    solution_is_right(high_of(c, n), n)
    other_solution(c, first, n)
    solution_is_right(left_to_solve(c, high, n), n)
    halves_of_square(joined(high, low, n), n)
    carried = times(square(high, n), top_of(n), n)
    joined_xor(square(high, n), square(low, n) ^ carried, high, low, n)
    xor.regroups(square(low, n), carried, low)
    xor.cancels(low_of(c, n), carried)
    halves_rejoin(c, n)
  }
}

// The word `high * (F + x)`.
spec fn scaled(high: u32, x: u32, n: Int) -> u32 {
  require is_half(n)

  joined(high, times(high, x, n), n)
}

proof fn product_of_scaled(d: u32, x: u32, e: u32, y: u32, n: Int) {
  require is_half(n), fits(d, n), fits(e, n)

  spec p = times(d, e, n)
  claim times(scaled(d, x, n), scaled(e, y, n), 2 * n)
    == joined(p ^ times(p, y, n) ^ times(p, x, n), times(p, times(x, y, n) ^ top_of(n), n), n)

  times_associates(d, e, y, n)
  factors_swap(d, x, e, n)
  factors_regroup(d, x, e, y, n)
  right_distributes(p, times(x, y, n), top_of(n), n)
}

// Factors a change that lowers the product of a and b. It lowers one of the five terms that make up
// the product's halves, and there's a case for each.
spec fn factors(a: u32, b: u32, change: u32, bits: Int) -> (u32, u32) {
  opaque

  require is_width(bits)
  decreases bits

  if bits == 1 { return (1, 1) }
  n = bits / 2
  (a1, a0, b1, b0) = (high_of(a, n), low_of(a, n), high_of(b, n), low_of(b, n))
  (high, low, top) = (high_of(change, n), low_of(change, n), top_of(n))
  if high == 0 and lowers(low, times(a0, b0, n)) {
    factors(a0, b0, low, n)
  } else if high == 0 {
    (p, t) = factors(times(a1, b1, n), top, low, n)
    (d, e) = factors(a1, b1, p, n)
    x = solution(t ^ top, n)
    (scaled(d, x, n), scaled(e, x ^ 1, n))
  } else if lowers(high, times(a1, b0, n)) {
    (d, e) = factors(a1, b0, high, n)
    (joined(d, quotient(low, e, n), n), e)
  } else if lowers(high, times(a0, b1, n)) {
    (d, e) = factors(a0, b1, high, n)
    (d, joined(e, quotient(low, d, n), n))
  } else {
    (d, e) = factors(a1, b1, high, n)
    x = square_root(quotient(low, high, n) ^ top, n)
    (scaled(d, x, n), scaled(e, x, n))
  }
}

spec fn are_factors(pair: (u32, u32), a: u32, b: u32, change: u32, bits: Int) -> Bool {
  require is_width(bits)

  lowers(pair.0, a) and lowers(pair.1, b) and times(pair.0, pair.1, bits) == change
}

proof fn lowers_a_half(change: u32, rest: u32, word: u32, n: Int) {
  require is_half(n), fits(word, 2 * n)
  claim if lowers(change, high_of(word, n)) {
    fits(change, n) and change != 0 and lowers(joined(change, rest, n), word)
  }

  claim if lowers(change, low_of(word, n)) {
    fits(change, n) and change != 0 and lowers(change, word)
  }

  if lowers(change, high_of(word, n)) {
    lowering_fits(change, high_of(word, n), n)
    lowers_by_halves(joined(change, rest, n), word, n)
  }

  if lowers(change, low_of(word, n)) { lowering_fits(change, low_of(word, n), n) }
}

proof fn half_is_word(a: u32, n: Int) {
  require is_half(n), fits(a, n)
  claim fits(a, 2 * n), high_of(a, n) == 0, low_of(a, n) == a
}

proof fn factors_are_right(a: u32, b: u32, change: u32, bits: Int) {
  require is_width(bits), fits(a, bits), fits(b, bits), lowers(change, times(a, b, bits))
  decreases bits
  claim are_factors(factors(a, b, change, bits), a, b, change, bits)

  if bits == 1 { return }
  n = bits / 2
  (a1, a0, b1, b0) = (high_of(a, n), low_of(a, n), high_of(b, n), low_of(b, n))
  (high, low, top) = (high_of(change, n), low_of(change, n), top_of(n))
  lowering_fits(change, times(a, b, bits), bits)
  lowers_by_halves(change, times(a, b, bits), n)
  halves_rejoin(change, n)
  if high == 0 and lowers(low, times(a0, b0, n)) {
    factors_are_right(a0, b0, low, n)
    (d, e) = factors(a0, b0, low, n)
    lowers_a_half(d, 0, a, n)
    lowers_a_half(e, 0, b, n)
    half_is_word(d, n)
    times_half(d, e, n)
    times_zero(e, n)
  } else if high == 0 {
    lowers_a_term(low, times(a0, b0, n), times(times(a1, b1, n), top, n))
    factors_are_right(times(a1, b1, n), top, low, n)
    (p, t) = factors(times(a1, b1, n), top, low, n)
    factors_are_right(a1, b1, p, n)
    (d, e) = factors(a1, b1, p, n)
    x = solution(t ^ top, n)
    lowers_a_half(d, times(d, x, n), a, n)
    lowers_a_half(e, times(e, x ^ 1, n), b, n)
    lowering_fits(t, top, n)
    high_halves_cancel(d, e, t, n)
  } else if lowers(high, times(a1, b0, n)) {
    factors_are_right(a1, b0, high, n)
    (d, e) = factors(a1, b0, high, n)
    lowers_a_half(d, quotient(low, e, n), a, n)
    lowers_a_half(e, 0, b, n)
    quotient_is_right(low, e, n)
    times_half(joined(d, quotient(low, e, n), n), e, n)
  } else if lowers(high, times(a0, b1, n)) {
    factors_are_right(a0, b1, high, n)
    (d, e) = factors(a0, b1, high, n)
    lowers_a_half(d, 0, a, n)
    lowers_a_half(e, quotient(low, d, n), b, n)
    quotient_is_right(low, d, n)
    times_half(joined(e, quotient(low, d, n), n), d, n)
    times_commutes(joined(e, quotient(low, d, n), n), d, bits)
    times_commutes(d, e, n)
  } else {
    lowers_a_term(high, times(a1, b1, n) ^ times(a1, b0, n), times(a0, b1, n))
    factors_are_right(a1, b1, high, n)
    (d, e) = factors(a1, b1, high, n)
    x = square_root(quotient(low, high, n) ^ top, n)
    lowers_a_half(d, times(d, x, n), a, n)
    lowers_a_half(e, times(e, x, n), b, n)
    square_root_is_right(quotient(low, high, n) ^ top, n)
    quotient_is_right(low, high, n)
    product_of_scaled(d, x, e, x, n)
    xor.cancels(high, times(high, x, n))
    xor.cancels(quotient(low, high, n), top)
  }
}

proof fn high_halves_cancel(d: u32, e: u32, t: u32, n: Int) {
  require is_half(n), fits(d, n), fits(e, n), fits(t, n), has_top(t, n)

  spec x = solution(t ^ top_of(n), n)
  claim times(scaled(d, x, n), scaled(e, x ^ 1, n), 2 * n) == joined(0, times3(d, e, t, n), n)

  p = times(d, e, n)
  solution_is_right(t ^ top_of(n), n)
  product_of_scaled(d, x, e, x ^ 1, n)
  right_distributes(p, x, 1, n)
  right_distributes(x, x, 1, n)
  times_one(p, n)
  times_one(x, n)
  prove p ^ (times(p, x, n) ^ p) ^ times(p, x, n) == 0 by bits
}
