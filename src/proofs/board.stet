part of board

// A bit that's set in the total is set in some mat's worth.
pub proof fn some_mat_suits(mats: [Mat], change: u32) {
  require worth_of(mats) ^ change < worth_of(mats)
  claim any mat in mats { suits(mat, change) }

  if mats.last() is some(last) and not suits(last, change) {
    (rest, own) = (worth_of(mats[..mats.size - 1]), nimber.product(last.row, last.column))
    xor.lowers_a_term(change, rest, own)
    some_mat_suits(mats[..mats.size - 1], change)
  }
}

pub proof fn worth_of_both(first: [Mat], second: [Mat]) {
  claim worth_of(first + second) == worth_of(first) ^ worth_of(second)

  if second.last() is some(last) {
    rest = second[..second.size - 1]
    worth_of_both(first, rest)
    prove (first + second)[..first.size + rest.size] == first + rest
    xor.regroups(worth_of(first), worth_of(rest), nimber.product(last.row, last.column))
  }
}

pub proof fn pairs_join(all: [u32], at: Int) {
  require 0 <= at <= all.size, at % 2 == 0
  claim paired(all) == paired(all[..at]) + paired(all[at..])
}
