part of board

// A bit that's set in the total is set in some mat's worth.
pub proof fn some_mat_suits(mats: [Mat], change: u32) {
  require worth_of(mats) ^ change < worth_of(mats)
  claim any mat in mats { suits(mat, change) }

  if mats.last() is some(last) and not suits(last, change) {
    (rest, own) = (worth_of(mats[..mats.size - 1]), nimber.product(last.row, last.column))
    xor.lowers_a_term(change, rest, own)
    some_mat_suits(mats[..mats.size - 1], change)
  }
}

pub proof fn worth_of_both(first: [Mat], second: [Mat]) {
  claim worth_of(first + second) == worth_of(first) ^ worth_of(second)

  if second.last() is some(last) {
    rest = second[..second.size - 1]
    worth_of_both(first, rest)
    xor.regroups(worth_of(first), worth_of(rest), nimber.product(last.row, last.column))
  }
}

pub proof fn removal_changes_worth(mats: [Mat], at: Int, mat: Mat) {
  require 0 <= at < mats.size, mats[at] == mat
  claim worth_of(mats.without(at)) == worth_of(mats) ^ nimber.product(mat.row, mat.column)

  last = mats.size - 1
  if at < last {
    removal_changes_worth(mats[..last], at, mat)
    (rest, removed) = (worth_of(mats[..last]), nimber.product(mat.row, mat.column))
    latest = nimber.product(mats[last].row, mats[last].column)
    prove rest ^ removed ^ latest == rest ^ latest ^ removed by bits
  } else {
    prove mats.without(at) == mats[..last]
  }
}

pub proof fn order_keeps_worth(a: [Mat], b: [Mat]) {
  require every mat: Mat { a.count_of(mat) == b.count_of(mat) }
  decreases a.size
  claim worth_of(a) == worth_of(b)

  if a.last() is some(last) {
    prove b.has(last)
    if b.find_where(other => other == last) is some(at) {
      removal_changes_worth(b, at, last)
      order_keeps_worth(a[..a.size - 1], b.without(at))
      xor.cancels(worth_of(b), nimber.product(last.row, last.column))
    }
  } else {
    prove b.size == 0 or b.count_of(b[0]) > 0
  }
}

pub proof fn suitable_mat_can_move(mat: Mat, worth: u32) {
  require suits(mat, worth)
  claim mat.row > 0, mat.column > 0

  nimber.product_distributes(0, 0, mat.row)
  nimber.product_distributes(0, 0, mat.column)
}
