// Turning mats one by one comes to the same list as striking them all out, and adding some again.
part of edits

// The mats that end face up, in the order of their last turns.
spec fn last_turns(turned: [Mat], face_up: Set<Mat>) -> [Mat] {
  claim has_no_repeat(result)
  claim every mat in result { turned.has(mat) }

  first = turned.first() else return []
  later = last_turns(turned[1..], face_up)
  if face_up.has(first) and not turned[1..].has(first) { [first] + later } else { later }
}

pub proof fn turn_flips_one(mats: [Mat], mat: Mat) {
  require has_no_repeat(mats)

  spec end = turn(mats, mat.row, mat.column)
  claim has_no_repeat(end)
  claim every other: Mat { end.has(other) == (mats.has(other) != (other == mat)) }
  claim end == if mats.has(mat) { mats.filter(other => other != mat) } else { mats + [mat] }
}

pub proof fn turns_join(start: [Mat], first: [Mat], second: [Mat]) {
  decreases first.size
  claim turn_all(start, first + second) == turn_all(turn_all(start, first), second)

  if first.first() is some(mat) {
    turns_join(turn(start, mat.row, mat.column), first[1..], second)
  }
}

proof fn turns_are_edits(start: [Mat], turned: [Mat], face_up: Set<Mat>) {
  spec end = turn_all(start, turned)

  require has_no_repeat(start), every mat in turned { face_up.has(mat) == end.has(mat) }
  decreases turned.size

  claim end == start.filter(mat => not turned.has(mat)) + last_turns(turned, face_up)

  if turned.first() is some(first) {
    (next, rest) = (turn(start, first.row, first.column), turned[1..])
    turn_flips_one(start, first)
    turns_are_edits(next, rest, face_up)
    if start.has(first) {
      filters_join(start, first, rest, turned)
    } else {
      filter_same(start, mat => not rest.has(mat), mat => not turned.has(mat))
    }
  }
}

proof fn filters_join(mats: [Mat], first: Mat, rest: [Mat], all: [Mat]) {
  require every mat: Mat { all.has(mat) == (mat == first or rest.has(mat)) }
  decreases mats.size
  claim mats.filter(mat => mat != first).filter(mat => not rest.has(mat))
    == mats.filter(mat => not all.has(mat))

  if mats.last() is some(last) {
    earlier = mats[..mats.size - 1]
    filters_join(earlier, first, rest, all)
  }
}

proof fn keys_are_kept(items: [MapEntry<Mat, ()>], struck: Set<Mat>) {
  decreases items.size
  claim items.filter(item => not struck.has(item.key)).map(item => item.key)
    == without(items.map(item => item.key), struck)

  if items.last() is some(last) {
    earlier = items[..items.size - 1]
    keys_are_kept(earlier, struck)
  }
}
