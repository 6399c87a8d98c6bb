// What a game's moves do to a board's list of mats, however long the list is.
part proofs/edits

import ./board { Board, Mat, worth_of }
import ./listing { has_no_repeat }
import ./rules { turn }

// Every mat that was turned is struck out, and those that end face up are added again at the end.
pub data Edits {
  struck: Set<Mat> = Set(),
  added: List<Mat> = [],
  worth_change: u32 = 0,  // The XOR of the position's worths before and after.
}

// The list of mats, once it's edited.
pub spec fn Edits.after(self, start: [Mat]) -> [Mat] { without(start, @struck) + @added }

pub spec fn without(mats: [Mat], struck: Set<Mat>) -> [Mat] {
  mats.filter(mat => not struck.has(mat))
}

// Whether these edits can be made to this list, and change its worth as they say.
pub spec fn Edits.fit(self, start: [Mat]) -> Bool {
  has_no_repeat(@added)
    and (every mat in @added { @struck.has(mat) })
    and worth_of(@after(start)) == worth_of(start) ^ @worth_change
}

pub proof fn none_change_nothing(start: [Mat]) {
  claim Edits {}.fit(start), Edits {}.after(start) == start

  filter_all(start, mat => not Set<Mat>().has(mat))
}

// The list of mats, once it's edited for one turn after another.
pub spec fn turn_all(start: [Mat], turned: [Mat]) -> [Mat] {
  decreases turned.size

  first = turned.first() else return start
  turn_all(turn(start, first.row, first.column), turned[1..])
}

// Takes the mats in the order in which they were turned, and those of them that are now face up.
pub fn Edits.of(turned: [Mat], face_up: Set<Mat>, worth_change: u32) -> Edits {
  claim result.worth_change == worth_change, has_no_repeat(result.added)
  claim every mat in result.added { result.struck.has(mat) }
  claim every start: List<Mat> {
    end = turn_all(start, turned)
    if has_no_repeat(start) and (every mat in turned { face_up.has(mat) == end.has(mat) }) {
      result.after(start) == end
    }
  }

  // It's a mat's last turn that gives it its place.
  var struck = Set<Mat>(), added = List<Mat>()
  for at, mat in reverse turned {
    invariant every other: Mat { struck.has(other) == turned[at..].has(other) }
    invariant added.reversed() == last_turns(turned[at..], face_up)

    if struck.add(mat) and face_up.has(mat) { added.push(mat) }
  }

  prove every start: List<Mat> {
    end = turn_all(start, turned)
    if has_no_repeat(start) and (every mat in turned { face_up.has(mat) == end.has(mat) }) {
      without(start, struck) + added.reversed() == end
    }
  } by {
    turns_are_edits(start, turned, face_up)
  }

  Edits { struck, added: added.reversed(), worth_change }
}

pub fn Edits.applied_to(self, take board: Board) -> Board {
  spec start = old board.face_up.keys()
  claim if @fit(start) { result.face_up.keys() == @after(start) }

  spec items = board.face_up.items()
  if not @struck.is_empty() { board.face_up.retain(mat => not @struck.has(mat)) }
  prove board.face_up.keys() == without(start, @struck) by {
    prove start == items.map(item => item.key)
    prove board.face_up.keys() == board.face_up.items().map(item => item.key)
    keys_are_kept(items, @struck)
  }

  for i, mat in @added {
    invariant if @fit(start) {
      board.face_up.keys() == without(start, @struck) + @added[..i]
    }

    board.face_up.add(mat)
  }

  board
}
