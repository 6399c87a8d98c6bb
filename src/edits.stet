// What a game's moves do to a board's list of mats, however long the list is.
import ./board { Board, Mat }

// Every mat that was turned is struck out, and those that end face up are added again at the end.
pub data Edits {
  struck: Set<Mat> = Set(),
  added: List<Mat> = [],
  worth_change: u32 = 0,  // The XOR of the position's worths before and after.
}

// Takes the mats in the order in which they were turned, and those of them that are now face up.
pub fn Edits.of(turned: [Mat], face_up: Set<Mat>, worth_change: u32) -> Edits {
  // It's a mat's last turn that gives it its place.
  var struck = Set<Mat>(), added = List<Mat>()
  for mat in reverse turned {
    if struck.add(mat) and face_up.has(mat) { added.push(mat) }
  }

  Edits { struck, added: added.reversed(), worth_change }
}

pub fn Edits.applied_to(self, take board: Board) -> Board {
  if not @struck.is_empty() { board.face_up.retain(mat => not @struck.has(mat)) }
  for mat in @added { board.face_up.add(mat) }
  board
}
