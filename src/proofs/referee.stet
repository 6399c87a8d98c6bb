// The few mats that the referee keeps stay in step with the whole table.
part of referee

spec fn has_replayed(
  start: [Mat],
  entries: [Entry],
  count: Int,
  face_up: Set<Mat>,
  worth: u32,
  missed_wins: [Entry],
) -> Bool {
  opaque
  0 <= count <= entries.size
    and are_legal(start, entries, count)
    and is_view_of(table_after(start, entries[..count]), entries, face_up, worth)
    and missed_wins == missed_wins_in(start, entries[..count])
}

proof fn view_shows_foul(
  start: [Mat],
  entries: [Entry],
  at: Int,
  face_up: Set<Mat>,
  worth: u32,
  missed_wins: [Entry],
) {
  require at < entries.size, has_replayed(start, entries, at, face_up, worth, missed_wins)

  spec move = entries[at].move
  claim was_legal(start, entries, at) == (move.is_rectangle() and face_up.has(move.far))
  claim was_legal(start, entries, at) or is_first_foul(start, entries, entries[at])

  prove corners_of(move).has(move.far)
}

proof fn view_follows_move(
  start: [Mat],
  entries: [Entry],
  at: Int,
  was_up: Set<Mat>,
  worth: u32,
  missed_wins: [Entry],
  face_up: Set<Mat>,
) {
  require at < entries.size, has_replayed(start, entries, at, was_up, worth, missed_wins)

  spec (entry, move) = (entries[at], entries[at].move)
  spec new_worth =
    worth ^ nimber.product(move.far.row ^ move.near.row, move.far.column ^ move.near.column)
  spec now_missed = if worth != 0 and new_worth != 0 { missed_wins + [entry] } else { missed_wins }

  require move.is_rectangle(), was_up.has(move.far)
  require every mat: Mat {
    face_up.has(mat) == (was_up.has(mat) != corners_of(move).has(mat))
  }

  claim has_replayed(start, entries, at + 1, face_up, new_worth, now_missed)

  table = table_after(start, entries[..at])
  view_shows_foul(start, entries, at, was_up, worth, missed_wins)
  prove entries[..at + 1][..at] == entries[..at]
  prove table_after(start, entries[..at + 1]) == after(table, move)
  search.move_changes_worth(table, move)
  move_flips_corners(table, move)
  prove is_view_of(after(table, move), entries, face_up, new_worth)
  prove now_missed == missed_wins_in(start, entries[..at + 1])
}

proof fn move_flips_corners(mats: [Mat], move: Move) {
  require has_no_repeat(mats), move.is_rectangle()
  claim has_no_repeat(after(mats, move))
  claim every mat: Mat {
    after(mats, move).has(mat) == (mats.has(mat) != corners_of(move).has(mat))
  }

  (far, near) = (move.far, move.near)
  one = turn(mats, far.row, far.column)
  two = turn(one, far.row, near.column)
  three = turn(two, near.row, far.column)
  edits.turn_flips_one(mats, far)
  edits.turn_flips_one(one, Mat { ..far, column: near.column })
  edits.turn_flips_one(two, Mat { ..far, row: near.row })
  edits.turn_flips_one(three, near)
}

proof fn moves_are_turns(start: [Mat], entries: [Entry]) {
  decreases entries.size
  claim table_after(start, entries) == turn_all(start, corners_in(entries))

  if entries.last() is some(last) {
    earlier = entries[..entries.size - 1]
    moves_are_turns(start, earlier)
    edits.turns_join(start, corners_in(earlier), corners_of(last.move))
    move_is_turns(table_after(start, earlier), last.move)
  }
}

proof fn move_is_turns(mats: [Mat], move: Move) {
  claim after(mats, move) == turn_all(mats, corners_of(move))
}
