// A file's blocks have all of its lines between them, each once and in order.
part of blocks

// Where the lines start that belong to a block at this offset.
spec fn cut_after(contents: [u8], offset: Int) -> Int {
  opaque

  claim is_cut(contents, result), result >= min(offset, contents.size)
  claim if offset <= 0 {
    result == 0
  } else {
    every at in offset..result - 1 { contents[at] != '\n' }
  }

  claim if 0 < offset < contents.size { offset < result }

  if offset <= 0 { return 0 }
  if offset >= contents.size { return contents.size }
  min(offset + contents[offset..].find_or_end('\n') + 1, contents.size)
}

spec fn Layout.cut(self, contents: [u8], block: Int) -> Int {
  cut_after(contents, block * @block_size)
}

proof fn cuts_are_in_order(layout: Layout, contents: [u8], block: Int) {
  claim layout.cut(contents, block) <= layout.cut(contents, block + 1)
}

spec fn Layout.bytes_of(self, contents: [u8], block: Int) -> [u8] {
  opaque

  proof cuts_are_in_order(self, contents, block)

  contents[@cut(contents, block)..@cut(contents, block + 1)]
}

spec fn is_loaded(buffer: [u8], size: Int, contents: [u8], start: Int) -> Bool {
  0 <= start
    and 0 <= size <= buffer.size
    and start + size <= contents.size
    and every at in 0..size { buffer[at] == contents[start + at] }
}

proof fn cut_is_found(contents: [u8], start: Int, buffer: [u8], size: Int, from: Int, to: Int) {
  require is_loaded(buffer, size, contents, start), 0 <= from < to <= size, start + from > 0
  require every at in from..to - 1 { buffer[at] != '\n' }
  require buffer[to - 1] == '\n' or start + to == contents.size
  claim cut_after(contents, start + from) == start + to
}

// A block's lines, which don't include a byte-order mark.
pub spec fn Layout.text_of(self, contents: [u8], block: Int) -> [u8] {
  opaque

  proof cuts_are_in_order(self, contents, block)

  piece(contents, @cut(contents, block), @cut(contents, block + 1))
}

pub spec fn block_mats(layout: Layout, contents: [u8], block: Int) -> [Mat] {
  listing.mats_in(layout.text_of(contents, block))
}

// The mats in some blocks, one block after another.
pub spec fn Layout.mats_in(self, contents: [u8], blocks: [Int]) -> [Mat] {
  blocks.flat_map(block => listing.mats_in(@text_of(contents, block)))
}

proof fn first_blocks_join(layout: Layout, contents: [u8], count: Int) {
  require 0 <= count

  spec text = piece(contents, 0, layout.cut(contents, count))

  decreases count

  claim listing.mats_in(text) == layout.mats_in(contents, range_list(0, count))
  claim is_good_text(text)
    == every block in 0..count { is_good_text(layout.text_of(contents, block)) }

  if count > 0 {
    first_blocks_join(layout, contents, count - 1)
    unfold layout.text_of(contents, count - 1)
    listing.pieces_join(contents, 0, layout.cut(contents, count - 1), layout.cut(contents, count))
    prove range_list(0, count) == range_list(0, count - 1) + [count - 1]
  }
}

pub proof fn blocks_make_up_file(layout: Layout, contents: [u8]) {
  require layout.file_size == contents.size
  claim listing.face_up_in(contents)
    == layout.mats_in(contents, range_list(0, layout.block_count()))
  claim is_good_text(listing.without_mark(contents))
    == every block in 0..layout.block_count() { is_good_text(layout.text_of(contents, block)) }

  first_blocks_join(layout, contents, layout.block_count())
}

pub proof fn next_block(layout: Layout, contents: [u8], block: Int) {
  require contents.size == layout.file_size, 0 <= block < layout.block_count()

  spec done = layout.mats_in(contents, range_list(0, block + 1))
  claim done == layout.mats_in(contents, range_list(0, block)) + block_mats(layout, contents, block)
  claim done.is_prefix_of(listing.face_up_in(contents))

  blocks_make_up_file(layout, contents)
  rest = range_list(block + 1, layout.block_count())
  prove range_list(0, block + 1) == range_list(0, block) + [block]
  prove range_list(0, layout.block_count()) == range_list(0, block + 1) + rest
  prove listing.face_up_in(contents) == done + layout.mats_in(contents, rest)
}

pub proof fn block_is_in_file(layout: Layout, contents: [u8], block: Int, mat: Mat) {
  require contents.size == layout.file_size, 0 <= block < layout.block_count()
  require block_mats(layout, contents, block).has(mat)
  claim listing.face_up_in(contents).has(mat)

  next_block(layout, contents, block)
}
