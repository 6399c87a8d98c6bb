// Every copy of a mat is in a block that its hash leads to.
part of index

spec fn copies_below(layout: Layout, contents: [u8], blocks: [Int], limit: Int, mat: Mat) -> Int {
  last = blocks.last() else return 0
  own = if 0 <= last < limit { block_mats(layout, contents, last).count_of(mat) } else { 0 }
  copies_below(layout, contents, blocks[..blocks.size - 1], limit, mat) + own
}

proof fn copies_grow(layout: Layout, contents: [u8], blocks: [Int], limit: Int, mat: Mat) {
  require 0 <= limit

  spec below = copies_below(layout, contents, blocks, limit, mat)
  spec own = if blocks.has(limit) { block_mats(layout, contents, limit).count_of(mat) } else { 0 }
  claim 0 <= below <= layout.mats_in(contents, blocks).count_of(mat)
  claim below + own <= copies_below(layout, contents, blocks, limit + 1, mat)

  if blocks.last() is some(last) {
    rest = blocks[..blocks.size - 1]
    copies_grow(layout, contents, rest, limit, mat)
  }
}

proof fn copies_are_covered(layout: Layout, contents: [u8], blocks: [Int], limit: Int, mat: Mat) {
  require contents.size == layout.file_size, 0 <= limit <= layout.block_count()
  require every block in 0..limit {
    if block_mats(layout, contents, block).has(mat) { blocks.has(block) }
  }

  decreases limit
  claim layout.mats_in(contents, range_list(0, limit)).count_of(mat)
    <= copies_below(layout, contents, blocks, limit, mat)

  if limit > 0 {
    copies_are_covered(layout, contents, blocks, limit - 1, mat)
    copies_grow(layout, contents, blocks, limit - 1, mat)
  }
}

pub proof fn owners_have_every_copy(
  key: Key,
  layout: Layout,
  contents: [u8],
  entries: [IndexEntry],
  blocks: [Int],
  mat: Mat,
) {
  require contents.size == layout.file_size, is_indexed(key, layout, contents, entries)
  require fingerprints.lists_owners(blocks, entries, hash_of(key, mat))
  claim face_up_in(contents).count_of(mat) <= layout.mats_in(contents, blocks).count_of(mat)

  unfold is_indexed(key, layout, contents, entries)
  blocks_make_up_file(layout, contents)
  copies_are_covered(layout, contents, blocks, layout.block_count(), mat)
  copies_grow(layout, contents, blocks, layout.block_count(), mat)
}
