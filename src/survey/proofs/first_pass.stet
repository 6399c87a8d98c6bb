// The cores' shares add up to the whole file, whichever blocks each one took.
part of first_pass

spec fn entries_in(key: Key, layout: Layout, contents: [u8], blocks: [Int]) -> List<IndexEntry> {
  blocks.flat_map(block => entries_for(key, block, block_mats(layout, contents, block)))
}

// Whether these blocks are good, and have this worth and these entries between them.
spec fn adds_up(
  source: Source,
  contents: [u8],
  blocks: [Int],
  worth: u32,
  entries: [IndexEntry],
) -> Bool {
  opaque
  (key, layout) = (source.key, source.layout)
  (every block in blocks { listing.is_good_text(layout.text_of(contents, block)) })
    and worth == worth_of(layout.mats_in(contents, blocks))
    and entries == entries_in(key, layout, contents, blocks)
}

proof fn shares_join(
  source: Source,
  contents: [u8],
  blocks: [Int],
  worth: u32,
  entries: [IndexEntry],
  more_blocks: [Int],
  more_worth: u32,
  more_entries: [IndexEntry],
) {
  require adds_up(source, contents, blocks, worth, entries)
  require adds_up(source, contents, more_blocks, more_worth, more_entries)
  claim adds_up(source, contents, blocks + more_blocks, worth ^ more_worth, entries + more_entries)

  (key, layout) = (source.key, source.layout)
  (first, second) = (layout.mats_in(contents, blocks), layout.mats_in(contents, more_blocks))
  prove layout.mats_in(contents, blocks + more_blocks) == first + second
  prove entries_in(key, layout, contents, blocks + more_blocks) == entries + more_entries
  board.worth_of_both(first, second)
}

proof fn count_is_sum(layout: Layout, contents: [u8], blocks: [Int], mat: Mat) {
  claim layout.mats_in(contents, blocks).count_of(mat)
    == blocks.sum(block => block_mats(layout, contents, block).count_of(mat))
}

proof fn mats_have_prints(key: Key, block: Int, mats: [Mat], mat: Mat) {
  claim mats.count_of(mat) <= print_count(entries_for(key, block, mats), hash_of(key, mat))

  if mats.last() is some(last) {
    rest = mats[..mats.size - 1]
    mats_have_prints(key, block, rest, mat)
    entry = IndexEntry { block, hash: hash_of(key, last) }
    fingerprints.prints_join(entries_for(key, block, rest), [entry], bucket_of(hash_of(key, mat)))
  }
}

proof fn blocks_have_prints(key: Key, layout: Layout, contents: [u8], blocks: [Int], mat: Mat) {
  claim layout.mats_in(contents, blocks).count_of(mat)
    <= print_count(entries_in(key, layout, contents, blocks), hash_of(key, mat))

  if blocks.last() is some(last) {
    (rest, mats) = (blocks[..blocks.size - 1], block_mats(layout, contents, last))
    blocks_have_prints(key, layout, contents, rest, mat)
    mats_have_prints(key, last, mats, mat)
    prove layout.mats_in(contents, blocks) == layout.mats_in(contents, rest) + mats
    prove entries_in(key, layout, contents, blocks)
      == entries_in(key, layout, contents, rest) + entries_for(key, last, mats)
    fingerprints.prints_join(
      entries_in(key, layout, contents, rest),
      entries_for(key, last, mats),
      bucket_of(hash_of(key, mat)),
    )
  }
}

proof fn shares_cover_file(
  source: Source,
  contents: [u8],
  blocks: [Int],
  worth: u32,
  entries: [IndexEntry],
) {
  spec (key, layout) = (source.key, source.layout)

  require contents.size == layout.file_size, adds_up(source, contents, blocks, worth, entries)
  require is_permutation(blocks, range_list(0, layout.block_count()))

  claim listing.is_good_text(listing.without_mark(contents))
  claim worth == worth_of(face_up_in(contents)), is_indexed(key, layout, contents, entries)

  (listed, face_up) = (layout.mats_in(contents, blocks), face_up_in(contents))
  blocks_make_up_file(layout, contents)

  prove every mat: Mat { listed.count_of(mat) == face_up.count_of(mat) } by {
    count_is_sum(layout, contents, blocks, mat)
    count_is_sum(layout, contents, range_list(0, layout.block_count()), mat)
  }

  board.order_keeps_worth(listed, face_up)
  prove every mat: Mat {
    face_up.count_of(mat) <= print_count(entries, hash_of(key, mat))
  } by {
    blocks_have_prints(key, layout, contents, blocks, mat)
  }

  prove every block in 0..layout.block_count() {
    every mat in block_mats(layout, contents, block) {
      entries.has(IndexEntry { block, hash: hash_of(key, mat) })
    }
  } by {
    block_has_entries(key, layout, contents, blocks, block)
  }
}

proof fn block_has_entries(key: Key, layout: Layout, contents: [u8], blocks: [Int], block: Int) {
  require blocks.has(block)
  claim every mat in block_mats(layout, contents, block) {
    entries_in(key, layout, contents, blocks).has(IndexEntry { block, hash: hash_of(key, mat) })
  }
}
