// If no earlier block has a wanted mat, a block's first is the file's first.
part of hunt

proof fn first_is_next(mats: [Mat], at: Int, wanted: Wanted, struck: Set<Mat>) {
  require 0 <= at < mats.size, is_first(none, without(mats[..at], struck), wanted)
  claim if is_wanted(mats[at], wanted) and not struck.has(mats[at]) {
    is_first(mats[at], without(mats, struck), wanted)
  } else {
    is_first(none, without(mats[..at + 1], struck), wanted)
  }
}

spec fn none_before(
  layout: Layout,
  contents: [u8],
  block: Int,
  wanted: Wanted,
  struck: Set<Mat>,
) -> Bool {
  is_first(none, without(layout.mats_in(contents, range_list(0, block)), struck), wanted)
}

proof fn first_in_next_block(
  layout: Layout,
  contents: [u8],
  block: Int,
  found: Mat?,
  wanted: Wanted,
  struck: Set<Mat>,
) {
  require contents.size == layout.file_size, 0 <= block < layout.block_count()

  spec own = without(block_mats(layout, contents, block), struck)

  require none_before(layout, contents, block, wanted, struck), is_first(found, own, wanted)

  claim if found is none {
    none_before(layout, contents, block + 1, wanted, struck)
  } else {
    is_first(found, without(face_up_in(contents), struck), wanted)
  }

  next_block(layout, contents, block)
  earlier = without(layout.mats_in(contents, range_list(0, block)), struck)
  done = layout.mats_in(contents, range_list(0, block + 1))
  rest = face_up_in(contents)[done.size..]
  prove without(done, struck) == earlier + own
  prove without(face_up_in(contents), struck) == earlier + own + without(rest, struck)
}
