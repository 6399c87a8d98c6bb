// Sifting each block comes to the same as sifting the whole file.
part of sift

spec fn are_sifted(
  found: [Mat],
  key: Key,
  layout: Layout,
  contents: [u8],
  block: Int,
  sieve: Sieve,
) -> Bool {
  opaque
  found == sifted(block_mats(layout, contents, block), key, sieve)
}

proof fn finds_join(key: Key, layout: Layout, contents: [u8], finds: [List<Mat>], sieve: Sieve) {
  require every block, found in finds { are_sifted(found, key, layout, contents, block, sieve) }

  decreases finds.size
  claim finds.flat_map(found => found)
    == sifted(layout.mats_in(contents, range_list(0, finds.size)), key, sieve)

  if finds.last() is some(last) {
    block = finds.size - 1
    finds_join(key, layout, contents, finds[..block], sieve)
    prove finds == finds[..block] + [last]
  }
}
