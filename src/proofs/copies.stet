// Every copy of a mat is in a block that its hash leads to, and a second copy repeats its print.
part of survey

spec fn copies_below(layout: Layout, contents: [u8], blocks: [Int], limit: Int, mat: Mat) -> Int {
  last = blocks.last() else return 0
  own = if 0 <= last < limit { block_mats(layout, contents, last).count_of(mat) } else { 0 }
  copies_below(layout, contents, blocks[..blocks.size - 1], limit, mat) + own
}

proof fn copies_grow(layout: Layout, contents: [u8], blocks: [Int], limit: Int, mat: Mat) {
  require 0 <= limit

  spec below = copies_below(layout, contents, blocks, limit, mat)
  spec own = if blocks.has(limit) { block_mats(layout, contents, limit).count_of(mat) } else { 0 }
  claim 0 <= below <= layout.mats_in(contents, blocks).count_of(mat)
  claim below + own <= copies_below(layout, contents, blocks, limit + 1, mat)

  if blocks.last() is some(last) {
    rest = blocks[..blocks.size - 1]
    copies_grow(layout, contents, rest, limit, mat)
  }
}

proof fn copies_are_covered(layout: Layout, contents: [u8], blocks: [Int], limit: Int, mat: Mat) {
  require contents.size == layout.file_size, 0 <= limit <= layout.block_count()
  require every block in 0..limit {
    if block_mats(layout, contents, block).has(mat) { blocks.has(block) }
  }

  decreases limit
  claim layout.mats_in(contents, range_list(0, limit)).count_of(mat)
    <= copies_below(layout, contents, blocks, limit, mat)

  if limit > 0 {
    copies_are_covered(layout, contents, blocks, limit - 1, mat)
    copies_grow(layout, contents, blocks, limit - 1, mat)
  }
}

proof fn owners_have_every_copy(
  key: Key,
  layout: Layout,
  contents: [u8],
  entries: [Entry],
  blocks: [Int],
  mat: Mat,
) {
  require contents.size == layout.file_size, is_indexed(key, layout, contents, entries)
  require fingerprints.lists_owners(blocks, entries, hash_of(key, mat))
  claim face_up_in(contents).count_of(mat) <= layout.mats_in(contents, blocks).count_of(mat)

  unfold is_indexed(key, layout, contents, entries)
  blocks_make_up_file(layout, contents)
  copies_are_covered(layout, contents, blocks, layout.block_count(), mat)
  copies_grow(layout, contents, blocks, layout.block_count(), mat)
}

// A hash is *clear* if no mat that has it is listed twice, and likewise a print.
spec fn hash_is_clear(key: Key, mats: [Mat], hash: Hash) -> Bool {
  opaque
  every mat: Mat {
    if hash_of(key, mat) == hash { mats.count_of(mat) <= 1 }
  }
}

spec fn prints_are_clear(key: Key, mats: [Mat], bucket: u8, prints: [u32]) -> Bool {
  every print in prints { hash_is_clear(key, mats, hash_with(bucket, print)) }
}

spec fn suspects_are_clear(key: Key, mats: [Mat], suspects: [u32]) -> Bool {
  opaque
  every mat: Mat {
    if suspects.has(print_of(hash_of(key, mat))) { mats.count_of(mat) <= 1 }
  }
}

spec fn Finding.is_true(self, key: Key, mats: [Mat]) -> Bool {
  opaque
  every mat: Mat {
    hash = hash_of(key, mat)
    if bucket_of(hash) == @bucket and not @suspects.has(print_of(hash)) { mats.count_of(mat) <= 1 }
  }
}

spec fn are_true(findings: [Finding], key: Key, mats: [Mat]) -> Bool {
  every finding in findings { finding.is_true(key, mats) }
}

spec fn were_seen_once(key: Key, mats: [Mat], hash: Hash, seen: Set<Mat>) -> Bool {
  every mat: Mat {
    if hash_of(key, mat) == hash { mats.count_of(mat) <= Int(seen.has(mat)) }
  }
}

proof fn owners_clear_hash(
  key: Key,
  layout: Layout,
  contents: [u8],
  entries: [Entry],
  blocks: [Int],
  hash: Hash,
  seen: Set<Mat>,
) {
  require contents.size == layout.file_size, is_indexed(key, layout, contents, entries)
  require fingerprints.lists_owners(blocks, entries, hash)
  require were_seen_once(key, layout.mats_in(contents, blocks), hash, seen)
  claim hash_is_clear(key, face_up_in(contents), hash)

  prove every mat: Mat {
    if hash_of(key, mat) == hash { face_up_in(contents).count_of(mat) <= 1 }
  } by {
    owners_have_every_copy(key, layout, contents, entries, blocks, mat)
  }
}

proof fn repeats_cover_bucket(
  key: Key,
  layout: Layout,
  contents: [u8],
  entries: [Entry],
  settled: [u32],
  finding: Finding,
) {
  require is_indexed(key, layout, contents, entries)
  require has_new_repeats(settled + finding.suspects, [], prints_in(entries, finding.bucket))
  require prints_are_clear(key, face_up_in(contents), finding.bucket, settled)
  claim finding.is_true(key, face_up_in(contents))

  prove every mat: Mat {
    hash = hash_of(key, mat)
    if bucket_of(hash) == finding.bucket and not finding.suspects.has(print_of(hash)) {
      face_up_in(contents).count_of(mat) <= 1
    }
  } by {
    own = hash_of(key, mat)
    prove hash_with(bucket_of(own), print_of(own)) == own by bits
    prove settled.has(print_of(own))
  }
}

proof fn findings_cover_mats(key: Key, mats: [Mat], findings: [Finding]) {
  spec buckets = findings.map(finding => Int(finding.bucket))

  require are_true(findings, key, mats),
    suspects_are_clear(key, mats, findings.flat_map(finding => finding.suspects)),
    is_permutation(buckets, range_list(0, fingerprints.bucket_count))

  claim listing.has_no_repeat(mats)

  prove every mat: Mat { mats.count_of(mat) <= 1 } by {
    bucket = Int(bucket_of(hash_of(key, mat)))
    prove range_list(0, fingerprints.bucket_count)[bucket] == bucket
  }
}
