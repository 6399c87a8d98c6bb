// A second copy of a mat repeats its print.
part of repeat_check

// A hash is *clear* if no mat that has it is listed twice, and likewise a print.
spec fn hash_is_clear(key: Key, mats: [Mat], hash: Hash) -> Bool {
  opaque
  every mat: Mat {
    if hash_of(key, mat) == hash { mats.count_of(mat) <= 1 }
  }
}

spec fn prints_are_clear(key: Key, mats: [Mat], bucket: u8, prints: [u32]) -> Bool {
  every print in prints { hash_is_clear(key, mats, hash_with(bucket, print)) }
}

spec fn suspects_are_clear(key: Key, mats: [Mat], suspects: [u32]) -> Bool {
  opaque
  every mat: Mat {
    if suspects.has(print_of(hash_of(key, mat))) { mats.count_of(mat) <= 1 }
  }
}

spec fn Finding.is_true(self, key: Key, mats: [Mat]) -> Bool {
  opaque
  every mat: Mat {
    hash = hash_of(key, mat)
    if bucket_of(hash) == @bucket and not @suspects.has(print_of(hash)) { mats.count_of(mat) <= 1 }
  }
}

spec fn are_true(findings: [Finding], key: Key, mats: [Mat]) -> Bool {
  every finding in findings { finding.is_true(key, mats) }
}

spec fn were_seen_once(key: Key, mats: [Mat], hash: Hash, seen: Set<Mat>) -> Bool {
  every mat: Mat {
    if hash_of(key, mat) == hash { mats.count_of(mat) <= Int(seen.has(mat)) }
  }
}

proof fn owners_clear_hash(
  key: Key,
  layout: Layout,
  contents: [u8],
  entries: [IndexEntry],
  blocks: [Int],
  hash: Hash,
  seen: Set<Mat>,
) {
  require contents.size == layout.file_size, is_indexed(key, layout, contents, entries)
  require fingerprints.lists_owners(blocks, entries, hash)
  require were_seen_once(key, layout.mats_in(contents, blocks), hash, seen)
  claim hash_is_clear(key, face_up_in(contents), hash)

  prove every mat: Mat {
    if hash_of(key, mat) == hash { face_up_in(contents).count_of(mat) <= 1 }
  } by {
    index.owners_have_every_copy(key, layout, contents, entries, blocks, mat)
  }
}

proof fn repeats_cover_bucket(
  key: Key,
  layout: Layout,
  contents: [u8],
  entries: [IndexEntry],
  settled: [u32],
  finding: Finding,
) {
  require is_indexed(key, layout, contents, entries)
  require has_new_repeats(settled + finding.suspects, [], prints_in(entries, finding.bucket))
  require prints_are_clear(key, face_up_in(contents), finding.bucket, settled)
  claim finding.is_true(key, face_up_in(contents))

  prove every mat: Mat {
    hash = hash_of(key, mat)
    if bucket_of(hash) == finding.bucket and not finding.suspects.has(print_of(hash)) {
      face_up_in(contents).count_of(mat) <= 1
    }
  } by {
    own = hash_of(key, mat)
    prove hash_with(bucket_of(own), print_of(own)) == own by bits
    prove settled.has(print_of(own))
  }
}

proof fn findings_cover_mats(key: Key, mats: [Mat], findings: [Finding]) {
  spec buckets = findings.map(finding => Int(finding.bucket))

  require are_true(findings, key, mats),
    suspects_are_clear(key, mats, findings.flat_map(finding => finding.suspects)),
    is_permutation(buckets, range_list(0, fingerprints.bucket_count))

  claim listing.has_no_repeat(mats)

  prove every mat: Mat { mats.count_of(mat) <= 1 } by {
    bucket = Int(bucket_of(hash_of(key, mat)))
    prove range_list(0, fingerprints.bucket_count)[bucket] == bucket
  }
}
