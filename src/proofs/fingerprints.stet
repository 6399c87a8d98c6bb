// What the buckets, marks and segments stand for: a list with an entry for each mat.
part of fingerprints

spec fn in_bucket(entries: [IndexEntry], bucket: u8) -> List<IndexEntry> {
  entries.filter(entry => bucket_of(entry.hash) == bucket)
}

pub spec fn prints_in(entries: [IndexEntry], bucket: u8) -> List<u32> {
  in_bucket(entries, bucket).map(entry => print_of(entry.hash))
}

spec fn stamped(block: Int, hashes: [Hash]) -> List<IndexEntry> {
  hashes.map(hash => IndexEntry { block, hash })
}

spec fn are_stored(entries: [IndexEntry], counts: Counts, buckets: Buckets) -> Bool {
  opaque
  every bucket: u8 {
    buckets[bucket][..counts[bucket]] == prints_in(entries, bucket)
  }
}

proof fn one_more_is_stored(
  entries: [IndexEntry],
  entry: IndexEntry,
  counts: Counts,
  buckets: Buckets,
  new_counts: Counts,
  new_buckets: Buckets,
) {
  spec own = bucket_of(entry.hash)

  require are_stored(entries, counts, buckets)
  require new_buckets[own][..new_counts[own]]
    == buckets[own][..counts[own]] + [print_of(entry.hash)]
  require every bucket: u8 {
    bucket == own
      or (new_counts[bucket] == counts[bucket] and new_buckets[bucket] == buckets[bucket])
  }

  claim are_stored(entries + [entry], new_counts, new_buckets)
}

// The block that the marks give for one of a bucket's prints.
spec fn owner(marks: [Mark], bucket: u8, at: Int) -> Int? {
  if marks.find_where(mark => at < mark.counts[bucket]) is some(i) {
    some(marks[i].block)
  } else {
    none
  }
}

spec fn marks_bucket(marks: [Mark], bucket: u8, own: [IndexEntry]) -> Bool {
  (every mark in marks { mark.counts[bucket] <= own.size })
    and every at, entry in own { owner(marks, bucket, at) == entry.block }
}

spec fn are_marked(entries: [IndexEntry], marks: [Mark]) -> Bool {
  opaque
  every bucket: u8 { marks_bucket(marks, bucket, in_bucket(entries, bucket)) }
}

spec fn has_run(prints: [u32], start: Int, run: [u32]) -> Bool {
  0 <= start and start + run.size <= prints.size and prints[start..start + run.size] == run
}

spec fn Segment.has_bucket(self, prints: [u32], bucket: u8) -> Bool {
  run = prints_in(@entries, bucket)
  @counts[bucket] == run.size and has_run(prints, @offset + @starts[bucket], run)
}

spec fn Segment.is_packed_in(self, prints: [u32]) -> Bool {
  opaque
  are_marked(@entries, @marks) and every bucket: u8 { @has_bucket(prints, bucket) }
}

pub proof fn prints_join(first: [IndexEntry], second: [IndexEntry], bucket: u8) {
  claim prints_in(first + second, bucket) == prints_in(first, bucket) + prints_in(second, bucket)
}
