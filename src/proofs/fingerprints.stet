// What the buckets, marks and segments stand for: a list with an entry for each mat.
part of fingerprints

spec fn in_bucket(entries: [Entry], bucket: u8) -> List<Entry> {
  entries.filter(entry => bucket_of(entry.hash) == bucket)
}

pub spec fn prints_in(entries: [Entry], bucket: u8) -> List<u32> {
  in_bucket(entries, bucket).map(entry => print_of(entry.hash))
}

spec fn stamped(block: Int, hashes: [Hash]) -> List<Entry> {
  hashes.map(hash => Entry { block, hash })
}

spec fn are_stored(entries: [Entry], counts: Counts, buckets: Buckets) -> Bool {
  opaque
  every bucket: u8 {
    buckets[bucket][..counts[bucket]] == prints_in(entries, bucket)
  }
}

proof fn one_more_is_stored(
  entries: [Entry],
  entry: Entry,
  counts: Counts,
  buckets: Buckets,
  new_counts: Counts,
  new_buckets: Buckets,
) {
  spec own = bucket_of(entry.hash)

  require are_stored(entries, counts, buckets)
  require new_buckets[own][..new_counts[own]]
    == buckets[own][..counts[own]] + [print_of(entry.hash)]
  require every bucket: u8 {
    bucket == own
      or (new_counts[bucket] == counts[bucket] and new_buckets[bucket] == buckets[bucket])
  }

  claim are_stored(entries + [entry], new_counts, new_buckets)

  unfold are_stored(entries, counts, buckets)
  prove every bucket: u8 {
    new_buckets[bucket][..new_counts[bucket]] == prints_in(entries + [entry], bucket)
  } by {
    prove prints_in(entries + [entry], bucket)
      == prints_in(entries, bucket) + if bucket == own { [print_of(entry.hash)] } else { [] }
  }
}

// The block that the marks give for one of a bucket's prints.
spec fn owner(marks: [Mark], bucket: u8, at: Int) -> Int? {
  if marks.find_where(mark => at < mark.counts[bucket]) is some(i) {
    some(marks[i].block)
  } else {
    none
  }
}

spec fn marks_bucket(marks: [Mark], bucket: u8, own: [Entry]) -> Bool {
  (every mark in marks { mark.counts[bucket] <= own.size })
    and every at, entry in own { owner(marks, bucket, at) == entry.block }
}

spec fn are_marked(entries: [Entry], marks: [Mark]) -> Bool {
  opaque
  every bucket: u8 { marks_bucket(marks, bucket, in_bucket(entries, bucket)) }
}

proof fn new_mark_covers_bucket(
  marks: [Mark],
  mark: Mark,
  bucket: u8,
  earlier: [Entry],
  later: [Entry],
) {
  require marks_bucket(marks, bucket, earlier), mark.counts[bucket] == earlier.size + later.size
  require every entry in later { entry.block == mark.block }
  claim marks_bucket(marks + [mark], bucket, earlier + later)

  prove every at in 0..earlier.size {
    owner(marks + [mark], bucket, at) == owner(marks, bucket, at)
  } by {
    prove owner(marks, bucket, at) == earlier[at].block
  }

  prove every at in earlier.size..earlier.size + later.size {
    owner(marks + [mark], bucket, at) == mark.block
  }
}

proof fn new_mark_covers_rest(
  marks: [Mark],
  mark: Mark,
  earlier: [Entry],
  later: [Entry],
  buckets: Buckets,
) {
  require are_marked(earlier, marks), are_stored(earlier + later, mark.counts, buckets)
  require every entry in later { entry.block == mark.block }
  claim are_marked(earlier + later, marks + [mark])

  unfold are_marked(earlier, marks)
  unfold are_stored(earlier + later, mark.counts, buckets)
  prove every bucket: u8 {
    marks_bucket(marks + [mark], bucket, in_bucket(earlier + later, bucket))
  } by {
    prove in_bucket(earlier + later, bucket)
      == in_bucket(earlier, bucket) + in_bucket(later, bucket)
    prove buckets[bucket][..mark.counts[bucket]] == prints_in(earlier + later, bucket)
    new_mark_covers_bucket(
      marks,
      mark,
      bucket,
      in_bucket(earlier, bucket),
      in_bucket(later, bucket),
    )
  }
}

spec fn has_run(prints: [u32], start: Int, run: [u32]) -> Bool {
  0 <= start and start + run.size <= prints.size and prints[start..start + run.size] == run
}

spec fn Segment.has_bucket(self, prints: [u32], bucket: u8) -> Bool {
  run = prints_in(@entries, bucket)
  @counts[bucket] == run.size and has_run(prints, @offset + @starts[bucket], run)
}

spec fn Segment.is_packed_in(self, prints: [u32]) -> Bool {
  opaque
  are_marked(@entries, @marks) and every bucket: u8 { @has_bucket(prints, bucket) }
}

proof fn run_is_kept(prints: [u32], longer: [u32], start: Int, run: [u32]) {
  require prints.is_prefix_of(longer), has_run(prints, start, run)
  claim has_run(longer, start, run)
}

proof fn segment_is_kept(segment: Segment, prints: [u32], longer: [u32]) {
  require segment.is_packed_in(prints), prints.is_prefix_of(longer)
  claim segment.is_packed_in(longer)

  unfold segment.is_packed_in(prints)
  prove every bucket: u8 { segment.has_bucket(longer, bucket) } by {
    run_is_kept(
      prints,
      longer,
      segment.offset + segment.starts[bucket],
      prints_in(segment.entries, bucket),
    )
  }
}

pub proof fn prints_join(first: [Entry], second: [Entry], bucket: u8) {
  claim prints_in(first + second, bucket) == prints_in(first, bucket) + prints_in(second, bucket)
}
