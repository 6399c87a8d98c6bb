// Remembers which blocks of a file may list a mat, in about four bytes for each mat.
//
// A mat has a 40-bit hash. Its top byte picks a *bucket*, and the other 32 bits are the *print*
// that is kept there. Different mats can share a hash, so a match has to be settled by reading its
// block.
part proofs/fingerprints

import masks
import ./board { Mat, paired }

pub const bucket_count = 256

pub type Hash = u64

pub inline fn bucket_of(hash: Hash) -> u8 { u8.wrap(hash >> 32) }

pub inline fn print_of(hash: Hash) -> u32 { u32.wrap(hash) }

pub inline fn hash_with(bucket: u8, print: u32) -> Hash { u64(bucket) << 32 | print }

// The key changes only how long a run takes. It's random, so that no board is always slow.
pub data Key { first: u64, second: u64 }

pub fn Key.random() -> Key {
  bytes = Random.bytes(16)
  Key { first: bytes.load_le64(0), second: bytes.load_le64(8) | 1 }
}

pub inline fn Key.hash(self, mat: Mat) -> Hash {
  (scramble((u64(mat.row) | u64(mat.column) << 32) ^ @first) *% @second) >> 24
}

// This is SplitMix64's mixer, which takes different words to different words. Its factors are
// fixed, since a random one now and then lines up with the gaps between evenly spaced mats.
inline fn scramble(word: u64) -> u64 {
  once = (word ^ (word >> 30)) *% 0xbf58_476d_1ce4_e5b9
  twice = (once ^ (once >> 27)) *% 0x94d0_49bb_1331_11eb
  twice ^ (twice >> 31)
}

pub spec fn hash_of(key: Key, mat: Mat) -> Hash {
  opaque

  claim result < 1 << 40

  key.hash(mat)
}

// What's remembered of one mat.
pub spec data IndexEntry { block: Int, hash: Hash }

pub spec fn entries_for(key: Key, block: Int, mats: [Mat]) -> List<IndexEntry> {
  mats.map(mat => IndexEntry { block, hash: hash_of(key, mat) })
}

// A bucket's count has to fit in a byte. This size is also an odd number of cache lines, which
// spreads the buckets over the cache.
pub const bucket_room = 240

type Count = u8 where it <= bucket_room
type Counts = [Count; bucket_count]
type Buckets = [[u32; bucket_room]; bucket_count]

// How full each bucket was at the end of a block, or of the part of it that's in a segment.
data Mark { block: Int, counts: Counts }

// The prints from a few blocks, packed in order of bucket. `starts` are counted from `offset`.
type Segment {
  offset: Size,
  starts: [u16; bucket_count],
  counts: Counts,
  marks: List<Mark>,
  entries: ProofOnly<List<IndexEntry>>,
}

// The prints that one core has collected. They're in one list, which is large enough for huge
// pages.
pub type Shard { prints: List<u32>, segments: List<Segment> }
  claim every segment in @segments { segment.is_packed_in(@prints) }

pub spec fn Shard.entries(self) -> List<IndexEntry> {
  @segments.flat_map(segment => segment.entries)
}

pub spec fn entries_of(shards: [Shard]) -> List<IndexEntry> {
  shards.flat_map(shard => shard.entries())
}

// A *run* is one segment's part of a bucket.
pub data Run { prints: [u32] } where prints.size <= bucket_room

pub spec fn prints_of(runs: [Run]) -> List<u32> { runs.flat_map(run => run.prints) }

pub fn print_count_of(runs: [Run]) -> Size { runs.sum(run => run.prints.size) }

inline fn Shard.run(self, segment: Segment, bucket: u8) -> Run {
  proved require segment.is_packed_in(@prints)
  claim result.prints == prints_in(segment.entries, bucket)

  start = segment.offset + segment.starts[bucket]
  prints =
    @prints.slice(start, start + segment.counts[bucket]) else panic("a segment is inside its shard")
  Run { prints }
}

pub fn runs_of(shards: [Shard], bucket: u8) -> List<Run> {
  claim prints_of(result) == prints_in(entries_of(shards), bucket)

  var runs = List<Run>()
  for i, shard in shards {
    spec earlier = entries_of(shards[..i])

    invariant prints_of(runs) == prints_in(earlier, bucket)

    for j, segment in shard.segments {
      spec done = earlier + shard.segments[..j].flat_map(each => each.entries)

      invariant prints_of(runs) == prints_in(done, bucket)

      runs.push(shard.run(segment, bucket))
    }
  }

  runs
}

// Returns each block that has a mat with this hash, once.
pub fn blocks_with(shards: [Shard], hash: Hash) -> List<Int> {
  claim lists_owners(result, entries_of(shards), hash)

  var blocks = List<Int>()
  for i, shard in shards {
    spec earlier = entries_of(shards[..i])

    for j, segment in shard.segments {
      invariant lists_owners(
        blocks,
        earlier + shard.segments[..j].flat_map(each => each.entries),
        hash,
      )

      shard.add_owners(segment, hash, edit blocks)
    }
  }

  blocks
}

// Whether these blocks include that of each entry with this hash.
pub spec fn lists_owners(blocks: [Int], entries: [IndexEntry], hash: Hash) -> Bool {
  every entry in entries {
    if entry.hash == hash { blocks.has(entry.block) }
  }
}

inline fn Shard.add_owners(self, segment: Segment, hash: Hash, edit blocks: List<Int>) {
  proved require segment.is_packed_in(@prints)
  claim (old blocks).is_prefix_of(blocks), lists_owners(blocks, segment.entries, hash)

  (bucket, print) = (bucket_of(hash), print_of(hash))
  run = @run(segment, bucket).prints
  spec own = in_bucket(segment.entries, bucket)
  prove marks_bucket(segment.marks, bucket, own)

  if not has_print(run, print) { return }
  for at, other in run {
    invariant (old blocks).is_prefix_of(blocks), lists_owners(blocks, own[..at], hash)

    if other != print { continue }
    mark = segment.marks.first_where(mark => at < mark.counts[bucket])
      else panic("the last mark covers the whole segment")
    blocks.push_unique(mark.block)
  }
}

pub inline fn prefetch_all(prints: [u32]) {
  for at in 0..prints.size by 16 { prints.prefetch(at) }
}

pub simd fn has_print(prints: [u32], print: u32) -> Bool {
  claim result == prints.has(print)

  if prints.size < 16 { return prints.has(print) }

  // The last 16 go first, so that no prints are left over.
  var least = [u32(0); 16], at: Size = 0
  for k in 0..16 { least[k] = prints[prints.size - 16 + k] ^ print }
  while at + 16 <= prints.size {
    invariant every k in 0..16 {
      if least[k] == 0 { prints.has(print) }
    }

    invariant every k in 0..16 {
      if prints[prints.size - 16 + k] == print { least[k] == 0 }
    }

    invariant every i in 0..at {
      if prints[i] == print { least[i % 16] == 0 }
    },
      at % 16 == 0

    for k in 0..16 { least[k] = min(least[k], prints[at + k] ^ print) }
    at += 16
  }

  masks.bitmask_x16(k => least[k] == 0) != 0
}

// One bucket filled up long before the rest, which almost always means that a mat is repeated.
pub type Crowded {}

// Sorts prints into buckets that are small enough to stay in the cache. When any is full, they're
// all moved into a segment.
pub type Collector {
  key: Key,
  buckets: Box<Buckets>,
  counts: Counts = [0; bucket_count],
  marks: List<Mark> = [],
  shard: Shard,

  // What's in the buckets, up to the last mark and after it.
  marked: ProofOnly<List<IndexEntry>> = proof_only([]),
  unmarked: ProofOnly<List<IndexEntry>> = proof_only([]),
}
  claim are_stored(@marked + @unmarked, @counts, @buckets.value), are_marked(@marked, @marks)

pub spec fn Collector.entries(self) -> List<IndexEntry> { @shard.entries() + @marked + @unmarked }

// Whether it has taken whole blocks with this key, as it has unless `add` failed.
pub spec fn Collector.is_ready(self, key: Key) -> Bool { @key == key and @unmarked.is_empty() }

// Room is reserved for `likely_most` prints, since growing is slow and unused room costs nothing.
pub fn Collector.new(key: Key, likely_most: Size = 0) -> Collector {
  claim result.is_ready(key), result.entries().is_empty()

  var shard = Shard { prints: [], segments: [] }
  shard.prints.reserve_exact(likely_most)
  Collector { key, buckets: Box.of([[u32(0); bucket_room]; bucket_count]), shard }
}

const batch_size = 256

// Takes each mat's row and then its column.
pub fn Collector.add(edit self, block: Int, coordinates: [u32]) {
  spec before = (old self).entries()
  proved require @is_ready(@key)
  claim every key: Key {
    if succeeds and (old self).is_ready(key) {
      @is_ready(key) and @entries() == before + entries_for(key, block, paired(coordinates))
    }
  }

  spec added = entries_for(@key, block, paired(coordinates))
  var buffer = [u64(0); batch_size], at: Size = 0
  while at < coordinates.size / 2 {
    invariant at <= coordinates.size / 2,
      @key == old @key,
      @is_in(block),
      @entries() == before + added[..at]

    size = min(coordinates.size / 2 - at, batch_size)
    edit hashes = buffer[..size]
    hash_all(@key, coordinates[2 * at..2 * (at + size)], edit hashes)
    @add_hashes(block, hashes)
    at += size
  }

  @mark(block)
}

spec fn Collector.is_in(self, block: Int) -> Bool {
  every entry in @unmarked { entry.block == block }
}

inline fn Collector.add_hashes(edit self, block: Int, hashes: [Hash]) {
  spec before = (old self).entries()
  proved require @is_in(block)
  claim @key == old @key
  claim if succeeds {
    @is_in(block) and @entries() == before + stamped(block, hashes)
  }

  var done: Size = 0
  loop {
    invariant done <= hashes.size,
      @key == old @key,
      @is_in(block),
      @entries() == before + stamped(block, hashes[..done])

    rest = hashes[done..]
    placed = scatter(
      rest,
      edit @counts,
      edit @buckets.value,
      proof_only(@marked + @unmarked),
      proof_only(block),
    )
    @unmarked = proof_only(@unmarked + stamped(block, rest[..placed]))
    done += placed
    if done == hashes.size { return }

    if @print_count() < bucket_count * bucket_room / 4 { fail Crowded {} }
    @mark(block)
    @seal()
  }
}

pub fn Collector.finish(edit self) -> Shard {
  proved require @is_ready(@key)
  claim result.entries() == (old self).entries()

  @seal()
  replace(edit @shard, Shard { prints: [], segments: [] })
}

fn Collector.print_count(self) -> Int { @counts.sum(count => Int(count)) }

fn Collector.mark(edit self, block: Int) {
  proved require @is_in(block)
  claim @is_ready(old @key), @entries() == (old self).entries()

  @marks.push(Mark { block, counts: @counts })
  (@marked, @unmarked) = (proof_only(@marked + @unmarked), proof_only([]))
}

fn Collector.seal(edit self) {
  proved require @is_ready(@key)
  claim @is_ready(old @key), @marked.is_empty(), @shard.entries() == (old self).entries()

  @shard.pack(@counts, @buckets.value, @marks, @marked)
  @marks.clear()
  @counts.fill(0)
  @marked = proof_only([])
}

fn Shard.pack(
  edit self,
  counts: Counts,
  buckets: Buckets,
  marks: [Mark],
  entries: ProofOnly<List<IndexEntry>>,
) {
  proved require are_stored(entries, counts, buckets), are_marked(entries, marks)
  claim @entries() == (old self).entries() + entries

  offset = @prints.size
  starts = append_runs(counts, buckets, edit @prints)

  // The copy has no spare room.
  segment = Segment { offset, starts, counts, marks: copy marks, entries }

  @segments.push(segment)
}

// Returns where each bucket's run starts, counting from the list's old end.
inline fn append_runs(
  counts: Counts,
  buckets: Buckets,
  edit prints: List<u32>,
) -> [u16; bucket_count] {
  claim (old prints).is_prefix_of(prints)
  claim every bucket in 0..bucket_count {
    has_run(prints, old prints.size + result[bucket], buckets[bucket][..counts[bucket]])
  }

  offset = prints.size
  var starts = [u16(0); bucket_count]
  for bucket in 0..bucket_count {
    starts[bucket] = u16.of(prints.size - offset) else panic("the buckets hold under 65,536 prints")
    prints.extend(buckets[bucket][..counts[bucket]])
  }

  starts
}

pub simd fn hash_all(key: Key, coordinates: [u32], edit hashes: [Hash]) {
  require hashes.size == coordinates.size / 2
  claim every i, mat in paired(coordinates) { hashes[i] == hash_of(key, mat) }

  var at: Size = 0
  while at + 8 <= hashes.size {
    invariant at <= hashes.size,
      every i in 0..at { hashes[i] == hash_of(key, paired(coordinates)[i]) }

    var row = [u64(0); 8]
    for k in 0..8 { row[k] = key.hash(mat_at(coordinates, at + k)) }
    for k in 0..8 { hashes[at + k] = row[k] }
    at += 8
  }

  for i in at..hashes.size { hashes[i] = key.hash(mat_at(coordinates, i)) }
}

pub inline fn mat_at(coordinates: [u32], i: Size) -> Mat {
  claim i < coordinates.size / 2 and result == paired(coordinates)[i]

  Mat { row: coordinates[2 * i], column: coordinates[2 * i + 1] }
}

// Returns how many hashes it placed before it came to one whose bucket is full.
fn scatter(
  hashes: [Hash],
  edit counts: Counts,
  edit buckets: Buckets,
  earlier: ProofOnly<List<IndexEntry>>,
  block: ProofOnly<Int>,
) -> Size {
  proved require are_stored(earlier, counts, buckets)
  claim result <= hashes.size
    and are_stored(earlier + stamped(block, hashes[..result]), counts, buckets)

  var at: Size = 0
  while at + 8 <= hashes.size {
    // Every hash so far is in its bucket.
    invariant at <= hashes.size
      and are_stored(earlier + stamped(block, hashes[..at]), counts, buckets)

    for k in 0..8 {
      if not place(hashes, at + k, edit counts, edit buckets, earlier, block) { return at + k }
    }

    at += 8
  }

  for i in at..hashes.size {
    if not place(hashes, i, edit counts, edit buckets, earlier, block) { return i }
  }

  hashes.size
}

inline fn place(
  hashes: [Hash],
  at: Size,
  edit counts: Counts,
  edit buckets: Buckets,
  earlier: ProofOnly<List<IndexEntry>>,
  block: ProofOnly<Int>,
) -> Bool {
  proved require at < hashes.size
    and are_stored(earlier + stamped(block, hashes[..at]), counts, buckets)
  claim are_stored(earlier + stamped(block, hashes[..at + Int(result)]), counts, buckets)

  hash = hashes[at]
  bucket = bucket_of(hash)
  count = counts[bucket]
  if count == bucket_room { return false }

  // Otherwise the stores would wait for the cache one after another.
  buckets[bucket].prefetch(Int(count) + 4)
  buckets[bucket][count] = print_of(hash)
  counts[bucket] = count + 1
  proof {
    (done, entry) = (earlier + stamped(block, hashes[..at]), IndexEntry { block, hash })
    one_more_is_stored(done, entry, old counts, old buckets, counts, buckets)
  }

  true
}
