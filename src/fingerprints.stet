// Remembers which blocks of a file may list a mat, in about four bytes for each mat.
//
// A mat has a 40-bit hash. Its top byte picks a *bucket*, and the other 32 bits are the *print*
// that is kept there. Different mats can share a hash, so a match has to be settled by reading its
// block.
import masks
import ./board { Mat }

pub const bucket_count = 256

pub type Hash = u64

pub inline fn bucket_of(hash: Hash) -> u8 { u8.wrap(hash >> 32) }

inline fn print_of(hash: Hash) -> u32 { u32.wrap(hash) }

// The key changes only how long a run takes. It's random, so that no board is always slow.
pub data Key { first: u64, second: u64 }

pub fn Key.random() -> Key {
  bytes = Random.bytes(16)
  Key { first: bytes.load_le64(0) | 1, second: bytes.load_le64(8) | 1 }
}

pub inline fn Key.hash(self, mat: Mat) -> Hash {
  mixed = (u64(mat.row) | u64(mat.column) << 32) *% @first
  ((mixed ^ (mixed >> 32)) *% @second) >> 24
}

// A bucket's count has to fit in a byte. This size is also an odd number of cache lines, which
// spreads the buckets over the cache.
pub const bucket_room = 240

type Count = u8 where it <= bucket_room
type Counts = [Count; bucket_count]
type Buckets = [[u32; bucket_room]; bucket_count]

// How full each bucket was at the end of a block, or of the part of it that's in a segment.
data Mark { block: Int, counts: Counts }

// The prints from a few blocks, packed in order of bucket. `starts` are counted from `offset`.
type Segment { offset: Size, starts: [u16; bucket_count], counts: Counts, marks: List<Mark> }

// The prints that one core has collected. They're in one list, which is large enough for huge
// pages.
pub type Shard { prints: List<u32>, segments: List<Segment> }

// A *run* is one segment's part of a bucket.
pub data Run { prints: [u32] } where prints.size <= bucket_room

inline fn Shard.run(self, segment: Segment, bucket: u8) -> Run {
  start = segment.offset + segment.starts[bucket]
  prints =
    @prints.slice(start, start + segment.counts[bucket]) else panic("a segment is inside its shard")
  Run { prints }
}

pub fn runs_of(shards: [Shard], bucket: u8) -> List<Run> {
  var runs = List<Run>()
  for shard in shards {
    for segment in shard.segments { runs.push(shard.run(segment, bucket)) }
  }

  runs
}

// Returns each block that has a mat with this hash, once.
pub fn blocks_with(shards: [Shard], hash: Hash) -> List<Int> {
  (bucket, print) = (bucket_of(hash), print_of(hash))
  var blocks = List<Int>()
  for shard in shards {
    for segment in shard.segments {
      run = shard.run(segment, bucket).prints
      if not has_print(run, print) { continue }
      for at, other in run {
        if other != print { continue }
        mark = segment.marks.first_where(mark => at < mark.counts[bucket])
          else panic("the last mark covers the whole segment")
        blocks.push_unique(mark.block)
      }
    }
  }

  blocks
}

pub inline fn prefetch_all(prints: [u32]) {
  for at in 0..prints.size by 16 { prints.prefetch(at) }
}

pub simd fn has_print(prints: [u32], print: u32) -> Bool {
  tested claim result == prints.has(print)

  if prints.size < 16 { return prints.has(print) }

  // The last 16 go first, so that no prints are left over.
  var least = [u32(0); 16], at: Size = 0
  for k in 0..16 { least[k] = prints[prints.size - 16 + k] ^ print }
  while at + 16 <= prints.size {
    for k in 0..16 { least[k] = min(least[k], prints[at + k] ^ print) }
    at += 16
  }

  masks.bitmask_x16(k => least[k] == 0) != 0
}

// One bucket filled up long before the rest, which almost always means that a mat is repeated.
pub type Crowded {}

// Sorts prints into buckets that are small enough to stay in the cache. When any is full, they're
// all moved into a segment.
pub type Collector {
  key: Key,
  buckets: Box<Buckets>,
  counts: Counts = [0; bucket_count],
  marks: List<Mark> = [],
  shard: Shard,
}

// Room is reserved for `likely_most` prints, since growing is slow and unused room costs nothing.
pub fn Collector.new(key: Key, likely_most: Size = 0) -> Collector {
  var shard = Shard { prints: [], segments: [] }
  shard.prints.reserve_exact(likely_most)
  Collector { key, buckets: Box.of([[u32(0); bucket_room]; bucket_count]), shard }
}

const batch_size = 256

// Takes each mat's row and then its column.
pub fn Collector.add(edit self, block: Int, coordinates: [u32]) {
  var buffer = [u64(0); batch_size]
  for batch in coordinates.chunks(2 * batch_size) {
    edit hashes = buffer[..batch.size / 2]
    hash_all(@key, batch, edit hashes)
    var done = scatter(hashes, edit @counts, edit @buckets.value)
    while done < hashes.size {
      if @print_count() < bucket_count * bucket_room / 4 { fail Crowded {} }
      @mark(block)
      @seal()
      done += scatter(hashes[done..], edit @counts, edit @buckets.value)
    }
  }

  @mark(block)
}

pub fn Collector.finish(edit self) -> Shard {
  @seal()
  Shard { prints: @shard.prints.take(), segments: @shard.segments.take() }
}

fn Collector.print_count(self) -> Int { @counts.sum(count => Int(count)) }

fn Collector.mark(edit self, block: Int) { @marks.push(Mark { block, counts: @counts }) }

fn Collector.seal(edit self) {
  offset = @shard.prints.size
  var starts = [u16(0); bucket_count]
  for bucket in 0..bucket_count {
    starts[bucket] =
      u16.of(@shard.prints.size - offset) else panic("the buckets hold under 65,536 prints")
    @shard.prints.extend(@buckets.value[bucket][..@counts[bucket]])
  }

  // The copy has no spare room.
  @shard.segments.push(Segment { offset, starts, counts: @counts, marks: copy @marks[..] })
  @marks.clear()
  @counts.fill(0)
}

simd fn hash_all(key: Key, coordinates: [u32], edit hashes: [Hash]) {
  require hashes.size == coordinates.size / 2

  var at: Size = 0
  while at + 8 <= hashes.size {
    var row = [u64(0); 8]
    for k in 0..8 { row[k] = key.hash(mat_at(coordinates, at + k)) }
    for k in 0..8 { hashes[at + k] = row[k] }
    at += 8
  }

  for i in at..hashes.size { hashes[i] = key.hash(mat_at(coordinates, i)) }
}

inline fn mat_at(coordinates: [u32], i: Size) -> Mat {
  Mat { row: coordinates[2 * i], column: coordinates[2 * i + 1] }
}

// Returns how many hashes it placed before it came to one whose bucket is full.
fn scatter(hashes: [Hash], edit counts: Counts, edit buckets: Buckets) -> Size {
  var at: Size = 0
  while at + 8 <= hashes.size {
    for k in 0..8 {
      if not place(hashes[at + k], edit counts, edit buckets) { return at + k }
    }

    at += 8
  }

  for i in at..hashes.size {
    if not place(hashes[i], edit counts, edit buckets) { return i }
  }

  hashes.size
}

inline fn place(hash: Hash, edit counts: Counts, edit buckets: Buckets) -> Bool {
  bucket = bucket_of(hash)
  count = counts[bucket]
  if count == bucket_room { return false }

  // Otherwise the stores would wait for the cache one after another.
  buckets[bucket].prefetch(Int(count) + 4)
  buckets[bucket][count] = print_of(hash)
  counts[bucket] = count + 1
  true
}
