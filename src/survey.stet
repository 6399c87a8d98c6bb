// Surveys a board in a large file, on all cores, without keeping its mats.
//
// One pass adds up the worth and takes each mat's fingerprint. Any question about a single mat is
// settled by reading its block again, so the answers are exact.
import cores
import io
import ./blocks { BlockReader, BlockSize, Layout }
import ./board { Mat, Problem, Summary }
import ./fingerprints { Collector, Crowded, Hash, Key, Shard }
import ./repeats { Finder }
import ./tally { Tally }

// A survey only vouches for a good board, in a file that stays as it is. Any other has to be read
// line by line, which is also what finds its first mistake.
pub type Declined = bad_line | repeated | crowded | changed

// Larger blocks are a little quicker to read once, but slower to read again.
pub const default_block_size = 64 << 10

type Source { file: read io.File, stat: io.Stat, layout: Layout, key: Key }

pub type Survey { source: Source, worth: u32, shards: List<Shard> }

pub fn Survey.of(file: io.File, key: Key, block_size: BlockSize = default_block_size) -> Survey {
  stat = file.stat()
  source = Source { file, stat, layout: Layout { file_size: file.size(), block_size }, key }

  // A core can collect more mats than this, but it has to make room for them.
  likely_most = min(source.layout.file_size / 8 / cores.count(), 1 << 24)

  var worth: u32 = 0, shards = List<Shard>()
  with Turns = TurnCounter {} {
    for (shard_worth, shard) in take cores.map(workers(), _ => source.read_share(likely_most)) {
      worth ^= shard_worth
      shards.push(shard)
    }
  }

  with Turns = TurnCounter {} { _ = cores.map(workers(), _ => source.check_share(shards)) }

  Survey { source, worth, shards }
}

pub fn Survey.summary(self) -> Summary {
  var reader = BlockReader.new(), suitable: Mat? = none
  if @worth != 0 {
    suitable =
      @source.first_mat(edit reader, mat => mat.is_suitable(@worth)) else fail Declined.changed
  }

  can_move =
    suitable is not none or @source.first_mat(edit reader, Mat.can_be_far_corner) is not none
  Summary(@worth, suitable, can_move)
}

pub fn Survey.has(self, mat: Mat) -> Bool {
  var reader = BlockReader.new()
  for block in fingerprints.blocks_with(@shards, @source.key.hash(mat)) {
    if @source.read_again(edit reader, block).has(mat) { return true }
  }

  false
}

// Each core keeps its buffers, and takes numbered turns until the work is done.
type TurnCounter { taken: Size = 0 }

fn TurnCounter.next(edit self) -> Size {
  turn = @taken
  @taken += 1
  turn
}

locked port Turns = TurnCounter { next }

fn workers() -> List<Int> { List.filled_by(cores.count(), i => i) }

const blocks_per_turn = 4

// Returns the worth and the fingerprints of the blocks that this core took.
fn Source.read_share(self, likely_most: Size) -> (u32, Shard) {
  var reader = BlockReader.new(), tally = Tally.new(), collector = Collector.new(@key, likely_most)
  block_count = @layout.block_count()
  loop {
    first = Turns.next() * blocks_per_turn
    if first >= block_count { return (tally.worth(), collector.finish()) }
    for block in first..min(first + blocks_per_turn, block_count) {
      reader.read(@file, @layout, block) catch Problem(_) { fail Declined.bad_line }
      tally.add(reader.coordinates())
      collector.add(block, reader.coordinates()) catch Crowded(_) { fail Declined.crowded }
    }
  }
}

// Fails if a mat is repeated in one of the buckets that this core took.
fn Source.check_share(self, shards: [Shard]) {
  var finder = Finder.new(), reader = BlockReader.new()
  while u8.of(Turns.next()) is some(bucket) {
    runs = fingerprints.runs_of(shards, bucket)
    finder.start(runs)
    for index in 0..runs.size {
      invariant finder.seen == fingerprints.prints_of(runs[..index])

      for print in finder.add(runs, index) {
        @check_hash(edit reader, shards, fingerprints.hash_with(bucket, print))
      }
    }
  }
}

fn Source.check_hash(self, edit reader: BlockReader, shards: [Shard], hash: Hash) {
  var seen = Set<Mat>()
  for block in fingerprints.blocks_with(shards, hash) {
    for mat in @read_again(edit reader, block) {
      if @key.hash(mat) == hash and not seen.add(mat) { fail Declined.repeated }
    }
  }
}

fn Source.first_mat(self, edit reader: BlockReader, is_wanted: fn(Mat) -> Bool) -> Mat? {
  for block in 0..@layout.block_count() {
    for mat in @read_again(edit reader, block) {
      if is_wanted(mat) { return mat }
    }
  }

  none
}

fn Source.read_again(self, edit reader: BlockReader, block: Int) -> List<Mat> {
  reader.read(@file, @layout, block) catch Problem(_) { fail Declined.changed }
  if @file.stat() != @stat { fail Declined.changed }
  board.mats_of(reader.coordinates())
}
