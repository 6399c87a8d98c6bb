// Surveys a board in a large file, on all cores, without keeping its mats.
//
// One pass adds up the worth and takes each mat's fingerprint. Any question about a single mat is
// settled by reading its block again, so the answers are exact.
part proofs/survey

import cores
import io
import ./blocks { BlockReader, BlockSize, Layout, blocks_make_up_file }
import ./board { Mat, Problem, Summary, worth_of }
import ./fingerprints {
  Collector, Crowded, Entry, Hash, Key, Shard, bucket_of, entries_for, entries_of, hash_of,
  print_of, prints_in,
}
import ./listing { face_up_in }
import ./repeats { Finder }
import ./tally { Tally }

// A survey only vouches for a good board, in a file that stays as it is. Any other has to be read
// line by line, which is also what finds its first mistake.
pub type Declined = bad_line | repeated | crowded | changed

// Larger blocks are a little quicker to read once, but slower to read again.
pub const default_block_size = 64 << 10

type Source { file: read io.File, stat: io.Stat, layout: Layout, key: Key }

pub type Survey { source: Source, worth: u32, shards: List<Shard> }

// Whether this is a survey of a file with these contents.
pub spec fn Survey.is_of(self, file: io.File, contents: [u8]) -> Bool {
  @source.file.name == file.name
    and @source.layout.file_size == contents.size
    and @worth == worth_of(face_up_in(contents))
    and is_indexed(@source.key, @source.layout, contents, entries_of(@shards))
}

pub fn Survey.of(file: io.File, key: Key, block_size: BlockSize = default_block_size) -> Survey {
  claim every contents: List<u8> {
    if succeeds and io.holds(file.name, contents) {
      listing.is_good_text(listing.without_mark(contents)) and result.is_of(file, contents)
    }
  }

  stat = file.stat()
  source = Source { file, stat, layout: Layout { file_size: file.size(), block_size }, key }
  (worth, shards) = source.read_all()

  with Turns = TurnCounter {} { _ = cores.map(workers(), _ => source.check_share(shards)) }

  Survey { source, worth, shards }
}

pub fn Survey.summary(self) -> Summary {
  var reader = BlockReader.new(), suitable: Mat? = none
  if @worth != 0 {
    suitable =
      @source.first_mat(edit reader, mat => mat.is_suitable(@worth)) else fail Declined.changed
  }

  can_move =
    suitable is not none or @source.first_mat(edit reader, Mat.can_be_far_corner) is not none
  Summary(@worth, suitable, can_move)
}

pub fn Survey.has(self, mat: Mat) -> Bool {
  var reader = BlockReader.new()
  for block in fingerprints.blocks_with(@shards, @source.key.hash(mat)) {
    if @source.read_again(edit reader, block).has(mat) { return true }
  }

  false
}

// Each core keeps its buffers, and takes numbered turns until the work is done.
type TurnCounter { taken: Size = 0 }

fn TurnCounter.next(edit self) -> Size {
  turn = @taken
  @taken += 1
  turn
}

locked port Turns = TurnCounter { next }

fn workers() -> List<Int> { List.filled_by(cores.count(), i => i) }

const blocks_per_turn = 4

// A proof doesn't know what the counter gives each core, so this is checked on every run.
fn check_turns(take taken: List<Int>, count: Size) {
  claim is_permutation(taken, range_list(0, count))

  var sorted = taken
  sorted.sort()
  if sorted != List.filled_by(count, i => i) { panic("each turn is taken exactly once") }
  prove sorted == range_list(0, count)
}

// Returns the worth and the fingerprints of the whole file.
fn Source.read_all(self) -> (u32, List<Shard>) {
  claim every contents: List<u8> {
    if succeeds and @fits(contents) {
      listing.is_good_text(listing.without_mark(contents))
        and result.0 == worth_of(face_up_in(contents))
        and is_indexed(@key, @layout, contents, entries_of(result.1))
    }
  }

  var blocks = List<Int>(), worth: u32 = 0, shards = List<Shard>()
  for share in take @read_shares() {
    invariant every contents: List<u8> {
      if @fits(contents) {
        adds_up(@key, @layout, contents, blocks, worth, entries_of(shards))
      }
    }

    prove entries_of(shards + [share.shard]) == entries_of(shards) + share.shard.entries()
    prove every contents: List<u8> {
      if @fits(contents) {
        adds_up(
          @key,
          @layout,
          contents,
          blocks + share.blocks,
          worth ^ share.worth,
          entries_of(shards + [share.shard]),
        )
      }
    } by {
      shares_join(
        @key,
        @layout,
        contents,
        blocks,
        worth,
        entries_of(shards),
        share.blocks,
        share.worth,
        share.shard.entries(),
      )
    }

    blocks.extend(share.blocks)
    worth ^= share.worth
    shards.push(take share.shard)
  }

  spec taken = blocks
  check_turns(blocks, @layout.block_count())
  prove every contents: List<u8> {
    if @fits(contents) {
      listing.is_good_text(listing.without_mark(contents))
        and worth == worth_of(face_up_in(contents))
        and is_indexed(@key, @layout, contents, entries_of(shards))
    }
  } by {
    shares_cover_file(@key, @layout, contents, taken, worth, entries_of(shards))
  }

  (worth, shards)
}

// The blocks that one core took, with their worth and their fingerprints.
type Share { blocks: List<Int>, worth: u32, shard: Shard }

spec fn Share.is_of(self, key: Key, layout: Layout, contents: [u8]) -> Bool {
  adds_up(key, layout, contents, @blocks, @worth, @shard.entries())
}

fn Source.read_shares(self) -> List<Share> {
  claim every contents: List<u8> {
    if succeeds and @fits(contents) {
      every share in result { share.is_of(@key, @layout, contents) }
    }
  }

  // A core can collect more mats than this, but it has to make room for them.
  likely_most = min(@layout.file_size / 8 / cores.count(), 1 << 24)
  with Turns = TurnCounter {} { return cores.map(workers(), _ => @read_share(likely_most)) }
}

fn Source.read_share(self, likely_most: Size) -> Share {
  claim every contents: List<u8> {
    if succeeds and @fits(contents) { result.is_of(@key, @layout, contents) }
  }

  var reader = BlockReader.new(), tally = Tally.new(), collector = Collector.new(@key, likely_most)
  var blocks = List<Int>()
  block_count = @layout.block_count()
  loop {
    invariant collector.is_ready(@key)
    invariant every contents: List<u8> {
      if @fits(contents) {
        adds_up(@key, @layout, contents, blocks, tally.total(), collector.entries())
      }
    }

    first = Turns.next() * blocks_per_turn
    if first >= block_count {
      return Share { blocks, worth: tally.worth(), shard: collector.finish() }
    }

    for block in first..min(first + blocks_per_turn, block_count) {
      invariant collector.is_ready(@key)
      invariant every contents: List<u8> {
        if @fits(contents) {
          adds_up(@key, @layout, contents, blocks, tally.total(), collector.entries())
        }
      }

      reader.read(@file, @layout, block) catch Problem(_) { fail Declined.bad_line }
      spec (worth, entries) = (worth_of(reader.mats()), entries_for(@key, block, reader.mats()))
      prove every contents: List<u8> {
        if @fits(contents) {
          adds_up(
            @key,
            @layout,
            contents,
            blocks + [block],
            tally.total() ^ worth,
            collector.entries() + entries,
          )
        }
      } by {
        prove @layout.mats_in(contents, [block]) == reader.mats()
        prove entries_in(@key, @layout, contents, [block]) == entries
        shares_join(
          @key,
          @layout,
          contents,
          blocks,
          tally.total(),
          collector.entries(),
          [block],
          worth,
          entries,
        )
      }

      tally.add(reader.coordinates())
      collector.add(block, reader.coordinates()) catch Crowded(_) { fail Declined.crowded }
      blocks.push(block)
    }
  }
}

// Fails if a mat is repeated in one of the buckets that this core took.
fn Source.check_share(self, shards: [Shard]) {
  var finder = Finder.new(), reader = BlockReader.new()
  while u8.of(Turns.next()) is some(bucket) {
    runs = fingerprints.runs_of(shards, bucket)
    finder.start(runs)
    for index in 0..runs.size {
      invariant finder.seen == fingerprints.prints_of(runs[..index])

      for print in finder.add(runs, index) {
        @check_hash(edit reader, shards, fingerprints.hash_with(bucket, print))
      }
    }
  }
}

fn Source.check_hash(self, edit reader: BlockReader, shards: [Shard], hash: Hash) {
  var seen = Set<Mat>()
  for block in fingerprints.blocks_with(shards, hash) {
    for mat in @read_again(edit reader, block) {
      if @key.hash(mat) == hash and not seen.add(mat) { fail Declined.repeated }
    }
  }
}

fn Source.first_mat(self, edit reader: BlockReader, is_wanted: fn(Mat) -> Bool) -> Mat? {
  for block in 0..@layout.block_count() {
    for mat in @read_again(edit reader, block) {
      if is_wanted(mat) { return mat }
    }
  }

  none
}

fn Source.read_again(self, edit reader: BlockReader, block: Int) -> List<Mat> {
  reader.read(@file, @layout, block) catch Problem(_) { fail Declined.changed }
  if @file.stat() != @stat { fail Declined.changed }
  board.mats_of(reader.coordinates())
}
