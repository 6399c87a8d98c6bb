// Surveys a board in a large file, on all cores, without keeping its mats.
//
// One pass adds up the worth and takes each mat's fingerprint. Any question about a single mat is
// settled by reading its block again, so the answers are exact.
part proofs/survey

import cores
import io
import ./blocks { BlockReader, BlockSize, Layout, block_mats, blocks_make_up_file }
import ./board { Mat, Problem, Summary, worth_of }
import ./edits { Edits }
import ./fingerprints {
  Collector, Crowded, Entry, Key, Shard, bucket_of, entries_for, entries_of, hash_of, print_of,
}
import ./listing { face_up_in }
import ./repeats { Sieve }
import ./survey/hunt { Wanted, is_first, is_wanted }
import ./survey/index { is_indexed, print_count }
import ./survey/jobs { JobCounter, Jobs }
import ./survey/repeat_check { rule_out_repeats }
import ./survey/sift { sift }
import ./survey/source { Declined, Source }
import ./tally { Tally }

// Larger blocks are a little quicker to read once, but slower to read again.
pub const default_block_size = 64 << 10

pub type Survey { source: Source, pub readonly worth: u32, shards: List<Shard> }

// Whether this is a survey of a file with these contents.
pub spec fn Survey.is_of(self, contents: [u8]) -> Bool {
  @source.layout.file_size == contents.size
    and @worth == worth_of(face_up_in(contents))
    and is_indexed(@source.key, @source.layout, contents, entries_of(@shards))
}

pub spec fn Survey.name(self) -> Str { @source.file.name }

pub spec fn Survey.is_still_of(self, contents: [u8]) -> Bool {
  @is_of(contents) and io.holds(@name(), contents)
}

pub fn Survey.of(file: io.File, key: Key, block_size: BlockSize = default_block_size) -> Survey {
  claim if succeeds { result.name() == file.name }
  claim every contents: List<u8> {
    if succeeds and io.holds(file.name, contents) {
      listing.is_board(contents) and result.is_of(contents)
    }
  }

  stat = file.stat()
  source = Source { file, stat, layout: Layout { file_size: file.size(), block_size }, key }
  if source.layout.file_size == 0 { fail Declined.empty }

  (worth, shards) = read_all(source)
  rule_out_repeats(source, shards)
  Survey { source, worth, shards }
}

pub fn Survey.summary(self, edits: Edits = Edits {}) -> Summary {
  claim every contents: List<u8> {
    if succeeds and @is_still_of(contents) and edits.fit(face_up_in(contents)) {
      result.describes(edits.after(face_up_in(contents)))
    }
  }

  worth = @worth ^ edits.worth_change
  var suitable: Mat? = none
  if worth != 0 {
    suitable = @first_mat(:suitable(worth), edits) else fail Declined.changed
  }

  proof if suitable is some(mat) { board.suitable_mat_can_move(mat, worth) }
  can_move = suitable is not none or @first_mat(:far_corner, edits) is not none
  Summary(worth, suitable, can_move)
}

fn Survey.first_mat(self, wanted: Wanted, edits: Edits) -> Mat? {
  claim if succeeds and result is some(mat) { is_wanted(mat, wanted) }
  claim every contents: List<u8> {
    if succeeds and @is_still_of(contents) {
      is_first(result, edits.after(face_up_in(contents)), wanted)
    }
  }

  proof filter_all(edits.added, mat => not Set<Mat>().has(mat))
  hunt.first_in_file(@source, wanted, edits.struck) else hunt.first_in(edits.added, wanted, Set())
}

// Returns those of these mats that are listed. It reads the whole file again, on all cores, which
// is far quicker than asking `has` about thousands of them.
pub fn Survey.among(self, mats: Set<Mat>) -> Set<Mat> {
  claim every contents: List<u8> {
    if succeeds and @is_still_of(contents) {
      every mat: Mat {
        result.has(mat) == (mats.has(mat) and face_up_in(contents).has(mat))
      }
    }
  }

  if mats.is_empty() { return Set() }

  prints = mats.keys().map(mat => print_of(@source.key.hash(mat)))
  Set.of(sift(@source, Sieve.of(prints)).filter(mat => mats.has(mat)))
}

pub fn Survey.has(self, mat: Mat) -> Bool {
  claim every contents: List<u8> {
    if succeeds and @is_still_of(contents) { result == face_up_in(contents).has(mat) }
  }

  index.has(@source, @shards, mat)
}

// Returns the worth and the fingerprints of the whole file.
fn read_all(source: Source) -> (u32, List<Shard>) {
  claim every contents: List<u8> {
    if succeeds and source.fits(contents) {
      listing.is_good_text(listing.without_mark(contents))
        and result.0 == worth_of(face_up_in(contents))
        and is_indexed(source.key, source.layout, contents, entries_of(result.1))
    }
  }

  var blocks = List<Int>(), worth: u32 = 0, shards = List<Shard>()
  for share in take read_shares(source) {
    invariant every contents: List<u8> {
      if source.fits(contents) {
        adds_up(source.key, source.layout, contents, blocks, worth, entries_of(shards))
      }
    }

    prove entries_of(shards + [share.shard]) == entries_of(shards) + share.shard.entries()
    prove every contents: List<u8> {
      if source.fits(contents) {
        adds_up(
          source.key,
          source.layout,
          contents,
          blocks + share.blocks,
          worth ^ share.worth,
          entries_of(shards + [share.shard]),
        )
      }
    } by {
      shares_join(
        source.key,
        source.layout,
        contents,
        blocks,
        worth,
        entries_of(shards),
        share.blocks,
        share.worth,
        share.shard.entries(),
      )
    }

    blocks.extend(share.blocks)
    worth ^= share.worth
    shards.push(take share.shard)
  }

  jobs.check_each_done_once(blocks, source.layout.block_count())
  prove every contents: List<u8> {
    if source.fits(contents) {
      listing.is_good_text(listing.without_mark(contents))
        and worth == worth_of(face_up_in(contents))
        and is_indexed(source.key, source.layout, contents, entries_of(shards))
    }
  } by {
    shares_cover_file(source.key, source.layout, contents, blocks, worth, entries_of(shards))
  }

  (worth, shards)
}

// The blocks that one core took, with their worth and their fingerprints.
type Share { blocks: List<Int>, worth: u32, shard: Shard }

spec fn Share.is_of(self, key: Key, layout: Layout, contents: [u8]) -> Bool {
  adds_up(key, layout, contents, @blocks, @worth, @shard.entries())
}

fn read_shares(source: Source) -> List<Share> {
  claim every contents: List<u8> {
    if succeeds and source.fits(contents) {
      every share in result { share.is_of(source.key, source.layout, contents) }
    }
  }

  // A core can collect more mats than this, but it has to make room for them.
  likely_most = min(source.layout.file_size / 8 / cores.count(), 1 << 24)
  with Jobs = JobCounter {} {
    return cores.map(jobs.workers(), _ => read_share(source, likely_most))
  }
}

const blocks_per_job = 4

fn read_share(source: Source, likely_most: Size) -> Share {
  claim every contents: List<u8> {
    if succeeds and source.fits(contents) { result.is_of(source.key, source.layout, contents) }
  }

  var reader = BlockReader.new()
  var tally = Tally.new()
  var collector = Collector.new(source.key, likely_most)
  var blocks = List<Int>()
  block_count = source.layout.block_count()
  loop {
    invariant collector.is_ready(source.key)
    invariant every contents: List<u8> {
      if source.fits(contents) {
        adds_up(source.key, source.layout, contents, blocks, tally.total(), collector.entries())
      }
    }

    first = Jobs.next() * blocks_per_job
    if first >= block_count {
      return Share { blocks, worth: tally.worth(), shard: collector.finish() }
    }

    for block in first..min(first + blocks_per_job, block_count) {
      invariant collector.is_ready(source.key)
      invariant every contents: List<u8> {
        if source.fits(contents) {
          adds_up(source.key, source.layout, contents, blocks, tally.total(), collector.entries())
        }
      }

      reader.read(source.file, source.layout, block) catch Problem(_) { fail Declined.bad_line }
      spec (worth, entries) =
        (worth_of(reader.mats()), entries_for(source.key, block, reader.mats()))
      prove every contents: List<u8> {
        if source.fits(contents) {
          adds_up(
            source.key,
            source.layout,
            contents,
            blocks + [block],
            tally.total() ^ worth,
            collector.entries() + entries,
          )
        }
      } by {
        prove source.layout.mats_in(contents, [block]) == reader.mats()
        prove entries_in(source.key, source.layout, contents, [block]) == entries
        shares_join(
          source.key,
          source.layout,
          contents,
          blocks,
          tally.total(),
          collector.entries(),
          [block],
          worth,
          entries,
        )
      }

      tally.add(reader.coordinates())
      collector.add(block, reader.coordinates()) catch Crowded(_) { fail Declined.crowded }
      blocks.push(block)
    }
  }
}
