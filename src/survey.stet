// Surveys a board in a large file, on all cores, without keeping its mats.
//
// One pass adds up the worth and takes each mat's fingerprint. Any question about a single mat is
// settled by reading its block again, so the answers are exact.
part proofs/survey, proofs/copies

import cores
import io
import ./blocks { BlockReader, BlockSize, Layout, block_mats, blocks_make_up_file }
import ./board { Mat, Problem, Summary, worth_of }
import ./edits { Edits }
import ./fingerprints {
  Collector, Crowded, Entry, Hash, Key, Shard, bucket_of, entries_for, entries_of, hash_of,
  hash_with, print_count_of, print_of, prints_in,
}
import ./listing { face_up_in }
import ./repeats { Finder, Sieve, has_new_repeats }
import ./survey/hunt { Wanted, is_first, is_wanted }
import ./survey/index { is_index_of, is_indexed, print_count }
import ./survey/jobs { JobCounter, Jobs }
import ./survey/sift { sift }
import ./survey/source { Declined, Source }
import ./tally { Tally }

// Larger blocks are a little quicker to read once, but slower to read again.
pub const default_block_size = 64 << 10

pub type Survey { source: Source, pub readonly worth: u32, shards: List<Shard> }

// Whether this is a survey of a file with these contents.
pub spec fn Survey.is_of(self, contents: [u8]) -> Bool {
  @source.layout.file_size == contents.size
    and @worth == worth_of(face_up_in(contents))
    and is_indexed(@source.key, @source.layout, contents, entries_of(@shards))
}

pub spec fn Survey.name(self) -> Str { @source.file.name }

pub spec fn Survey.is_still_of(self, contents: [u8]) -> Bool {
  @is_of(contents) and io.holds(@name(), contents)
}

pub fn Survey.of(file: io.File, key: Key, block_size: BlockSize = default_block_size) -> Survey {
  claim if succeeds { result.name() == file.name }
  claim every contents: List<u8> {
    if succeeds and io.holds(file.name, contents) {
      listing.is_board(contents) and result.is_of(contents)
    }
  }

  stat = file.stat()
  source = Source { file, stat, layout: Layout { file_size: file.size(), block_size }, key }
  if source.layout.file_size == 0 { fail Declined.empty }

  (worth, shards) = read_all(source)
  check_buckets(source, shards)
  Survey { source, worth, shards }
}

pub fn Survey.summary(self, edits: Edits = Edits {}) -> Summary {
  claim every contents: List<u8> {
    if succeeds and @is_still_of(contents) and edits.fit(face_up_in(contents)) {
      result.describes(edits.after(face_up_in(contents)))
    }
  }

  worth = @worth ^ edits.worth_change
  var suitable: Mat? = none
  if worth != 0 {
    suitable = @first_mat(:suitable(worth), edits) else fail Declined.changed
  }

  proof if suitable is some(mat) { board.suitable_mat_can_move(mat, worth) }
  can_move = suitable is not none or @first_mat(:far_corner, edits) is not none
  Summary(worth, suitable, can_move)
}

fn Survey.first_mat(self, wanted: Wanted, edits: Edits) -> Mat? {
  claim if succeeds and result is some(mat) { is_wanted(mat, wanted) }
  claim every contents: List<u8> {
    if succeeds and @is_still_of(contents) {
      is_first(result, edits.after(face_up_in(contents)), wanted)
    }
  }

  proof filter_all(edits.added, mat => not Set<Mat>().has(mat))
  hunt.first_in_file(@source, wanted, edits.struck) else hunt.first_in(edits.added, wanted, Set())
}

// Returns those of these mats that are listed. It reads the whole file again, on all cores, which
// is far quicker than asking `has` about thousands of them.
pub fn Survey.among(self, mats: Set<Mat>) -> Set<Mat> {
  claim every contents: List<u8> {
    if succeeds and @is_still_of(contents) {
      every mat: Mat {
        result.has(mat) == (mats.has(mat) and face_up_in(contents).has(mat))
      }
    }
  }

  if mats.is_empty() { return Set() }

  prints = mats.keys().map(mat => print_of(@source.key.hash(mat)))
  Set.of(sift(@source, Sieve.of(prints)).filter(mat => mats.has(mat)))
}

pub fn Survey.has(self, mat: Mat) -> Bool {
  claim every contents: List<u8> {
    if succeeds and @is_still_of(contents) { result == face_up_in(contents).has(mat) }
  }

  index.has(@source, @shards, mat)
}

// Returns the worth and the fingerprints of the whole file.
fn read_all(source: Source) -> (u32, List<Shard>) {
  claim every contents: List<u8> {
    if succeeds and source.fits(contents) {
      listing.is_good_text(listing.without_mark(contents))
        and result.0 == worth_of(face_up_in(contents))
        and is_indexed(source.key, source.layout, contents, entries_of(result.1))
    }
  }

  var blocks = List<Int>(), worth: u32 = 0, shards = List<Shard>()
  for share in take read_shares(source) {
    invariant every contents: List<u8> {
      if source.fits(contents) {
        adds_up(source.key, source.layout, contents, blocks, worth, entries_of(shards))
      }
    }

    prove entries_of(shards + [share.shard]) == entries_of(shards) + share.shard.entries()
    prove every contents: List<u8> {
      if source.fits(contents) {
        adds_up(
          source.key,
          source.layout,
          contents,
          blocks + share.blocks,
          worth ^ share.worth,
          entries_of(shards + [share.shard]),
        )
      }
    } by {
      shares_join(
        source.key,
        source.layout,
        contents,
        blocks,
        worth,
        entries_of(shards),
        share.blocks,
        share.worth,
        share.shard.entries(),
      )
    }

    blocks.extend(share.blocks)
    worth ^= share.worth
    shards.push(take share.shard)
  }

  jobs.check_each_done_once(blocks, source.layout.block_count())
  prove every contents: List<u8> {
    if source.fits(contents) {
      listing.is_good_text(listing.without_mark(contents))
        and worth == worth_of(face_up_in(contents))
        and is_indexed(source.key, source.layout, contents, entries_of(shards))
    }
  } by {
    shares_cover_file(source.key, source.layout, contents, blocks, worth, entries_of(shards))
  }

  (worth, shards)
}

// The blocks that one core took, with their worth and their fingerprints.
type Share { blocks: List<Int>, worth: u32, shard: Shard }

spec fn Share.is_of(self, key: Key, layout: Layout, contents: [u8]) -> Bool {
  adds_up(key, layout, contents, @blocks, @worth, @shard.entries())
}

fn read_shares(source: Source) -> List<Share> {
  claim every contents: List<u8> {
    if succeeds and source.fits(contents) {
      every share in result { share.is_of(source.key, source.layout, contents) }
    }
  }

  // A core can collect more mats than this, but it has to make room for them.
  likely_most = min(source.layout.file_size / 8 / cores.count(), 1 << 24)
  with Jobs = JobCounter {} {
    return cores.map(jobs.workers(), _ => read_share(source, likely_most))
  }
}

const blocks_per_job = 4

fn read_share(source: Source, likely_most: Size) -> Share {
  claim every contents: List<u8> {
    if succeeds and source.fits(contents) { result.is_of(source.key, source.layout, contents) }
  }

  var reader = BlockReader.new()
  var tally = Tally.new()
  var collector = Collector.new(source.key, likely_most)
  var blocks = List<Int>()
  block_count = source.layout.block_count()
  loop {
    invariant collector.is_ready(source.key)
    invariant every contents: List<u8> {
      if source.fits(contents) {
        adds_up(source.key, source.layout, contents, blocks, tally.total(), collector.entries())
      }
    }

    first = Jobs.next() * blocks_per_job
    if first >= block_count {
      return Share { blocks, worth: tally.worth(), shard: collector.finish() }
    }

    for block in first..min(first + blocks_per_job, block_count) {
      invariant collector.is_ready(source.key)
      invariant every contents: List<u8> {
        if source.fits(contents) {
          adds_up(source.key, source.layout, contents, blocks, tally.total(), collector.entries())
        }
      }

      reader.read(source.file, source.layout, block) catch Problem(_) { fail Declined.bad_line }
      spec (worth, entries) =
        (worth_of(reader.mats()), entries_for(source.key, block, reader.mats()))
      prove every contents: List<u8> {
        if source.fits(contents) {
          adds_up(
            source.key,
            source.layout,
            contents,
            blocks + [block],
            tally.total() ^ worth,
            collector.entries() + entries,
          )
        }
      } by {
        prove source.layout.mats_in(contents, [block]) == reader.mats()
        prove entries_in(source.key, source.layout, contents, [block]) == entries
        shares_join(
          source.key,
          source.layout,
          contents,
          blocks,
          tally.total(),
          collector.entries(),
          [block],
          worth,
          entries,
        )
      }

      tally.add(reader.coordinates())
      collector.add(block, reader.coordinates()) catch Crowded(_) { fail Declined.crowded }
      blocks.push(block)
    }
  }
}

// Fails if a mat is repeated.
fn check_buckets(source: Source, shards: [Shard]) {
  claim every contents: List<u8> {
    if succeeds and is_index_of(shards, source, contents) {
      listing.has_no_repeat(face_up_in(contents))
    }
  }

  findings = check_shares(source, shards).flatten()
  jobs.check_each_done_once(findings.map(finding => Int(finding.bucket)), fingerprints.bucket_count)
  check_suspects(source, findings.flat_map(finding => finding.suspects))
  prove every contents: List<u8> {
    if is_index_of(shards, source, contents) { listing.has_no_repeat(face_up_in(contents)) }
  } by {
    findings_cover_mats(source.key, face_up_in(contents), findings)
  }
}

// No mat in this bucket is repeated, unless its print is one of the suspects.
type Finding { bucket: u8, suspects: List<u32> }

fn check_shares(source: Source, shards: [Shard]) -> List<List<Finding>> {
  claim every contents: List<u8> {
    if succeeds and is_index_of(shards, source, contents) {
      every findings in result { are_true(findings, source.key, face_up_in(contents)) }
    }
  }

  with Jobs = JobCounter {} {
    return cores.map(jobs.workers(), _ => check_share(source, shards))
  }
}

// Returns a finding for each bucket that this core took.
fn check_share(source: Source, shards: [Shard]) -> List<Finding> {
  claim every contents: List<u8> {
    if succeeds and is_index_of(shards, source, contents) {
      are_true(result, source.key, face_up_in(contents))
    }
  }

  var finder = Finder.new(), reader = BlockReader.new(), findings = List<Finding>()
  while u8.of(Jobs.next()) is some(bucket) {
    findings.push(check_bucket(source, edit finder, edit reader, shards, bucket))
  }

  findings
}

// Looking up one hash takes a scan of its bucket, and chance matches grow as the square of the
// board. Past about a hundred million mats, it's quicker to read the whole file again. A bucket's
// size is the steadier sign of that, and the second limit holds however unlucky the key is.
const max_prints_to_scan = 400_000
const max_lookups = 40

fn check_bucket(
  source: Source,
  edit finder: Finder,
  edit reader: BlockReader,
  shards: [Shard],
  bucket: u8,
) -> Finding {
  claim every contents: List<u8> {
    if succeeds and is_index_of(shards, source, contents) {
      result.is_true(source.key, face_up_in(contents))
    }
  }

  runs = fingerprints.runs_of(shards, bucket)
  prints = finder.repeats_in(runs)
  is_quick = print_count_of(runs) <= max_prints_to_scan and prints.size <= max_lookups

  // One is looked up either way, so that a board that's full of repeats is declined at once.
  lookups = if is_quick { prints.size } else { min(prints.size, 1) }
  for i, print in prints[..lookups] {
    invariant every contents: List<u8> {
      if is_index_of(shards, source, contents) {
        prints_are_clear(source.key, face_up_in(contents), bucket, prints[..i])
      }
    }

    check_hash(source, edit reader, shards, hash_with(bucket, print))
  }

  finding = Finding { bucket, suspects: copy prints[lookups..] }
  prove every contents: List<u8> {
    if is_index_of(shards, source, contents) { finding.is_true(source.key, face_up_in(contents)) }
  } by {
    repeats_cover_bucket(
      source.key,
      source.layout,
      contents,
      entries_of(shards),
      prints[..lookups],
      finding,
    )
  }

  finding
}

// Fails if a mat with one of these prints is repeated.
fn check_suspects(source: Source, suspects: [u32]) {
  claim every contents: List<u8> {
    if succeeds and source.fits(contents) {
      suspects_are_clear(source.key, face_up_in(contents), suspects)
    }
  }

  if suspects.is_empty() { return }

  sieve = Sieve.of(suspects)
  mats = sift(source, sieve)
  var seen = Set<Mat>()
  for i, mat in mats {
    invariant every other: Mat { mats[..i].count_of(other) <= Int(seen.has(other)) }

    if not seen.add(mat) { fail Declined.repeated }
  }
}

fn check_hash(source: Source, edit reader: BlockReader, shards: [Shard], hash: Hash) {
  claim every contents: List<u8> {
    if succeeds and is_index_of(shards, source, contents) {
      hash_is_clear(source.key, face_up_in(contents), hash)
    }
  }

  var seen = Set<Mat>()
  spec var read_so_far: List<Mat> = []
  blocks = fingerprints.blocks_with(shards, hash)
  for i, block in blocks {
    invariant were_seen_once(source.key, read_so_far, hash, seen)
    invariant every contents: List<u8> {
      if source.fits(contents) { read_so_far == source.layout.mats_in(contents, blocks[..i]) }
    }

    mats = source.read_again(edit reader, block)
    for j, mat in mats {
      invariant were_seen_once(source.key, read_so_far + mats[..j], hash, seen)

      proof unfold hash_of(source.key, mat)
      if source.key.hash(mat) == hash and not seen.add(mat) { fail Declined.repeated }
    }

    spec read_so_far = read_so_far + mats
  }

  prove every contents: List<u8> {
    if is_index_of(shards, source, contents) {
      hash_is_clear(source.key, face_up_in(contents), hash)
    }
  } by {
    owners_clear_hash(source.key, source.layout, contents, entries_of(shards), blocks, hash, seen)
  }
}
