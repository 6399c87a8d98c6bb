// Reads every block once, on all cores, to add up the worth and take each mat's fingerprint.
part proofs/first_pass

import cores
import ../blocks { BlockReader, Layout, block_mats, blocks_make_up_file }
import ../board { Mat, worth_of }
import ../fingerprints {
  Collector, Crowded, IndexEntry, Key, Shard, bucket_of, entries_for, entries_of, hash_of,
}
import ../listing { face_up_in }
import ../syntax { Problem }
import ../tally { Tally }
import ./index { is_indexed, print_count }
import ./jobs { JobCounter, Jobs }
import ./source { Declined, Source }

// Returns the worth and the fingerprints of the whole file.
pub fn read_all(source: Source) -> (u32, List<Shard>) {
  claim every contents: List<u8> {
    if succeeds and source.fits(contents) {
      listing.is_good_text(listing.without_mark(contents))
        and result.0 == worth_of(face_up_in(contents))
        and is_indexed(source.key, source.layout, contents, entries_of(result.1))
    }
  }

  var blocks = List<Int>(), worth: u32 = 0, shards = List<Shard>()
  for share in take read_shares(source) {
    invariant every contents: List<u8> {
      if source.fits(contents) { adds_up(source, contents, blocks, worth, entries_of(shards)) }
    }

    prove entries_of(shards + [share.shard]) == entries_of(shards) + share.shard.entries()
    prove every contents: List<u8> {
      if source.fits(contents) {
        adds_up(
          source,
          contents,
          blocks + share.blocks,
          worth ^ share.worth,
          entries_of(shards + [share.shard]),
        )
      }
    } by {
      shares_join(
        source,
        contents,
        blocks,
        worth,
        entries_of(shards),
        share.blocks,
        share.worth,
        share.shard.entries(),
      )
    }

    blocks.extend(share.blocks)
    worth ^= share.worth
    shards.push(take share.shard)
  }

  jobs.check_each_done_once(blocks, source.layout.block_count())
  prove every contents: List<u8> {
    if source.fits(contents) {
      listing.is_good_text(listing.without_mark(contents))
        and worth == worth_of(face_up_in(contents))
        and is_indexed(source.key, source.layout, contents, entries_of(shards))
    }
  } by {
    shares_cover_file(source, contents, blocks, worth, entries_of(shards))
  }

  (worth, shards)
}

// The blocks that one core took, with their worth and their fingerprints.
type Share { blocks: List<Int>, worth: u32, shard: Shard }

spec fn Share.is_of(self, source: Source, contents: [u8]) -> Bool {
  adds_up(source, contents, @blocks, @worth, @shard.entries())
}

fn read_shares(source: Source) -> List<Share> {
  claim every contents: List<u8> {
    if succeeds and source.fits(contents) {
      every share in result { share.is_of(source, contents) }
    }
  }

  // A core can collect more mats than this, but it has to make room for them.
  likely_most = min(source.layout.file_size / 8 / cores.count(), 1 << 24)
  with Jobs = JobCounter {} {
    return cores.map(jobs.workers(), _ => read_share(source, likely_most))
  }
}

const blocks_per_job = 4

fn read_share(source: Source, likely_most: Size) -> Share {
  claim every contents: List<u8> {
    if succeeds and source.fits(contents) { result.is_of(source, contents) }
  }

  var reader = BlockReader.new()
  var tally = Tally.new()
  var collector = Collector.new(source.key, likely_most)
  var blocks = List<Int>()
  block_count = source.layout.block_count()
  loop {
    invariant collector.is_ready(source.key)
    invariant every contents: List<u8> {
      if source.fits(contents) {
        adds_up(source, contents, blocks, tally.total(), collector.entries())
      }
    }

    first = Jobs.next() * blocks_per_job
    if first >= block_count {
      return Share { blocks, worth: tally.worth(), shard: collector.finish() }
    }

    for block in first..min(first + blocks_per_job, block_count) {
      invariant collector.is_ready(source.key)
      invariant every contents: List<u8> {
        if source.fits(contents) {
          adds_up(source, contents, blocks, tally.total(), collector.entries())
        }
      }

      reader.read(source.file, source.layout, block) catch Problem(_) { fail Declined.bad_line }
      spec (worth, entries) =
        (worth_of(reader.mats()), entries_for(source.key, block, reader.mats()))
      prove every contents: List<u8> {
        if source.fits(contents) {
          adds_up(
            source,
            contents,
            blocks + [block],
            tally.total() ^ worth,
            collector.entries() + entries,
          )
        }
      } by {
        prove source.layout.mats_in(contents, [block]) == reader.mats()
        prove entries_in(source.key, source.layout, contents, [block]) == entries
        shares_join(
          source,
          contents,
          blocks,
          tally.total(),
          collector.entries(),
          [block],
          worth,
          entries,
        )
      }

      tally.add(reader.coordinates())
      collector.add(block, reader.coordinates()) catch Crowded(_) { fail Declined.crowded }
      blocks.push(block)
    }
  }
}
