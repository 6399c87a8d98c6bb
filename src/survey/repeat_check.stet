// Makes sure that no mat is listed twice, and fails with `Declined.repeated` if one is.
//
// Two copies of a mat have the same hash, so the cores look for equal prints, a bucket at a time.
// Different mats can match by chance, so each match is then settled from the file, in one of two
// ways. A few are *looked up*, by reading just their blocks again. If there are many, they're kept
// as *suspects*, and one sift of the whole file settles them all.
part proofs/repeat_check

import cores
import ../blocks { BlockReader, Layout }
import ../board { Mat }
import ../fingerprints {
  Hash, IndexEntry, Key, Shard, bucket_of, entries_of, hash_of, hash_with, print_count_of, print_of,
  prints_in,
}
import ../listing { face_up_in }
import ../repeats { Finder, has_new_repeats }
import ../sieve { Sieve }
import ./index { is_index_of, is_indexed }
import ./jobs { JobCounter, Jobs }
import ./sift { sift }
import ./source { Declined, Source }

pub fn rule_out_repeats(source: Source, shards: [Shard]) {
  claim every contents: List<u8> {
    if succeeds and is_index_of(shards, source, contents) {
      listing.has_no_repeat(face_up_in(contents))
    }
  }

  findings = findings_of_all_cores(source, shards).flatten()
  jobs.check_each_done_once(findings.map(finding => Int(finding.bucket)), fingerprints.bucket_count)
  settle_by_sift(source, findings.flat_map(finding => finding.suspects))
  prove every contents: List<u8> {
    if is_index_of(shards, source, contents) { listing.has_no_repeat(face_up_in(contents)) }
  } by {
    findings_cover_mats(source.key, face_up_in(contents), findings)
  }
}

// No mat in this bucket is repeated, unless its print is one of the suspects.
type Finding { bucket: u8, suspects: List<u32> }

fn findings_of_all_cores(source: Source, shards: [Shard]) -> List<List<Finding>> {
  claim every contents: List<u8> {
    if succeeds and is_index_of(shards, source, contents) {
      every findings in result { are_true(findings, source.key, face_up_in(contents)) }
    }
  }

  with Jobs = JobCounter {} {
    return cores.map(jobs.workers(), _ => findings_of_one_core(source, shards))
  }
}

// Returns a finding for each bucket that this core took.
fn findings_of_one_core(source: Source, shards: [Shard]) -> List<Finding> {
  claim every contents: List<u8> {
    if succeeds and is_index_of(shards, source, contents) {
      are_true(result, source.key, face_up_in(contents))
    }
  }

  var finder = Finder.new(), reader = BlockReader.new(), findings = List<Finding>()
  while u8.of(Jobs.next()) is some(bucket) {
    findings.push(examine_bucket(source, edit finder, edit reader, shards, bucket))
  }

  findings
}

// Looking up one hash takes a scan of its bucket, and chance matches grow as the square of the
// board. Past about a hundred million mats, it's quicker to read the whole file again. A bucket's
// size is the steadier sign of that, and the second limit holds however unlucky the key is.
const max_prints_to_scan = 400_000
const max_lookups = 40

// Finds the bucket's matches, and either settles them or leaves them as suspects.
fn examine_bucket(
  source: Source,
  edit finder: Finder,
  edit reader: BlockReader,
  shards: [Shard],
  bucket: u8,
) -> Finding {
  claim every contents: List<u8> {
    if succeeds and is_index_of(shards, source, contents) {
      result.is_true(source.key, face_up_in(contents))
    }
  }

  runs = fingerprints.runs_of(shards, bucket)
  prints = finder.repeats_in(runs)
  is_quick = print_count_of(runs) <= max_prints_to_scan and prints.size <= max_lookups

  // One is looked up either way, so that a board that's full of repeats is declined at once.
  lookups = if is_quick { prints.size } else { min(prints.size, 1) }
  for i, print in prints[..lookups] {
    invariant every contents: List<u8> {
      if is_index_of(shards, source, contents) {
        prints_are_clear(source.key, face_up_in(contents), bucket, prints[..i])
      }
    }

    settle_by_lookup(source, edit reader, shards, hash_with(bucket, print))
  }

  finding = Finding { bucket, suspects: copy prints[lookups..] }
  prove every contents: List<u8> {
    if is_index_of(shards, source, contents) { finding.is_true(source.key, face_up_in(contents)) }
  } by {
    repeats_cover_bucket(
      source.key,
      source.layout,
      contents,
      entries_of(shards),
      prints[..lookups],
      finding,
    )
  }

  finding
}

// Fails if a mat with this hash is repeated.
fn settle_by_lookup(source: Source, edit reader: BlockReader, shards: [Shard], hash: Hash) {
  claim every contents: List<u8> {
    if succeeds and is_index_of(shards, source, contents) {
      hash_is_clear(source.key, face_up_in(contents), hash)
    }
  }

  var seen = Set<Mat>()
  spec var read_so_far: List<Mat> = []
  blocks = fingerprints.blocks_with(shards, hash)
  for i, block in blocks {
    invariant were_seen_once(source.key, read_so_far, hash, seen)
    invariant every contents: List<u8> {
      if source.fits(contents) { read_so_far == source.layout.mats_in(contents, blocks[..i]) }
    }

    mats = source.read_again(edit reader, block)
    for j, mat in mats {
      invariant were_seen_once(source.key, read_so_far + mats[..j], hash, seen)

      proof unfold hash_of(source.key, mat)
      if source.key.hash(mat) == hash and not seen.add(mat) { fail Declined.repeated }
    }

    spec read_so_far = read_so_far + mats
  }

  prove every contents: List<u8> {
    if is_index_of(shards, source, contents) {
      hash_is_clear(source.key, face_up_in(contents), hash)
    }
  } by {
    owners_clear_hash(source.key, source.layout, contents, entries_of(shards), blocks, hash, seen)
  }
}

// Fails if a mat with one of these prints is repeated.
fn settle_by_sift(source: Source, suspects: [u32]) {
  claim every contents: List<u8> {
    if succeeds and source.fits(contents) {
      suspects_are_clear(source.key, face_up_in(contents), suspects)
    }
  }

  if suspects.is_empty() { return }

  sieve = Sieve.of(suspects)
  mats = sift(source, sieve)
  var seen = Set<Mat>()
  for i, mat in mats {
    invariant every other: Mat { mats[..i].count_of(other) <= Int(seen.has(other)) }

    if not seen.add(mat) { fail Declined.repeated }
  }
}
