// Looks up one mat. The first pass's fingerprints are an index of the file: they lead to the few
// blocks that may list the mat, and only those are read again.
part proofs/index

import ../blocks { BlockReader, Layout, block_is_in_file, block_mats, blocks_make_up_file }
import ../board { Mat }
import ../fingerprints {
  Hash, IndexEntry, Key, Shard, bucket_of, entries_of, hash_of, print_of, prints_in,
}
import ../listing { face_up_in }
import ./source { Source }

// Whether the entries lead to each mat in the file, and have a print for each time that it's
// listed.
pub spec fn is_indexed(key: Key, layout: Layout, contents: [u8], entries: [IndexEntry]) -> Bool {
  opaque
  (every block in 0..layout.block_count() {
    every mat in block_mats(layout, contents, block) {
      entries.has(IndexEntry { block, hash: hash_of(key, mat) })
    }
  })
    and every mat: Mat {
      face_up_in(contents).count_of(mat) <= print_count(entries, hash_of(key, mat))
    }
}

pub spec fn print_count(entries: [IndexEntry], hash: Hash) -> Int {
  prints_in(entries, bucket_of(hash)).count_of(print_of(hash))
}

pub spec fn is_index_of(shards: [Shard], source: Source, contents: [u8]) -> Bool {
  source.fits(contents) and is_indexed(source.key, source.layout, contents, entries_of(shards))
}

pub fn has(source: Source, shards: [Shard], mat: Mat) -> Bool {
  claim every contents: List<u8> {
    if succeeds and is_index_of(shards, source, contents) {
      result == face_up_in(contents).has(mat)
    }
  }

  spec (key, layout) = (source.key, source.layout)
  var reader = BlockReader.new()
  blocks = fingerprints.blocks_with(shards, source.key.hash(mat))
  for i, block in blocks {
    invariant every contents: List<u8> {
      if is_index_of(shards, source, contents) {
        not layout.mats_in(contents, blocks[..i]).has(mat)
      }
    }

    if source.read_again(edit reader, block).has(mat) {
      prove every contents: List<u8> {
        if is_index_of(shards, source, contents) { face_up_in(contents).has(mat) }
      } by {
        block_is_in_file(layout, contents, block, mat)
      }

      return true
    }
  }

  prove every contents: List<u8> {
    if is_index_of(shards, source, contents) { not face_up_in(contents).has(mat) }
  } by {
    owners_have_every_copy(key, layout, contents, entries_of(shards), blocks, mat)
  }

  false
}
