// Reads the whole file again, on all cores, and keeps the mats whose prints pass a sieve. That
// settles any number of questions about single mats in one pass.
part proofs/sift

import cores
import ../blocks { BlockReader, Layout, block_mats, blocks_make_up_file }
import ../board { Mat }
import ../fingerprints { Key, hash_of, print_of }
import ../listing { face_up_in }
import ../sieve { Sieve }
import ./source { Source }

pub spec fn sifted(mats: [Mat], key: Key, sieve: Sieve) -> [Mat] {
  mats.filter(mat => sieve.passes(print_of(hash_of(key, mat))))
}

pub fn sift(source: Source, sieve: Sieve) -> List<Mat> {
  claim every contents: List<u8> {
    if succeeds and source.fits(contents) {
      result == sifted(face_up_in(contents), source.key, sieve)
    }
  }

  finds = sift_blocks(source, List.filled_by(source.layout.block_count(), block => block), sieve)
  found = finds.flatten()
  prove every contents: List<u8> {
    if source.fits(contents) { found == sifted(face_up_in(contents), source.key, sieve) }
  } by {
    finds_join(source.key, source.layout, contents, finds, sieve)
    blocks_make_up_file(source.layout, contents)
  }

  found
}

fn sift_blocks(source: Source, blocks: [Int], sieve: Sieve) -> List<List<Mat>> {
  claim if succeeds { result.size == blocks.size }
  claim every contents: List<u8> {
    if succeeds and source.fits(contents) {
      every i, found in result {
        are_sifted(found, source.key, source.layout, contents, blocks[i], sieve)
      }
    }
  }

  cores.map(blocks, block => sift_block(source, block, sieve))
}

fn sift_block(source: Source, block: Int, sieve: Sieve) -> List<Mat> {
  claim every contents: List<u8> {
    if succeeds and source.fits(contents) {
      are_sifted(result, source.key, source.layout, contents, block, sieve)
    }
  }

  var reader = BlockReader.new()
  source.load_again(edit reader, block)
  sift_mats(reader.coordinates(), source.key, sieve)
}

fn sift_mats(coordinates: [u32], key: Key, sieve: Sieve) -> List<Mat> {
  claim result == sifted(board.paired(coordinates), key, sieve)

  var hashes = List.filled(coordinates.size / 2, u64(0)), found = List<Mat>()
  fingerprints.hash_all(key, coordinates, edit hashes)
  for i, hash in hashes {
    if sieve.passes(print_of(hash)) { found.push(fingerprints.mat_at(coordinates, i)) }
  }

  found
}
