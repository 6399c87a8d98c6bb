// Hunts for the first listed mat that's suitable, or that can be a move's far corner at all.
//
// It reads blocks again from the start of the file. So a mat that comes late, or isn't there, costs
// one more pass over all of it.
part proofs/hunt

import cores
import ../blocks { BlockReader, Layout, block_mats, blocks_make_up_file, next_block }
import ../board { Mat }
import ../edits { without }
import ../listing { face_up_in }
import ./source { Source }

pub type Wanted = suitable(position_worth: u32) | far_corner

pub spec fn is_wanted(mat: Mat, wanted: Wanted) -> Bool {
  match wanted {
    :suitable(position_worth) => board.suits(mat, position_worth)
    :far_corner => mat.row > 0 and mat.column > 0
  }
}

pub spec fn is_first(found: Mat?, mats: [Mat], wanted: Wanted) -> Bool {
  opaque
  if mats.find_where(mat => is_wanted(mat, wanted)) is some(at) {
    found == mats[at]
  } else {
    found is none
  }
}

fn Wanted.accepts(self, mat: Mat) -> Bool {
  claim result == is_wanted(mat, self)

  // Asking this first saves a product for each mat along an edge.
  proof if self is :suitable(worth) and board.suits(mat, worth) {
    board.suitable_mat_can_move(mat, worth)
  }

  mat.can_be_far_corner() and match self {
    :suitable(position_worth) => mat.is_suitable(position_worth)
    :far_corner => true
  }
}

// Mats that are struck out don't count.
pub fn first_in_file(source: Source, wanted: Wanted, struck: Set<Mat>) -> Mat? {
  claim if succeeds and result is some(mat) { is_wanted(mat, wanted) }
  claim every contents: List<u8> {
    if succeeds and source.fits(contents) {
      is_first(result, without(face_up_in(contents), struck), wanted)
    }
  }

  // It's nearly always in the first block, so the batches start with that alone, and then double.
  var done: Size = 0
  while done < source.layout.block_count() {
    // No earlier batch has a wanted mat.
    invariant every contents: List<u8> {
      if source.fits(contents) { none_before(source.layout, contents, done, wanted, struck) }
    }

    batch = List.filled_by(min(done + 1, source.layout.block_count() - done), i => done + i)
    finds = first_in_blocks(source, batch, wanted, struck)
    for i, found in finds {
      invariant every contents: List<u8> {
        if source.fits(contents) {
          none_before(source.layout, contents, done + i, wanted, struck)
        }
      }

      prove every contents: List<u8> {
        if source.fits(contents) {
          if found is none {
            none_before(source.layout, contents, done + i + 1, wanted, struck)
          } else {
            is_first(found, without(face_up_in(contents), struck), wanted)
          }
        }
      } by {
        first_in_next_block(source.layout, contents, done + i, found, wanted, struck)
      }

      if found is not none { return found }
    }

    done += batch.size
  }

  prove every contents: List<u8> {
    if source.fits(contents) {
      face_up_in(contents)
        == source.layout.mats_in(contents, range_list(0, source.layout.block_count()))
    }
  } by {
    blocks_make_up_file(source.layout, contents)
  }

  none
}

fn first_in_blocks(source: Source, blocks: [Int], wanted: Wanted, struck: Set<Mat>) -> List<Mat?> {
  claim if succeeds { result.size == blocks.size }
  claim if succeeds {
    every found in result {
      if found is some(mat) { is_wanted(mat, wanted) }
    }
  }

  claim every contents: List<u8> {
    if succeeds and source.fits(contents) {
      every i, found in result {
        is_first(found, without(block_mats(source.layout, contents, blocks[i]), struck), wanted)
      }
    }
  }

  cores.map(blocks, block => first_in_block(source, block, wanted, struck))
}

fn first_in_block(source: Source, block: Int, wanted: Wanted, struck: Set<Mat>) -> Mat? {
  claim if succeeds and result is some(mat) { is_wanted(mat, wanted) }
  claim every contents: List<u8> {
    if succeeds and source.fits(contents) {
      is_first(result, without(block_mats(source.layout, contents, block), struck), wanted)
    }
  }

  var reader = BlockReader.new()
  first_in(source.read_again(edit reader, block), wanted, struck)
}

pub fn first_in(mats: [Mat], wanted: Wanted, struck: Set<Mat>) -> Mat? {
  claim is_first(result, without(mats, struck), wanted)

  for i, mat in mats {
    proof first_is_next(mats, i, wanted, struck)
    if wanted.accepts(mat) and not struck.has(mat) { return mat }
  }

  none
}
