// The file that's being surveyed, and how one of its blocks is read again after the first pass.
import io
import ../blocks { BlockReader, Layout, block_mats }
import ../board { Mat, Problem }
import ../fingerprints { Key }

// A survey only vouches for a good board, in a file that stays as it is. Any other has to be read
// line by line, which is also what finds its first mistake.
pub type Declined = empty | bad_line | repeated | crowded | changed

// `stat` is from before the first pass.
pub data Source { file: read io.File, stat: io.Stat, layout: Layout, key: Key }

pub spec fn Source.fits(self, contents: [u8]) -> Bool { @layout.fits(@file, contents) }

pub fn Source.read_again(self, edit reader: BlockReader, block: Int) -> List<Mat> {
  claim if succeeds { 0 <= block < @layout.block_count() }
  claim every contents: List<u8> {
    if succeeds and @fits(contents) { result == block_mats(@layout, contents, block) }
  }

  @load_again(edit reader, block)
  board.mats_of(reader.coordinates())
}

pub fn Source.load_again(self, edit reader: BlockReader, block: Int) {
  claim if succeeds { 0 <= block < @layout.block_count() }
  claim every contents: List<u8> {
    if succeeds and @fits(contents) { reader.mats() == block_mats(@layout, contents, block) }
  }

  reader.read(@file, @layout, block) catch Problem(_) { fail Declined.changed }
  if @file.stat() != @stat { fail Declined.changed }
}
