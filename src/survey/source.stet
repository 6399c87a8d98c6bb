// The file that's being surveyed, and how one of its blocks is read again after the first pass.
import io
import ../blocks { BlockReader, Layout, block_mats }
import ../board { Mat }
import ../fingerprints { Key }
import ../syntax { Problem }

// No survey was made, since it only vouches for a good board in a file that stays as it is. The
// file has to be read line by line instead, which is also what finds its first mistake.
pub type Declined = empty | bad_line | repeated | crowded | unsteady

// The file no longer agrees with its survey, so a question about it has no answer. The board has to
// be refused.
pub data Changed {}

// `stat` is from before the first pass.
pub data Source { file: read io.File, stat: io.Stat, layout: Layout, key: Key }

pub spec fn Source.fits(self, contents: [u8]) -> Bool { @layout.fits(@file, contents) }

pub fn Source.read_again(self, edit reader: BlockReader, block: Int) -> List<Mat> {
  claim if succeeds { 0 <= block < @layout.block_count() }
  claim every contents: List<u8> {
    if succeeds and @fits(contents) { result == block_mats(@layout, contents, block) }
  }

  @load_again(edit reader, block)
  board.mats_of(reader.coordinates())
}

pub fn Source.load_again(self, edit reader: BlockReader, block: Int) {
  claim if succeeds { 0 <= block < @layout.block_count() }
  claim every contents: List<u8> {
    if succeeds and @fits(contents) { reader.mats() == block_mats(@layout, contents, block) }
  }

  // Every line was good in the first pass, so one that's bad now has been changed.
  reader.read(@file, @layout, block) catch Problem(_) { fail Changed {} }

  // This stops a survey as soon as it reads a changed file, before it can mix the new mats with the
  // old worth. So it doesn't rely on its caller's check, which only comes once the answer is ready.
  if @file.stat() != @stat { fail Changed {} }
}
