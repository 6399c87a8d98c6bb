// Surveys a board in a large file, on all cores, without keeping its mats.
//
// Each of a survey's jobs has a module in src/survey/. `Survey.of` does the first two:
// - first_pass reads the whole file, adds up the worth and takes each mat's fingerprint.
// - repeat_check makes sure that no mat is listed twice. It reads a few blocks again, or past about
//   a hundred million mats, the whole file.
//
// Each later question is settled by reading the file again too, so no answer depends on a hash:
// - `has` asks index about one mat, which reads just the blocks that may list it.
// - `among` asks sift about many, which reads the whole file.
// - `summary` asks hunt for a suitable mat. That nearly always reads one block, but reads the whole
//   file if the mat comes last, or if no mat can move.
import io
import ./blocks { BlockSize, Layout }
import ./board { Mat, Summary, worth_of }
import ./edits { Edits }
import ./fingerprints { Key, Shard, entries_of, print_of }
import ./listing { face_up_in }
import ./sieve { Sieve }
import ./survey/first_pass
import ./survey/hunt { Wanted, is_first, is_wanted }
import ./survey/index { is_indexed }
import ./survey/repeat_check
import ./survey/sift { sift }
import ./survey/source { Changed, Declined, Source }

// Larger blocks are a little quicker to read once, but slower to read again.
pub const default_block_size = 64 << 10

pub type Survey { source: Source, pub readonly worth: u32, shards: List<Shard> }

// Whether this is a survey of a file with these contents.
pub spec fn Survey.is_of(self, contents: [u8]) -> Bool {
  @source.layout.file_size == contents.size
    and @worth == worth_of(face_up_in(contents))
    and is_indexed(@source.key, @source.layout, contents, entries_of(@shards))
}

pub spec fn Survey.name(self) -> Str { @source.file.name }

pub spec fn Survey.is_still_of(self, contents: [u8]) -> Bool {
  @is_of(contents) and io.holds(@name(), contents)
}

pub fn Survey.of(file: io.File, key: Key, block_size: BlockSize = default_block_size) -> Survey {
  claim if succeeds { result.name() == file.name }
  claim every contents: List<u8> {
    if succeeds and io.holds(file.name, contents) {
      listing.is_board(contents) and result.is_of(contents)
    }
  }

  stat = file.stat()
  source = Source { file, stat, layout: Layout { file_size: file.size(), block_size }, key }
  if source.layout.file_size == 0 { fail Declined.empty }

  (worth, shards) = first_pass.read_all(source)
  repeat_check.rule_out_repeats(source, shards) catch Changed(_) { fail Declined.unsteady }
  Survey { source, worth, shards }
}

pub fn Survey.summary(self, edits: Edits = Edits {}) -> Summary {
  claim every contents: List<u8> {
    if succeeds and @is_still_of(contents) and edits.fit(face_up_in(contents)) {
      result.describes(edits.after(face_up_in(contents)))
    }
  }

  worth = @worth ^ edits.worth_change
  var suitable: Mat? = none
  if worth != 0 {
    // Any worth but zero has a suitable mat. If there's none, the file has changed, even if its
    // times haven't, and there's no summary to give.
    suitable = @first_mat(:suitable(worth), edits) else fail Changed {}
  }

  proof if suitable is some(mat) { board.suitable_mat_can_move(mat, worth) }
  can_move = suitable is not none or @first_mat(:far_corner, edits) is not none
  Summary(worth, suitable, can_move)
}

fn Survey.first_mat(self, wanted: Wanted, edits: Edits) -> Mat? {
  claim if succeeds and result is some(mat) { is_wanted(mat, wanted) }
  claim every contents: List<u8> {
    if succeeds and @is_still_of(contents) {
      is_first(result, edits.after(face_up_in(contents)), wanted)
    }
  }

  proof filter_all(edits.added, mat => not Set<Mat>().has(mat))
  hunt.first_in_file(@source, wanted, edits.struck) else hunt.first_in(edits.added, wanted, Set())
}

// Returns those of these mats that are listed. It reads the whole file again, on all cores, which
// is far quicker than asking `has` about thousands of them.
pub fn Survey.among(self, mats: Set<Mat>) -> Set<Mat> {
  claim every contents: List<u8> {
    if succeeds and @is_still_of(contents) {
      every mat: Mat {
        result.has(mat) == (mats.has(mat) and face_up_in(contents).has(mat))
      }
    }
  }

  if mats.is_empty() { return Set() }

  prints = mats.keys().map(mat => print_of(@source.key.hash(mat)))
  Set.of(sift(@source, Sieve.of(prints)).filter(mat => mats.has(mat)))
}

pub fn Survey.has(self, mat: Mat) -> Bool {
  claim every contents: List<u8> {
    if succeeds and @is_still_of(contents) { result == face_up_in(contents).has(mat) }
  }

  index.has(@source, @shards, mat)
}
