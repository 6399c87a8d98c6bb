// Reads the board and the record, and refuses a file that changes meanwhile.
//
// `Input.check_unchanged` is the general check. It covers every file, however it's read, but only
// goes by the size and the times. A survey reads parts of its file twice, so it has three more
// checks, which fail with `Changed`:
// - `Source.load_again` stops as soon as a block is read from a changed file, or has gone bad.
// - `Survey.summary` stops if the suitable mat that the worth calls for isn't there.
// - `Answer.for_survey` stops if the move's far corner is face down.
//
// Those can also see a write that leaves the times alone, as one through a memory mapping may.
import cores
import io
import ./fingerprints { Key }
import ./lines
import ./listing { is_board }
import ./record { Step, is_first_bad_line, is_record, lines_of, steps_in }
import ./start { Start }
import ./survey { Survey }
import ./survey/source { Declined }
import ./syntax { BadLine }
import ./version { Version }

// A smaller file is read before the cores could be started.
pub const min_survey_bytes = 512 << 10

type Handle =
  | file(io.File)  // It was named, or standard input is redirected from it.
  | stdin_stream   // Standard input, when it can only be read in order, as a pipe is.

// `when_opened` is none unless it's a regular file.
pub type Input { handle: Handle, when_opened: Version? }

// Whether every read of the board so far has agreed with these contents. So they're what it holds,
// unless another program changed it meanwhile.
pub spec fn board_is(path: Path?, contents: [u8]) -> Bool {
  if path is some(named) {
    io.holds(named.display(), contents)
  } else {
    piped_is(contents) and every io.open_stdin returned opened {
      if opened is some(file) { io.holds(file.name, contents) }
    }
  }
}

spec fn piped_is(contents: [u8]) -> Bool {
  every io.stdin returned input { io.holds(input.name, contents) }
}

// Likewise for the record, if there is one.
pub spec fn record_is(record_path: Path?, moves: [u8]) -> Bool {
  if record_path is some(named) { io.holds(named.display(), moves) }
}

// With no path, the board is on standard input.
pub fn Input.open_board(path: Path?) -> Input {
  handle: Handle = if path is some(named) {
    :file(io.open(named))
  } else if io.open_stdin() is some(file) {
    :file(file)
  } else {
    :stdin_stream
  }

  when_opened = handle.version()
  Input { handle, when_opened }
}

fn Handle.version(self) -> Version? {
  match self {
    :file(file) => version.of_file(file)
    :stdin_stream => version.of_stdin()
  }
}

spec fn Handle.holds(self, contents: [u8]) -> Bool {
  match self {
    :file(file) => io.holds(file.name, contents)
    :stdin_stream => piped_is(contents)
  }
}

pub fn Input.read_board(self) -> Start {
  claim if fails BadLine { document, .. } { document == :board }
  claim every contents: List<u8> {
    if @handle.holds(contents) {
      if succeeds {
        is_board(contents) and result.is_of(contents)
      } else {
        fails io.Error or not is_board(contents)
      }
    }
  }

  :file(file) = @handle else return :listed(lines.read_board(io.stdin()))
  if @when_opened is some(Version { size, .. }) and size >= min_survey_bytes {
    if try_survey(file) is some(survey) { return :surveyed(survey) }
  }

  :listed(lines.read_board(file.reader()))
}

// Returns none if the file has to be read line by line.
fn try_survey(file: io.File) -> Survey? {
  claim every contents: List<u8> {
    if succeeds and io.holds(file.name, contents) and result is some(survey) {
      is_board(contents) and survey.is_still_of(contents)
    }
  }

  cores.use_huge_pages()
  Survey.of(file, Key.random()) catch Declined(_) { none }
}

pub fn read_record(path: Path) -> List<Step> {
  claim every moves: List<u8> {
    if io.holds(path.display(), moves) {
      if succeeds {
        is_record(lines_of(moves)) and result == steps_in(lines_of(moves))
      } else if fails BadLine { document, line_number, .. } {
        document == :record and is_first_bad_line(lines_of(moves), line_number)
      }
    }
  }

  file = io.open(path)
  when_opened = version.of_file(file)
  contents = file.read_all()
  Input { handle: :file(take file), when_opened }.check_unchanged()
  record.parse(contents)
}

// Reads of a file that changed may mix two versions, or stop inside a line. So neither their answer
// nor their mistake can be trusted.
pub fn Input.check_unchanged(self) {
  if @handle.version() != @when_opened { fail @changed_error() }
}

pub fn Input.changed_error(self) -> io.Error {
  io.Error {
    path: if @handle is :file(file) { file.name } else { "standard input" },
    reason: :changed,
  }
}
