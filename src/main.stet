// hustler [--game RECORD] [--limit TRIES] [FILE]
//
// Reads the face-up mats from a file or from standard input, and says which four to turn. Given a
// record of the moves made since, it checks and plays those first.
must only panic explicitly

import cli
import io
import system
import ./edits { Edits }
import ./game { Report }
import ./input { Input, board_is, record_is }
import ./lines { EmptyBoard }
import ./listing { face_up_in, is_board }
import ./patter
import ./record { is_first_bad_line, is_record, lines_of, steps_in }
import ./search { Limit }
import ./start { Start }
import ./survey/source { Changed }
import ./syntax { BadLine }

// Finds a winning move in the game of turning beer mats. FILE lists the face-up mats, as one
// "ROW COLUMN" on each line, counting from 0. With no FILE, they're read from standard input.
//
// With --game, that's the starting position, and RECORD has the moves made since. Each is a line
// with "me" or "them" and two opposite corners, such as "them 4 4 3 3". A line with just "undo"
// takes back the latest move that still stands. The first illegal move is called a foul, with exit
// code 4, even if an undo follows it. Otherwise any missed wins are listed, and the answer is for
// the table as it now stands.
data Options {
  file: cli.File?,
  games: Records,                       // follow the moves in this file
  limit: Limit = search.default_limit,  // stop searching after this many tries
}

// This is a list so that a second --game is seen. Otherwise it would replace the first.
type Records = List<cli.File> where it.size <= 1, "can only be given once"

Options is cli.Cli {
  file as "FILE", games as "--game RECORD", limit as "--limit TRIES"
}

const exit_limit_reached = 1
const exit_bad_input = 2
const exit_output_lost = 3
const exit_foul = 4

spec fn answers(
  report: Report,
  contents: [u8],
  has_record: Bool,
  moves: [u8],
  limit: Limit,
) -> Bool {
  opaque
  (mats, jotted) = (face_up_in(contents), lines_of(moves))
  is_board(contents)
    and if has_record {
      is_record(jotted) and report.is_right(mats, steps_in(jotted), limit)
    } else {
      report is :no_record(answer) and answer.is_right(mats, limit)
    }
}

fn report_for(path: Path?, record_path: Path?, limit: Limit) -> Report {
  // The board is in the file that's named, or else on standard input.
  claim before io.open(named) {
    named.display() == path?.display() or named.display() == record_path?.display()
  }

  claim if path is not none { io.open_stdin never called and io.stdin never called }

  // A second reader would miss what the first took. Then `board_is` or `record_is` would be false,
  // and the claims that depend on them would say nothing.
  claim io.open.calls.size + io.open_stdin.calls.size <= 1 + Int(record_path is not none)
  claim io.stdin.calls.size + io.File.reader.calls.size <= 1
  claim io.File.read_all.calls.size <= Int(record_path is not none)

  // Only a good board and a good record are answered, and only a bad one is said to be empty or
  // to have a bad line. The board comes first.
  claim every contents: List<u8> {
    every moves: List<u8> {
      if board_is(path, contents) and record_is(record_path, moves) {
        if succeeds {
          answers(result, contents, record_path is not none, moves, limit)
        } else if fails BadLine { document: :record, line_number, .. } {
          is_board(contents) and is_first_bad_line(lines_of(moves), line_number)
        } else {
          fails io.Error or not is_board(contents)
        }
      }
    }
  }

  // The board counts as being read until the report is ready. If it changed, that's what is
  // reported, in place of either an answer or a mistake.
  board = Input.open_board(path)
  report = {
    report_on(board.read_board(), record_path, limit) catch Changed(_) {
      fail board.changed_error()
    }
  } catch e {
    board.check_unchanged()
    fail e
  }

  board.check_unchanged()
  report
}

fn report_on(take start: Start, record_path: Path?, limit: Limit) -> Report {
  claim every contents: List<u8> {
    every moves: List<u8> {
      if succeeds
          and is_board(contents)
          and (old start).is_of(contents)
          and record_is(record_path, moves) {
        answers(result, contents, record_path is not none, moves, limit)
      }
    }
  }

  claim every moves: List<u8> {
    if record_is(record_path, moves) and fails BadLine { document, line_number, .. } {
      document == :record and is_first_bad_line(lines_of(moves), line_number)
    }
  }

  prove every contents: List<u8> {
    Edits {}.fit(face_up_in(contents))
      and Edits {}.after(face_up_in(contents)) == face_up_in(contents)
  } by {
    edits.none_change_nothing(face_up_in(contents))
  }

  path = record_path else return :no_record(start.answer(limit))
  game.follow(start, input.read_record(path), limit)
}

// std/cli says of any option that's a list that it can be repeated, whatever its `where` allows.
fn print_help(help: [LogLine]) -> u8 {
  for line in help { Console.print("{line}".trim_suffix(" (can be repeated)")) }
  0
}

fn main() -> u8 {
  claim never uses files except [files.read]
  claim never uses Stdout except [io.write_stdout, cli.read, cli.report, print_help]
  claim if print_help called { report_for never called }
  claim never uses Stdin except [io.open_stdin, io.stdin, lines.read_board]

  // It asks about the files and the limit that are on the command line, and leaves no record out.
  claim before report_for(path, record_path, limit) {
    last cli.read<Options> returned options
      and limit == options.limit
      and path?.display() == options.file?.path().display()
      and options.games.size == Int(record_path is not none)
      and every named in options.games { record_path?.display() == named.path().display() }
  }

  // What's printed is the right answer for the board and the record that were read.
  claim before io.write_stdout(text) {
    last report_for(path, record_path, limit) returned report
      and patter.says(text, report, limit)
      and every contents: List<u8> {
        every moves: List<u8> {
          if board_is(path, contents) and record_is(record_path, moves) {
            answers(report, contents, record_path is not none, moves, limit)
          }
        }
      }
  }

  // An answer is always printed, and just once.
  claim if succeeds { io.write_stdout.calls.size == Int(report_for returned _) }

  // The exit code says whether there was a foul, or the search reached its limit.
  claim io.write_stdout failed _ or every report_for returned report {
    result == match report {
      :foul(_) => 4
      :their_turn(_, _) => 0
      :no_record(answer) | :my_turn(_, answer, _) => Int(answer.verdict is :limit_reached(_))
    }
  }

  // An input that's refused, or an answer that's lost, never looks like a success.
  claim if report_for failed _ { result == 2 }
  claim if io.write_stdout failed _ { result == 3 }

  options = cli.read<Options>("hustler", prints_help: false) catch e {
    return if e.reason is :help { print_help(e.help) } else { cli.report(e) }
  }

  report = report_for(options.file?.path(), options.games.first()?.path(), options.limit) catch e {
    return match e {
      EmptyBoard(_) => io.report(
        exit_bad_input,
        "hustler: the board is empty (if no mat is face up, give it a blank line)",
      )
      BadLine(bad) => io.report(
        exit_bad_input,
        "hustler: {bad.document.line_label} {bad.line_number}: {bad.problem.message}",
      )
      io.Error(error) => io.report(exit_bad_input, "hustler: {error}")
    }
  }

  io.write_stdout(patter.describe(report, options.limit)) catch e {
    return io.report(exit_output_lost, "hustler: the answer was lost: {e}")
  }

  match report {
    :foul(_) => exit_foul
    :their_turn(_, _) => 0
    :no_record(answer) | :my_turn(_, answer, _) => if answer.verdict is :limit_reached(_) {
      exit_limit_reached
    } else {
      0
    }
  }
}
