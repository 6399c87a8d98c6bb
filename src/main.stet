// hustler [--limit TRIES] [FILE]
//
// Reads the face-up mats from a file or from standard input, and says which four to turn.
must only panic explicitly

import cli
import io
import ./board { Board, Problem }
import ./patter
import ./search

// Finds a winning move in the game of turning beer mats. FILE lists the face-up mats, as one
// "ROW COLUMN" on each line, counting from 0. With no FILE, they're read from standard input.
data Options {
  file: cli.File?,
  limit: search.Limit = search.default_limit,  // stop searching after this many tries
}

Options is cli.Cli { file as "FILE", limit as "--limit TRIES" }

const exit_limit_reached = 1
const exit_bad_input = 2
const exit_output_lost = 3

type BadLine { line_number: Int, problem: Problem }

fn read_board(file: cli.File?) -> Board {
  var board = Board {}, line_number = 0
  io.reader_or_stdin(file?.path()).each_line(line => {
    line_number += 1
    board.add_line(line) catch problem { fail BadLine { line_number, problem } }
  })

  board
}

fn main() -> u8 {
  options = cli.read<Options>("hustler") catch e { return cli.report(e) }
  board = read_board(options.file) catch e {
    return match e {
      BadLine(bad) =>
        io.report(exit_bad_input, "hustler: line {bad.line_number}: {bad.problem.message}")
      io.Error(error) => io.report(exit_bad_input, "hustler: {error}")
    }
  }

  summary = board.summary()
  verdict = search.advise(summary, options.limit)
  answer = patter.describe(summary, verdict, options.limit, mat => board.face_up.has(mat))
  io.write_stdout(answer) catch e {
    return io.report(exit_output_lost, "hustler: the answer was lost: {e}")
  }

  if verdict is :limit_reached(_) { exit_limit_reached } else { 0 }
}
