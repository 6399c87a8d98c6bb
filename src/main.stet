// hustler [--limit TRIES] [FILE]
//
// Reads the face-up mats from a file or from standard input, and says which four to turn.
must only panic explicitly

import cli
import cores
import io
import system
import ./board { Mat, Summary }
import ./fingerprints { Key }
import ./lines { BadLine }
import ./patter
import ./search { Limit, Verdict }
import ./survey { Declined, Survey }

// Finds a winning move in the game of turning beer mats. FILE lists the face-up mats, as one
// "ROW COLUMN" on each line, counting from 0. With no FILE, they're read from standard input.
data Options {
  file: cli.File?,
  limit: Limit = search.default_limit,  // stop searching after this many tries
}

Options is cli.Cli { file as "FILE", limit as "--limit TRIES" }

const exit_limit_reached = 1
const exit_bad_input = 2
const exit_output_lost = 3

type Answer { verdict: Verdict, text: Text }

// A smaller file is read before the cores could be started.
const min_survey_bytes = 512 << 10

fn answer_for(path: Path?, limit: Limit) -> Answer {
  opened = if path is some(named) { io.open(named) } else { io.open_stdin() }
  file = take opened else return answer_by_lines(io.stdin(), limit)

  stat = file.stat()
  if stat.kind is :file and stat.size >= min_survey_bytes {
    if answer_by_survey(file, limit) is some(answer) { return answer }
  }

  answer_by_lines(file.into_reader(), limit)
}

fn answer_by_survey(file: io.File, limit: Limit) -> Answer? {
  cores.use_huge_pages()
  {
    survey = Survey.of(file, Key.random())
    answer_from(survey.summary(), limit, mat => survey.has(mat))
  } catch Declined(_) {
    none
  }
}

fn answer_by_lines(take input: io.Reader, limit: Limit) -> Answer {
  proved require input.position() == 0, input.end == system.no_limit

  board = lines.read_board(input)
  answer_from(board.summary(), limit, mat => board.face_up.has(mat))
}

fn answer_from<E>(summary: Summary, limit: Limit, is_face_up: fn(Mat) -> Bool fails E) -> Answer {
  verdict = search.advise(summary, limit)
  Answer { verdict, text: patter.describe(summary, verdict, limit, is_face_up) }
}

fn main() -> u8 {
  options = cli.read<Options>("hustler") catch e { return cli.report(e) }
  answer = answer_for(options.file?.path(), options.limit) catch e {
    return match e {
      BadLine(bad) =>
        io.report(exit_bad_input, "hustler: line {bad.line_number}: {bad.problem.message}")
      io.Error(error) => io.report(exit_bad_input, "hustler: {error}")
    }
  }

  io.write_stdout(answer.text) catch e {
    return io.report(exit_output_lost, "hustler: the answer was lost: {e}")
  }

  if answer.verdict is :limit_reached(_) { exit_limit_reached } else { 0 }
}
