#!/bin/sh
# Tests the output and exit codes of the built program, $PROGRAM. It runs in an empty folder.
set -eu

# Runs the program, saves what it prints in the files out and err, and checks its exit code.
expect_exit() {
  expected_code=$1
  shift
  code=0
  "$PROGRAM" "$@" > out 2> err || code=$?
  if [ "$code" != "$expected_code" ]; then
    echo "$*: expected exit code $expected_code, but got $code: $(cat err)"
    exit 1
  fi
}

expect_text() {
  grep -qF -- "$2" "$1" || { echo "expected '$2' in $1, but got: $(cat "$1")"; exit 1; }
}

printf '4 4\n1 2\n' > board
expect_exit 0 board
expect_text out 'row 3, column 3: turn it face up'

expect_exit 1 --limit 3 < board
expect_text out 'reached its limit'

mkfifo pipe
cat board > pipe &
expect_exit 0 pipe
expect_text out 'row 3, column 3: turn it face up'

# A named pipe that's written slowly isn't a file that has changed.
{ echo '4 4'; sleep 0.2; echo '1 2'; } > pipe &
expect_exit 0 pipe
expect_text out 'row 3, column 3: turn it face up'

# A record may be a slow pipe too, or standard input.
{ echo 'me 4 4 3 3'; sleep 0.2; echo 'them 4 4 3 3'; } > pipe &
expect_exit 4 --game pipe board
expect_text out 'Foul on line 2, by them: row 4, column 4 was face down.'

echo 'me 4 4 3 3' | expect_exit 0 --game /dev/stdin board
expect_text out "they're lost"

expect_exit 2 --game . board
expect_text err 'folder'

expect_exit 2 missing
expect_text err 'no such file or folder'

# A board with no bytes left to read is refused, however it's given.
expect_empty() {
  expect_exit 2 "$@"
  expect_text err 'hustler: the board is empty'
  [ ! -s out ]
}

: > nothing
expect_empty nothing
expect_empty < nothing
expect_empty < /dev/null
: | expect_empty
: > pipe &
expect_empty pipe
{ cat > /dev/null; expect_empty; } < board

expect_exit 0 --help
expect_text out usage
expect_text out '--game RECORD'
expect_text out '"undo"'
