# Beer Mat Hustler

This command finds winning moves in a pub game. Beer mats lie in a grid, each face up or face down. Two drinkers take turns to flip the four corner mats of a rectangle, whose *far corner*, the one farthest from the origin, must start face up. Whoever can't move loses. You list the face-up mats, and the command tells you which four to turn.

It goes by a number called the position's *worth*. Each face-up mat is worth the nim product of its row and its column, which is a kind of multiplication from game theory, and the position is worth the XOR of those. A position worth zero is lost against good play. Any other has a move that leaves zero, and that's the move to make.

## Finding a move

    $ stet build -o hustler
    $ printf '4 4\n1 2\n3 4\n12 1\n' > board
    $ ./hustler board
    The position is worth 4.
    Bet them the next round, look unsure, and turn these four:
      row 4, column 4: turn it face down
      row 4, column 3: turn it face up
      row 3, column 4: turn it face down
      row 3, column 3: turn it face up
    That leaves them a position worth 0. Try not to smile.

A *board* has one line for each face-up mat, with its row and then its column, both from 0 to 4294967295. If you name no file, it's read from standard input. Blank lines are skipped, `#` begins a comment, and lines end with LF or CR LF. A board is refused if it lists a mat twice, or has no bytes at all. For a table with no mat face up, give a blank line.

To find a move, the command picks a far corner and tries places for the opposite one. It gives up after 33,554,432 tries, which should always be enough, and `--limit TRIES` changes that.

On four fast cores, a file of ten million mats takes about a tenth of a second, and one of 300 million takes a few seconds. A pipe is much slower, at about two seconds for ten million.

## Following a game
With `--game RECORD`, the board is the starting position, and RECORD is a file of the moves made since. Neither file is written to.

    $ printf 'me 4 4 3 3\nthem 1 3 4 2\n' > game
    $ ./hustler --game game board
    The position is worth 5.
    Bet them the next round, look unsure, and turn these four:
      row 12, column 1: turn it face down
      row 12, column 0: turn it face up
      row 9, column 1: turn it face up
      row 9, column 0: turn it face up
    That leaves them a position worth 0. Try not to smile.
    For the record: me 12 1 9 0

A move is `me` or `them`, and then the row and column of any two opposite corners. Either side may start, and then the sides have to take turns. A line with just `undo` takes back the latest move that still stands, as if its line had been rubbed out. Numbers, comments and line endings are as on a board, and a bad line is refused with its number.

- A *foul* is a move whose corners share a row or a column, or whose far corner was face down. The first foul ends the game, and is all that's printed. An `undo` doesn't take it back.
- Otherwise, any *missed wins* are listed first. Those are the moves before and after which the worth wasn't zero.
- If the last move that stands is yours, you're told the worth, and whether they can win, are lost or have no move left.
- If not, you get the usual answer for the table as it now is. A move that's offered comes with a line to add to the record.

## Exit codes

| Code | Meaning |
|-|-|
| 0 | Here's a winning move, the position is lost, or it's their turn. |
| 1 | The search reached its limit. |
| 2 | The board, the record or an option is wrong, or a file can't be read or changed while it was read. |
| 3 | The answer couldn't be written. |
| 4 | A recorded move was a foul. |
| 101 | The program crashed, or couldn't write its `--help`. |
| 102 | It ran out of memory. |

## Input that's cut off or changed
Neither a board nor a record has a closing line. So a board that's cut off after its first byte, as when a pipe's writer dies, can look complete, and so can a record that's cut off anywhere, even inside a number.

A file is refused if its size or its times change while it's read. That can miss a write through a memory mapping, or one within a tick of the disk's clock.

In those cases the advice, or a foul, can be wrong without warning.

## What's proved, and what's only tested
`stet prove` checks the proofs, and `stet test --scripts` runs the tests.

**These are proved,** for a board and a record of any size:
- Every product of 32-bit numbers matches the textbook definition, and dividing undoes multiplying by anything nonzero.
- The files and the limit are the ones that you gave, and no record is left out. Only a good board and a good record get an answer, and a good one is never said to be empty or to have a bad line.
- The worth is right for exactly the mats that are listed, as turned by the recorded moves that stand.
- A move that's offered is legal and leaves zero, and each corner is rightly said to turn face up or face down.
- A position is called lost just when it's worth zero, and "no move left" is said just when no move is legal. On your turn, any other position gets a winning move, unless the search reaches its limit and says so.
- A foul is called just when a recorded move was illegal, and it's the first such move. With no foul, exactly the missed wins that stand are listed, and an `undo` gives you just what you'd have been told before its move.
- The printed answer has the right numbers in the right places, and comes with the right exit code.
- The search always ends, and never crashes.

The proofs are about runs that finish, on input that doesn't change while it's read, and they take Stet's library on trust.

**These are checked on every run** that reads a large file on several cores:
- In adding up the worth and looking for repeated mats, the cores do each job exactly once. The program would crash sooner than answer otherwise.
- The far corner of the move to be offered is face up. So even if the board changes, it's proved that you're never told to turn that corner face up.

**These are only tested:**
- Leaving zero is how to win. The advice agrees with perfect play in every position of a 4 by 4 grid.
- The default limit is enough. There's an argument for that in src/search.stet, but no machine has checked it.
- A file whose size or times change is refused, and a good one that can be read isn't.
- A refusal has the right message, which names a board's first bad line, and the fixed sentences have the right words.
- Outside the search, a few `panic` calls on the program's own bookkeeping are never reached.
- The program is fast, and a large file doesn't fall back on the slow way of reading. slow/larger_boards.py times the largest boards.

## Finding your way around the code
Start with src/main.stet, whose claims tie what's printed to the bytes of the input. Each module begins by saying what it's for, and the lemmas are in the folders called proofs. NOTES.md has the rules that must always hold, and the finer points.

- src/input.stet opens the files. It has a pipe or a small file read line by line, in src/lines.stet, and a large file *surveyed* on all cores, in src/survey.stet. Both give the same answer.
- src/rules.stet has the game's rules, src/nimber.stet the arithmetic, and src/search.stet the search for a move.
- src/record.stet parses a record, src/referee.stet plays it through, and src/game.stet decides what to report.
- src/patter.stet puts the report into words.
