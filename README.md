# Beer Mat Hustler

Two drinkers take turns flipping the four corner mats of a rectangle, whose corner farthest from the origin must start face up. Whoever can't move loses. Give this command the face-up mats, and it tells you what to turn.

Build it with `stet build -o hustler`, and then:

    $ printf '4 4\n1 2\n3 4\n12 1\n' | ./hustler
    The position is worth 4.
    Bet them the next round, look unsure, and turn these four:
      row 4, column 4: turn it face down
      row 4, column 3: turn it face up
      row 3, column 4: turn it face down
      row 3, column 3: turn it face up
    That leaves them a position worth 0. Try not to smile.

`hustler [--game RECORD] [--limit TRIES] [FILE]` reads the board from FILE, or else from standard input. Each line is one face-up mat's `ROW COLUMN`, both from 0 to 4294967295. Blank lines are skipped, `#` begins a comment, and a mat that's listed twice is an error. Lines end with LF or CR LF, and a CR in the middle of one is an error too.

A board with no bytes at all is refused as empty, since it probably never arrived. For a table with no mat face up, give a blank line or a comment. A board that's cut off any later than that still can't be noticed.

Ten million scattered mats in a file, whether it's named or given as `< FILE`, take about 0.03 seconds and 48 MB on four cores with AVX-512. Through a pipe they take about 1.5 seconds and 300 MB, as they do if the file's last line is wrong.

A row, a column, a diagonal or a grid of ten million takes about 0.1 seconds at most. Larger files take time roughly in step with their mats, and four bytes of memory for each: 100 million take about 1 second, 300 million 3 to 4, and a billion 12. A game, or a board whose first suitable mat comes late, takes one more pass over the file, so a diagonal of 300 million takes 6.

The search stops after 33,554,432 tries, or as many as `--limit` gives. By an argument in src/search.stet, which no machine has checked, that default is always enough.

| Exit code | Meaning |
|-|-|
| 0 | Here's a winning move, the position is lost, or it's their turn |
| 1 | The search reached its limit |
| 2 | The board is empty or wrong, the record or an option is wrong, or a file can't be read or changed while it was read |
| 3 | The answer couldn't be written |
| 4 | A recorded move was a foul |
| 101, 102 | Stet's own codes: a crash or `--help` text that couldn't be written, and too little memory |

## Following a game
With `--game RECORD`, the board is the starting position, and RECORD is a file of the moves made since. Neither is written to. A second `--game` is refused before anything is read, whereas the last `--limit` wins.

    $ printf '4 4\n1 2\n3 4\n12 1\n' > board
    $ printf 'me 4 4 3 3\nthem 1 3 4 2\n' > game
    $ ./hustler --game game board
    The position is worth 5.
    Bet them the next round, look unsure, and turn these four:
      row 12, column 1: turn it face down
      row 12, column 0: turn it face up
      row 9, column 1: turn it face up
      row 9, column 0: turn it face up
    That leaves them a position worth 0. Try not to smile.
    For the record: me 12 1 9 0

A move is `me` or `them`, then the row and column of two opposite corners, along either diagonal and in either order. Either side may start, and an empty record is a game with no moves. Numbers, comments, blank lines and line endings are as on a board. A line that isn't a move or an `undo`, or a second move running by one side, is refused with its line number. A bad board is reported before a bad record, and both before any foul.

A line with just `undo` takes back the latest move that still stands, whichever side made it, and several in a row go further back. It's then as if that move's line had been rubbed out: its mats have their old places in the list, it isn't a missed win, and the same side is to move again. Once no move stands, either side may start. An `undo` with no move to take back, or with more words after it, is refused.

- **A foul** is a move whose corners share a row or a column, or whose far corner was face down. The first one ends the game, and is all that's printed, as in `Foul on line 4, by them: row 3, column 4 was face down.` An `undo` doesn't take it back.
- **Missed wins** are otherwise listed first, as in `Line 2: they missed a win.` They're the moves before and after which the worth wasn't zero.
- **If the last move that stands is yours,** there's no search. You're told the worth, and whether they can win, are lost or have no move left.
- **Otherwise** you get the usual answer, as if you had edited the board for each move that stands: striking out a mat that's turned face down, and adding one that's turned face up at the end. A move that's offered comes with its line for the record.

A record of ten thousand lines, with or without undos, on a file of ten million mats takes about 0.1 seconds on four cores, or 0.6 if the board's lines have comments or CR LF.

## How it works
A mat is worth the nim product of its coordinates, and a position the XOR of its mats. Only a position worth zero is lost. src/nimber.stet multiplies and divides by halving words down to a table of bytes. src/search.stet picks a mat, tries rows for the opposite corner, and divides to find the column.

A pipe, or a file under 512 KB, is read line by line into a set (src/lines.stet). A larger file is *surveyed* on all cores (src/survey.stet), with the same answer:
- src/blocks.stet cuts it into blocks, and src/scanner.stet parses them with vector code. Lines with comments, tabs or CR LF are about four times slower.
- src/tally.stet adds up the worth from the parities of pairs of bits, and multiplies those out at the end.
- src/fingerprints.stet keeps four bytes for each mat, and src/repeats.stet finds the ones that match. A match is settled by reading its blocks again, so no answer depends on a hash. Past about a hundred million mats there are so many matches that one more pass over the file settles them all.
- If the survey meets a bad line or a repeated mat, the file is read line by line after all.

Either way, the search gets a summary: the worth, and a suitable mat. src/answer.stet adds its verdict and which corners are face up, and src/patter.stet puts that into words.

For a game, src/record.stet parses the moves and undos, and src/start.stet finds which of the mats that they turn start face up, which takes a survey one more pass. src/referee.stet plays them on just those mats, and sums up the moves that stand as the *edits* in src/edits.stet: mats to strike out, and mats to add. src/game.stet then asks for the edited board's answer.

## How sure is it?
The claims on `main` and `report_for` in src/main.stet tie what's printed to the bytes of the input. src/listing.stet and src/record.stet say what those bytes mean, `Verdict.is_right` in src/search.stet what good advice is, and `Report.is_right` in src/game.stet what has to be said of a game. src/undo.stet has what an `undo` promises. The lemmas are in src/proofs/.

**Proved of the arithmetic,** for all 32-bit words:
- A product matches the textbook definition: a×b is the least number that isn't i×b XOR a×j XOR i×j for any i below a and j below b. It also commutes, and distributes over XOR.
- Dividing undoes multiplying by anything nonzero.

**Proved of the answer for a board** of any size, whether it's surveyed or read line by line:
- The board is read from FILE, or else from standard input, and the limit is the one that was given.
- Only a good board gets an answer: it has at least one byte, each line is a mat, a comment or blank, and no mat is listed twice. A good board is never said to be empty or to have a bad line.
- The worth is the XOR of the products of exactly the mats that are listed.
- A move is legal and leaves a position worth zero. Its far corner is the first listed mat whose own worth has the top bit of the position's, and each corner is rightly said to turn face up or face down.
- "Lost" is said just when the worth is zero, and then no move leaves zero. "No move left" is said just when every mat is in row 0 or column 0.
- Any other position gets a winning move, unless the search reaches its limit. Then the mat that's named does have a winning move, but none within that many tries, and its row and column are both above the limit. Other mats aren't searched.
- The text has those numbers, each in its place. Once it's written, the exit code is 1 if the limit was reached, and otherwise 0. A board that's refused gives 2, and an answer that can't be written gives 3.
- The search and the vector parser always end, and the search never crashes.

**Proved of a game,** for a board and a record of any size:
- No record that's named is left out, and the moves and undos are exactly those that RECORD lists. Only a good board and a good record get an answer or a foul: the sides take turns, and each `undo` has a move to take back. A record is only said to have a bad line if the board is good, and that's its first bad line.
- A foul is called just when a recorded move was illegal when it was made, and it's the first such move, even if an `undo` follows it. It's given with its line, its side and the right reason, and the exit code is 4.
- With no foul, exactly the missed wins among the moves that stand are listed, in order, and it's their turn just when the last of those moves is yours.
- On your turn, all that's proved above of the worth, the advice and each "face up" or "face down" holds for the board as edited for each move that stands. The line for the record has the move that's offered, and that move would be neither a foul nor a missed win.
- On their turn, the worth is right, "they can win" is said just when some move leaves zero, and "no move left" just when no move is legal.
- Straight after an `undo`, you're told just what you'd have been told before the move that it took back, unless a foul is called.

**Even if the board changes while it's read,** you're never told to turn a move's far corner face up. This is proved, because a survey checks it on every run and gives no answer if the corner is face down. That the board is then refused as changed is only tested.

**Where those proofs stop:**
- Apart from the one on the far corner, they assume that the input doesn't change while it's read. A file is refused if its size or times change, which is only tested. That can miss a write through a memory mapping, or within one tick of the disk's clock. A board that's cut off after its first byte, as by a pipe's writer dying, looks complete, and so does a record that's cut off anywhere. In those cases the advice, or a foul, can be wrong without warning.
- They take Stet's library on trust: its file reads, its parsing of options, digits and words, and `cores.map`.
- They're about runs that finish. Outside the search, a few `panic` calls on the program's own bookkeeping are only tested never to be reached. In its own code, no number can overflow, apart from counters, and no index can be out of range.

**Checked on every run:** the cores take each block and each bucket of a survey exactly once. The program would crash sooner than answer otherwise.

**Only tested:**
- The default limit is enough, on generated boards of every scale, on a million mats, and on a board that needs over 8 million tries.
- A survey accepts an ordinary file, and the vector code an ordinary line. If either gave up, the answer would be the same, but slower.
- The times above. That includes a survey's hash spreading any regular pattern as chance would, whichever random key it draws, and its work staying in step with the board.
- A good board or record that can be read isn't refused as unreadable or changed.
- An empty board and a second `--game` get their own messages, and the latter is refused before anything is read.
- A board's refusal names its first bad line, and comes ahead of a record that can't be read. A refusal's message has that line's number and its problem.
- The words of the fixed sentences, such as "they can win" and "they're lost". The proofs cover which sentence is chosen, but take its words from the code.
- Leaving zero is how to win: the advice agrees with perfect play in all 65,536 positions of a 4 by 4 grid.

The tests also compare each part with a plain version, and the whole on ten million mats, with and without ten thousand moves, and with thousands of undos. slow/every_divisor.stet tries all 4,294,967,295 divisors on the built code, and slow/larger_boards.py times 300 million mats.
