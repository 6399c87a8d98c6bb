# Beer Mat Hustler

Two drinkers take turns flipping the four corner mats of a rectangle, whose corner farthest from the origin must start face up. Whoever can't move loses. Give this command the face-up mats, and it tells you what to turn.

Build it with `stet build -o hustler`, and then:

    $ printf '4 4\n1 2\n3 4\n12 1\n' | ./hustler
    The position is worth 4.
    Bet them the next round, look unsure, and turn these four:
      row 4, column 4: turn it face down
      row 4, column 3: turn it face up
      row 3, column 4: turn it face down
      row 3, column 3: turn it face up
    That leaves them a position worth 0. Try not to smile.

`hustler [--limit TRIES] [FILE]` reads the board from FILE, or else from standard input. Each line is one face-up mat's `ROW COLUMN`, both from 0 to 4294967295. Blank lines are skipped, `#` begins a comment, and a mat that's listed twice is an error.

Ten million scattered mats in a file, whether it's named or given as `< FILE`, take about 0.03 seconds and 48 MB on four cores with AVX-512. Through a pipe they take about 1.5 seconds and 300 MB, as they do if the file's last line is wrong.

The search stops after 33,554,432 tries, or as many as `--limit` gives. By an argument in src/search.stet, which no machine has checked, that default is always enough.

| Exit code | Meaning |
|-|-|
| 0 | Here's a winning move, or the position is lost |
| 1 | The search reached its limit |
| 2 | The board or an option is wrong, or the board can't be read |
| 3 | The answer couldn't be written |

## How it works
A mat is worth the nim product of its coordinates, and a position the XOR of its mats. Only a position worth zero is lost. src/nimber.stet multiplies and divides by halving words down to a table of bytes. src/search.stet picks a mat, tries rows for the opposite corner, and divides to find the column.

A pipe, or a file under 512 KB, is read line by line into a set (src/board.stet). A larger file is *surveyed* on all cores (src/survey.stet), with the same answer:
- src/blocks.stet cuts it into blocks, and src/scanner.stet parses them with vector code. Lines with comments, tabs or CR LF are about four times slower.
- src/tally.stet adds up the worth from the parities of pairs of bits, and multiplies those out at the end.
- src/fingerprints.stet keeps four bytes for each mat, and src/repeats.stet finds the ones that match. A match is settled by reading its blocks again, so no answer depends on a hash.
- If the survey meets a bad line or a repeated mat, or sees that the file has changed, the file is read line by line after all.

Either way, the search gets a summary: the worth, and a suitable mat.

## How sure is it?
**Proved,** taking the program's own multiplication as the nim product:
- When a board is read line by line, its summary has the XOR of its face-up mats' products, and any mat that it names is face up. For a surveyed file, that's only tested.

And for any summary of which that's true:
- Any move that the search offers is legal.
- The search says "lost" exactly when the worth is zero, so reaching the limit is never taken for a loss.
- The search ends, and only reports its limit for a face-up mat whose row and column are both above that limit.

**Checked on every run:** a move leaves a position worth zero. The search adds up the four corners before it offers them, and would crash sooner than offer a wrong move. It's proved that passing this check leaves zero, if the summary is true.

**Only tested:**
- Products match the textbook definition for every pair below 256, and Conway's rules on samples of 32-bit words.
- Dividing undoes multiplying, on samples. slow/every_divisor.stet tries all 4,294,967,295 divisors, with one dividend each.
- The search finds a move, and doesn't crash, when there is one. Its advice agrees with perfect play in all 65,536 positions of a 4 by 4 grid, and is checked on generated boards of every scale and on a million mats.
- A survey finds the same worth, suitable mat, face-up corners and mistakes as reading line by line. Its parts are compared with plain versions on generated boards, and the whole on ten million mats and with a key that gives every mat the same hash.
- Reading the board, and putting the answer into words.
