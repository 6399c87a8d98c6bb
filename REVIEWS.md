# Reviews

## 2027-01-06, at d3e48e7 (after `undo` was added)
**No bug found.**

### What was tried, on the built program
- 6,000 generated games, against a separate model written from the spec and the tickets. They mixed undos, fouls, bad lines, small limits, coordinates up to 4294967295, comments, tabs, CR LF, byte-order marks and leading zeros. A quarter were on boards of over 512 KB. Every answer, exit code and refused line's number agreed. The 15 given cases pass too.
- 1,500 large boards with an odd byte or line put in, often at a block's edge or the file's end. A file and a pipe always got the same answer or refusal.
- A million scattered mats, against the model, and 150 positions chosen to make the search long. None reached the default limit, and the slowest took 0.25 seconds.
- Ten thousand lines with up to 5,000 undos, on files of ten million mats that are scattered, packed in a square or along an edge: about 0.1 seconds, or 0.5 with CR LF or comments. A million moves and a million undos took 1.6 seconds, and a 200 MB line 0.5.
- Links, named pipes, closed or partly read streams, a full disk, the board and the record swapped or doubled, and the program piped into itself. A board that was added to, cut or replaced during a run was refused.

### Known gaps, for the owner to decide
README.md or NOTES.md names each of these, but they could hurt. Here the *board* is the four lines `4 4`, `1 2`, `3 4` and `12 1`.

1. **`undo` can't take back a foul, even a slip of the pen.** With the board, the record `me 4 4 4 3`, `undo` gets `Foul on line 1, by you: that's no rectangle.` and exit code 4. There's no more advice until both lines are rubbed out, which is the chore that `undo` was to save. Should an `undo` straight after a foul forgive it?
2. **Input that's cut off is answered without warning, and can accuse a fair player.** `them 12 1 0 0` is legal on the board. Without the board's last line, it gets `Foul on line 1, by them: row 12, column 1 was face down.` And `cat missing | hustler` says `It's lost, with no move left to make.` with exit code 0. You've ruled out a count or a closing line. Should a board with no bytes at all be refused?
3. **A write through a memory mapping during a run can give an illegal move.** The board was padded with 45,000 mats in row 0, and mapped by a writer that had already written to its first page. While the program waited for a blank record on a named pipe, the writer changed `4 4` to `5 5`. The program gave the old worth, 4, and offered `me 5 5 1 4` with "row 5, column 5: turn it face up" and exit code 0. That move is illegal on the old board, and doesn't win on the new one. This only matters if another program keeps your board mapped. Is that worth guarding against?

## 2027-01-07, at c07bb95 (the same code, where the last review didn't look)
**One bug, which is rare and only costs time.** No wrong answer, lost data or panic was found.

### The bug
**Now and then, a file of ten million mats along one row takes seconds, and very rarely minutes.** The same command is slow on one run and quick on the next. The answer is always right.

    { printf '4 4\n1 2\n3 4\n12 1\n'; seq 9999996 | sed 's/^/0 /'; } > board
    yes "$(printf 'me 4 4 3 3\nundo')" | head -10000 > game
    hustler --game game board

- **What's right:** under a second. The tickets ask that of ten thousand lines on a file of ten million mats.
- **What it did:** usually 0.06 seconds, but 5 of 3,952 runs took from 1.2 to 2.0. It isn't a busy machine: scattered mats were run in turn with these, and the slowest of their 3,952 runs took 0.1. With no record, ten million mats in row 0 took over a second in 24 of 9,084 runs, and in row 1 in 1 of 2,499.
- **The worst seen is 113 seconds,** on the board below, which usually takes 0.06. That run didn't come up by chance: the program's 16 random bytes were set to a draw that it could get. A search of 400,000 random draws found 13 of this kind, or about 1 in 30,000, and two more of them took 2 and 23 seconds. This repeats it every time:

      seq 10000000 | sed 's/^/0 /' > edge
      strace -e trace=getrandom \
        -e inject=getrandom:poke_exit=@arg1=17361726103cee9a118bcb50a44d20e3:when=2 hustler edge

### What else was tried, on the built program
- Some 40 command lines, with odd limits, empty paths, `-` and options in any order. File names that aren't UTF-8 or have a newline, and files dated 1901 or after 2262.
- A board and a record typed at a terminal, with Ctrl-D, Ctrl-C and a hang-up. Signals during a read, a socket as standard input, and non-blocking pipes fed a byte at a time. An interrupted run never printed an answer.
- Numbers that would wrap at 32 or 64 bits, signs, other scripts' digits, 300 leading zeros and odd spaces, on a board and in a record.
- 300 whole games from winning positions, by copying each "For the record" line and answering at random, with undos. That was 9,025 runs. Every game was won, each corner's side was right, and each `undo` gave back the earlier text.
- A record that was rewritten or replaced during a run, 300 times. It was refused, or answered as one whole version.
- Nine shapes of ten million mats, such as diagonals and wide grids, 300 times each. The file always got the pipe's answer.
- One, two and three cores, valgrind's processor without AVX-512, and little memory, stack or room for open files. A 6 GB file's worth was the XOR of its four quarters'.

### For the owner to decide
The last review's three gaps weren't tried again, and the code hasn't changed since. These two are new.

1. **Far above ten million mats, the time grows about as the square of their number.** Packed in a square, 10 million take 0.04 seconds, 100 million 1.4, 300 million 13, and a billion 333. That last file is 11 GB, and `cat` read it in 2 seconds. Scattered mats, tried up to 300 million, are as slow. It isn't counted as a bug, since you've only asked for ten million. Do larger boards matter?
2. **If `--game` is given twice, the first record is ignored without warning.** So someone who keeps a game in two files gets advice, or a foul, from the second alone. It's usual for a command's last option to win. Should it be refused here?
