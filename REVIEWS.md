# Reviews

## 2027-01-06, at d3e48e7 (after `undo` was added)
**No bug found.**

### What was tried, on the built program
- 6,000 generated games, against a separate model written from the spec and the tickets. They mixed undos, fouls, bad lines, small limits, coordinates up to 4294967295, comments, tabs, CR LF, byte-order marks and leading zeros. A quarter were on boards of over 512 KB. Every answer, exit code and refused line's number agreed. The 15 given cases pass too.
- 1,500 large boards with an odd byte or line put in, often at a block's edge or the file's end. A file and a pipe always got the same answer or refusal.
- A million scattered mats, against the model, and 150 positions chosen to make the search long. None reached the default limit, and the slowest took 0.25 seconds.
- Ten thousand lines with up to 5,000 undos, on files of ten million mats that are scattered, packed in a square or along an edge: about 0.1 seconds, or 0.5 with CR LF or comments. A million moves and a million undos took 1.6 seconds, and a 200 MB line 0.5.
- Links, named pipes, closed or partly read streams, a full disk, the board and the record swapped or doubled, and the program piped into itself. A board that was added to, cut or replaced during a run was refused.

### Known gaps, for the owner to decide
README.md or NOTES.md names each of these, but they could hurt. Here the *board* is the four lines `4 4`, `1 2`, `3 4` and `12 1`.

1. **`undo` can't take back a foul, even a slip of the pen.** With the board, the record `me 4 4 4 3`, `undo` gets `Foul on line 1, by you: that's no rectangle.` and exit code 4. There's no more advice until both lines are rubbed out, which is the chore that `undo` was to save. Should an `undo` straight after a foul forgive it?
2. **Input that's cut off is answered without warning, and can accuse a fair player.** `them 12 1 0 0` is legal on the board. Without the board's last line, it gets `Foul on line 1, by them: row 12, column 1 was face down.` And `cat missing | hustler` says `It's lost, with no move left to make.` with exit code 0. You've ruled out a count or a closing line. Should a board with no bytes at all be refused?
3. **A write through a memory mapping during a run can give an illegal move.** The board was padded with 45,000 mats in row 0, and mapped by a writer that had already written to its first page. While the program waited for a blank record on a named pipe, the writer changed `4 4` to `5 5`. The program gave the old worth, 4, and offered `me 5 5 1 4` with "row 5, column 5: turn it face up" and exit code 0. That move is illegal on the old board, and doesn't win on the new one. This only matters if another program keeps your board mapped. Is that worth guarding against?
