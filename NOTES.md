# Notes

## Rules that must always hold
1. Products match the slow textbook definition on small numbers.
2. Dividing undoes multiplying by anything nonzero.
3. The worth, the advice and each "face up" or "face down" are right for exactly the mats that I listed, as turned by any recorded moves that still stand.
4. A board or a record that can't be read is refused, and never guessed at. So I'm never given a worth, advice or a foul for a board that has no bytes or lists a mat twice, or when a record that I named was left unread.
5. Every move that I'm offered leaves a position worth zero, and is legal: it turns the four corners of a rectangle, and the corner farthest from the origin starts face up. Even if the board changed while it was read, I'm never told to turn that corner face up.
6. If it's my turn and there's a winning move, I'm offered one, or else told that the search reached its limit. I'm told that I've lost only if the position is worth zero.
7. A foul is called just when a recorded move was illegal when it was made, and it's the first such move, even if an `undo` follows it.
8. Any worth or advice that I'm given straight after an `undo` is just what I'd have been given before the move that it took back.
9. No answer depends on luck.

## Other rules
- The move's far corner is the first *suitable* mat that's listed, which is one whose own worth has the top bit of the position's worth. So the order of the lines can change which winning move is offered. No other mat is searched if that one reaches the limit.
- After recorded moves, the mats are listed as if the board had been edited move by move: one that's turned face down is struck out, and one that's turned face up is added at the end, in the order in which a move's corners are printed. So a mat that's turned down and up again loses its place, unless that's by an `undo`.
- One try is one row for the opposite corner, counting up from 0. If the mat's column is less than its row, the search tries columns instead.
- A lost position gets no move, not even one to stall with.
- A second `--game` is refused before anything is read, whereas the last `--limit` wins.
- A coordinate is decimal digits alone, and may have leading zeros. A CR in the middle of a line makes it a bad line.
- A record may be empty. Its `me`, `them` and `undo` are in lower case, and an `undo` with no move to take back is a bad line.
- A record's bad line, such as a second move running by one side, is refused even if an `undo` follows it. In judging the lines after a foul, the foul counts as a move like any other, which an `undo` may follow.
- A bad board is reported before a bad record, and both before any foul. The message names the first bad line. A board in a pipe isn't read any further, but a large file may be, and a record is always read whole.
- The board is read before the record, and counts as being read until the answer is ready.
- The times that show that a file has changed are those of modification and of last change (ctime), even as standard input. So renaming it, replacing it or changing its permissions counts too. A board is also refused as changed if the far corner of the move to be offered is found face down. A changed file isn't tried again, since whoever is writing it may not have finished.
- A large file takes time roughly in step with its mats, however regular their pattern, and about four bytes of memory for each. A record of ten thousand lines on a file of ten million mats takes under a second.
