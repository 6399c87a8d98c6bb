# Notes

## Open questions
None.

## Rules that must always hold
1. Products match the slow textbook definition on small numbers.
2. Dividing undoes multiplying by anything nonzero.
3. A position is worth the XOR of exactly the mats that I listed, as turned by any recorded moves that still stand. A board or a record that can't be read is refused, and never guessed at.
4. Every move that I'm offered is legal: it turns the four corners of a rectangle, and the corner farthest from the origin starts face up.
5. Every move that I'm offered leaves a position worth zero.
6. I'm told that I've lost only if the position is worth zero. If the search reaches its limit, it says so.
7. If it's my turn and there's a winning move, I'm offered one unless the search reaches its limit, and each corner is rightly said to turn face up or face down.
8. A foul is called just when a recorded move was illegal when it was made, and it's the first such move. That includes a move that's followed by an `undo`, which doesn't take back a foul.
9. The worth, the advice and each "face up" or "face down" are right for the table as it is after all the recorded moves that still stand.
10. Any worth or advice that I'm given straight after an `undo` is just what I'd have been given before the move that it took back.
11. I'm never given a worth, advice or a foul for a board with no bytes, or when a record that I named was left unread.
12. I'm never told to turn a move's far corner face up, even if the board changed while it was read.
13. A mat that's listed twice is always refused, and no answer depends on luck.

## Other rules
- Coordinates start at 0. So a mat in row 0 or column 0 is worth nothing, and can't be a move's far corner.
- Neither a board nor a record has a count or a closing line. So a board that's cut off after its first byte, or a record that's cut off anywhere, may be answered as it stands, even inside its last number.
- The move comes from the first listed mat whose own worth has the top bit of the position's worth, so the order of the lines can change which winning move is offered. No other mat is searched if that one reaches the limit.
- After recorded moves, the mats are listed as if the board had been edited move by move: one that's turned face down is struck out, and one that's turned face up is added at the end, in the order in which a move's corners are printed. So a mat that's turned down and up again loses its place, unless that's by an `undo`.
- One try is one row for the opposite corner, counting up from 0. If the mat's column is less than its row, the search tries columns instead.
- A lost position gets no move, not even one to stall with.
- A coordinate is decimal digits alone, and may have leading zeros. The message names the first bad line. A pipe isn't read any further, but a large file may be.
- A record's `me`, `them` and `undo` are in lower case. The whole record is read before any line of it is judged, even from a pipe.
- A bad line is refused even if an `undo` follows it, and so is a second move running by one side. In judging the lines after a foul, it counts as a move like any other, which an `undo` may follow.
- The board is read before the record, and counts as being read until the answer is ready.
- A board's or a record's file is refused if its size, its time of modification or its time of last change (ctime) changes while it's read, even as standard input. So renaming it, replacing it or changing its permissions counts too. So is a board in which the far corner of the move to be offered is found face down. It isn't tried again, since whoever is writing it may not have finished.
