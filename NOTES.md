# Notes

## Open questions
- **Do coordinates start at 0 or at 1?** The spec doesn't say. They start at 0, since only then is a mat worth the nim product of its coordinates. So a mat in row 0 or column 0 is worth nothing, and can't be a move's far corner.
- **May the search try columns?** The spec has it try rows and solve for the column. For a mat such as row 4,000,000,000, column 1, that could take billions of tries, where trying columns takes one. The game is symmetric, so the search swaps the two when the mat's column is less than its row.
- **Should a board say where it ends?** The format has no count or closing line. So an empty input is a lost position, and one that's cut off, even inside its last number, may be answered as it stands. Requiring a count would catch that, but would refuse today's boards.

## Rules that must always hold
1. Products match the slow textbook definition on small numbers.
2. Dividing undoes multiplying by anything nonzero.
3. A position is worth the XOR of exactly the mats that I listed. A board that can't be read is refused, and never guessed at.
4. Every move that I'm offered is legal: it turns the four corners of a rectangle, and the corner farthest from the origin starts face up.
5. Every move that I'm offered leaves a position worth zero.
6. I'm told that I've lost only if the position is worth zero. If the search reaches its limit, it says so.
7. If there's a winning move, I'm offered one unless the search reaches its limit, and each corner is rightly said to turn face up or face down.

## Other rules
- The move comes from the first listed mat whose own worth has the top bit of the position's worth, so the order of the lines can change which winning move is offered. No other mat is searched if that one reaches the limit.
- One try is one row for the opposite corner, or one column if the two are swapped, counting up from 0.
- A lost position gets no move, not even one to stall with.
- A coordinate is decimal digits alone, and may have leading zeros. The message names the first bad line. A pipe isn't read any further, but a large file may be.
- A file is refused if its size, its time of modification or its time of last change (ctime) changes while it's read, even as standard input. So renaming it, replacing it or changing its permissions counts too. It isn't tried again, since whoever is writing it may not have finished.
