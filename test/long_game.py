#!/usr/bin/env python3
# Follows ten thousand moves on a file of ten million mats, and compares that with editing the file.
# Then it takes thousands of them back, and compares that with never making them.
import os
import pathlib
import random
import resource

import program
from program import lines_of

MATS = 10_000_000
MOVES = 10_000

# A game has to take under a second, which is about twenty times what the board alone takes. The
# bound is a ratio, since `stet test` runs a development build that's far slower at both.
MAX_SLOWDOWN = 6


def follow(moves, code=0):
    pathlib.Path("game").write_text("".join(f"{move}\n" for move in moves))
    return program.answer("--game", "game", "board", code=code)


def cpu_seconds(*arguments):
    before = resource.getrusage(resource.RUSAGE_CHILDREN)
    program.answer(*arguments)
    after = resource.getrusage(resource.RUSAGE_CHILDREN)
    return after.ru_utime + after.ru_stime - before.ru_utime - before.ru_stime


# The game turns the first of every thousand mats, so it needs something from each block of the file.
rng = random.Random(1)
movable = []
with open("board", "w") as board, open("edited", "w") as edited:
    for _ in range(MATS // 1000):
        first, *rest = [(rng.getrandbits(32), rng.getrandbits(32)) for _ in range(1000)]
        untouched = lines_of(rest)
        board.write(lines_of([first]) + untouched)
        edited.write(untouched)
        movable.append(first)

moves, added = [], []
for i, (row, column) in enumerate(rng.sample(movable, MOVES)):
    near_row, near_column = rng.randrange(row), rng.randrange(column)
    moves.append(f"{('me', 'them')[i % 2]} {near_row} {column} {row} {near_column}")
    added += [(row, near_column), (near_row, column), (near_row, near_column)]
with open("edited", "a") as edited:
    edited.write(lines_of(added))

# A random move has no real chance of leaving zero.
missed = "".join(f"Line {i + 1}: {('you', 'they')[i % 2]} missed a win.\n" for i in range(MOVES))
report = follow(moves)
answer, _, advice = report.rstrip("\n").partition("For the record: ")
assert answer == missed + program.answer("edited"), report[-500:]

alone, with_game = cpu_seconds("board"), cpu_seconds("--game", "game", "board")
assert with_game < MAX_SLOWDOWN * alone, (alone, with_game)

lost = "The position is worth 0.\nIt's their turn, and they're lost. Look worried.\n"
assert follow([*moves, advice]) == missed + lost

_, _, column, row, _ = moves[0].split()
foul = f"Foul on line {MOVES + 2}, by them: row {row}, column {column} was face down.\n"
assert follow([*moves, advice, f"them {row} {column} 0 0"], code=4) == foul

# Each record has ten thousand lines, and takes back all but this many of its moves.
for standing, later_lines in [
    (0, moves[:5000] + ["undo"] * 5000),
    (2000, moves[2000:6000] + ["undo"] * 4000),
    (2, [line for move in moves[2::2] for line in (move, "undo")]),
]:
    expected = follow(moves[:standing])
    assert standing + len(later_lines) == MOVES
    assert follow(moves[:standing] + later_lines) == expected, standing

    with_undos = cpu_seconds("--game", "game", "board")
    assert with_undos < MAX_SLOWDOWN * alone, (standing, alone, with_undos)

os.remove("board")
os.remove("edited")
