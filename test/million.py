#!/usr/bin/env python3
# Gives the built program a million scattered mats, and checks its answer with arithmetic of its own.
import collections
import functools
import pathlib
import random
import re

import program

MATS = 1_000_000
MAX_SECONDS = 10


@functools.cache
def product(a, b, bits=32):
    if a < 2 or b < 2:
        return a * b
    half = bits // 2
    (a_high, a_low), (b_high, b_low) = divmod(a, 1 << half), divmod(b, 1 << half)
    highs = product(a_high, b_high, half)
    crossed = product(a_high, b_low, half) ^ product(a_low, b_high, half)
    low = product(a_low, b_low, half) ^ product(highs, 1 << (half - 1), half)
    return (highs ^ crossed) << half | low


# A million products would be slow here. They distribute, so this takes one for each byte of a row.
def worth(mats):
    columns = collections.defaultdict(int)
    for row, column in mats:
        for shift in (0, 8, 16, 24):
            columns[row & (255 << shift)] ^= column
    total = 0
    for row_part, column in columns.items():
        total ^= product(row_part, column)
    return total


# A pipe is read line by line and a file is surveyed, so the two check each other.
def ask(mats):
    board = program.lines_of(mats)
    answer = program.answer(input=board.encode(), timeout=MAX_SECONDS)
    pathlib.Path("board").write_text(board)
    assert program.answer("board", timeout=MAX_SECONDS) == answer
    with open("board") as file:
        assert program.answer(stdin=file, timeout=MAX_SECONDS) == answer
    return answer


rng = random.Random(1)
mats = set()
while len(mats) < MATS:
    mats.add((rng.getrandbits(32), rng.getrandbits(32)))

answer = ask(mats)
assert answer.startswith(f"The position is worth {worth(mats)}.\n"), answer

turns = re.findall(r"row (\d+), column (\d+): turn it face (up|down)", answer)
corners = {(int(row), int(column)): side for row, column, side in turns}
rows, columns = {row for row, _ in corners}, {column for _, column in corners}
assert (len(turns), len(corners), len(rows), len(columns)) == (4, 4, 2, 2), answer
assert (max(rows), max(columns)) in mats, answer
assert all((mat in mats) == (side == "down") for mat, side in corners.items()), answer

mats ^= corners.keys()
assert worth(mats) == 0, answer
assert ask(mats).startswith("The position is worth 0.\nIt's lost against good play.")
