#!/usr/bin/env python3
# Gives the built program a file of ten million scattered mats, in which dozens of pairs share a hash.
import os
import random
import subprocess

import program

MATS = 10_000_000
MAX_SECONDS = 60

rng = random.Random(1)
with open("board", "w") as board:
    for _ in range(MATS // 1000):
        mats = [(rng.getrandbits(32), rng.getrandbits(32)) for _ in range(1000)]
        board.write(program.lines_of(mats))

# A pipe is read line by line, with none of the survey's code.
with subprocess.Popen(["cat", "board"], stdout=subprocess.PIPE) as cat:
    expected = program.answer(stdin=cat.stdout, timeout=MAX_SECONDS)
assert "turn these four" in expected, expected

# Each run has a new key, and its cores take different blocks.
for _ in range(20):
    assert program.answer("board", timeout=MAX_SECONDS) == expected

with open("board") as board:
    first_line = board.readline()
with open("board", "a") as board:
    board.write(first_line)
message = f"hustler: line {MATS + 1}: that mat is already listed\n"
assert program.run("board", timeout=MAX_SECONDS) == (2, "", message)
os.remove("board")
