#!/usr/bin/env python3
# Gives the built program a file of ten million scattered mats, in which dozens of pairs share a hash.
import os
import random
import subprocess

MATS = 10_000_000
MAX_SECONDS = 60


def run(*arguments, **streams):
    command = [os.environ["PROGRAM"], *arguments]
    done = subprocess.run(command, capture_output=True, timeout=MAX_SECONDS, **streams)
    return done.returncode, done.stdout, done.stderr


rng = random.Random(1)
with open("board", "w") as board:
    for _ in range(MATS // 1000):
        lines = [f"{rng.getrandbits(32)} {rng.getrandbits(32)}\n" for _ in range(1000)]
        board.write("".join(lines))

# A pipe is read line by line, with none of the survey's code.
with subprocess.Popen(["cat", "board"], stdout=subprocess.PIPE) as cat:
    expected = run(stdin=cat.stdout)
assert expected[0] == 0 and b"turn these four" in expected[1], expected

# Each run has a new key, and its cores take different turns.
for _ in range(20):
    assert run("board") == expected

with open("board") as board:
    first_line = board.readline()
with open("board", "a") as board:
    board.write(first_line)
message = f"hustler: line {MATS + 1}: that mat is already listed\n".encode()
assert run("board") == (2, b"", message)
os.remove("board")
