#!/usr/bin/env python3
# Times $PROGRAM on up to 300 million mats. It needs four cores, 7 GB of disk and as much memory to
# cache it, and a build that's optimized:
#
#     stet build -o hustler && PROGRAM=./hustler slow/larger_boards.py
import math
import os
import random
import subprocess
import tempfile
import time

MAX_SECONDS = 5

# How much longer a mat may take among 300 million than among 100 million.
MAX_SLOWDOWN = 1.5


# Every row has the same columns, which makes the file quick to write.
def write_board(path, count, pick):
    width = math.isqrt(count) + 1
    lines = b"".join(b"ROW %d\n" % column for column in pick(width))
    with open(path, "wb") as board:
        for row in pick(width):
            board.write(lines.replace(b"ROW", b"%d" % row))
        board.flush()
        os.fsync(board.fileno())


def seconds_for(path):
    start = time.monotonic()
    subprocess.run([os.environ["PROGRAM"], path], check=True, stdout=subprocess.DEVNULL)
    return time.monotonic() - start


def scattered(count):
    return random.sample(range(1 << 32), count)


random.seed(1)
with tempfile.TemporaryDirectory() as folder:
    path = f"{folder}/board"
    for shape, pick in [("packed", range), ("scattered", scattered)]:
        seconds = {}
        for millions in (100, 300):
            write_board(path, millions * 1_000_000, pick)
            seconds[millions] = min(seconds_for(path) for _ in range(3))
            print(f"{millions} million {shape}: {seconds[millions]:.2f} s", flush=True)

        assert seconds[300] < MAX_SECONDS
        assert seconds[300] / 300 < MAX_SLOWDOWN * seconds[100] / 100
