#!/usr/bin/env python3
# Changes a board through a memory mapping, which leaves its times alone, while the built program
# waits for its record.
import mmap
import os
import subprocess

with open("board", "w") as board:
    board.write("4 4\n1 2\n3 4\n12 1\n")
    board.writelines(f"0 {1_000_000_000 + i}\n" for i in range(45_000))
os.mkfifo("game")

with open("board", "r+b") as board, mmap.mmap(board.fileno(), 0) as mapped:
    mapped[:3] = b"4 4"  # Only the first write to a page sets the times.
    command = [os.environ["PROGRAM"], "--game", "game", "board"]
    process = subprocess.Popen(command, text=True, stdout=subprocess.PIPE, stderr=subprocess.PIPE)

    # The program opens the record once it has read the board.
    with open("game", "w"):
        mapped[:3] = b"5 5"
    outcome = (*process.communicate(timeout=60), process.returncode)

assert outcome == ("", 'hustler: "board": it has changed since it was read\n', 2), outcome
