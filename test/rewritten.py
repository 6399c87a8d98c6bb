#!/usr/bin/env python3
# Stops the built program partway through a real file, and changes the file.
import os
import pathlib
import signal
import subprocess
import sys
import time

BOARD = pathlib.Path("board")
PADDING = b"\n" * 30_000_000
OLD = b"\n1 1" + PADDING + b"1 2\n"
NEW = b"\n1 4" + PADDING + b"1 8\n"


def bytes_read(process):
    return int(pathlib.Path(f"/proc/{process.pid}/io").read_text().split()[1])


# Returns False if it was too late, as it may be on a busy machine.
def stop_partway(process):
    while process.poll() is None:
        if bytes_read(process) > 1_000_000:
            os.kill(process.pid, signal.SIGSTOP)
            event = os.waitid(os.P_PID, process.pid, os.WSTOPPED | os.WEXITED | os.WNOWAIT)
            return event.si_code == os.CLD_STOPPED and bytes_read(process) < len(PADDING)
    return False


def run_during(change, mode, skipped):
    for _ in range(20):
        BOARD.write_bytes(OLD)
        with open(BOARD, mode, buffering=0) as stdin:
            stdin.read(skipped)
            streams = dict(stdin=stdin, stdout=subprocess.PIPE, stderr=subprocess.PIPE)
            process = subprocess.Popen([os.environ["PROGRAM"]], text=True, **streams)
        try:
            if is_partway := stop_partway(process):
                time.sleep(0.05)  # So that the disk's clock moves on.
                change()
        finally:
            process.send_signal(signal.SIGCONT)
        stdout, stderr = process.communicate()
        if is_partway:
            return process.returncode, stdout, stderr
    sys.exit("the program was never stopped partway")


def rewrite():
    BOARD.write_bytes(NEW)


# This is what `cp -p` does, if the two boards have the same time.
def rewrite_and_keep_time():
    before = BOARD.stat()
    rewrite()
    os.utime(BOARD, ns=(before.st_atime_ns, before.st_mtime_ns))


def cut_short():
    os.truncate(BOARD, 100)


if not os.path.exists("/proc/self/io"):
    print("skipped: this system doesn't say how much a process has read")
    sys.exit()

REFUSAL = (2, "", 'hustler: "standard input": it has changed since it was read\n')

# The file is given whole, with a line already read, and open for writing too.
for way in [("rb", 0), ("rb", 1), ("r+b", 0)]:
    for change in [rewrite, rewrite_and_keep_time, cut_short]:
        outcome = run_during(change, *way)
        assert outcome == REFUSAL, (way, change.__name__, outcome)

    # Another reader changes nothing.
    code, stdout, stderr = run_during(BOARD.read_bytes, *way)
    assert code == 0 and stdout.startswith("The position is worth 3.\n"), (way, stdout, stderr)

BOARD.unlink()
