# Runs the built program, $PROGRAM, for the scripts in this folder.
import collections
import os
import subprocess

Outcome = collections.namedtuple("Outcome", "code stdout stderr")


# The options are those of `subprocess.run`. The output is decoded here, so that a CR would be seen.
def run(*arguments, **options):
    done = subprocess.run([os.environ["PROGRAM"], *arguments], capture_output=True, **options)
    return Outcome(done.returncode, done.stdout.decode(), done.stderr.decode())


# Returns what it printed, and checks that it had no complaint.
def answer(*arguments, code=0, **options):
    outcome = run(*arguments, **options)
    assert (outcome.code, outcome.stderr) == (code, ""), outcome
    return outcome.stdout


def lines_of(mats):
    return "".join(f"{row} {column}\n" for row, column in mats)
