"""Runs the built program, which $PROGRAM names, and reads what it prints.

A roster is a dict from each name to a list of duties, with "." for any day off.
"""
import os
import pathlib
import re
import subprocess
import tempfile
import time
from collections import namedtuple

Run = namedtuple("Run", "exit_code report stderr seconds")


def attempt(ward, *options, start=None, mend=None):
    """Takes the text of the ward's file, and of any roster to give to --start or --mend."""
    with tempfile.TemporaryDirectory(dir=".") as folder:
        pathlib.Path(folder, "ward").write_text(ward)
        command = [os.path.abspath(os.environ["PROGRAM"]), "ward", *map(str, options)]
        for name, text in [("start", start), ("mend", mend)]:
            if text is not None:
                pathlib.Path(folder, name).write_text(text)
                command += [f"--{name}", name]

        began = time.monotonic()
        ended = subprocess.run(command, cwd=folder, capture_output=True)
        seconds = time.monotonic() - began
    return Run(ended.returncode, ended.stdout.decode(), ended.stderr.decode(), seconds)


def run(ward, *options, start=None, mend=None):
    """It's like `attempt`, but the program has to succeed."""
    result = attempt(ward, *options, start=start, mend=mend)
    assert result.exit_code == 0, (result.exit_code, result.stderr)
    return result


def roster_text(roster):
    return "".join(f"{name} {' '.join(row)}\n" for name, row in roster.items())


def roster_in(report):
    grid = [line.replace("-", ".").split() for line in report.split("\n\n")[0].splitlines()[2:]]
    return {name: row for name, *row in grid}


def score_in(report):
    return int(re.search(r"^Score: (\d+) = ", report, re.M)[1])
