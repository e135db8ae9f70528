#!/usr/bin/env python3
"""Times builds of the program: bench/load.py PROGRAM... [--wards NAME...] [--moves N] [--runs N]

Each ward is searched from everyone off, and then again from that report. It prints each build's
best time and peak memory, and stops if two builds give different reports. It needs GNU time.
"""
import argparse
import pathlib
import subprocess
import sys
import tempfile
import time

sys.path.insert(0, str(pathlib.Path(__file__).parent.parent / "test"))
from ward_model import ward_text
from wards import WARDS

parser = argparse.ArgumentParser()
parser.add_argument("programs", nargs="+")
parser.add_argument("--wards", nargs="+", choices=WARDS, default=list(WARDS)[:4])
parser.add_argument("--moves", default="1000000")
parser.add_argument("--runs", type=int, default=3)
options = parser.parse_args()


def compare(label, *arguments):
    reports, results = set(), {program: [] for program in options.programs}
    for _ in range(options.runs):
        for program in options.programs:
            command = ["time", "-f", "%M", program, *arguments, "--moves", options.moves]
            began = time.monotonic()
            run = subprocess.run(command, check=True, capture_output=True, text=True)
            results[program].append((time.monotonic() - began, int(run.stderr) / 1024))
            reports.add(run.stdout)
    print(f"{label:18}", *("%8.3f s %5.1f MB" % min(runs) for runs in results.values()), flush=True)
    assert len(reports) == 1, "the reports differ"
    return reports.pop()


with tempfile.TemporaryDirectory() as folder:
    ward, report = pathlib.Path(folder, "ward"), pathlib.Path(folder, "report")
    for name in options.wards:
        ward.write_text(ward_text(WARDS[name]))
        report.write_text(compare(name, ward))
        compare(f"{name} again", ward, "--start", report, "--seed", "2")
