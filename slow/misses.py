#!/usr/bin/env python3
"""Counts how often the program, with its default moves and seed, misses a small ward's best score.

README.md has its figures. Run it as: PROGRAM=tmp/roster slow/misses.py
"""
import pathlib
import sys

sys.path.insert(0, str(pathlib.Path(__file__).parent.parent / "test"))
from small_wards import long_rest, misses, rota, rota_in_turns, three_shifts, wishes_alone


def quarter_in_turns(rng):
    return rota_in_turns(rng, weeks=13)


for draw, count in [
    (rota, 480),
    (rota_in_turns, 200),
    (quarter_in_turns, 100),
    (long_rest, 100),
    (wishes_alone, 100),
    (three_shifts, 200),
]:
    missed = sorted(misses(draw, count))
    print(f"{draw.__name__}: missed {len(missed)} of {count}, by {missed}", flush=True)
