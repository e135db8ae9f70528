#!/usr/bin/env python3
"""Compares --mend with writing every published duty as a wish, with the default moves and seed.

README.md has its figures. Run it as: PROGRAM=tmp/roster slow/mends.py
"""
import pathlib
import sys
from statistics import mean

sys.path.insert(0, str(pathlib.Path(__file__).parent.parent / "test"))
from sick_weeks import Result, mend_both_ways

mends, by_wishes = zip(*map(mend_both_ways, range(60)))
for way, results in [("--mend", mends), ("wishes", by_wishes)]:
    for field, values in zip(Result._fields, zip(*results)):
        print(f"{way} {field}: mean {mean(values):.2f}, from {min(values):.4g} to {max(values):.4g}")

assert mean(each.score for each in mends) <= mean(each.score for each in by_wishes)
assert mean(each.seconds for each in mends) <= mean(each.seconds for each in by_wishes)
