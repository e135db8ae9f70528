#!/usr/bin/env python3
"""Runs the built program, with its default moves, on small wards where a search can get stuck."""
import os
import re
import subprocess


def score(ward, *options):
    with open("ward", "w") as file:
        file.write(ward)
    command = [os.environ["PROGRAM"], "ward", *options]
    report = subprocess.run(command, check=True, stdout=subprocess.PIPE, text=True).stdout
    return int(re.search(r"^Score: (\d+)", report, re.M)[1])


def expect_on_ten_seeds(best, ward):
    scores = [score(ward, "--seed", str(seed)) for seed in range(1, 11)]
    assert scores == [best] * 10, scores


# Only taking turns covers every day, and a gap in the turns can't be closed by a few changes.
expect_on_ten_seeds(75, """\
days 28 from mon
shift C 08:00-08:00
rest 48h
cover 1 C
staff Ann Bob Cy
leave Bob 2
wish Ann off on 8
wish Ann C on 9 weight 25
wish Bob C on 20 weight 25
wish Cy off on 1 weight 5
wish Cy C on 16 weight 25
wish Cy off on 19 weight 25
""")

# The cheapest shift is always one that's wished for, and that leaves no room for a second.
expect_on_ten_seeds(6020, """\
days 8 from mon
shift D 08:00-16:00
rest 144h
cover 1 D
staff Ann
wish Ann D on 3,7
""")
