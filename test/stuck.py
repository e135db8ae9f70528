#!/usr/bin/env python3
"""Runs the built program on small wards where a search can get stuck."""
from concurrent.futures import ThreadPoolExecutor

from program import run, score_in
from small_wards import long_rest, misses, rota_in_turns, three_shifts, wishes_alone

# These wards are drawn the same way each time. They get a fifth of the default moves.
kinds = [rota_in_turns, long_rest, wishes_alone, three_shifts]
missed = {draw.__name__: misses(draw, 40, "--moves", 200_000) for draw in kinds}
assert not any(missed.values()), missed


def expect_on_ten_seeds(best, ward):
    with ThreadPoolExecutor() as pool:
        scores = list(pool.map(lambda seed: score_in(run(ward, "--seed", seed).report), range(1, 11)))
    assert scores == [best] * 10, scores


# Only taking turns covers every day, and a gap in the turns can't be closed by a few changes.
expect_on_ten_seeds(75, """\
days 28 from mon
shift C 08:00-08:00
rest 48h
cover 1 C
staff Ann Bob Cy
leave Bob 2
wish Ann off on 8
wish Ann C on 9 weight 25
wish Bob C on 20 weight 25
wish Cy off on 1 weight 5
wish Cy C on 16 weight 25
wish Cy off on 19 weight 25
""")

# The cheapest shift is always one that's wished for, and that leaves no room for a second.
expect_on_ten_seeds(6020, """\
days 8 from mon
shift D 08:00-16:00
rest 144h
cover 1 D
staff Ann
wish Ann D on 3,7
""")
