#!/usr/bin/env python3
"""Checks that mends score as well as writing every published duty as a wish does."""
from concurrent.futures import ThreadPoolExecutor

from sick_weeks import mend_both_ways

# These months are drawn the same way each time. slow/mends.py has more, and times them.
with ThreadPoolExecutor() as pool:
    mends, by_wishes = zip(*pool.map(mend_both_ways, range(6)))

assert sum(each.score for each in mends) <= sum(each.score for each in by_wishes), (mends, by_wishes)
assert all(each.shortages == 0 and each.changes <= 17 for each in mends), mends
