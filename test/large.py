#!/usr/bin/env python3
"""Has the built program judged on large wards: a search, another from its report, and two mends."""
import random

from judge import changes, check_mend, check_search
from program import roster_text, run, score_in
from ward_model import DayWish, Leave, Person, Total, ward_text
from wards import with_usual_rules


def person_with_long_leave(rng, days):
    first = rng.randrange(days)
    away = 1 + rng.randrange(days // 6)
    total = (days - away) * 2 // 3
    wishes = [DayWish(rng.choice(".ELN"), [day]) for day in rng.sample(range(days), days // 5)]
    return Person([Leave(first, first + away - 1)], [Total(None, total, total, 30), *wishes])


def try_ward(people, days, needs, has_enough_staff, has_stand_ins, moves=1_000_000):
    rng = random.Random(people)
    ward = with_usual_rules(days, {f"P{at}": person_with_long_leave(rng, days) for at in range(people)}, needs)

    searched = run(ward_text(ward), "--moves", moves)
    published = check_search(ward, searched, ward.idle_roster())
    assert ("\nShortages: none\n" in searched.report) == has_enough_staff
    print(f"{people} people, {days} days: score {score_in(searched.report)} in {searched.seconds:.1f} s")

    check_search(ward, run(ward_text(ward), "--seed", 2, "--moves", 10_000, start=searched.report), published)

    # Someone's leave is moved to a week in the middle, and the report is mended from the day before.
    first = days // 2
    ward.staff["P0"].leave = [Leave(first + 1, first + 7)]

    def called_by_mend(kept=()):
        keep = ["--keep", ",".join(sorted(kept))] if kept else []
        mended = run(ward_text(ward), "--from", first + 1, "--moves", 10_000, *keep, mend=roster_text(published))
        called = {name for name, *_ in changes(published, check_mend(ward, mended, published, first, kept=kept))}
        assert called
        return called

    # No stand-in answers, and nor does P1.
    stand_ins = called_by_mend() - {"P0"}
    assert bool(stand_ins) == has_stand_ins
    kept = stand_ins | {"P1"}
    assert not kept & called_by_mend(kept)


try_ward(30, 28, {"E": 7, "L": 6, "N": 4}, has_enough_staff=True, has_stand_ins=True)
try_ward(30, 28, {"E": 10, "L": 9, "N": 7}, has_enough_staff=False, has_stand_ins=False)
try_ward(200, 366, {"E": 50, "L": 40, "N": 25}, has_enough_staff=True, has_stand_ins=True, moves=300_000)
try_ward(10, 3660, {"E": 2, "L": 1, "N": 1}, has_enough_staff=True, has_stand_ins=False, moves=100_000)
