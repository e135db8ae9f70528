#!/usr/bin/env python3
"""Has the built program judged on random wards at and just past each limit of the vector code."""
import random

from judge import check_mend, check_search
from program import attempt, roster_text
from ward_model import DAY, DayWish, ExtraRest, Leave, Person, Shift, Total, Ward, ward_text


def extreme_person(rng, days, shifts, weights):
    duties = [".", *shifts]
    wishes = []
    for _ in range(rng.randrange(4)):
        if rng.random() < 0.5:
            low = rng.randrange(days + 2)
            wishes.append(Total(rng.choice([None, *shifts]), low, low + rng.randrange(3), rng.choice(weights)))
        else:
            some_days = rng.sample(range(days), rng.randint(1, min(days, 4)))
            is_wanted = rng.choice([True, False])
            wishes.append(DayWish(rng.choice(duties), some_days, rng.choice(weights), is_wanted))
    starts = [rng.randrange(days + 1) for _ in range(rng.randrange(3))]
    times = [(shift.start + shift.minutes - early) % DAY for shift in shifts.values() for early in (0, 1)]
    return Person(
        leave=[Leave(first, first + rng.randrange(3), rng.choice([0, rng.choice(times)])) for first in starts],
        previous=rng.choices(rng.choice([duties, list(shifts)]), k=rng.choice([0, 3, 9, 27, 40])),
        wishes=wishes,
    )


def extreme_ward(rng):
    people, days = rng.choice([(3, 5), (2, 33), (4, 65), (33, 8), (129, 3), (256, 2), (257, 2)])
    count = rng.choice([1, 2, 3, 3, 4])
    shifts = {f"S{at}": Shift(rng.randrange(DAY), rng.choice([1, 480, 750, DAY])) for at in range(count)}
    weights = rng.choice([[1, 30], [500], [1, 1000], [2000], [2001, 1_000_000]])
    staff = {f"P{at}": extreme_person(rng, days, shifts, weights) for at in range(people)}
    if weights[-1] in (1000, 2000):  # One more wish on a day or a total could tip it past 2,000.
        for person in staff.values():
            del person.wishes[2000 // weights[-1]:]
    needs = [0, 1, 2, people // 3, 1_000_000]
    return Ward(
        days=days,
        shifts=shifts,
        cover={(day, shift): rng.choice(needs) for day in range(days) for shift in shifts},
        rest=rng.choice([0, 0, 660, 661, 7 * DAY]),
        extra_rests=[
            ExtraRest(rng.choice(list(shifts)), rng.choice(list(shifts)), rng.choice([2760, 7 * DAY]))
            for _ in range(rng.randrange(3))
        ],
        max_run=rng.choice([None, 1, 5, 27, 28]),
        staff=staff,
    )


def try_ward(seed):
    """Returns whether an edited start was refused, and whether a mend of it was."""
    rng = random.Random(seed)
    ward = extreme_ward(rng)
    options = ["--moves", 600, "--seed", seed]

    def search(start):
        return check_search(ward, attempt(ward_text(ward), *options, start=roster_text(start)), start)

    def mend(listed, first, cost, kept=()):
        terms = ["--from", first + 1, "--change-cost", cost, *(["--keep", ",".join(kept)] if kept else [])]
        run = attempt(ward_text(ward), *options, *terms, mend=roster_text(listed))
        return check_mend(ward, run, listed, first, cost, kept)

    roster = search(ward.idle_roster())

    # The manager edits one day of the report, which may or may not leave it safe.
    rng.choice(list(roster.values()))[rng.randrange(ward.days)] = rng.choice(list(ward.shifts))
    is_start_refused = search(roster) is None

    # That roster is published. Then someone falls sick, and someone else's row is left out.
    sick_day = rng.randrange(ward.days)
    rng.choice(list(ward.staff.values())).leave.append(Leave(sick_day, sick_day + 6, rng.choice([0, DAY - 1])))
    del roster[rng.choice(list(roster))]
    first = rng.choice([0, sick_day, rng.randrange(ward.days)])
    cost = rng.choice([1, 50, 2000, 2001, 1_000_000])
    is_mend_refused = mend(roster, first, cost) is None

    # Then some people can't be reached. Leaving out just one can bring a ward within a limit.
    names = list(ward.staff)
    mend(roster, first, cost, kept=rng.sample(names, rng.choice([1, 1, len(names) // 2, len(names) - 1, len(names)])))
    return is_start_refused, is_mend_refused


refusals = []
for seed in range(200):
    try:
        refusals.append(try_ward(seed))
    except AssertionError as error:
        raise AssertionError(f"the ward of seed {seed} failed") from error

refused_starts, refused_mends = map(sum, zip(*refusals))
assert 40 < refused_starts < 160, refused_starts
assert 10 < refused_mends < 100, refused_mends
