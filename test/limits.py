#!/usr/bin/env python3
"""Runs the built program on random wards at and just past each limit of the vector code.

Each report is judged from its text, by rules that are written here from README.md alone.
"""
import random
import re

from program import attempt, roster_in, roster_text
from ward_model import DAY, DayWish, ExtraRest, Leave, Person, Shift, Total, Ward, ward_text


def extreme_person(rng, days, shifts, weights):
    duties = [".", *shifts]
    wishes = []
    for _ in range(rng.randrange(4)):
        if rng.random() < 0.5:
            low = rng.randrange(days + 2)
            wishes.append(Total(rng.choice([None, *shifts]), low, low + rng.randrange(3), rng.choice(weights)))
        else:
            some_days = rng.sample(range(days), rng.randint(1, min(days, 4)))
            is_wanted = rng.choice([True, False])
            wishes.append(DayWish(rng.choice(duties), some_days, rng.choice(weights), is_wanted))
    starts = [rng.randrange(days + 1) for _ in range(rng.randrange(3))]
    times = [(shift.start + shift.minutes - early) % DAY for shift in shifts.values() for early in (0, 1)]
    return Person(
        leave=[Leave(first, first + rng.randrange(3), rng.choice([0, rng.choice(times)])) for first in starts],
        previous=rng.choices(rng.choice([duties, list(shifts)]), k=rng.choice([0, 3, 9, 27, 40])),
        wishes=wishes,
    )


def extreme_ward(rng):
    people, days = rng.choice([(3, 5), (2, 33), (4, 65), (33, 8), (129, 3), (256, 2), (257, 2)])
    count = rng.choice([1, 2, 3, 3, 4])
    shifts = {f"S{at}": Shift(rng.randrange(DAY), rng.choice([1, 480, 750, DAY])) for at in range(count)}
    weights = rng.choice([[1, 30], [500], [1, 1000], [2000], [2001, 1_000_000]])
    staff = {f"P{at}": extreme_person(rng, days, shifts, weights) for at in range(people)}
    if weights[-1] in (1000, 2000):  # One more wish on a day or a total could tip it past 2,000.
        for person in staff.values():
            del person.wishes[2000 // weights[-1]:]
    needs = [0, 1, 2, people // 3, 1_000_000]
    return Ward(
        days=days,
        shifts=shifts,
        cover={(day, shift): rng.choice(needs) for day in range(days) for shift in shifts},
        rest=rng.choice([0, 0, 660, 661, 7 * DAY]),
        extra_rests=[
            ExtraRest(rng.choice(list(shifts)), rng.choice(list(shifts)), rng.choice([2760, 7 * DAY]))
            for _ in range(rng.randrange(3))
        ],
        max_run=rng.choice([None, 1, 5, 27, 28]),
        staff=staff,
    )


def is_safe(ward, person, row):
    worked, run = [], 0
    for day, duty in enumerate(person.previous + row, -len(person.previous)):
        run = 0 if duty == "." else run + 1
        if duty == ".":
            continue
        start = DAY * day + ward.shifts[duty].start
        end = start + ward.shifts[duty].minutes
        if day >= 0:
            if run > (ward.max_run or run):
                return False
            for first, last, time in person.leave:
                if first <= day <= last or (day < first and end > DAY * first + time):
                    return False
            for past, past_end in worked:
                extras = [owed for *pair, owed in ward.extra_rests if pair == [past, duty]]
                if start - past_end < max([ward.rest, *extras]):
                    return False
        worked.append((duty, end))
    return True


def count(ward, rows):
    """Returns the score, the shortages and the unmet wishes."""
    score, shortages, unmet = 0, [], []
    for (day, shift), needed in ward.cover.items():
        missing = needed - sum(row[day] == shift for row in rows.values())
        score += 1000 * missing if missing > 0 else -missing
        if missing > 0:
            shortages.append((str(day + 1), shift, str(missing), str(needed)))
    for name, row in rows.items():
        for wish in ward.staff[name].wishes:
            if isinstance(wish, Total):
                total = row.count(wish.shift) if wish.shift else len(row) - row.count(".")
                misses = max(wish.low - total, total - wish.high, 0)
            else:
                misses = sum((row[day] == wish.duty) != wish.is_wanted for day in wish.days)
            score += wish.weight * misses
            if misses:
                unmet.append((name, str(wish.weight * misses)))
    return score, shortages, unmet


def check_report(ward, report, start, seed, change_points=lambda rows: 0):
    """Returns the roster that's printed."""
    rows = roster_in(report)
    assert list(rows) == list(start) and all(len(row) == ward.days for row in rows.values()), seed
    assert all(is_safe(ward, ward.staff[name], row) for name, row in rows.items()), seed

    score, shortages, unmet = count(ward, rows)
    score += change_points(rows)
    start_score = count(ward, start)[0] + change_points(start)
    assert f"\nScore: {score} = " in report and f"Starting score: {start_score}\n" in report, seed
    assert re.findall(r"day (\d+) \(\w+\), (\w+): (\d+) short of the (\d+)", report) == shortages, seed
    assert re.findall(r"(\w+) wanted .* \(\+(\d+)\)", report) == unmet, seed
    assert score < start_score or rows == start, seed
    return rows


def search(ward, start, seed):
    """Returns the roster that's printed, or None if the start is refused."""
    run = attempt(ward_text(ward), "--moves", 600, "--seed", seed, start=roster_text(start))
    is_start_safe = all(is_safe(ward, ward.staff[name], row) for name, row in start.items())
    assert run.exit_code == (0 if is_start_safe else 1), (seed, run.stderr)
    if not is_start_safe:
        assert run.report == "", seed
        return None
    return check_report(ward, run.report, start, seed)


def without_unsafe_shifts(ward, person, row):
    kept = []
    for duty in row:
        kept.append(duty if is_safe(ward, person, kept + [duty]) else ".")
    return kept


def mend(ward, listed, first, cost, seed, kept=()):
    """Returns the roster that's printed, or None if the past is refused."""
    keep = ["--keep", ",".join(kept)] if kept else []
    options = ["--moves", 600, "--seed", seed, "--from", first + 1, "--change-cost", cost, *keep]
    run = attempt(ward_text(ward), *options, mend=roster_text(listed))
    published = {name: listed.get(name, ["."] * ward.days) for name in ward.staff}
    at_fault = {name for name, row in published.items() if not is_safe(ward, ward.staff[name], row[:first])}
    assert run.exit_code == (1 if at_fault else 0), (seed, run.stderr)
    warned_of = re.findall(r"'(\w+)' has no row, so counts as published off\n", run.stderr)
    assert warned_of == [name for name in ward.staff if name not in listed], seed
    if at_fault:
        named = re.findall(r"(\w+)'s shift on day (\d+)", run.stderr)
        assert run.report == "" and {name for name, _ in named} == at_fault, seed
        assert all(int(day) <= first for _, day in named), seed
        return None

    def changes(rows):
        return [
            (name, str(day + 1), was.replace(".", "off"), duty.replace(".", "off"))
            for name, row in rows.items()
            for day, (was, duty) in enumerate(zip(published[name], row))
            if was != duty
        ]

    start = {name: without_unsafe_shifts(ward, ward.staff[name], row) for name, row in published.items()}
    rows = check_report(ward, run.report, start, seed, lambda rows: cost * len(changes(rows)))
    assert all(row[:first] == published[name][:first] for name, row in rows.items()), seed
    assert all(rows[name] == start[name] for name in kept), seed
    assert set(kept) != set(rows) or "\nMoves: 0\n" in run.report, seed
    assert re.findall(r"(\w+), day (\d+) \(\w+\): (\w+) to (\w+)", run.report) == changes(rows), seed
    assert f" + {cost * len(changes(rows))} for changes\n" in run.report, seed
    return rows


refusals = refused_mends = 0
for seed in range(200):
    rng = random.Random(seed)
    ward = extreme_ward(rng)
    rows = search(ward, {name: ["."] * ward.days for name in ward.staff}, seed)

    # The manager edits one day of the report, which may or may not leave it safe.
    rng.choice(list(rows.values()))[rng.randrange(ward.days)] = rng.choice(list(ward.shifts))
    refusals += search(ward, rows, seed) is None

    # That roster is published. Then someone falls sick, and someone else's row is left out.
    sick_day = rng.randrange(ward.days)
    rng.choice(list(ward.staff.values())).leave.append(Leave(sick_day, sick_day + 6, rng.choice([0, DAY - 1])))
    del rows[rng.choice(list(rows))]
    first = rng.choice([0, sick_day, rng.randrange(ward.days)])
    cost = rng.choice([1, 50, 2000, 2001, 1_000_000])
    refused_mends += mend(ward, rows, first, cost, seed) is None

    # Then some people can't be reached. Leaving out just one can bring a ward within a limit.
    names = list(ward.staff)
    kept = rng.sample(names, rng.choice([1, 1, len(names) // 2, len(names) - 1, len(names)]))
    mend(ward, rows, first, cost, seed, kept)

assert 40 < refusals < 160, refusals
assert 10 < refused_mends < 100, refused_mends
