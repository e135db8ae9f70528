#!/usr/bin/env python3
"""Runs the built program on large wards, and checks each report from its printed text alone."""
import random
import re

from program import roster_in, roster_text, run, score_in

# Each shift's start and end, in minutes after its own day's midnight.
SHIFTS = {"E": (420, 900), "L": (840, 1320), "N": (1290, 1890)}
RULES = """shift E 07:00-15:00
shift L 14:00-22:00
shift N 21:30-07:30
rest 11h
rest 46h from N to E,L
max-run 5
"""


def make_person(rng, days):
    first = rng.randrange(days)
    leave = range(first, first + 1 + rng.randrange(days // 6))
    return {
        "leave": leave,
        "total": (days - len(leave)) * 2 // 3,
        "wishes": {day: rng.choice(".ELN") for day in rng.sample(range(days), days // 5)},
    }


def ward_text(staff, days, cover):
    lines = [f"days {days} from mon", RULES]
    lines += [f"cover {needed} {shift}" for shift, needed in cover.items()]
    for name, person in staff.items():
        lines.append(f"staff {name}")
        lines.append(f"leave {name} {person['leave'].start + 1}-{person['leave'].stop}")
        lines.append(f"wish {name} total {person['total']} weight 30")
        lines += [f"wish {name} {duty} on {day + 1}" for day, duty in person["wishes"].items()]
    return "\n".join(lines)


def check_safety(person, row):
    assert max(map(len, "".join(row).split("."))) <= 5
    worked = [(day, shift) for day, shift in enumerate(row) if shift != "."]
    for at, (day, shift) in enumerate(worked):
        start, end = (1440 * day + minute for minute in SHIFTS[shift])
        assert end <= 1440 * person["leave"].start or start >= 1440 * person["leave"].stop
        for past_day, past in worked[max(at - 3, 0):at]:
            hours = 46 if past == "N" and shift != "N" else 11
            assert start - (1440 * past_day + SHIFTS[past][1]) >= 60 * hours


def check_report(report, staff, days, cover, change_points=0):
    rows = roster_in(report)
    assert list(rows) == list(staff) and all(len(row) == days for row in rows.values())

    score, shortages, unmet = change_points, [], []
    for day, column in enumerate(zip(*rows.values())):
        for shift, needed in cover.items():
            missing = needed - column.count(shift)
            score += 1000 * missing if missing > 0 else -missing
            if missing > 0:
                shortages.append((str(day + 1), shift, str(missing)))

    for name, person in staff.items():
        row = rows[name]
        check_safety(person, row)
        costs = [30 * abs(days - row.count(".") - person["total"])]
        costs += [10 * (row[day] != duty) for day, duty in person["wishes"].items()]
        score += sum(costs)
        unmet += [(name, str(cost)) for cost in costs if cost > 0]

    assert re.findall(r"day (\d+) \(\w+\), (\w): (\d+) short", report) == shortages
    assert re.findall(r"(\w+) wanted .* \(\+(\d+)\)", report) == unmet
    assert score_in(report) == score
    return score, len(shortages)


def try_ward(people, days, cover, has_enough_staff, has_stand_ins, moves=1_000_000):
    rng = random.Random(people)
    staff = {f"P{at}": make_person(rng, days) for at in range(people)}
    ward = ward_text(staff, days, cover)
    _, report, _, seconds = run(ward, "--moves", moves)
    score, shortages = check_report(report, staff, days, cover)
    assert (shortages == 0) == has_enough_staff
    print(f"{people} people, {days} days: score {score} in {seconds:.1f} s")

    again = run(ward, "--seed", 2, "--moves", 10_000, start=report).report
    assert f"Starting score: {score}\n" in again
    assert check_report(again, staff, days, cover)[0] <= score

    # Someone's leave is moved to a week in the middle, and the report is mended from the day before.
    first = days // 2
    staff["P0"]["leave"] = range(first + 1, first + 8)
    ward = ward_text(staff, days, cover)
    published = roster_in(report)

    def mend(*options):
        """Returns the names of those who have to be called."""
        mended = run(ward, "--from", first + 1, "--moves", 10_000, *options, mend=roster_text(published)).report
        changes = [
            (name, day + 1)
            for name, row in roster_in(mended).items()
            for day, duty in enumerate(row)
            if duty != published[name][day]
        ]
        assert changes and all(day > first for _, day in changes)
        assert [(name, int(day)) for name, day in re.findall(r"(\w+), day (\d+) ", mended)] == changes
        check_report(mended, staff, days, cover, 50 * len(changes))
        return {name for name, _ in changes}

    # No stand-in answers, and nor does P1.
    called = mend() - {"P0"}
    assert bool(called) == has_stand_ins
    kept = called | {"P1"}
    assert not kept & mend("--keep", ",".join(sorted(kept)))


try_ward(30, 28, {"E": 7, "L": 6, "N": 4}, has_enough_staff=True, has_stand_ins=True)
try_ward(30, 28, {"E": 10, "L": 9, "N": 7}, has_enough_staff=False, has_stand_ins=False)
try_ward(200, 366, {"E": 50, "L": 40, "N": 25}, has_enough_staff=True, has_stand_ins=True, moves=300_000)
try_ward(10, 3660, {"E": 2, "L": 1, "N": 1}, has_enough_staff=True, has_stand_ins=False, moves=100_000)
