"""Judges a run of the program from what it printed, by rules that are written from README.md alone.

A new rule of a ward or a mend belongs here. The scripts that use this only draw the wards.
"""
import re

from program import roster_in, score_in
from ward_model import DAY, Total


def duty_on(person, row, day):
    if day >= 0:
        return row[day]
    return person.previous[day] if -day <= len(person.previous) else "."


def is_safe_day(ward, person, row, day):
    """It looks at no later day."""
    duty = row[day]
    if duty == ".":
        return True

    start = DAY * day + ward.shifts[duty].start
    end = start + ward.shifts[duty].minutes
    for first, last, time in person.leave:
        if first <= day <= last or (day < first and end > DAY * first + time):
            return False
    if ward.max_run and all(duty_on(person, row, earlier) != "." for earlier in range(day - ward.max_run, day)):
        return False

    # A shift ends within two days of its own day's midnight, so none before these can be too near.
    longest_rest = max([ward.rest, *(extra.minutes for extra in ward.extra_rests)])
    for earlier in range(day - longest_rest // DAY - 2, day):
        past = duty_on(person, row, earlier)
        if past != ".":
            extras = [extra.minutes for extra in ward.extra_rests if (extra.after, extra.before) == (past, duty)]
            past_end = DAY * earlier + ward.shifts[past].start + ward.shifts[past].minutes
            if start - past_end < max([ward.rest, *extras]):
                return False
    return True


def at_fault(ward, roster, days):
    """Returns the names of those who have an unsafe shift in the first so many days."""
    return {
        name
        for name, row in roster.items()
        if not all(is_safe_day(ward, ward.staff[name], row, day) for day in range(days))
    }


def without_unsafe_shifts(ward, person, planned):
    row = list(planned)
    for day in range(ward.days):
        if not is_safe_day(ward, person, row, day):
            row[day] = "."
    return row


def misses(wish, row):
    if isinstance(wish, Total):
        total = row.count(wish.shift) if wish.shift else len(row) - row.count(".")
        return max(wish.low - total, total - wish.high, 0)
    return sum((row[day] == wish.duty) != wish.is_wanted for day in wish.days)


def count(ward, roster):
    """Returns the score, the shortages and the unmet wishes."""
    score, shortages, unmet = 0, [], []
    for (day, shift), needed in ward.cover.items():
        missing = needed - sum(row[day] == shift for row in roster.values())
        score += 1000 * missing if missing > 0 else -missing
        if missing > 0:
            shortages.append((str(day + 1), shift, str(missing), str(needed)))
    for name, row in roster.items():
        costs = [wish.weight * misses(wish, row) for wish in ward.staff[name].wishes]
        score += sum(costs)
        unmet += [(name, str(cost)) for cost in costs if cost > 0]
    return score, shortages, unmet


def changes(published, roster):
    return [
        (name, str(day + 1), was.replace(".", "off"), duty.replace(".", "off"))
        for name, row in roster.items()
        for day, (was, duty) in enumerate(zip(published[name], row))
        if was != duty
    ]


def check_report(ward, report, start, change_points=lambda roster: 0):
    """Returns the roster that's printed."""
    roster = roster_in(report)
    assert list(roster) == list(ward.staff) and all(len(row) == ward.days for row in roster.values())
    assert not at_fault(ward, roster, ward.days)

    score, shortages, unmet = count(ward, roster)
    score += change_points(roster)
    start_score = count(ward, start)[0] + change_points(start)
    assert score_in(report) == score and f"Starting score: {start_score}\n" in report
    assert re.findall(r"day (\d+) \(\w+\), (\w+): (\d+) short of the (\d+)", report) == shortages
    assert re.findall(r"(\w+) wanted .* \(\+(\d+)\)", report) == unmet
    assert score < start_score or roster == start
    return roster


def check_search(ward, run, start):
    """Returns the roster that's printed, or None if the start was rightly refused."""
    if at_fault(ward, start, ward.days):
        assert run.exit_code == 1 and run.report == "", run.stderr
        return None

    assert run.exit_code == 0, run.stderr
    return check_report(ward, run.report, start)


def check_mend(ward, run, listed, first, cost=50, kept=()):
    """Takes the rows that were published, and the first day that may change.

    Returns the roster that's printed, or None if the past was rightly refused.
    """
    published = {**ward.idle_roster(), **listed}
    warned_of = re.findall(r"'(\w+)' has no row, so counts as published off\n", run.stderr)
    assert warned_of == [name for name in ward.staff if name not in listed], run.stderr
    if names := at_fault(ward, published, first):
        named = re.findall(r"(\w+)'s shift on day (\d+)", run.stderr)
        assert run.exit_code == 1 and run.report == "", run.stderr
        assert {name for name, _ in named} == names and all(int(day) <= first for _, day in named)
        return None

    assert run.exit_code == 0, run.stderr
    change_points = lambda roster: cost * len(changes(published, roster))
    start = {name: without_unsafe_shifts(ward, ward.staff[name], row) for name, row in published.items()}
    roster = check_report(ward, run.report, start, change_points)
    assert all(row[:first] == published[name][:first] for name, row in roster.items())
    assert all(roster[name] == start[name] for name in kept)
    assert set(kept) != set(roster) or "\nMoves: 0\n" in run.report
    assert re.findall(r"(\w+), day (\d+) \(\w+\): (\w+) to (\w+)", run.report) == changes(published, roster)
    assert f" + {change_points(roster)} for changes\n" in run.report
    return roster
