"""Draws wards like real ones, with three shifts, and has those that the program is timed on."""
import random

from ward_model import HOUR, DayWish, ExtraRest, Leave, Person, Shift, Total, Ward, daily_cover

PREVIOUS = ["EE..", ".EEL", "LLNN", "NN..", "..EE", "ELL.", ".LLL", "...N"]

# Each is a duty, and whether it's wanted.
REQUESTS = [(".", True), (".", True), ("E", True), ("L", True), ("E", False), ("N", False)]


def with_usual_rules(days, staff, needs):
    return Ward(
        days=days,
        shifts={"E": Shift(7 * HOUR, 8 * HOUR), "L": Shift(14 * HOUR, 8 * HOUR), "N": Shift(21 * HOUR + 30, 10 * HOUR)},
        cover=daily_cover(days, needs),
        staff=staff,
        rest=11 * HOUR,
        extra_rests=[ExtraRest("N", "E", 46 * HOUR), ExtraRest("N", "L", 46 * HOUR)],
        max_run=5,
    )


def typical_person(rng, days, contract_weight):
    """Returns someone, and how many shifts they're contracted for."""
    weeks = days // 7
    leave = [Leave(7 * week, 7 * week + 6) for week in range(weeks) if rng.random() < 1 / 9]
    total = round((days - 7 * len(leave)) / 7 * rng.choice([5, 5, 4.5, 4, 3]))
    previous = list(rng.choice(PREVIOUS))
    wishes = [Total(None, total, total, contract_weight), Total("N", 0, total // 3, 20)]
    wishes += [DayWish(".", [7 * week + 5, 7 * week + 6], 15) for week in range(rng.randrange(4), weeks, 4)]
    for _ in range(weeks):
        duty, is_wanted = rng.choice(REQUESTS)
        wishes.append(DayWish(duty, [rng.randrange(days)], is_wanted=is_wanted))
    return Person(leave, wishes, previous), total


def typical_ward(people, days, more_shifts=0, contract_weight=30):
    """The cover takes nearly all the contracted shifts. Of any more shifts, the first three need someone."""
    rng = random.Random(f"{people} {days} 0")
    staff, totals = zip(*(typical_person(rng, days, contract_weight) for _ in range(people)))
    daily = int(0.98 * sum(totals) / days)
    nights, lates = daily // 4, daily // 3
    needs = {"E": daily - lates - nights, "L": lates, "N": nights}
    needs.update({f"S{at}": int(at < 3) for at in range(more_shifts)})
    ward = with_usual_rules(days, {f"P{at}": person for at, person in enumerate(staff)}, needs)
    ward.shifts.update({f"S{at}": Shift((6 + at % 12) * HOUR, 6 * HOUR + 30) for at in range(more_shifts)})
    return ward


# The first four are the usual load. The rest check that it hasn't been favored at others' expense.
WARDS = {
    "20x28": typical_ward(20, 28),
    "40x35": typical_ward(40, 35),
    "60x42": typical_ward(60, 42),
    "200x365": typical_ward(200, 365),
    "tiny": typical_ward(3, 7),
    "long": typical_ward(10, 3660),
    "crowd": typical_ward(1000, 28),
    "6-shifts": typical_ward(40, 35, more_shifts=3),
    "20-shifts": typical_ward(40, 35, more_shifts=17),
    "heavy": typical_ward(40, 35, contract_weight=1_000_000),
}
