"""Draws small wards, and works out the lowest score that each can have, without the program."""
import itertools
import random
from concurrent.futures import ThreadPoolExecutor

from program import run, score_in
from ward_model import DAY, HOUR, DayWish, Leave, Person, Shift, Ward, daily_cover, ward_text

ON_CALL = {"C": Shift(8 * HOUR, DAY)}
DAYTIME = {"D": Shift(8 * HOUR, 8 * HOUR)}
THREE_SHIFTS = {"E": Shift(7 * HOUR, 8 * HOUR), "L": Shift(14 * HOUR, 8 * HOUR), "N": Shift(22 * HOUR, 9 * HOUR)}


def small_ward(rng, people, days, shifts, rest, max_wishes=4):
    """It has only what `lowest_score` knows of: cover, one rest, whole days of leave and wishes for a duty."""
    staff = {}
    for at in range(people):
        first = rng.randrange(days)
        wishes = [
            DayWish(rng.choice([".", *shifts]), [rng.randrange(days)], rng.choice([5, 10, 25]))
            for _ in range(rng.randint(0, max_wishes))
        ]
        away = range(first, min(first + rng.choice([0, 0, 0, 0, 1, 1, 3]), days))
        staff[f"P{at}"] = Person([Leave(day, day) for day in away], wishes)
    return Ward(days, shifts, daily_cover(days, dict.fromkeys(shifts, 1)), staff, rest)


def rota(rng):
    return small_ward(rng, rng.randint(2, 5), 7 * rng.randint(1, 4), ON_CALL, DAY * rng.randint(1, 4))


def rota_in_turns(rng, weeks=4):
    """The rest is so long that every day is covered only if everyone takes strict turns."""
    people = rng.randint(2, 5)
    return small_ward(rng, people, 7 * weeks, ON_CALL, DAY * (people - 1), max_wishes=weeks + 2)


def long_rest(rng):
    """The first and last days have to be worked to fit in the most shifts."""
    days_off = rng.randint(3, 7)
    days = (days_off + 1) * rng.randint(1, 3) + 1
    return small_ward(rng, 1, days, DAYTIME, DAY * days_off, max_wishes=days)


def wishes_alone(rng):
    """It's like the last kind, but a wish asks for the shifts, and no cover does."""
    ward = long_rest(rng)
    ward.staff["P0"].wishes += [DayWish("D", [day], 500) for day in range(ward.days)]
    ward.cover = daily_cover(ward.days, {"D": 0})
    return ward


def three_shifts(rng):
    rest = HOUR * rng.choice([11, 24, 48, 72, 120])
    return small_ward(rng, rng.randint(1, 3), rng.randint(7, 14), THREE_SHIFTS, rest)


def choices(ward, person, day, rested_at):
    """Lists each duty that's safe, its cost to wishes, and the time on the next day when it leaves
    the person rested."""
    found = [(".", max(rested_at - DAY, 0))]
    for name, (start, minutes) in ward.shifts.items():
        end = start + minutes
        last_day = day + (end - 1) // DAY
        if start >= rested_at and not any(leave.first <= last_day and day <= leave.last for leave in person.leave):
            found.append((name, max(end + ward.rest - DAY, 0)))
    cost = lambda duty: sum(wish.weight for wish in person.wishes if day in wish.days and wish.duty != duty)
    return [(duty, cost(duty), time) for duty, time in found]


def lowest_score(ward, ceiling):
    """Goes day by day, and keeps the lowest score for each set of times when the staff are rested.

    It drops a roster once that's above the ceiling, and fails if they all are.
    """
    staff = list(ward.staff.values())
    lowest = {(0,) * len(staff): 0}
    for day in range(ward.days):
        before, lowest = lowest, {}
        for times, so_far in before.items():
            options = [choices(ward, person, day, time) for person, time in zip(staff, times)]
            for chosen in itertools.product(*options):
                duties, costs, next_times = zip(*chosen)
                missing = [ward.cover[day, shift] - duties.count(shift) for shift in ward.shifts]
                score = so_far + sum(costs) + sum(1000 * n if n > 0 else -n for n in missing)
                if score <= lowest.get(next_times, ceiling):
                    lowest[next_times] = score
    return min(lowest.values())


def misses(draw, count, *options):
    """Returns how far the program is above the lowest score, for each ward where it is."""

    def excess(number):
        ward = draw(random.Random(number))
        found = score_in(run(ward_text(ward), *options).report)
        return found - lowest_score(ward, ceiling=found)

    with ThreadPoolExecutor() as pool:
        return [points for points in pool.map(excess, range(count)) if points > 0]
