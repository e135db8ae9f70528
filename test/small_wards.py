"""Draws small wards, and works out the lowest score that each can have, without the program."""
import itertools
import random
from concurrent.futures import ThreadPoolExecutor

from program import run, score_in

# Each shift's start and end, in hours after its own day's midnight.
ON_CALL = {"C": (8, 32)}
THREE_SHIFTS = {"E": (7, 15), "L": (14, 22), "N": (22, 31)}


def make_ward(rng, people, days, shifts, rest, cover=1, max_wishes=4):
    staff = {}
    for at in range(people):
        first = rng.randrange(days)
        wishes = [
            (rng.choice(["off", *shifts]), rng.randrange(days), rng.choice([5, 10, 25]))
            for _ in range(rng.randint(0, max_wishes))
        ]
        leave = range(first, min(first + rng.choice([0, 0, 0, 0, 1, 1, 3]), days))
        staff[f"P{at}"] = {"leave": leave, "wishes": wishes}
    return {"days": days, "shifts": shifts, "rest": rest, "cover": cover, "staff": staff}


def rota(rng):
    return make_ward(rng, rng.randint(2, 5), 7 * rng.randint(1, 4), ON_CALL, 24 * rng.randint(1, 4))


def rota_in_turns(rng, weeks=4):
    """The rest is so long that every day is covered only if everyone takes strict turns."""
    people = rng.randint(2, 5)
    return make_ward(rng, people, 7 * weeks, ON_CALL, 24 * (people - 1), max_wishes=weeks + 2)


def long_rest(rng):
    """The first and last days have to be worked to fit in the most shifts."""
    days_off = rng.randint(3, 7)
    days = (days_off + 1) * rng.randint(1, 3) + 1
    return make_ward(rng, 1, days, {"D": (8, 16)}, 24 * days_off, max_wishes=days)


def wishes_alone(rng):
    """It's like the last kind, but a wish asks for the shifts, and no cover does."""
    ward = long_rest(rng)
    ward["staff"]["P0"]["wishes"] += [("D", day, 500) for day in range(ward["days"])]
    return {**ward, "cover": 0}


def three_shifts(rng):
    rest = rng.choice([11, 24, 48, 72, 120])
    return make_ward(rng, rng.randint(1, 3), rng.randint(7, 14), THREE_SHIFTS, rest)


def ward_text(ward):
    lines = [f"days {ward['days']} from mon", f"rest {ward['rest']}h"]
    for shift, (start, end) in ward["shifts"].items():
        lines += [f"shift {shift} {start:02}:00-{end % 24:02}:00", f"cover {ward['cover']} {shift}"]
    for name, person in ward["staff"].items():
        lines.append(f"staff {name}")
        lines += [f"leave {name} {day + 1}" for day in person["leave"]]
        lines += [f"wish {name} {duty} on {d + 1} weight {w}" for duty, d, w in person["wishes"]]
    return "\n".join(lines)


def choices(ward, person, day, rested_at):
    """Lists each duty that's safe, its cost to wishes, and the hour of the next day when it leaves
    the person rested."""
    found = [("off", max(rested_at - 24, 0))]
    for shift, (start, end) in ward["shifts"].items():
        days_touched = {day, day + (end - 1) // 24}
        if start >= rested_at and days_touched.isdisjoint(person["leave"]):
            found.append((shift, max(end + ward["rest"] - 24, 0)))
    cost = lambda duty: sum(w for wanted, d, w in person["wishes"] if d == day and wanted != duty)
    return [(duty, cost(duty), hour) for duty, hour in found]


def lowest_score(ward, ceiling):
    """Goes day by day, and keeps the lowest score for each set of hours when the staff are rested.

    It drops a roster once that's above the ceiling, and fails if they all are.
    """
    staff = list(ward["staff"].values())
    lowest = {(0,) * len(staff): 0}
    for day in range(ward["days"]):
        before, lowest = lowest, {}
        for hours, so_far in before.items():
            options = [choices(ward, person, day, hour) for person, hour in zip(staff, hours)]
            for chosen in itertools.product(*options):
                duties, costs, next_hours = zip(*chosen)
                missing = [ward["cover"] - duties.count(shift) for shift in ward["shifts"]]
                score = so_far + sum(costs) + sum(1000 * n if n > 0 else -n for n in missing)
                if score <= lowest.get(next_hours, ceiling):
                    lowest[next_hours] = score
    return min(lowest.values())


def misses(draw, count, *options):
    """Returns how far the program is above the lowest score, for each ward where it is."""

    def excess(number):
        ward = draw(random.Random(number))
        found = score_in(run(ward_text(ward), *options).report)
        return found - lowest_score(ward, ceiling=found)

    with ThreadPoolExecutor() as pool:
        return [points for points in pool.map(excess, range(count)) if points > 0]
