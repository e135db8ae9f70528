"""The wards that the program is timed on, for reports.py and bench/load.py."""
import random

RULES = """shift E 07:00-15:00
shift L 14:00-22:00
shift N 21:30-07:30
rest 11h
rest 46h from N to E,L
max-run 5"""
PREVIOUS = ["E E . .", ". E E L", "L L N N", "N N . .", ". . E E", "E L L .", ". L L L", ". . . N"]


def person_lines(rng, name, days):
    """Returns someone's lines in the ward's file, and how many shifts they're contracted for."""
    weeks = days // 7
    leave = [week for week in range(weeks) if rng.random() < 1 / 9]
    total = round((days - 7 * len(leave)) / 7 * rng.choice([5, 5, 4.5, 4, 3]))
    lines = [f"staff {name}", f"previous {name} {rng.choice(PREVIOUS)}"]
    lines += [f"leave {name} {7 * week + 1}-{7 * week + 7}" for week in leave]
    lines.append(f"wish {name} total {total} weight 30")
    lines.append(f"wish {name} total 0-{total // 3} N weight 20")
    for week in range(rng.randrange(4), weeks, 4):
        lines.append(f"wish {name} off on {7 * week + 6}-{7 * week + 7} weight 15")
    for _ in range(weeks):
        duty = rng.choice(["off", "off", "E", "L", "not E", "not N"])
        lines.append(f"wish {name} {duty} on {1 + rng.randrange(days)}")
    return lines, total


def ward_text(people, days, rules=RULES):
    rng = random.Random(f"{people} {days} 0")
    lines, contracted = [f"days {days} from mon", rules], 0
    for at in range(people):
        own, total = person_lines(rng, f"P{at}", days)
        lines += own
        contracted += total
    daily = int(0.98 * contracted / days)
    nights, lates = daily // 4, daily // 3
    lines += [f"cover {daily - lates - nights} E", f"cover {lates} L", f"cover {nights} N"]
    return "\n".join(lines) + "\n"


def many_shifts(count):
    times = [f"shift S{at} {6 + at % 12:02}:00-{12 + at % 12:02}:30" for at in range(count - 3)]
    return "\n".join([RULES, *times, "cover 1 S0,S1,S2"])


# The first four are the usual load. The rest check that it hasn't been favored at others' expense.
WARDS = {
    "20x28": ward_text(20, 28),
    "40x35": ward_text(40, 35),
    "60x42": ward_text(60, 42),
    "200x365": ward_text(200, 365),
    "tiny": ward_text(3, 7),
    "long": ward_text(10, 3660),
    "crowd": ward_text(1000, 28),
    "6-shifts": ward_text(40, 35, rules=many_shifts(6)),
    "20-shifts": ward_text(40, 35, rules=many_shifts(20)),
    "heavy": ward_text(40, 35).replace("weight 30", "weight 1000000"),
}
