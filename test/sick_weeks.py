"""Draws months in which someone is newly away for a week, and mends each in two ways."""
import random
from collections import namedtuple

from program import roster_in, roster_text, run, score_in
from ward_model import ward_text
from wards import typical_ward

Result = namedtuple("Result", "score changes shortages seconds")


def mend_both_ways(number):
    """Returns the results of --mend, and of writing every published duty as a wish."""
    rng = random.Random(number)
    people, days = rng.randint(20, 40), rng.randint(28, 31)
    ward = ward_text(typical_ward(people, days))
    idle = {f"P{at}": ["."] * days for at in range(people)}
    published = roster_in(run(ward, start=roster_text(idle)).report)

    first = rng.randrange(1, days - 6)
    week = slice(first, first + 7)
    away = rng.choice([name for name, row in published.items() if row[first - 1] != "N" and row[week].count(".") < 4])
    ward += f"leave {away} {first + 1}-{first + 7}\n"
    start = {name: list(row) for name, row in published.items()}
    start[away][week] = ["."] * 7
    wishes = "".join(
        f"wish {name} {duty} on {day + 1} weight {1_000_000 if day < first else 50}\n"
        for name, row in published.items()
        for day, duty in enumerate(row)
    )

    def result(mended):
        rows = roster_in(mended.report)
        changes = sum(was != duty for name, row in rows.items() for was, duty in zip(published[name], row))
        return Result(score_in(mended.report), changes, mended.report.count(" short of "), mended.seconds)

    return (
        result(run(ward, "--from", first + 1, mend=roster_text(published))),
        result(run(ward + wishes, start=roster_text(start))),
    )
