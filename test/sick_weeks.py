"""Draws months in which someone is newly away for a week, and mends each in two ways."""
import random
from collections import namedtuple

from judge import changes
from program import roster_in, roster_text, run, score_in
from ward_model import Leave, ward_text
from wards import typical_ward

Result = namedtuple("Result", "score changes shortages seconds")


def mend_both_ways(number):
    """Returns the results of --mend, and of writing every published duty as a wish."""
    rng = random.Random(number)
    people, days = rng.randint(20, 40), rng.randint(28, 31)
    ward = typical_ward(people, days)
    published = roster_in(run(ward_text(ward), start=roster_text(ward.idle_roster())).report)

    first = rng.randrange(1, days - 6)
    week = slice(first, first + 7)
    away = rng.choice([name for name, row in published.items() if row[first - 1] != "N" and row[week].count(".") < 4])
    ward.staff[away].leave.append(Leave(first, first + 6))
    start = {name: list(row) for name, row in published.items()}
    start[away][week] = ["."] * 7
    wishes = "".join(
        f"wish {name} {duty} on {day + 1} weight {1_000_000 if day < first else 50}\n"
        for name, row in published.items()
        for day, duty in enumerate(row)
    )

    def result(mended):
        changed = changes(published, roster_in(mended.report))
        return Result(score_in(mended.report), len(changed), mended.report.count(" short of "), mended.seconds)

    return (
        result(run(ward_text(ward), "--from", first + 1, mend=roster_text(published))),
        result(run(ward_text(ward) + wishes, start=roster_text(start))),
    )
