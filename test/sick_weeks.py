"""Draws months in which someone is newly away for a week, and mends each in two ways."""
import os
import random
import re
import subprocess
import tempfile
import time
from collections import namedtuple

from wards import ward_text

Result = namedtuple("Result", "score changes shortages seconds")


def run(ward, option, rows, *options):
    """Returns the printed roster, the report and the time that it took."""
    with tempfile.TemporaryDirectory(dir=".") as folder:
        with open(f"{folder}/ward", "w") as file:
            file.write(ward)
        with open(f"{folder}/rows", "w") as file:
            file.writelines(f"{name} {' '.join(row)}\n" for name, row in rows.items())
        command = [os.environ["PROGRAM"], f"{folder}/ward", option, f"{folder}/rows", *options]
        began = time.monotonic()
        report = subprocess.run(command, check=True, stdout=subprocess.PIPE, text=True).stdout
        seconds = time.monotonic() - began
    grid = [line.replace("-", ".").split() for line in report.split("\n\n")[0].splitlines()[2:]]
    return {name: row for name, *row in grid}, report, seconds


def mend_both_ways(number):
    """Returns the results of --mend, and of writing every published duty as a wish."""
    rng = random.Random(number)
    people, days = rng.randint(20, 40), rng.randint(28, 31)
    ward = ward_text(people, days)
    idle = {f"P{at}": ["."] * days for at in range(people)}
    published = run(ward, "--start", idle)[0]

    first = rng.randrange(1, days - 6)
    week = slice(first, first + 7)
    away = rng.choice([name for name, row in published.items() if row[first - 1] != "N" and row[week].count(".") < 4])
    ward += f"leave {away} {first + 1}-{first + 7}\n"
    start = {name: list(row) for name, row in published.items()}
    start[away][week] = ["."] * 7
    wishes = "".join(
        f"wish {name} {duty} on {day + 1} weight {1_000_000 if day < first else 50}\n"
        for name, row in published.items()
        for day, duty in enumerate(row)
    )

    def result(rows, report, seconds):
        changes = sum(was != duty for name, row in rows.items() for was, duty in zip(published[name], row))
        return Result(int(re.search(r"^Score: (\d+)", report, re.M)[1]), changes, report.count(" short of "), seconds)

    return (
        result(*run(ward, "--mend", published, "--from", str(first + 1))),
        result(*run(ward + wishes, "--start", start)),
    )
