"""A ward as the scripts describe it, and the file that gives it to the program.

Days are counted from 0, times and rests are in minutes, and a duty is a shift's name or ".".
"""
from collections import namedtuple
from dataclasses import dataclass, field

HOUR = 60
DAY = 24 * HOUR

Shift = namedtuple("Shift", "start minutes")
ExtraRest = namedtuple("ExtraRest", "after before minutes")
Leave = namedtuple("Leave", "first last time", defaults=[0])

# These are the two kinds of wish. A total with no shift counts shifts of any kind.
DayWish = namedtuple("DayWish", "duty days weight is_wanted", defaults=[10, True])
Total = namedtuple("Total", "shift low high weight")


@dataclass
class Person:
    leave: list
    wishes: list
    previous: list = field(default_factory=list)


@dataclass
class Ward:
    days: int
    shifts: dict  # by name
    cover: dict  # by day and shift, in that order
    staff: dict  # by name
    rest: int
    extra_rests: list = field(default_factory=list)
    max_run: int = None

    def idle_roster(self):
        return {name: ["."] * self.days for name in self.staff}


def daily_cover(days, needs):
    return {(day, shift): needed for day in range(days) for shift, needed in needs.items()}


def ward_text(ward):
    lines = [f"days {ward.days} from mon", f"rest {hours(ward.rest)}"]
    for name, shift in ward.shifts.items():
        lines.append(f"shift {name} {clock(shift.start)}-{clock(shift.start + shift.minutes)}")
        lines += cover_lines(name, [ward.cover[day, name] for day in range(ward.days)])
    lines += [f"rest {hours(minutes)} from {after} to {before}" for after, before, minutes in ward.extra_rests]
    if ward.max_run:
        lines.append(f"max-run {ward.max_run}")

    for name, person in ward.staff.items():
        lines.append(f"staff {name}")
        for first, last, time in person.leave:
            lines.append(f"leave {name} {span(first + 1, last + 1)}" + (f" from {clock(time)}" if time else ""))
        if person.previous:
            lines.append(f"previous {name} {' '.join(person.previous)}")
        lines += [f"wish {name} {wish_words(wish)}" for wish in person.wishes]
    return "\n".join(lines) + "\n"


def cover_lines(shift, needs):
    if len(set(needs)) == 1:
        return [f"cover {needs[0]} {shift}"]
    return [f"cover {needed} {shift} on {day + 1}" for day, needed in enumerate(needs)]


def wish_words(wish):
    if isinstance(wish, Total):
        words = f"total {span(wish.low, wish.high)} {wish.shift or ''}"
    else:
        words = f"{'' if wish.is_wanted else 'not '}{wish.duty} on {','.join(str(day + 1) for day in wish.days)}"
    return words if wish.weight == 10 else f"{words} weight {wish.weight}"


def span(low, high):
    return str(low) if low == high else f"{low}-{high}"


def clock(minutes):
    return f"{minutes // HOUR % 24:02}:{minutes % HOUR:02}"


def hours(minutes):
    return f"{minutes // HOUR}h{minutes % HOUR or ''}"
