# Notes

## Rules that must always hold
1. Nobody works a minute of their leave or starts a shift on one of its days, and so nobody gets a
   shift on a day that my starting or published roster marks with `-`.
2. Nobody is scheduled without the rest that the ward requires.
3. Every shift that's short of staff, every unmet wish and every difference from the published roster
   is listed once, and no other change is.
4. The printed score is what I'd get by counting the printed roster afresh, with a mend's changes.
5. The roster that I get back never scores worse than the one that I started with. A mend starts
   with what's left of the published roster once the shifts that can't be worked are dropped.
6. Any report is accepted by `--start` and `--mend` for the ward that it was made for.
7. The same files and seed give the same report.
8. No gain in the score ever changes what a mend has to leave alone. Every day before `--from` comes
   back exactly as published, and a kept person's row is the start's.
9. A mend never takes someone to have no row without telling me.

## Other rules
### Shifts, rest and leave
- Cover is a minimum, and anyone on the staff can work any shift, but only one shift a day.
- A shift belongs to the day that it starts on, for cover, wishes and runs of days. So it may end at
  `24:00`, but can't start then. One that ends at the time that it starts lasts 24 hours.
- Every day has 24 hours, whatever the clocks do.
- Shifts can't overlap, even with `rest 0h`. Where several rests apply, the longest is owed, and one
  from one kind of shift to another is owed even if other shifts come between them.
- Previous days add nothing to cover or totals, and any day before those that are given is a day off.
- Leave ends at midnight, even if it starts `from` a time. It may run past the last day, or start on
  the day after it, which rules out the last night. Leave that starts any later is refused as a likely
  slip.
- A day of leave counts as a day off, both for runs of days and for wishes.

### Wishes and the search
- A wish that weighs more than 1,000 can win over cover.
- A wish that's given twice counts twice. A day that's named twice in one wish counts once.
- Outside a mend, a better roster may have moved any shift of the start.
- A mend's search may put back a shift that was dropped, unless that person is kept.
- A mend ends early only if its whole score is 0, with the past, the changes and kept people counted,
  or if there's no move to make.
- A search that keeps coming back has to get out.
- The report's count of returns is of moves. Going back to the best roster to clear a patch isn't one,
  and nor is a fresh start. A ward with few rosters has many returns even after its best is found.
- The report lists changes by the order of staff and then by day, with leave as `off`.

### How things are written
- In both files, a line ends at any of Unicode's line breaks, such as a lone CR or a form feed.
- The hour of a time and the minutes of a rest may have one digit, so `10h5` is ten hours and five
  minutes.
- Names are case-sensitive, and can't have a comma, a colon or a control character. A shift can't be
  called `off`, `.`, `-`, `not`, `total`, `on` or `weight`.
- A starting roster's rows may be in any order, and each has to be full. `off` and `.` mean a day off
  there, even on a day of leave. In the ward's own file, `-` means any day off too.
- Only a comma separates the names in `--keep`, so a space after one is part of the next name.

### Refusals, in the order that they're made
1. Options that don't go together, and an empty name in `--keep`, are refused before any file is read.
   `--from` and `--change-cost` need `--mend`.
2. An option that's out of range, or a name in `--keep` that isn't on the staff, is refused before the
   published roster is read. Each such name is given once.
3. A roster's first `-` that isn't leave is refused as it's read. Those who have no row in a published
   roster are named as soon as it has been read, so even if its past is then refused.
4. Leave, rest and `max-run` are checked last. Each shift at fault is named, but in a mend only those
   in the past.
