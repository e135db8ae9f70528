# Notes

## Open questions about the spec
None.

## Rules that must always hold
1. Nobody works a minute of their leave, or starts a shift on one of its days.
2. Nobody is scheduled without the rest that the ward requires.
3. Every shift that's short of staff is listed once, and so is every unmet wish.
4. The printed score is what I'd get by counting the printed roster afresh, with a mend's changes.
5. The roster that I get back never scores worse than the one that I started with. A mend starts
   with what's left of the published roster once the shifts that can't be worked are dropped.
6. Nobody gets a shift on a day that my starting or published roster marks with `-`.
7. Any report is accepted by `--start` and `--mend` for the ward that it was made for.
8. The same files and seed give the same report.
9. In a mend, every day before `--from` comes back exactly as published.
10. Every difference from the published roster is listed once, and no other change is.
11. No gain in the score ever costs a kept person a shift or a day off. Their row is the start's.
12. A mend never takes someone to have no row without telling me.

## Other rules
- Cover is a minimum, and anyone on the staff can work any shift, but only one shift a day.
- A shift belongs to the day that it starts on, for cover, wishes and runs of days.
- Leave ends at midnight, even if it starts `from` a time. That time's hour may have one digit, as a
  shift's may.
- Every day has 24 hours, whatever the clocks do.
- A shift that ends at the time that it starts lasts 24 hours.
- A shift may end at `24:00`, but one that starts then is refused, since that's `00:00` on the next
  day, and it would belong to that one.
- Shifts can't overlap, even with `rest 0h`. Where several rests apply, the longest is owed.
- A rest from one kind of shift to another is owed even if other shifts come between them.
- The minutes of a rest may have one digit, so `10h5` is ten hours and five minutes.
- Nobody needs a `previous` line.
- Any day before those in a `previous` line is taken to be a day off. Previous days aren't checked
  against each other, and add nothing to cover or totals.
- Leave may run past the last day, or start on the day after it, which rules out the last night.
  Leave that starts any later is refused as a likely slip.
- A day of leave counts as a day off, both for runs of days and for wishes.
- A wish that weighs more than 1,000 can win over cover. No wish can win over leave or rest.
- A wish that's given twice counts twice. A day that's named twice in one wish counts once.
- A starting roster that breaks leave or rest is refused, and each shift at fault is named.
- A starting roster needs a full row for everyone, in any order. `off` and `.` mean a day off there,
  even on a day of leave. Its rows end at a line whose first word is `Score:`.
- A starting roster's first `-` that isn't leave is refused before leave and rest are checked. In the
  ward's own file, `-` means any day off.
- If no roster scores lower than the start, the start comes back unchanged. Otherwise any shift may
  have moved, since only a mend's score counts changes.
- Those who have no row in a published roster are named as soon as it has been read, so even if its
  past is then refused.
- A mend's past counts for rest, runs, totals and the score, and its shortages and unmet wishes are
  listed. If it breaks leave, rest or `max-run`, even by a night that runs into leave on the `--from`
  day, the mend is refused with exit 1, and just the past shifts at fault are named.
- From `--from` on, each person's days are taken in order, and a shift is dropped if it breaks leave,
  rest or `max-run`, given the days before and the shifts kept so far. So of two that clash, the later
  one goes. The search may put it back, unless that person is kept.
- A change is one person's day that differs from the published one, however it came to. Each adds
  `--change-cost` to the score. They're listed by the order of staff and then by day, with leave as `off`.
- A kept person's shifts give cover or are spare, and their unmet wishes are scored and listed.
- A mend ends early only if its whole score is 0, with the past, the changes and kept people counted,
  or if there's no move to make, as when everyone is kept.
- `--mend` with `--start`, `--from`, `--change-cost` or `--keep` without `--mend`, and an empty name
  in `--keep`, are refused before any file is read. A value out of range, or a name that isn't on the
  staff, is refused before the published roster is read. Each such name is given once.
- Only a comma separates the names in `--keep`, so a space after one is part of the next name.
- The report's count of returns is of moves. Going back to the best roster to clear a patch isn't one,
  and nor is a fresh start. A ward with few rosters has many returns even after its best is found.
- A search that keeps coming back has to get out, but it needn't find the best roster that there is.
- In both files, a line ends at any of Unicode's line breaks, such as a lone CR or a form feed.
- Names are case-sensitive, and can't have a comma, a colon or a control character. A shift can't be
  called `off`, `.`, `-`, `not`, `total`, `on` or `weight`.
