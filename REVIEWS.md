# Reviews

## 2027-01-07, of commit 0416b42
**No bug found.** Every answer that I saw follows SPEC.md, README.md and NOTES.md. But some of their
rules can hurt a user without a warning, and those are listed below for the owner.

### What I tried
- About 7,000 random wards, each searched and then mended, mostly with people kept, and judged from
  the printed text by the rules in test/limits.py. They had 1 to 256 people, 1 to 7 shifts, heavy
  wishes, long rests and nearly everyone on leave. None had a panic, an unsafe shift, a wrong score
  or list, a changed past, or a kept row that differed from the start.
- 192 mends of one or two sick days, each compared with other seeds and with keeping a third of the
  staff. Six were beaten, and two of those had a needless shortage (5, below).
- No staff or no shifts, odd names, other encodings, shifts at midnight, leave on the day after the
  last, options at their limits, and reading those wards' reports back with `--start` and `--mend`.
- A published roster that's empty, cut at each byte of its grid, added to, or reached by a link or a
  pipe, and output to a full disk or a closed file.
- README.md's two mends, which come out as shown, and wards of up to 1,000 people and ten years.

### For the owner to decide, worst first
Each of these exits with 0 and no warning. published.txt, mended.txt and now.ward are from README.md's
mend. I'd change the first two.

1. **An empty or cut-short published roster is mended as if it were whole,** since someone with no row
   was published off. `--start` refuses the same files.
   - README.md says to give mended.txt to `--mend` the next time. Do that with its own command, as
     `roster now.ward --mend mended.txt --from 8 > mended.txt`, and the shell empties the file first.
     The new report says that nobody worked on days 1 to 7, with 40 shifts short. It lists 40 changes,
     all from `off`, and none for a shift that someone has lost.
   - Mend the first 11 lines of published.txt, which lack Jun's row, with `--from 8 --keep Jun`. All
     eight of Jun's shifts vanish, two of them past, and `Changes:` doesn't name Jun.

   Should a file with no rows be refused, and should a mend name those who had none?
2. **A row that's added at the end of a published report is ignored,** since it's after `Score:`. Add
   `staff Kim` to now.ward and `Kim . . . . . . . . . L . . . .` to the end of published.txt, and mend
   with `--from 8 --keep Kim`. Kim's shift is gone, no change is listed for Kim, and Jun is called in
   for it, at a score of 226. With that row above `Score:`, Kim keeps it, at 102. `--start` refuses
   the first file. Likewise, if a mend was added to published.txt with `>>`, the next mend reads only
   the older roster. Should a row after `Score:` be refused?
3. **Another period's report is accepted if it has as many days.** Change maple.ward to
   `days 14 from thu`, and mend published.txt with `--from 8`. Its heading says that day 1 is a Monday,
   but that's a comment, so its first week is printed as the past under `th fr sa …`.
4. **A `#` inside a name starts a comment.** `staff Ann Locum#1 Bob` gives a staff of Ann and Locum,
   and Bob is left out.
5. **A mend can leave a needless shortage,** as README.md says of any search. Take maple.ward's shifts,
   rests and `max-run`, with `days 91 from mon`, `cover 1 E,L,N` and `staff P0 P1 P2 P3`. Publish its
   report, add `leave P2 6`, and mend with `--from 4`. Day 6 is short, at a score of 1,300. `--seed 3`
   covers it at 700, with 14 changes.
6. **A kept person can still lose a shift,** which is the open question in NOTES.md. With
   `leave Jun 12`, `--keep Jun` drops Jun's shift that day. It's listed, but like any other change.
7. **Someone with no `previous` line may get an early shift straight after last period's night.** The
   owner has settled this, and README.md says so.
8. **Large wards outside the vector code's limits are much slower than README.md's table suggests.**
   These are test/wards.py's wards, for a year, with the default moves: 256 people take 1 s, 257 take
   33 s and 1,000 take 120 s. 200 people with a fourth shift take 33 s. For 1,000 people and ten years,
   the moves run out with 961,760 shifts short. Two million moves cover them all in 24 s, but I
   stopped a run of three million after ten minutes.
