# Reviews

## 2027-01-07, of commit 0416b42
**No bug found.** Every answer that I saw follows SPEC.md, README.md and NOTES.md. But some of their
rules can hurt a user without a warning, and those are listed below for the owner.

### What I tried
- About 7,000 random wards, each searched and then mended, mostly with people kept, and judged from
  the printed text by the rules in test/limits.py. They had 1 to 256 people, 1 to 7 shifts, heavy
  wishes, long rests and nearly everyone on leave. None had a panic, an unsafe shift, a wrong score
  or list, a changed past, or a kept row that differed from the start.
- 192 mends of one or two sick days, each compared with other seeds and with keeping a third of the
  staff. Six were beaten, and two of those had a needless shortage (5, below).
- No staff or no shifts, odd names, other encodings, shifts at midnight, leave on the day after the
  last, options at their limits, and reading those wards' reports back with `--start` and `--mend`.
- A published roster that's empty, cut at each byte of its grid, added to, or reached by a link or a
  pipe, and output to a full disk or a closed file.
- README.md's two mends, which come out as shown, and wards of up to 1,000 people and ten years.

### For the owner to decide, worst first
Each of these exits with 0 and no warning. published.txt, mended.txt and now.ward are from README.md's
mend. I'd change the first two.

1. **An empty or cut-short published roster is mended as if it were whole,** since someone with no row
   was published off. `--start` refuses the same files.
   - README.md says to give mended.txt to `--mend` the next time. Do that with its own command, as
     `roster now.ward --mend mended.txt --from 8 > mended.txt`, and the shell empties the file first.
     The new report says that nobody worked on days 1 to 7, with 40 shifts short. It lists 40 changes,
     all from `off`, and none for a shift that someone has lost.
   - Mend the first 11 lines of published.txt, which lack Jun's row, with `--from 8 --keep Jun`. All
     eight of Jun's shifts vanish, two of them past, and `Changes:` doesn't name Jun.

   Should a file with no rows be refused, and should a mend name those who had none?
2. **A row that's added at the end of a published report is ignored,** since it's after `Score:`. Add
   `staff Kim` to now.ward and `Kim . . . . . . . . . L . . . .` to the end of published.txt, and mend
   with `--from 8 --keep Kim`. Kim's shift is gone, no change is listed for Kim, and Jun is called in
   for it, at a score of 226. With that row above `Score:`, Kim keeps it, at 102. `--start` refuses
   the first file. Likewise, if a mend was added to published.txt with `>>`, the next mend reads only
   the older roster. Should a row after `Score:` be refused?
3. **Another period's report is accepted if it has as many days.** Change maple.ward to
   `days 14 from thu`, and mend published.txt with `--from 8`. Its heading says that day 1 is a Monday,
   but that's a comment, so its first week is printed as the past under `th fr sa …`.
4. **A `#` inside a name starts a comment.** `staff Ann Locum#1 Bob` gives a staff of Ann and Locum,
   and Bob is left out.
5. **A mend can leave a needless shortage,** as README.md says of any search. Take maple.ward's shifts,
   rests and `max-run`, with `days 91 from mon`, `cover 1 E,L,N` and `staff P0 P1 P2 P3`. Publish its
   report, add `leave P2 6`, and mend with `--from 4`. Day 6 is short, at a score of 1,300. `--seed 3`
   covers it at 700, with 14 changes.
6. **A kept person can still lose a shift,** which is the open question in NOTES.md. With
   `leave Jun 12`, `--keep Jun` drops Jun's shift that day. It's listed, but like any other change.
7. **Someone with no `previous` line may get an early shift straight after last period's night.** The
   owner has settled this, and README.md says so.
8. **Large wards outside the vector code's limits are much slower than README.md's table suggests.**
   These are test/wards.py's wards, for a year, with the default moves: 256 people take 1 s, 257 take
   33 s and 1,000 take 120 s. 200 people with a fourth shift take 33 s. For 1,000 people and ten years,
   the moves run out with 961,760 shifts short. Two million moves cover them all in 24 s, but I
   stopped a run of three million after ten minutes.

## 2027-01-07, a second review, of commit 17074ea
**No bug found.** The code is the same as above, and those eight gaps still stand. This review looked
at long searches, the report's words, and the rules in NOTES.md that the first didn't list.

### What I tried
- 400 random wards of up to 40 people and two years, searched and mended with the full million moves,
  with and without `--keep`. None had a panic, or took over 10 s. Each search's report was safe and
  rightly scored, and no single move could improve it.
- 400 wards built around a rotation that scores 0. The search found 0 for 384, and left no shortage
  in the rest. Then 334 of those rotations were mended, and 135 plain wards were compared with the
  most shifts that `max-run` allows (3, below).
- 3,000 wards, each mended up to three times in a row. The grid's heading and every line about the
  score, a shortage, a wish, a change or a refused past matched text that I built separately. They
  began on any weekday, used weekdays in `cover`, `leave` and `wish`, and had names like `off`, `1`,
  `sat` and `Score`.
- 126 searches and mends with and without AVX-512, which gave the same bytes.
- Timing 90 mends with and without keeping the people whom they'd call, which made no difference
  beyond noise. Wards with up to 60 shifts, of which the slowest took 44 s.
- Options that are repeated, joined or missing their values, files in each other's places, a ward
  that's given twice or cut short, and a 5 MB report into a pipe that's full and doesn't block.

### For the owner to decide, worst first
Each of these ends in a report, with exit 0 and no warning. published.txt is from README.md's mend.
I'd change the first.

1. **Sickness straight after a night can't be mended without rewriting the past.** Ines works the night
   of day 7, and on day 8 she calls in sick. Add `leave Ines 8-10` to maple.ward, and `--from 8` is
   refused, since her night ran into day 8. README.md says to use `--from 7`. That gives the night that
   she has already worked to Chidi, lists him to be called, and counts it in his total and not hers.
   Taking it out of published.txt instead reports a shortage that never was. Should a night that began
   before `--from` be allowed to run into leave?
2. **Leave can be lost from the ward's file.**
   - README.md adds leave with `echo … >>`. If the file's last line has no line break, the two are
     joined. Usually that's refused. But after `# Sick leave`, `leave Ines 9-10` is part of the comment,
     and the mend has her working on day 10, with `Changes: none`. After `staff Ann Bob`, `leave Bob 2`
     gives a staff of Ann, Bobleave, Bob and 2, with no leave.
   - A ward that's cut short is read as whole. With maple.ward's first 21 lines, Gita works five days
     of her leave, at a score of 0.

   Should the report say how much leave it read?
3. **A ward that needs everyone's longest runs gets needless shortages.** README.md says that a search
   may miss, but its table of misses has no ward with `max-run`. Take `days 91 from mon`,
   `shift D 08:00-16:00`, `rest 11h`, `max-run 5`, `cover 10 D` and 12 staff. Five days on and one off,
   in turns, scores 0, as `--start` confirms. The search leaves 3 shifts short, and seeds 2 to 5 leave
   1 or 2. For 365 days it leaves 29.
4. **A mend without `--from` may change days that have been worked.** With `leave Jun 9-10`, it moves
   the night of day 7 from Ines to Chidi. That's listed, but nothing says that `--from` was left out.
   It can also do worse for having more days to change: 32 of the 334 mends scored more than with
   `--from` a week before the leave, and three of those had a needless shortage.
5. **A general `cover` line wipes out an earlier exception.** Put `cover 4 E on mon` above maple.ward's
   `cover 3 E`. Day 8 gets three people, and the report says `Shortages: none`. Should a line that's
   wholly replaced be refused?
6. **Rest can be shorter than was meant.** `rest 10h5` is 10 hours and 5 minutes, so someone who meant
   10.5 hours gets a shift at 08:15 after one that ended at 22:00. And with `rest 11h`, a shift at 08:00
   may follow one that ended at 21:00, which is 10 hours on the night that the clocks go forward.
7. **A wish for a day off is met by a night that runs into it.** With `shift N 21:30-07:30` and
   `wish Ann off on sat weight 5000`, Ann works Friday night, and the report has no unmet wish.
8. **A no-break space joins two names.** If that's what is between them, `staff Ann Bob` is one person,
   whose row looks like `Ann Bob D D`. It's only refused if another line names one of them.
