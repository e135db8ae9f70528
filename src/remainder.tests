import random
import ./samples { random_mend, random_roster, random_ward, row, ward_of }
import ./ward { Person }

test "a roster is as safe without its past, and scores less by the same points as any other" (
  seed: u64,
) {
  var rng = random.new(seed)
  ward = random_ward(edit rng)
  mend = random_mend(edit rng, ward)
  remaining = ward_for(ward, mend)
  start = mend.start(ward)
  expect with_past(mend, without_past(mend, start)) == start

  settled = mend.points(ward, start) - score.points(remaining, without_past(mend, start))
  expect settled >= 0
  for _ in 0..10 {
    rows = random_roster(edit rng, remaining)
    whole = with_past(mend, rows)
    expect mend.points(ward, whole) == settled + score.points(remaining, rows)
    expect safety.breaches(ward, whole)
      == safety.breaches(remaining, rows)
        .map(breach => safety.Breach { ..breach, day: breach.day + mend.first_day })
  }
}

test "wherever it's stopped, a mend keeps the past, is safe and is no worse than its start" (
  seed: u64,
  moves: u8,
) {
  var rng = random.new(seed)
  ward = random_ward(edit rng)
  mend = random_mend(edit rng, ward)
  start = mend.start(ward)
  roster = improve(ward, mend, start, moves, seed).roster
  expect mend.changes(ward, roster).all(change => change.day >= mend.first_day)
  expect safety.breaches(ward, roster).is_empty()
  expect roster == start or mend.points(ward, roster) < mend.points(ward, start)
}

test "in a tiny ward it does as well as trying every roster that has the same past" (seed: u64) {
  var rng = random.new(seed)
  ward = random_ward(edit rng, max_people: 2, max_days: 3)
  mend = random_mend(edit rng, ward)
  duties = List<Duty>.filled_by(ward.shifts.size + 1, at => u32(at))
  var rosters: List<Roster> = [[]]
  for at, person in ward.staff {
    var rows: List<List<Duty>> = [mend.published[at][..mend.first_day]]
    for _ in mend.first_day..ward.days {
      rows = rows.flat_map(start => duties.map(duty => start + [duty]))
    }

    rows.retain(each => safety.breaches(Ward { ..ward, staff: [person] }, [each]).is_empty())
    rosters = rosters.flat_map(start => rows.map(each => start + [each]))
  }

  found = improve(ward, mend, mend.start(ward), 1000, seed).roster
  expect mend.points(ward, found) == rosters.map(roster => mend.points(ward, roster)).min()
}

test "a mend only ends early if its whole score is 0" {
  ward = ward_of(2, [Person { name: "Ann" }])
  (letters, moves) = each(("..", 0), ("E.", 9))
  mend = Mend { published: [row(letters)], first_day: 1, change_cost: 50 }
  outcome = improve(ward, mend, mend.published, 9, 1)
  expect outcome.moves == moves and outcome.roster == mend.published
}
