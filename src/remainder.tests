import random
import ./helpers { safe_rows }
import ./samples { random_mend, random_roster, random_ward, row, ward_of }
import ./ward { Leave, Person }

fn named_breaches(ward: Ward, roster: Roster, first_day: Day) -> List<(Text, Int, safety.Rule)> {
  safety.breaches(ward, roster)
    .map(breach => (ward.staff[breach.person].name, first_day + breach.day, breach.rule))
}

test "what remains of any roster is as safe as the whole, and scores less by the same points" (
  seed: u64,
) {
  var rng = random.new(seed)
  ward = random_ward(edit rng)
  mend = random_mend(edit rng, ward)
  start = mend.start(ward)
  remaining = ward_for(ward, mend, start)
  expect with_rows(mend, start, remaining_rows(mend, start)) == start

  settled = mend.points(ward, start) - score.points(remaining, remaining_rows(mend, start))
  expect settled >= 0
  for _ in 0..10 {
    rows = random_roster(edit rng, remaining)
    whole = with_rows(mend, start, rows)
    expect mend.points(ward, whole) == settled + score.points(remaining, rows)
    expect named_breaches(ward, whole, 0) == named_breaches(remaining, rows, mend.first_day)
  }
}

test "wherever it's stopped, a mend keeps its past and people, is safe and is no worse off" (
  seed: u64,
  moves: u8,
) {
  var rng = random.new(seed)
  ward = random_ward(edit rng)
  mend = random_mend(edit rng, ward)
  start = mend.start(ward)
  roster = improve(ward, mend, start, moves, seed).roster
  expect mend.changes(ward, roster).all(change => change.day >= mend.first_day)
  expect mend.kept.all(at => roster[at] == start[at])
  expect safety.breaches(ward, roster).is_empty()
  expect roster == start or mend.points(ward, roster) < mend.points(ward, start)
}

test "in a tiny ward it does as well as trying every roster that keeps the same past and people" (
  seed: u64,
) {
  var rng = random.new(seed)
  ward = random_ward(edit rng, max_people: 2, max_days: 3)
  mend = random_mend(edit rng, ward)
  var rosters: List<Roster> = [[]]
  for at, person in ward.staff {
    var rows = safe_rows(ward, person, mend.published[at][..mend.first_day])
    if mend.kept.has(at) { rows = [mend.start(ward)[at]] }
    rosters = rosters.flat_map(start => rows.map(each => start + [each]))
  }

  found = improve(ward, mend, mend.start(ward), 1000, seed).roster
  expect mend.points(ward, found) == rosters.map(roster => mend.points(ward, roster)).min()
}

test "a mend only ends early if its whole score is 0" {
  ward = ward_of(2, [Person { name: "Ann" }])
  (letters, moves) = each(("..", 0), ("E.", 9))
  mend = Mend { published: [row(letters)], first_day: 1, change_cost: 50 }
  outcome = improve(ward, mend, mend.published, 9, 1)
  expect outcome.moves == moves and outcome.roster == mend.published
}

test "a kept person's points are part of that whole score" {
  ward = ward_of(2, [Person { name: "Ann" }, Person { name: "Bo" }])
  (letters, moves) = each(("..", 0), (".E", 9))
  published: Roster = [row(letters), row("..")]
  mend = Mend { published, first_day: 0, change_cost: 50, kept: Set<Size>.of([0]) }
  outcome = improve(ward, mend, published, 9, 1)
  expect outcome.moves == moves and outcome.roster == published
}

test "a kept person's dropped shift gives no cover, so someone else takes it" {
  away = Person { name: "Ann", leave: [Leave { first: 1, last: 1 }] }
  ward = Ward { ..ward_of(2, [away, Person { name: "Bo" }]), cover: [[1, 0, 0], [1, 0, 0]] }
  published: Roster = [row("EE"), row("..")]
  mend = Mend { published, first_day: 0, change_cost: 50, kept: Set<Size>.of([0]) }
  expect improve(ward, mend, mend.start(ward), 9, 1).roster == [row("E."), row(".E")]
}
