import random
import ./safety
import ./samples { random_mend, random_roster, random_ward }

test "a roster is as safe without its past, and scores less by the same points as any other" (
  seed: u64,
) {
  var rng = random.new(seed)
  ward = random_ward(edit rng)
  mend = random_mend(edit rng, ward)
  remaining = ward_for(ward, mend)
  start = mend.start(ward)
  expect with_past(mend, without_past(mend, start)) == start

  settled = mend.points(ward, start) - score.points(remaining, without_past(mend, start))
  expect settled >= 0
  for _ in 0..10 {
    rows = random_roster(edit rng, remaining)
    whole = with_past(mend, rows)
    expect mend.points(ward, whole) == settled + score.points(remaining, rows)
    expect safety.breaches(ward, whole)
      == safety.breaches(remaining, rows)
        .map(breach => safety.Breach { ..breach, day: breach.day + mend.first_day })
  }
}
