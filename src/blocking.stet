// The reasons that both boards count against a change of duty, and why a change that has none keeps
// a roster safe. None of this is run.
import ./moves { Placement }
import ./pricing { changed }
import ./safety { has_had_day_off, is_safe, is_safe_day, is_safe_row, worked }
import ./ward { Duty, Leave, Person, Roster, Ward, off }

// Leave, rest and the limit on runs all let someone take this duty.
pub spec fn is_allowed(ward: Ward, person: Person, row: [Duty], day: Int, duty: Int) -> Bool {
  leaves_over(ward, person, day, duty) == 0 and shifts_against(ward, person, row, day, duty) == 0
}

// How many of someone's periods of leave a duty would fall in.
pub spec fn leaves_over(ward: Ward, person: Person, day: Int, duty: Int) -> Int {
  claim result >= 0

  person.leave.count(leave => falls_in(ward, leave, day, duty))
}

pub spec fn falls_in(ward: Ward, leave: Leave, day: Int, duty: Int) -> Bool {
  shift = ward.shifts.get(duty - 1) else return false
  leave.first <= day + Int(shift.start + shift.minutes > 24 * 60 + leave.from) and day <= leave.last
}

// There's one reason for each of someone's shifts that's too near, and one if a run is full.
pub spec fn shifts_against(ward: Ward, person: Person, row: [Duty], day: Int, duty: Int) -> Int {
  opaque

  claim 0 <= result <= 2 * clash_reach + 2

  clashes_before(ward, person, row, row.size, day, duty)
    + Int(duty != off and is_full(ward, person, row, day))
}

// No rest reaches further than this many days.
pub const clash_reach = 8

// This counts only the shifts that are before `end`.
pub spec fn clashes_before(
  ward: Ward,
  person: Person,
  row: [Duty],
  end: Int,
  day: Int,
  duty: Int,
) -> Int {
  opaque

  claim 0 <= result <= 2 * clash_reach + 1

  range_list(day - clash_reach, day + clash_reach + 1)
    .count(other => other < end and does_clash(ward, worked(person, row, other), day - other, duty))
}

// Someone who works a duty can't work the other this many days later, or earlier if that's
// negative.
pub spec fn does_clash(ward: Ward, duty: Int, days_later: Int, other: Int) -> Bool {
  opaque

  claim if result {
    0 < days_later.abs() <= clash_reach
      and off < duty <= ward.shifts.size
      and off < other <= ward.shifts.size
  }

  is_too_soon(ward, duty, days_later, other) or is_too_soon(ward, other, -days_later, duty)
}

pub spec fn is_too_soon(ward: Ward, past: Int, days_later: Int, next: Int) -> Bool {
  if not (days_later > 0 and off < past <= ward.shifts.size and off < next <= ward.shifts.size) {
    return false
  }

  gap = days_later * 24 * 60
    + ward.shifts[next - 1].start
    - ward.shifts[past - 1].start
    - ward.shifts[past - 1].minutes
  gap < ward.rest.minutes or any extra in ward.rest.extra {
    extra.after == past and extra.before == next and gap < extra.minutes
  }
}

// A day off is full if working it would make too long a run.
pub spec fn is_full(ward: Ward, person: Person, row: [Duty], day: Int) -> Bool {
  ward.rest.max_run is some(limit)
    and worked(person, row, day) == off
    and run_before(person, row, day) + run_after(person, row, day) >= limit
}

pub spec fn run_before(person: Person, row: [Duty], day: Int) -> Int {
  opaque

  decreases day + person.previous.size
  claim result >= 0 and worked(person, row, day - result - 1) == off
  claim every other in day - result..day { worked(person, row, other) != off }

  if worked(person, row, day - 1) == off { 0 } else { 1 + run_before(person, row, day - 1) }
}

pub spec fn run_after(person: Person, row: [Duty], day: Int) -> Int {
  opaque

  decreases row.size - day
  claim result >= 0 and worked(person, row, day + result + 1) == off
  claim every other in day + 1..day + result + 1 { worked(person, row, other) != off }

  if worked(person, row, day + 1) == off { 0 } else { 1 + run_after(person, row, day + 1) }
}

pub spec fn bans_on(bans: [Placement], person: Int, day: Int, duty: Int) -> Int {
  claim result >= 0

  bans.count(ban => ban.person == person and ban.day == day and ban.duty == duty)
}

// A change in a safe row leaves it safe exactly when nothing counts against it.
pub proof fn allowed_is_safe(ward: Ward, person: Person, row: [Duty], day: Int, to: Duty) {
  require is_safe_row(ward, person, row), 0 <= day < row.size, to <= ward.shifts.size
  require every duty in row { duty <= ward.shifts.size }
  claim is_allowed(ward, person, row, day, to)
    == is_safe_row(ward, person, row.with_item_at(day, to))

  if is_allowed(ward, person, row, day, to) {
    prove every other in 0..row.size {
      is_safe_day(ward, person, row.with_item_at(day, to), other)
    } by {
      day_stays_safe(ward, person, row, day, to, other)
    }
  } else if is_safe_row(ward, person, row.with_item_at(day, to)) {
    safe_is_allowed(ward, person, row, day, to)
  }
}

proof fn day_stays_safe(ward: Ward, person: Person, row: [Duty], day: Int, to: Duty, checked: Int) {
  require 0 <= day < row.size, 0 <= checked < row.size, to <= ward.shifts.size
  require is_safe_day(ward, person, row, checked), is_allowed(ward, person, row, day, to)
  require every duty in row { duty <= ward.shifts.size }
  claim is_safe_day(ward, person, row.with_item_at(day, to), checked)

  spec next = row.with_item_at(day, to)
  no_clashes(ward, person, row, day, to)

  if ward.shift(next[checked]) is some(shift) { run_means(ward, person, row, checked) }
}

proof fn safe_is_allowed(ward: Ward, person: Person, row: [Duty], day: Int, to: Duty) {
  require 0 <= day < row.size,
    to <= ward.shifts.size,
    is_safe_row(ward, person, row.with_item_at(day, to))
  require every duty in row { duty <= ward.shifts.size }
  claim is_allowed(ward, person, row, day, to)

  spec next = row.with_item_at(day, to)
  prove every other in day - clash_reach..day + clash_reach + 1 {
    not does_clash(ward, worked(person, row, other), day - other, to)
  }

  if to != off {
    spec last = day + run_after(person, row, day)
    prove last < row.size and worked(person, row, last + 1) == off
    prove is_safe_day(ward, person, next, last)
  }
}

proof fn no_clashes(ward: Ward, person: Person, row: [Duty], day: Int, duty: Int) {
  claim (clashes_before(ward, person, row, row.size, day, duty) == 0)
    == every other in day - clash_reach..day + clash_reach + 1 {
      not does_clash(ward, worked(person, row, other), day - other, duty)
    }

  spec near = range_list(day - clash_reach, day + clash_reach + 1)
  prove every other in day - clash_reach..day + clash_reach + 1 {
    near[other - day + clash_reach] == other
  }
}

proof fn run_means(ward: Ward, person: Person, row: [Duty], day: Int) {
  claim has_had_day_off(ward.rest, person, row, day)
    == (ward.rest.max_run is none or run_before(person, row, day) < (ward.rest.max_run else 0))
}

// A change adds its new duty's clashes, and takes away its old one's.
pub proof fn all_clashes_change(ward: Ward, person: Person, row: [Duty], day: Int, to: Duty) {
  require 0 <= day < row.size
  claim every other in 0..row.size {
    every duty: Int {
      clashes_before(ward, person, row.with_item_at(day, to), row.size, other, duty)
        == clashes_before(ward, person, row, row.size, other, duty)
          + Int(does_clash(ward, to, other - day, duty))
          - Int(does_clash(ward, row[day], other - day, duty))
    }
  } by {
    clashes_change(ward, person, row, day, to, other, duty)
  }
}

proof fn clashes_change(
  ward: Ward,
  person: Person,
  row: [Duty],
  day: Int,
  to: Duty,
  other: Int,
  duty: Int,
) {
  require 0 <= day < row.size
  claim clashes_before(ward, person, row.with_item_at(day, to), row.size, other, duty)
    == clashes_before(ward, person, row, row.size, other, duty)
      + Int(does_clash(ward, to, other - day, duty))
      - Int(does_clash(ward, row[day], other - day, duty))

  spec near = range_list(other - clash_reach, other + clash_reach + 1)
  spec next = row.with_item_at(day, to)
  if (other - day).abs() <= clash_reach {
    count_differs_at(
      near,
      day - other + clash_reach,
      each => each < row.size and does_clash(ward, worked(person, next, each), other - each, duty),
      each => each < row.size and does_clash(ward, worked(person, row, each), other - each, duty),
    )
  }
}

// The clashes with the roster before can be added a day at a time.
pub proof fn all_clashes_grow(ward: Ward, person: Person, row: [Duty], end: Int) {
  claim every day in 0..row.size {
    every duty: Int {
      clashes_before(ward, person, row, end + 1, day, duty)
        == clashes_before(ward, person, row, end, day, duty)
          + Int(does_clash(ward, worked(person, row, end), day - end, duty))
    }
  } by {
    clashes_grow(ward, person, row, end, day, duty)
  }
}

proof fn clashes_grow(ward: Ward, person: Person, row: [Duty], end: Int, day: Int, duty: Int) {
  claim clashes_before(ward, person, row, end + 1, day, duty)
    == clashes_before(ward, person, row, end, day, duty)
      + Int(does_clash(ward, worked(person, row, end), day - end, duty))

  spec near = range_list(day - clash_reach, day + clash_reach + 1)
  if (day - end).abs() <= clash_reach {
    count_differs_at(
      near,
      end - day + clash_reach,
      each => each < end + 1 and does_clash(ward, worked(person, row, each), day - each, duty),
      each => each < end and does_clash(ward, worked(person, row, each), day - each, duty),
    )
  }
}

// Someone who's off every day has only the roster before against them.
pub proof fn idle_blocks(ward: Ward, person: Person, row: [Duty]) {
  require every each in row { each == off }
  claim every day in 0..row.size {
    every duty: Int {
      clashes_before(ward, person, row, -person.previous.size, day, duty) == 0
        and clashes_before(ward, person, row, row.size, day, duty)
          == clashes_before(ward, person, row, 0, day, duty)
    }
  }

  claim every day in 0..row.size {
    is_full(ward, person, row, day)
      == (day == 0 and ward.rest.max_run is some(limit) and run_before(person, row, 0) >= limit)
  }
}

// A run is the only length that has a day off at its end, and none within it.
pub proof fn run_before_is(person: Person, row: [Duty], day: Int, run: Int) {
  require run >= 0, worked(person, row, day - run - 1) == off
  require every other in day - run..day { worked(person, row, other) != off }
  claim run_before(person, row, day) == run
}

pub proof fn run_after_is(person: Person, row: [Duty], day: Int, run: Int) {
  require run >= 0, worked(person, row, day + run + 1) == off
  require every other in day + 1..day + run + 1 { worked(person, row, other) != off }
  claim run_after(person, row, day) == run
}

// A change can only alter the runs around the day itself and the nearest day off on each side.
pub proof fn runs_change(person: Person, row: [Duty], day: Int, to: Duty, other: Int) {
  require 0 <= day < row.size

  spec next = row.with_item_at(day, to)
  spec before = run_before(person, row, day)
  spec after = run_after(person, row, day)
  claim if other == day or (worked(person, row, other) == off and other != day + after + 1) {
    run_before(person, next, other) == run_before(person, row, other)
  }

  claim if other == day or (worked(person, row, other) == off and other != day - before - 1) {
    run_after(person, next, other) == run_after(person, row, other)
  }

  claim if (to == off) == (row[day] == off) {
    run_before(person, next, other) == run_before(person, row, other)
      and run_after(person, next, other) == run_after(person, row, other)
  }
}

// What the nearest day off on each side of a day sees, looking back toward it.
pub proof fn runs_around(person: Person, row: [Duty], day: Int) {
  spec before = run_before(person, row, day)
  spec after = run_after(person, row, day)
  spec is_off = worked(person, row, day) == off
  claim run_after(person, row, day - before - 1) == before + if is_off { 0 } else { 1 + after }
  claim run_before(person, row, day + after + 1) == after + if is_off { 0 } else { 1 + before }
}

// Lifting a ban takes away the oldest that's like it.
pub spec fn lifted(bans: [Placement], ban: Placement) -> [Placement] {
  if bans.find(ban) is some(at) { bans.without(at) } else { bans }
}

pub proof fn ban_is_lifted(bans: [Placement], ban: Placement) {
  require bans.has(ban)
  claim every person: Int {
    every day: Int {
      every duty: Int {
        bans_on(lifted(bans, ban), person, day, duty)
          == bans_on(bans, person, day, duty)
            - Int(ban.person == person and ban.day == day and ban.duty == duty)
      }
    }
  }
}

// When a day changes to work (1) or to rest (-1), this is how much fuller another day gets.
pub spec fn filling(
  person: Person,
  row: [Duty],
  limit: Int,
  day: Int,
  change: Int,
  other: Int,
) -> Int {
  opaque

  claim result == 0 or result == change or result == -change

  (before, after) = (run_before(person, row, day), run_after(person, row, day))
  (left, right) = (day - before - 1, day + after + 1)
  (left_run, right_run) =
    (before + run_before(person, row, left), after + run_after(person, row, right))
  if other == day and before + after >= limit { return -change }
  if other == left and left_run < limit and left_run + 1 + after >= limit { return change }
  if other == right and right_run < limit and right_run + 1 + before >= limit { change } else { 0 }
}

pub spec fn run_blocks(
  ward: Ward,
  person: Person,
  row: [Duty],
  day: Int,
  change: Int,
  other: Int,
  duty: Int,
) -> Int {
  if duty != off and ward.rest.max_run is some(limit) {
    filling(person, row, limit, day, change, other)
  } else {
    0
  }
}

// What counts against each duty after a change, and that no count goes below 0 on the way there.
pub proof fn reasons_change(ward: Ward, person: Person, row: [Duty], day: Int, to: Duty) {
  require 0 <= day < row.size
  claim every other in 0..row.size {
    every duty: Int {
      midway = shifts_against(ward, person, row, other, duty)
        + Int(does_clash(ward, to, other - day, duty))
        - Int(does_clash(ward, row[day], other - day, duty))
      runs = if to == off and row[day] != off {
        run_blocks(ward, person, row, day, -1, other, duty)
      } else if to != off and row[day] == off {
        run_blocks(ward, person, row, day, 1, other, duty)
      } else {
        0
      }

      midway >= 0
        and shifts_against(ward, person, row.with_item_at(day, to), other, duty) == midway + runs
    }
  }

  all_clashes_change(ward, person, row, day, to)
  fullness_changes(ward, person, row, day, to)
}

proof fn fullness_changes(ward: Ward, person: Person, row: [Duty], day: Int, to: Duty) {
  require 0 <= day < row.size
  claim every other in 0..row.size {
    Int(is_full(ward, person, row.with_item_at(day, to), other))
      == Int(is_full(ward, person, row, other))
        + if ward.rest.max_run is some(limit) {
          filling(person, row, limit, day, Int(to != off) - Int(row[day] != off), other)
        } else {
          0
        }
  } by {
    runs_change(person, row, day, to, other)
  }
}

pub proof fn ban_is_swapped_out(bans: [Placement], at: Int) {
  require 0 <= at < bans.size
  claim every person: Int {
    every day: Int {
      every duty: Int {
        bans_on(bans.swap_removed(at), person, day, duty)
          == bans_on(bans, person, day, duty)
            - Int(bans[at].person == person and bans[at].day == day and bans[at].duty == duty)
      }
    }
  }
}

// A day off is always allowed.
pub proof fn change_is_safe(ward: Ward, roster: Roster, person: Int, day: Int, to: Duty) {
  require is_safe(ward, roster),
    0 <= person < roster.size,
    0 <= day < ward.days,
    to <= ward.shifts.size
  require to == off or is_allowed(ward, ward.staff[person], roster[person], day, to)
  claim is_safe(ward, changed(roster, person, day, to))

  allowed_is_safe(ward, ward.staff[person], roster[person], day, to)
}
