// The rules that no roster may break: leave and rest. This is the plain check that has the last
// word. The search keeps to the same rules by other means, and shares no code with it.
import ./ward {
  Day, Duty, Person, RestRules, Roster, Shift, Ward, max_rest_days, minutes_per_day, off,
}

pub table Rule | complaint: Str {
  leave        | "falls in leave"
  rest         | "comes too soon after an earlier shift"
  run          | "makes too many days in a row"
}

pub data Breach { person: Size, day: Day, rule: Rule }

pub spec fn is_safe(ward: Ward, roster: Roster) -> Bool {
  ward.is_shape_of(roster)
    and every at in 0..roster.size { is_safe_row(ward, ward.staff[at], roster[at]) }
}

pub spec fn is_safe_row(ward: Ward, person: Person, row: [Duty]) -> Bool {
  opaque

  every day in 0..row.size { is_safe_day(ward, person, row, day) }
}

pub spec fn is_safe_day(ward: Ward, person: Person, row: [Duty], day: Int) -> Bool {
  shift = ward.shift(worked(person, row, day)) else return true
  avoids_leave(person, day, shift)
    and is_rested(ward, person, row, day, shift)
    and has_had_day_off(ward.rest, person, row, day)
}

pub spec fn worked(person: Person, row: [Duty], day: Int) -> Duty {
  if 0 <= day < row.size { return row[day] }
  if -person.previous.size <= day < 0 { person.previous[person.previous.size + day] } else { off }
}

spec fn starts(day: Int, shift: Shift) -> Int { day * 24 * 60 + shift.start }
spec fn ends(day: Int, shift: Shift) -> Int { starts(day, shift) + shift.minutes }

pub spec fn avoids_leave(person: Person, day: Int, shift: Shift) -> Bool {
  every leave in person.leave {
    (day < leave.first and ends(day, shift) <= leave.first * 24 * 60 + leave.from)
      or starts(day, shift) >= (leave.last + 1) * 24 * 60
  }
}

pub spec fn is_rested(ward: Ward, person: Person, row: [Duty], day: Int, shift: Shift) -> Bool {
  every earlier in -person.previous.size..day {
    if ward.shift(worked(person, row, earlier)) is some(past) {
      gap = starts(day, shift) - ends(earlier, past)
      is_long_enough(ward.rest, worked(person, row, earlier), worked(person, row, day), gap)
    }
  }
}

pub spec fn is_long_enough(rules: RestRules, past: Duty, next: Duty, gap: Int) -> Bool {
  gap >= rules.minutes and every extra in rules.extra {
    if extra.after == past and extra.before == next { gap >= extra.minutes }
  }
}

pub spec fn has_had_day_off(rules: RestRules, person: Person, row: [Duty], day: Int) -> Bool {
  limit = rules.max_run else return true
  any earlier in day - limit..day { worked(person, row, earlier) == off }
}

// The harm that the rules are there to prevent, minute by minute: in a safe roster, nobody is at
// work during their leave, in a shift that starts on one of its days, or in two shifts at once.
pub proof fn no_minute_is_wrongly_worked(
  ward: Ward,
  roster: Roster,
  at: Size,
  day: Day,
  minute: Size,
) {
  require is_safe(ward, roster), at < roster.size
  require is_at_work(ward, ward.staff[at], roster[at], day, minute)
  claim every leave in ward.staff[at].leave {
    not leave.first * 24 * 60 + leave.from <= minute < (leave.last + 1) * 24 * 60
  }

  claim not ward.staff[at].is_on_leave(day)
  claim every earlier in -ward.staff[at].previous.size..day {
    not is_at_work(ward, ward.staff[at], roster[at], earlier, minute)
  }
}

// The rules pass over a duty that isn't a shift. In a safe roster, and in the days before it, that
// can only be a day off.
pub proof fn only_days_off_owe_no_rest(ward: Ward, roster: Roster, at: Size, day: Int) {
  require is_safe(ward, roster), at < roster.size
  claim (ward.shift(worked(ward.staff[at], roster[at], day)) is none)
    == (worked(ward.staff[at], roster[at], day) == off)
}

spec fn is_at_work(ward: Ward, person: Person, row: [Duty], day: Int, minute: Int) -> Bool {
  ward.shift(worked(person, row, day)) is some(shift)
    and starts(day, shift) <= minute < ends(day, shift)
}

// Lists every shift that breaks a rule.
pub fn breaches(ward: Ward, roster: Roster) -> List<Breach> {
  require ward.fits(roster)
  claim result.is_empty() == is_safe(ward, roster)

  var found = List<Breach>()
  for at, row in roster {
    spec was_empty = found.is_empty()
    for day in 0..row.size {
      invariant found.is_empty()
        == (was_empty and every done in 0..day { is_safe_day(ward, ward.staff[at], row, done) })

      if broken_rule(ward, ward.staff[at], row, day) is some(rule) {
        found.push(Breach { person: at, day, rule })
      }
    }
  }

  found
}

// It looks only at this day and those before it.
pub fn broken_rule(ward: Ward, person: Person, row: [Duty], day: Day) -> Rule? {
  require day < row.size
  claim (result is none) == is_safe_day(ward, person, row, day)

  shift = try ward.shift(row[day])
  if falls_in_leave(person, day, shift) { return :leave }
  if comes_too_soon(ward, person, row, day, shift) { return :rest }
  if makes_run_too_long(ward.rest, person, row, day) { return :run }
  none
}

fn falls_in_leave(person: Person, day: Day, shift: Shift) -> Bool {
  claim result == not avoids_leave(person, day, shift)

  past_midnight = shift.start + shift.minutes - minutes_per_day
  person.leave.any(
    leave => leave.first <= day + 1
      and day <= leave.last
      and (leave.first <= day or past_midnight > leave.from)
  )
}

fn comes_too_soon(ward: Ward, person: Person, row: [Duty], day: Day, shift: Shift) -> Bool {
  require day < row.size
  claim result == not is_rested(ward, person, row, day, shift)

  // A shift from further back than this ended longer ago than any rule can ask for.
  for earlier in day - max_rest_days - 1..day {
    duty = duty_on(person, row, earlier)
    past = ward.shift(duty) else continue
    gap = (day - earlier) * minutes_per_day + shift.start - past.start - past.minutes
    if gap < ward.rest.minutes { return true }
    if ward.rest.extra.any(
      extra => extra.after == duty and extra.before == row[day] and gap < extra.minutes
    ) {
      return true
    }
  }

  false
}

fn makes_run_too_long(rules: RestRules, person: Person, row: [Duty], day: Day) -> Bool {
  require day < row.size
  claim result == not has_had_day_off(rules, person, row, day)

  limit = rules.max_run else return false
  for earlier in reverse day - limit..day {
    if duty_on(person, row, earlier) == off { return false }
  }

  true
}

fn duty_on(person: Person, row: [Duty], day: Int) -> Duty {
  require day < row.size
  claim result == worked(person, row, day)

  if day >= 0 { row[day] } else { person.previous.get(person.previous.size + day) else off }
}
