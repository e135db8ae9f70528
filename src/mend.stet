// The plain rules for mending a roster that has been published: what's past, what's dropped, and
// what changes cost.
import ./safety { is_safe, is_safe_day, is_safe_row }
import ./score
import ./ward { Day, Duty, Person, Roster, Ward, Weight, off }

pub data Mend {
  published: Roster,
  first_day: Day,  // The days before this one are past.
  change_cost: Weight,
  kept: Set<Size> = Set(),  // These are the rows of the people who are to be left alone.
}

pub data Change { person: Size, day: Day, from: Duty, to: Duty }

pub fn Mend.fits(self, ward: Ward) -> Bool { ward.fits(@published) and @first_day < ward.days }

pub spec fn Mend.keeps_past(self, roster: Roster) -> Bool {
  roster.size == @published.size and every person in 0..roster.size {
    every day in 0..@first_day {
      duty_at(roster, person, day) == duty_at(@published, person, day)
    }
  }
}

// The published roster, with everyone off from the first day that may change.
pub fn Mend.past(self, ward: Ward) -> Roster {
  require @fits(ward)
  claim ward.is_shape_of(result) and @keeps_past(result)
  claim every row in result {
    every day in @first_day..row.size { row[day] == off }
  }

  @published.map(row => row[..@first_day] + List.filled(ward.days - @first_day, off))
}

// The published roster without the shifts that can no longer be worked.
pub fn Mend.start(self, ward: Ward) -> Roster {
  require @fits(ward), safety.breaches(ward, @past(ward)).is_empty()
  claim is_safe(ward, result) and @keeps_past(result)
  claim every at, row in result {
    every day in @first_day..row.size {
      has_duty_if_safe(ward, ward.staff[at], row, day, @published[at][day])
    }
  }

  // Nobody loses a shift from a row that can still be worked.
  claim every at, row in @published {
    if is_safe_row(ward, ward.staff[at], row) { result[at] == row }
  }

  var roster = @past(ward)
  for at, edit row in roster {
    fill_safely(edit row, ward, ward.staff[at], @published[at], @first_day)
  }

  roster
}

// From the first day on, it takes each planned duty in turn, unless that would break a rule.
fn fill_safely(edit row: [Duty], ward: Ward, person: Person, planned: [Duty], first: Day) {
  proved require is_safe_row(ward, person, row) and first <= row.size and row.size == planned.size
  claim is_safe_row(ward, person, row) and every day in 0..first { row[day] == (old row)[day] }
  claim every day in first..row.size { has_duty_if_safe(ward, person, row, day, planned[day]) }
  claim if is_safe_row(ward, person, planned) and (old row)[..first] == planned[..first] {
    row == planned
  }

  for day in first..row.size {
    invariant every done in 0..day { is_safe_day(ward, person, row, done) }
    invariant every done in first..day { has_duty_if_safe(ward, person, row, done, planned[done]) }
    invariant if is_safe_row(ward, person, planned) and (old row)[..first] == planned[..first] {
      every done in 0..day { row[done] == planned[done] }
    }

    row[day] = planned[day]
    if safety.broken_rule(ward, person, row, day) is not none { row[day] = off }
  }
}

// The day has this duty if that's safe after the days before it, and otherwise is a day off.
spec fn has_duty_if_safe(ward: Ward, person: Person, row: [Duty], day: Int, duty: Duty) -> Bool {
  0 <= day < row.size
    and row[day] == if is_safe_day(ward, person, row[..day] + [duty], day) { duty } else { off }
}

// A mend's score, as README.md defines it.
pub spec fn Mend.points_of(self, ward: Ward, roster: Roster) -> Int {
  score.points_of(ward, roster) + @change_cost * all_changes(@published, roster)
}

pub spec fn all_changes(published: Roster, roster: Roster) -> Int {
  range_list(0, roster.size).sum(at => changes_for(published, roster, at))
}

pub spec fn changes_for(published: Roster, roster: Roster, at: Int) -> Int {
  if not (0 <= at < roster.size and at < published.size) { return 0 }
  differences(published[at], roster[at], roster[at].size)
}

// This counts only the days before `end`.
pub spec fn differences(planned: [Duty], row: [Duty], end: Int) -> Int {
  range_list(0, end).count(day => planned.get(day) != row.get(day))
}

pub fn Mend.points(self, ward: Ward, roster: Roster) -> Int {
  require @fits(ward), ward.fits(roster)
  claim result == @points_of(ward, roster)

  score.points(ward, roster) + @change_points(ward, roster)
}

pub fn Mend.change_points(self, ward: Ward, roster: Roster) -> Int {
  @change_cost * @changes(ward, roster).size
}

pub fn Mend.changes(self, ward: Ward, roster: Roster) -> List<Change> {
  require @fits(ward), ward.fits(roster)
  claim lists_changes(@published, roster, result)
  claim result.size == all_changes(@published, roster)

  var found = List<Change>()
  for person, row in roster {
    invariant found.size == range_list(0, person).sum(done => changes_for(@published, roster, done))

    spec before = found.size
    for day, to in row {
      invariant found.size == before + differences(@published[person], row, day)

      from = @published[person][day]
      if from != to { found.push(Change { person, day, from, to }) }
    }
  }

  found
}

// Every difference is listed once, by person and then by day, and nothing else is.
spec fn lists_changes(published: Roster, roster: Roster, list: [Change]) -> Bool {
  (every person, row in roster {
    every day, duty in row {
      duty_at(published, person, day) == duty
        or any listed in list { listed.person == person and listed.day == day }
    }
  })
    and (every listed in list { is_true_change(published, roster, listed) })
    and every j in 0..list.size {
      every i in 0..j { comes_before(list[i], list[j].person, list[j].day) }
    }
}

spec fn is_true_change(published: Roster, roster: Roster, listed: Change) -> Bool {
  listed.from != listed.to
    and duty_at(published, listed.person, listed.day) == listed.from
    and duty_at(roster, listed.person, listed.day) == listed.to
}

spec fn comes_before(listed: Change, person: Int, day: Int) -> Bool {
  listed.person < person or (listed.person == person and listed.day < day)
}

spec fn duty_at(roster: Roster, person: Int, day: Int) -> Duty? {
  if 0 <= person < roster.size and 0 <= day < roster[person].size {
    roster[person][day]
  } else {
    none
  }
}
