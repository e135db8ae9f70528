// The plain rules for mending a roster that has been published: what's a change, and what it costs.
import ./score
import ./ward { Day, Duty, Roster, Ward, Weight }

// The days before `first_day` are past.
pub data Mend { published: Roster, first_day: Day, change_cost: Weight }

pub data Change { person: Size, day: Day, from: Duty, to: Duty }

pub fn Mend.fits(self, ward: Ward) -> Bool { ward.fits(@published) and @first_day < ward.days }

// A mend's score, as README.md defines it.
pub spec fn Mend.points_of(self, ward: Ward, roster: Roster) -> Int {
  score.points_of(ward, roster) + @change_cost * all_changes(@published, roster)
}

pub spec fn all_changes(published: Roster, roster: Roster) -> Int {
  range_list(0, roster.size).sum(at => changes_for(published, roster, at))
}

pub spec fn changes_for(published: Roster, roster: Roster, at: Int) -> Int {
  if not (0 <= at < roster.size and at < published.size) { return 0 }
  range_list(0, roster[at].size).count(day => published[at].get(day) != roster[at].get(day))
}

pub fn Mend.points(self, ward: Ward, roster: Roster) -> Int {
  require @fits(ward), ward.fits(roster)
  claim result == @points_of(ward, roster)

  score.points(ward, roster) + @change_cost * @changes(ward, roster).size
}

pub fn Mend.changes(self, ward: Ward, roster: Roster) -> List<Change> {
  require @fits(ward), ward.fits(roster)
  claim lists_changes(@published, roster, result)
  claim result.size == all_changes(@published, roster)

  var found = List<Change>()
  for person, row in roster {
    for day, to in row {
      from = @published[person][day]
      if from != to { found.push(Change { person, day, from, to }) }
    }
  }

  found
}

// Every difference is listed once, by person and then by day, and nothing else is.
spec fn lists_changes(published: Roster, roster: Roster, list: [Change]) -> Bool {
  (every person, row in roster {
    every day, duty in row {
      duty_at(published, person, day) == duty
        or any listed in list { listed.person == person and listed.day == day }
    }
  })
    and (every listed in list { is_true_change(published, roster, listed) })
    and every j in 0..list.size {
      every i in 0..j { comes_before(list[i], list[j].person, list[j].day) }
    }
}

spec fn is_true_change(published: Roster, roster: Roster, listed: Change) -> Bool {
  listed.from != listed.to
    and duty_at(published, listed.person, listed.day) == listed.from
    and duty_at(roster, listed.person, listed.day) == listed.to
}

spec fn comes_before(listed: Change, person: Int, day: Int) -> Bool {
  listed.person < person or (listed.person == person and listed.day < day)
}

spec fn duty_at(roster: Roster, person: Int, day: Int) -> Duty? {
  if 0 <= person < roster.size and 0 <= day < roster[person].size {
    roster[person][day]
  } else {
    none
  }
}
