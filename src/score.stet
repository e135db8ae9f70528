// Counts a roster's score from scratch, with the reason for each point. Lower is better.
import ./ward { Count, Day, Duty, Request, Roster, Ward, Wish, off }

pub const shortage_weight = 1000
pub const spare_weight = 1

pub data Shortage { day: Day, shift: Duty, needed: Count, missing: Int }

// The misses are the days that went against the wish, or the shifts by which a total is out.
pub data UnmetWish { person: Size, wish: Wish, misses: Int }

pub data Score {
  shortages: List<Shortage>,
  unmet: List<UnmetWish>,
  spare: Int,  // This is how many shifts are worked beyond the cover that's needed.
}

pub fn Score.shortage_points(self) -> Int { shortage_weight * @shortages.sum(each => each.missing) }
pub fn Score.wish_points(self) -> Int { @unmet.sum(each => each.wish.weight * each.misses) }
pub fn Score.spare_points(self) -> Int { spare_weight * @spare }
pub fn Score.points(self) -> Int { @shortage_points() + @wish_points() + @spare_points() }

// The score, as README.md defines it. The weights are written out, so that a slip in the constants
// above can't change it too.
pub spec fn points_of(ward: Ward, roster: Roster) -> Int {
  opaque

  1000 * all_missing(ward, roster) + all_wish_points(ward, roster) + all_spare(ward, roster)
}

pub spec fn all_missing(ward: Ward, roster: Roster) -> Int {
  range_list(0, ward.days).sum(day => missing_on(ward, roster, day))
}

pub spec fn missing_on(ward: Ward, roster: Roster, day: Int) -> Int {
  range_list(1, ward.shifts.size + 1).sum(shift => max(-surplus(ward, roster, day, shift), 0))
}

pub spec fn all_spare(ward: Ward, roster: Roster) -> Int {
  range_list(0, ward.days).sum(day => spare_on(ward, roster, day))
}

pub spec fn spare_on(ward: Ward, roster: Roster, day: Int) -> Int {
  range_list(1, ward.shifts.size + 1).sum(shift => max(surplus(ward, roster, day, shift), 0))
}

// How many more people work a shift than it needs.
pub spec fn surplus(ward: Ward, roster: Roster, day: Int, shift: Int) -> Int {
  roster.count(row => 0 <= day < row.size and row[day] == shift) - needed(ward, day, shift)
}

// Nobody is needed for a day off, or for a shift or a day that the ward doesn't have.
pub spec fn needed(ward: Ward, day: Int, shift: Int) -> Int {
  if 0 <= day < ward.days and 1 <= shift <= ward.shifts.size {
    ward.cover[day][shift - 1]
  } else {
    0
  }
}

pub spec fn all_wish_points(ward: Ward, roster: Roster) -> Int {
  range_list(0, ward.staff.size).sum(at => points_for(ward, roster, at))
}

pub spec fn points_for(ward: Ward, roster: Roster, at: Int) -> Int {
  if not (0 <= at < ward.staff.size and at < roster.size) { return 0 }
  ward.staff[at].wishes.sum(wish => wish.weight * misses(wish.request, roster[at]))
}

// The days that go against a request, or the shifts by which its total is out.
pub spec fn misses(request: Request, row: [Duty]) -> Int {
  match request {
    :have(duty, days) => days.count(day => day < row.size and row[day] != duty)
    :avoid(duty, days) => days.count(day => day < row.size and row[day] == duty)
    :total(none, low, high) => distance(row.count(duty => duty != off), low, high)
    :total(some(shift), low, high) => distance(row.count(duty => duty == shift), low, high)
  }
}

pub spec fn distance(total: Int, low: Int, high: Int) -> Int {
  max(low - total, 0) + max(total - high, 0)
}

spec fn is_met(request: Request, row: [Duty]) -> Bool {
  match request {
    :have(duty, days) => every day in days { day < row.size and row[day] == duty }
    :avoid(duty, days) => every day in days { day < row.size and row[day] != duty }
    :total(none, low, high) => low <= row.count(duty => duty != off) <= high
    :total(some(shift), low, high) => low <= row.count(duty => duty == shift) <= high
  }
}

pub fn points(ward: Ward, roster: Roster) -> Int {
  require ward.fits(roster)
  claim result == points_of(ward, roster)

  count(ward, roster).points()
}

pub fn count(ward: Ward, roster: Roster) -> Score {
  require ward.fits(roster)
  claim lists_shortages(ward, roster, result.shortages)
  claim lists_unmet(ward, roster, result.unmet)
  claim result.shortages.sum(each => each.missing) == all_missing(ward, roster)
  claim result.unmet.sum(each => each.wish.weight * each.misses) == all_wish_points(ward, roster)
  claim result.spare == all_spare(ward, roster)

  (shortages, spare) = count_cover(ward, roster)
  Score { shortages, unmet: unmet_wishes(ward, roster), spare }
}

// Every shift that's short is listed once, in order, with how many it lacks, and no other shift is.
pub spec fn lists_shortages(ward: Ward, roster: Roster, list: [Shortage]) -> Bool {
  (every day in 0..ward.days {
    every shift in 1..=ward.shifts.size {
      if surplus(ward, roster, day, shift) < 0 {
        any listed in list { listed.day == day and listed.shift == shift }
      }
    }
  })
    and (every listed in list { is_true_shortage(ward, roster, listed) })
    and every j in 0..list.size {
      every i in 0..j { comes_before(list[i], list[j].day, list[j].shift) }
    }
}

spec fn is_true_shortage(ward: Ward, roster: Roster, listed: Shortage) -> Bool {
  listed.missing > 0
    and listed.missing == -surplus(ward, roster, listed.day, listed.shift)
    and listed.needed == needed(ward, listed.day, listed.shift)
}

spec fn comes_before(listed: Shortage, day: Int, shift: Int) -> Bool {
  listed.day < day or (listed.day == day and listed.shift < shift)
}

// Each person has just their unmet wishes listed, in the order given, with how far each is missed.
pub spec fn lists_unmet(ward: Ward, roster: Roster, list: [UnmetWish]) -> Bool {
  roster.size == ward.staff.size
    and (every at in 0..roster.size {
      listed_for(list, at) == unmet_among(ward.staff[at].wishes, roster[at])
    })
    and every listed in list {
      listed.person < roster.size
        and listed.misses == misses(listed.wish.request, roster[listed.person])
    }
}

spec fn listed_for(list: [UnmetWish], at: Int) -> [Wish] {
  list.filter(listed => listed.person == at).map(listed => listed.wish)
}

spec fn unmet_among(wishes: [Wish], row: [Duty]) -> [Wish] {
  wishes.filter(wish => not is_met(wish.request, row))
}

// Returns the shortages, and how many shifts are spare.
fn count_cover(ward: Ward, roster: Roster) -> (List<Shortage>, Int) {
  require ward.fits(roster)
  claim lists_shortages(ward, roster, result.0)
  claim result.0.sum(each => each.missing) == all_missing(ward, roster)
  claim result.1 == all_spare(ward, roster)

  var shortages = List<Shortage>(), spare = 0
  for day, needs in ward.cover {
    invariant shortages.sum(each => each.missing)
      == range_list(0, day).sum(done => missing_on(ward, roster, done))
    invariant spare == range_list(0, day).sum(done => spare_on(ward, roster, done))

    spec (missing_before, spare_before) = (shortages.sum(each => each.missing), spare)
    for at, wanted in needs {
      invariant shortages.sum(each => each.missing)
        == missing_before
          + range_list(1, at + 1).sum(shift => max(-surplus(ward, roster, day, shift), 0))
      invariant spare
        == spare_before
          + range_list(1, at + 1).sum(shift => max(surplus(ward, roster, day, shift), 0))

      duty = u32(at + 1)
      missing = wanted - roster.count(row => row[day] == duty)
      if missing > 0 {
        shortages.push(Shortage { day, shift: duty, needed: wanted, missing })
      } else {
        spare -= missing
      }
    }
  }

  (shortages, spare)
}

fn unmet_wishes(ward: Ward, roster: Roster) -> List<UnmetWish> {
  require ward.fits(roster)
  claim lists_unmet(ward, roster, result)
  claim result.sum(each => each.wish.weight * each.misses) == all_wish_points(ward, roster)

  var found = List<UnmetWish>()
  for at, person in ward.staff {
    invariant every other in 0..roster.size {
      listed_for(found, other)
        == if other < at { unmet_among(ward.staff[other].wishes, roster[other]) } else { [] }
    }

    invariant found.sum(each => each.wish.weight * each.misses)
      == range_list(0, at).sum(done => points_for(ward, roster, done))

    spec before = found
    for index, wish in person.wishes {
      invariant every other in 0..roster.size {
        if other != at { listed_for(found, other) == listed_for(before, other) }
      }

      invariant listed_for(found, at) == unmet_among(person.wishes[..index], roster[at])
      invariant found.sum(each => each.wish.weight * each.misses)
        == before.sum(each => each.wish.weight * each.misses)
          + person.wishes[..index].sum(done => done.weight * misses(done.request, roster[at]))

      missed = count_misses(wish.request, roster[at])
      if missed > 0 { found.push(UnmetWish { person: at, wish, misses: missed }) }
    }
  }

  found
}

fn count_misses(request: Request, row: [Duty]) -> Int {
  claim result == misses(request, row)
  claim result >= 0 and (result == 0) == is_met(request, row)

  match request {
    :have(duty, days) => days.count(day => row[day] != duty)
    :avoid(duty, days) => days.count(day => row[day] == duty)
    :total(shift, low, high) => {
      total = total_of(shift, row)
      max(low - total, 0) + max(total - high, 0)
    }
  }
}

// Counts one kind of shift, or with none, every shift.
pub fn total_of(kind: Duty?, row: [Duty]) -> Int {
  match kind {
    none => row.count(duty => duty != off)
    some(shift) => row.count(duty => duty == shift)
  }
}
