// Counts a roster's score from scratch, with the reason for each point. Lower is better.
import ./ward { Count, Day, Duty, Request, Roster, Ward, Wish, off }

pub const shortage_weight = 1000
pub const spare_weight = 1

pub data Shortage { day: Day, shift: Duty, needed: Count, missing: Int }

// The misses are the days that went against the wish, or the shifts by which a total is out.
pub data UnmetWish { person: Size, wish: Wish, misses: Int }

pub data Score {
  shortages: List<Shortage>,
  unmet: List<UnmetWish>,
  spare: Int,  // This is how many shifts are worked beyond the cover that's needed.
}

pub fn Score.shortage_points(self) -> Int { shortage_weight * @shortages.sum(each => each.missing) }
pub fn Score.wish_points(self) -> Int { @unmet.sum(each => each.wish.weight * each.misses) }
pub fn Score.spare_points(self) -> Int { spare_weight * @spare }
pub fn Score.points(self) -> Int { @shortage_points() + @wish_points() + @spare_points() }

pub fn count(ward: Ward, roster: Roster) -> Score {
  require ward.fits(roster)

  // Every shift that's short is listed, with how many it lacks, and no other shift is.
  claim every day in 0..ward.days {
    every shift in 1..=ward.shifts.size {
      if staffed(roster, day, shift) < needed(ward, day, shift) {
        any listed in result.shortages { listed.day == day and listed.shift == shift }
      }
    }
  }

  claim every listed in result.shortages {
    listed.missing > 0
      and listed.needed == needed(ward, listed.day, listed.shift)
      and listed.missing == listed.needed - staffed(roster, listed.day, listed.shift)
  }

  var shortages = List<Shortage>(), spare = 0
  for day, needs in ward.cover {
    for at, wanted in needs {
      shift = u32(at + 1)
      missing = wanted - roster.count(row => row[day] == shift)
      if missing > 0 {
        shortages.push(Shortage { day, shift, needed: wanted, missing })
      } else {
        spare -= missing
      }
    }
  }

  Score { shortages, unmet: unmet_wishes(ward, roster), spare }
}

// Nobody is needed for a day off, or for a shift or a day that the ward doesn't have.
spec fn needed(ward: Ward, day: Int, shift: Int) -> Int {
  if 0 <= day < ward.days and 1 <= shift <= ward.shifts.size {
    ward.cover[day][shift - 1]
  } else {
    0
  }
}

spec fn staffed(roster: Roster, day: Int, shift: Int) -> Int {
  roster.count(row => 0 <= day < row.size and row[day] == shift)
}

spec fn is_met(request: Request, row: [Duty]) -> Bool {
  match request {
    :have(duty, days) => every day in days { day < row.size and row[day] == duty }
    :avoid(duty, days) => every day in days { day < row.size and row[day] != duty }
    :total(none, low, high) => low <= row.count(duty => duty != off) <= high
    :total(some(shift), low, high) => low <= row.count(duty => duty == shift) <= high
  }
}

fn unmet_wishes(ward: Ward, roster: Roster) -> List<UnmetWish> {
  require roster.size == ward.staff.size

  // Every wish that isn't met is listed under its owner, and no other wish is.
  claim every at in 0..roster.size {
    every wish in ward.staff[at].wishes {
      if not is_met(wish.request, roster[at]) {
        any listed in result { listed.person == at and listed.wish == wish }
      }
    }
  }

  claim every listed in result {
    listed.person < roster.size
      and ward.staff[listed.person].wishes.has(listed.wish)
      and not is_met(listed.wish.request, roster[listed.person])
  }

  var found = List<UnmetWish>()
  for at, person in ward.staff {
    for wish in person.wishes {
      misses = count_misses(wish.request, roster[at])
      if misses > 0 { found.push(UnmetWish { person: at, wish, misses }) }
    }
  }

  found
}

fn count_misses(request: Request, row: [Duty]) -> Int {
  claim (result > 0) == not is_met(request, row)

  match request {
    :have(duty, days) => days.count(day => row[day] != duty)
    :avoid(duty, days) => days.count(day => row[day] == duty)
    :total(shift, low, high) => {
      total = total_of(shift, row)
      if total < low { low - total } else { max(total - high, 0) }
    }
  }
}

// Counts one kind of shift, or with none, every shift.
pub fn total_of(kind: Duty?, row: [Duty]) -> Int {
  match kind {
    none => row.count(duty => duty != off)
    some(shift) => row.count(duty => duty == shift)
  }
}
