// Counts a roster's score from scratch, with the reason for each point. Lower is better.
import ./ward { Cover, Duty, Request, Roster, Ward, Wish, off }

pub const shortage_weight = 1000
pub const spare_weight = 1

pub data Shortage { cover: Cover, missing: Int }

// The misses are the days that went against the wish, or the shifts by which a total is out.
pub data UnmetWish { person: Size, wish: Wish, misses: Int }

pub data Score {
  shortages: List<Shortage>,
  unmet: List<UnmetWish>,
  spare: Int,  // This is how many shifts are worked beyond the cover that's needed.
}

pub fn Score.shortage_points(self) -> Int { shortage_weight * @shortages.sum(each => each.missing) }
pub fn Score.wish_points(self) -> Int { @unmet.sum(each => each.wish.weight * each.misses) }
pub fn Score.spare_points(self) -> Int { spare_weight * @spare }
pub fn Score.points(self) -> Int { @shortage_points() + @wish_points() + @spare_points() }

pub fn count(ward: Ward, roster: Roster) -> Score {
  require ward.fits(roster)

  Score {
    shortages: shortages(ward.cover, roster),
    unmet: unmet_wishes(ward, roster),
    spare: ward.cover.sum(cover => max(on_shift(roster, cover) - cover.needed, 0)),
  }
}

spec fn staffed(roster: Roster, cover: Cover) -> Int {
  roster.count(row => cover.day < row.size and row[cover.day] == cover.shift)
}

fn shortages(covers: [Cover], roster: Roster) -> List<Shortage> {
  // Every shift that's short is listed, with how many it lacks, and no other shift is.
  claim every cover in covers {
    if staffed(roster, cover) < cover.needed {
      any listed in result { listed.cover == cover }
    }
  }

  claim every listed in result {
    covers.has(listed.cover)
      and listed.missing > 0
      and listed.missing == listed.cover.needed - staffed(roster, listed.cover)
  }

  var found = List<Shortage>()
  for cover in covers {
    missing = cover.needed - on_shift(roster, cover)
    if missing > 0 { found.push(Shortage { cover, missing }) }
  }

  found
}

fn on_shift(roster: Roster, cover: Cover) -> Int {
  claim result == staffed(roster, cover)

  roster.count(row => row[cover.day] == cover.shift)
}

spec fn is_met(request: Request, row: [Duty]) -> Bool {
  match request {
    :have(duty, days) => every day in days { day < row.size and row[day] == duty }
    :avoid(duty, days) => every day in days { day < row.size and row[day] != duty }
    :total(none, low, high) => low <= row.count(duty => duty != off) <= high
    :total(some(shift), low, high) => low <= row.count(duty => duty == shift) <= high
  }
}

fn unmet_wishes(ward: Ward, roster: Roster) -> List<UnmetWish> {
  require roster.size == ward.staff.size

  // Every wish that isn't met is listed under its owner, and no other wish is.
  claim every at in 0..roster.size {
    every wish in ward.staff[at].wishes {
      if not is_met(wish.request, roster[at]) {
        any listed in result { listed.person == at and listed.wish == wish }
      }
    }
  }

  claim every listed in result {
    listed.person < roster.size
      and ward.staff[listed.person].wishes.has(listed.wish)
      and not is_met(listed.wish.request, roster[listed.person])
  }

  var found = List<UnmetWish>()
  for at, person in ward.staff {
    for wish in person.wishes {
      misses = count_misses(wish.request, roster[at])
      if misses > 0 { found.push(UnmetWish { person: at, wish, misses }) }
    }
  }

  found
}

fn count_misses(request: Request, row: [Duty]) -> Int {
  claim (result > 0) == not is_met(request, row)

  match request {
    :have(duty, days) => days.count(day => row[day] != duty)
    :avoid(duty, days) => days.count(day => row[day] == duty)
    :total(shift, low, high) => {
      total = total_of(shift, row)
      if total < low { low - total } else { max(total - high, 0) }
    }
  }
}

// Counts one kind of shift, or with none, every shift.
pub fn total_of(kind: Duty?, row: [Duty]) -> Int {
  match kind {
    none => row.count(duty => duty != off)
    some(shift) => row.count(duty => duty == shift)
  }
}
