// Small wards and rosters for the other tests.
import random
import ./mend { Mend }
import ./safety
import ./ward {
  Count, Day, Duty, ExtraRest, Leave, Person, Request, RestRules, Roster, Shift, Ward, Wish, off,
}

pub const three_shifts: List<Shift> = [
  Shift { name: "E", start: 7 * 60, minutes: 8 * 60 },
  Shift { name: "L", start: 14 * 60, minutes: 8 * 60 },
  Shift { name: "N", start: 21 * 60 + 30, minutes: 10 * 60 },
]

pub const early: Duty = 1
pub const late: Duty = 2
pub const night: Duty = 3

pub const ann = Person { name: "Ann" }
pub const bo = Person { name: "Bo" }
pub const eleven_hours = RestRules { minutes: 11 * 60 }

// Reads a row such as "EL.N".
pub fn row(letters: Str) -> List<Duty> {
  letters.bytes.map(
    letter => u32(".ELN".bytes.find(letter) else panic("a row has only these letters"))
  )
}

pub fn clock(minutes: Int) -> Text {
  "{(minutes / 60 % 24).zero_pad(2)}:{(minutes % 60).zero_pad(2)}"
}

// A ward whose three shifts each need the same number of people every day.
pub fn ward_of(
  days: Int,
  staff: [Person],
  needed: Int = 0,
  rest: RestRules = eleven_hours,
) -> Ward {
  cover = List.filled(days, List<Count>.filled(three_shifts.size, needed))
  Ward { days, shifts: three_shifts, cover, rest, staff }
}

// A small ward with a little of every rule. Its times are whole hours, so that a gap is often
// exactly the rest that's owed. Its wishes may contradict each other.
pub fn random_ward(
  edit rng: random.Rng,
  max_people: Int = 4,
  max_days: Int = 8,
  max_weight: Int = 3000,
) -> Ward {
  days = 1 + rng.below(max_days)
  shifts = List.filled_by(1 + rng.below(3), at => Shift {
    name: "S{at}",
    start: 60 * rng.below(24),
    minutes: 60 * (1 + rng.below(24)),
  })

  cover = List.filled_by(days, _ => List<Count>.filled_by(shifts.size, _ => rng.below(3)))
  rest = RestRules {
    minutes: 60 * rng.below(16),
    extra: List.filled_by(rng.below(3), _ => ExtraRest {
      after: u32(1 + rng.below(shifts.size)),
      before: u32(1 + rng.below(shifts.size)),
      minutes: 60 * rng.below(if rng.chance(0.2) { 169 } else { 49 }),
    }),
    max_run: if rng.chance(0.2) { none } else { 1 + rng.below(4) },
  }

  staff = List.filled_by(1 + rng.below(max_people), at => Person {
    name: "P{at}",
    leave: List.filled_by(rng.below(3) / 2 + rng.below(3) / 2, _ => {
      first = rng.below(days + 1)
      from = if rng.chance(0.5) { 0 } else { 60 * rng.below(24) }
      Leave { first, last: first + rng.below(3), from }
    }),
    wishes: List.filled_by(rng.below(5), _ => Wish {
      request: random_request(edit rng, shifts, days),
      weight: 1 + rng.below(if rng.chance(0.1) { max_weight } else { 30 }),
    }),
    previous: List.filled_by(rng.below(4), _ => random_duty(edit rng, shifts)),
  })

  Ward { days, shifts, cover, rest, staff }
}

// It needn't be safe.
pub fn random_roster(edit rng: random.Rng, ward: Ward) -> Roster {
  ward.staff.map(_ => List.filled_by(ward.days, _ => random_duty(edit rng, ward.shifts)))
}

// Its past is safe, and the later days needn't be. Half of them keep nobody.
pub fn random_mend(edit rng: random.Rng, ward: Ward) -> Mend {
  var published = random_roster(edit rng, ward)
  first_day = rng.below(ward.days)
  for breach in safety.breaches(ward, published) {
    if breach.day < first_day { published[breach.person][breach.day] = off }
  }

  change_cost = 1 + rng.below(if rng.chance(0.2) { 3000 } else { 60 })
  share = if rng.chance(0.5) { 0.0 } else { 0.5 }
  kept = Set.of(List<Size>.filled_by(ward.staff.size, at => at).filter(_ => rng.chance(share)))
  Mend { published, first_day, change_cost, kept }
}

fn random_duty(edit rng: random.Rng, shifts: [Shift]) -> Duty { u32(rng.below(shifts.size + 1)) }

fn random_request(edit rng: random.Rng, shifts: [Shift], days: Int) -> Request {
  duty = random_duty(edit rng, shifts)
  some_days = List<Day>.filled_by(days, day => day).filter(_ => rng.chance(0.4))
  low = rng.below(days + 2)
  match rng.below(3) {
    0 => :have(duty, some_days)
    1 => :avoid(duty, some_days)
    else => :total(if duty == off { none } else { duty }, low, low + rng.below(3))
  }
}
