// Small wards and rosters for the other tests.
import ./ward { Cover, Duty, Person, RestRules, Shift, Ward }

pub const early = Shift { name: "E", start: 7 * 60, minutes: 8 * 60 }
pub const late = Shift { name: "L", start: 14 * 60, minutes: 8 * 60 }
pub const night = Shift { name: "N", start: 21 * 60 + 30, minutes: 10 * 60 }

// Reads a row such as "EL.N".
pub fn row(letters: Str) -> List<Duty> {
  letters.bytes.map(letter => [early, late, night].first_where(shift => shift.name[0] == letter))
}

// A ward whose three shifts each need the same number of people every day.
pub fn ward_of(
  days: Int,
  staff: [Person],
  needed: Int = 0,
  rest: RestRules = RestRules { minutes: 11 * 60 },
) -> Ward {
  shifts: List<Shift> = [early, late, night]
  var cover = List<Cover>()
  for day in 0..days {
    for shift in shifts { cover.push(Cover { day, shift, needed }) }
  }

  Ward { days, shifts, cover, rest, staff }
}
