// What a staffing manager says about a ward. Days are counted from 0 here, and from 1 in files.

pub const minutes_per_day = 24 * 60
pub const max_days = 3660
pub const max_rest_days = 7
pub const max_count = 1_000_000
pub const max_weight = 1_000_000

pub type Day = Int where 0 <= it < max_days
pub type DayCount = Int where 1 <= it <= max_days
pub type TimeOfDay = Int where 0 <= it < minutes_per_day
pub type ShiftMinutes = Int where 1 <= it <= minutes_per_day
pub type RestMinutes = Int where 0 <= it <= max_rest_days * minutes_per_day
pub type Count = Int where 0 <= it <= max_count
pub type Weight = Int where 1 <= it <= max_weight

pub type Weekday = mon | tue | wed | thu | fri | sat | sun

// A shift belongs to the day that it starts on, and may end on the next.
pub data Shift { name: Text, start: TimeOfDay, minutes: ShiftMinutes }

// What someone does on one day: 0 for a day off, and then the ward's shifts in order.
pub type Duty = u32
pub const off: Duty = 0

// It has a row for each of the ward's staff, in order, with a duty for each day.
pub type Roster = List<List<Duty>>

// Both ends are included, and may be past the last day of the roster. No shift may start on these
// days, but one from the day before may run on until `from` on the first of them.
pub data Leave { first: Count, last: Count, from: TimeOfDay = 0 }

// A rest that's owed between two kinds of shift, even if other shifts come between them.
pub data ExtraRest { after: Duty, before: Duty, minutes: RestMinutes }

pub data RestRules {
  minutes: RestMinutes,  // This is owed between any two shifts.
  extra: List<ExtraRest> = [],
  max_run: DayCount? = none,  // This is the most days in a row on which someone starts a shift.
}

pub type Request =
  | have(duty: Duty, days: List<Day>)
  | avoid(duty: Duty, days: List<Day>)
  | total(shift: Duty?, low: Count, high: Count)  // With no shift, it counts shifts of any kind.

// The weight is what it costs to miss the request by one day or one shift.
pub data Wish { request: Request, weight: Weight }

pub data Person {
  name: Text,
  leave: List<Leave> = [],
  wishes: List<Wish> = [],
  previous: List<Duty> = [],  // These are the last days of the roster before, ending on day -1.
}

pub data Ward {
  days: DayCount,
  first_weekday: Weekday = :mon,
  shifts: List<Shift>,
  cover: List<List<Count>>,  // how many people are needed, by day and then by shift
  rest: RestRules,
  staff: List<Person>,
}
  where cover.size == days and cover.all(needs => needs.size == shifts.size),
    rest.extra.all(extra => extra.fits(shifts.size)),
    staff.all(person => person.fits(days, shifts.size))

// These say that a value names only days and shifts that a ward has.
pub fn ExtraRest.fits(self, shifts: Size) -> Bool {
  off < @after <= shifts and off < @before <= shifts
}

pub fn Person.fits(self, days: Size, shifts: Size) -> Bool {
  @previous.all(duty => duty <= shifts) and @wishes.all(wish => wish.request.fits(days, shifts))
}

pub fn Request.fits(self, day_count: Size, shifts: Size) -> Bool {
  match self {
    :have(duty, days) | :avoid(duty, days) => duty <= shifts and days.all(day => day < day_count)
    :total(none, low, high) => low <= high
    :total(some(shift), low, high) => off < shift <= shifts and low <= high
  }
}

pub fn Person.is_on_leave(self, day: Int) -> Bool {
  @leave.any(leave => leave.first <= day <= leave.last)
}

pub fn Ward.weekday(self, day: Day) -> Weekday { Weekday.all[(Int(@first_weekday) + day) % 7] }

pub fn Ward.shift(self, duty: Duty) -> read Shift? {
  // The claims about safety use this too, so they couldn't catch a slip in it.
  claim if duty == off { result is none }
  claim every at in 0..@shifts.size {
    if duty == at + 1 { result is some(shift) and shift == @shifts[at] }
  }

  @shifts.get(Int(duty) - 1)
}

pub fn Ward.empty_roster(self) -> Roster { @staff.map(_ => List.filled(@days, off)) }

pub spec fn Ward.is_shape_of(self, roster: Roster) -> Bool {
  roster.size == @staff.size and every row in roster {
    row.size == @days and every duty in row { duty <= @shifts.size }
  }
}

pub fn Ward.fits(self, roster: Roster) -> Bool {
  claim result == @is_shape_of(roster)

  roster.size == @staff.size
    and roster.all(row => row.size == @days and row.all(duty => duty <= @shifts.size))
}
