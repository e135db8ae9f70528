// Reads a ward's file, whose statements README.md lists.
must only panic explicitly

import ./ward {
  Count, Day, DayCount, Duty, ExtraRest, Leave, Person, Request, RestMinutes, RestRules, Shift,
  TimeOfDay, Ward, Weekday, Wish, max_count, max_days, max_rest_days, max_weight, minutes_per_day,
}
import ./words {
  BadFile, BadLine, Source, Statement, bad, duty_named, number, range, shift_named, unknown_person,
}

const default_weight = 10

// A shift with one of these names would make a wish or a roster ambiguous.
const reserved_names: List<Text> = ["off", ".", "-", "not", "total", "on", "weight"]

// What the lines so far have said.
type Draft {
  days: DayCount? = none,
  first_weekday: Weekday = :mon,
  shifts: List<Shift> = [],
  needed: Map<(Int, Int), Count> = Map(),  // by day, and position among the shifts
  excepted: Set<Duty> = Set(),             // the shifts that a cover line with `on` has named
  rest: RestMinutes? = none,
  extra_rest: List<ExtraRest> = [],
  max_run: DayCount? = none,
  staff: Map<Text, Person> = Map(),
}
  claim every extra in @extra_rest { extra.fits(@shifts.size) }
  claim every _, person in @staff { person.fits(@days else 0, @shifts.size) }

pub fn parse(text: Str) -> Ward {
  var draft = Draft {}
  source = Source(text)
  words.read_each(source.statements(), statement => draft.add(statement))

  days = draft.days
    else fail BadFile { line: none, message: "it needs a line like: days 28 from mon" }
  minutes = draft.rest else fail BadFile { line: none, message: "it needs a line like: rest 11h" }
  cover = List.filled_by(days, day => {
    List<Count>.filled_by(draft.shifts.size, at => draft.needed.get((day, at)) else 0)
  })

  Ward {
    days,
    first_weekday: draft.first_weekday,
    shifts: draft.shifts,
    cover,
    rest: RestRules { minutes, extra: draft.extra_rest, max_run: draft.max_run },
    staff: draft.staff.values(),
  }
}

fn Draft.add(edit self, statement: Statement) {
  terms = statement.words()
  match terms {
    [] => {}
    ["days", count, "from", weekday] => @set_days(count, weekday)
    ["shift", name, times] => @add_shift(name, times)
    ["cover", count, shifts] => @set_cover(count, shifts, on: none)
    ["cover", count, shifts, "on", days] => @set_cover(count, shifts, on: days)
    ["rest", length] => {
      if @rest is not none { fail bad("the rest between any two shifts is already given") }
      @rest = words.duration(length, 24 * max_rest_days)
    }
    ["rest", length, "from", after, "to", before] => @add_extra_rest(length, after, before)
    ["max-run", days] => {
      if @max_run is not none { fail bad("max-run is already given") }
      @max_run = number(days, 1, max_days, "a number of days")
    }
    ["staff", _, ..] => @add_staff(statement, terms[1..])
    ["leave", names, days] => @add_leave(names, day_items(days), from: 0)
    ["leave", names, days, "from", time] => @add_leave_from(names, days, time)
    ["previous", name, _, ..] => @set_previous(name, terms[2..])
    ["wish", names, _, ..] => @add_wish(names, terms[2..])
    [keyword, ..] => fail bad("expected {usage(keyword)}")
  }
}

table usage(keyword: Str) -> Str {
  "days"     => "days COUNT from WEEKDAY"
  "shift"    => "shift NAME HH:MM-HH:MM"
  "cover"    => "cover COUNT SHIFTS [on DAYS]"
  "rest"     => "rest HOURS [from SHIFTS to SHIFTS]"
  "max-run"  => "max-run COUNT"
  "staff"    => "staff NAME..."
  "leave"    => "leave NAMES DAYS [from HH:MM]"
  "previous" => "previous NAME DUTY..."
  "wish"     => "wish NAMES [not] DUTY [on DAYS] [weight N], or wish NAMES total RANGE [SHIFT] [weight N]"
  else       => "days, shift, cover, rest, max-run, staff, leave, previous or wish"
}

fn Draft.set_days(edit self, count: Str, weekday: Str) {
  if @days is not none { fail bad("the days are already given") }
  @days = number(count, 1, max_days, "a number of days")
  @first_weekday =
    Weekday.from_name(weekday) else fail bad("expected a weekday from mon to sun, not '{weekday}'")
}

fn Draft.add_shift(edit self, name: Str, times: Str) {
  check_name(name)
  if reserved_names.any(word => word == name) { fail bad("a shift can't be called '{name}'") }
  if @shifts.any(shift => shift.name == name) {
    fail bad("there's already a shift called '{name}'")
  }

  (from, some(to)) = times.cut('-') else fail bad("expected {usage("shift")}")
  start = TimeOfDay.of(words.time_of_day(from))
    else fail bad("a shift can't start at 24:00: write 00:00, and count it on the next day")
  end = words.time_of_day(to)
  minutes = if end > start { end - start } else { end + minutes_per_day - start }
  @shifts.push(Shift { name, start, minutes })
}

fn Draft.set_cover(edit self, count: Str, shifts: Str, on: Str?) {
  days = if on is some(list) { @days_in(list) } else { @every_day() }
  needed = number(count, 0, max_count, "a number of people")
  for shift in @shifts_in(shifts) {
    if on is not none {
      @excepted.add(shift)
    } else if @excepted.has(shift) {
      name = @shifts[shift - 1].name
      fail bad(
        "this would replace the cover for '{name}' on certain days: the general line goes first"
      )
    }

    for day in days { @needed[(day, shift - 1)] = needed }
  }
}

fn Draft.add_extra_rest(edit self, length: Str, afters: Str, befores: Str) {
  minutes = words.duration(length, 24 * max_rest_days)
  (earlier, later) = (@shifts_in(afters), @shifts_in(befores))
  for after in earlier {
    for before in later { @extra_rest.push(ExtraRest { after, before, minutes }) }
  }
}

fn Draft.add_staff(edit self, statement: Statement, names: [Str]) {
  check_no_name_is_cut(statement)
  for name in names {
    check_name(name)
    if @staff.has(name) { fail bad("'{name}' is already on the staff") }
    @staff[name] = Person { name }
  }
}

fn Draft.add_leave_from(edit self, names: Str, days: Str, time: Str) {
  items = day_items(days)
  if items is not [:numbers(_)] {
    fail bad("leave with 'from' needs one day's number or one range, not '{days}'")
  }

  from = TimeOfDay.of(words.time_of_day(time))
    else fail bad("expected a time from 00:00 to 23:59, not '{time}'")
  @add_leave(names, items, from)
}

fn Draft.add_leave(edit self, names: Str, days: [DayItem], from: TimeOfDay) {
  // The last night of the roster can run into the day after it, so leave may start there.
  day_after = @day_count() + 1
  var periods = List<Leave>()
  @each_range(days, day_after, max_count, (first, last) => {
    if first >= day_after { fail bad("leave from day {first + 1} is beyond this roster") }
    periods.push(Leave { first, last, from })
  })

  for name in names.split(',') {
    edit person = @staff.get(name) else fail unknown_person(name)
    person.leave.extend(periods)
  }
}

fn Draft.set_previous(edit self, name: Str, duties: [Str]) {
  edit person = @staff.get(name) else fail unknown_person(name)
  if not person.previous.is_empty() { fail bad("the previous days of '{name}' are already given") }
  for word in duties { person.previous.push(duty_named(word, @shifts)) }
}

fn Draft.add_wish(edit self, names: Str, terms: [Str]) {
  wish = if terms.last_items(2) is ["weight", weight] {
    Wish {
      request: @request(terms[..terms.size - 2]),
      weight: number(weight, 1, max_weight, "a weight"),
    }
  } else {
    Wish { request: @request(terms), weight: default_weight }
  }

  for name in names.split(',') {
    edit person = @staff.get(name) else fail unknown_person(name)
    person.wishes.push(wish)
  }
}

fn Draft.request(self, terms: [Str]) -> Request {
  claim if succeeds { result.fits(@days else 0, @shifts.size) }

  match terms {
    ["total", counts] => total(none, counts)
    ["total", counts, shift] => total(shift_named(shift, @shifts), counts)
    ["not", duty] => :avoid(duty_named(duty, @shifts), @every_day())
    ["not", duty, "on", days] => :avoid(duty_named(duty, @shifts), @days_in(days))
    [duty] => :have(duty_named(duty, @shifts), @every_day())
    [duty, "on", days] => :have(duty_named(duty, @shifts), @days_in(days))
    else => fail bad("expected {usage("wish")}")
  }
}

fn total(shift: Duty?, counts: Str) -> Request {
  (low, high) = range(counts, 0, max_days, "a number of shifts")
  :total(shift, low, high)
}

fn Draft.day_count(self) -> DayCount {
  @days else fail bad("the days line has to come before this")
}

fn Draft.every_day(self) -> List<Day> { List<Day>.filled_by(@day_count(), day => day) }

// The days come back in order, and each only once.
fn Draft.days_in(self, list: Str) -> List<Day> {
  claim if succeeds {
    every day in result { day < (@days else 0) }
  }

  count = @day_count()
  var days = List<Day>()
  @each_range(day_items(list), count, count, (first, last) => {
    for day in first..=last { days.push(day) }
  })

  days.sort()
  days.dedup()
  days
}

// A list of days, such as "3,10-12,sat", has these between its commas.
type DayItem = weekday(Weekday) | numbers(Str)

fn day_items(list: Str) -> List<DayItem> {
  list.split(',').map(word => if Weekday.from_name(word) is some(weekday) {
    DayItem.weekday(weekday)
  } else {
    :numbers(word)
  })
}

// Passes on the first and last day of each range, counted from 0. A weekday is a range of one day
// for each time that it comes in the first `count` days.
inline fn Draft.each_range(
  self,
  items: [DayItem],
  count: Count,
  max_number: Count,
  add_range: fn(Int, Int) fails BadLine,
) {
  for item in items {
    match item {
      :weekday(weekday) => for day in @days_on(weekday, count) { add_range(day, day) }
      :numbers(word) => {
        (first, last) = range(word, 1, max_number, "a day")
        add_range(first - 1, last - 1)
      }
    }
  }
}

// Finds a weekday among the first `count` days.
fn Draft.days_on(self, weekday: Weekday, count: Int) -> List<Int> {
  claim every day in result { 0 <= day < count }

  var days = List<Int>()
  for day in (Int(weekday) - Int(@first_weekday)).floor_mod(7)..count by 7 { days.push(day) }
  days
}

fn Draft.shifts_in(self, list: Str) -> List<Duty> {
  claim if succeeds {
    every shift in result { 0 < shift <= @shifts.size }
  }

  var shifts = List<Duty>()
  for name in list.split(',') { shifts.push(shift_named(name, @shifts)) }
  shifts
}

// A report prints names as they are, and has to read back as a roster.
fn check_name(name: Str) {
  if name.char_list().any(c => c is ',' | ':' or c.is_unsafe_to_print()) {
    fail bad("a name can't have a comma, a colon or a control character")
  }
}

// A # in a name would start a comment, and the rest of the line's staff would be lost.
fn check_no_name_is_cut(statement: Statement) {
  if statement.touches_comment() {
    fail bad("a name can't have a '#': to start a comment, put a space before it")
  }
}
