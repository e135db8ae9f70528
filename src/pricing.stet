// What the tables of both boards have to hold for their scores to be right. None of this is run.
import ./score {
  all_missing, all_spare, misses, missing_on, points_for, points_of, spare_on, surplus,
}
import ./ward { Duty, Request, Roster, Ward, Wish, off }

pub spec fn changed(roster: Roster, person: Int, day: Int, duty: Duty) -> Roster {
  if not (0 <= person < roster.size and 0 <= day < roster[person].size) { return roster }
  roster.with_item_at(person, roster[person].with_item_at(day, duty))
}

pub spec fn all_off(ward: Ward) -> Roster {
  claim result.size == ward.staff.size
  claim every row in result {
    row.size == ward.days and every duty in row { duty == off }
  }

  ward.staff.map(_ => range_list(0, ward.days).map(_ => off))
}

pub spec fn days_of(row: [Duty], duty: Int) -> Int { row.count(each => each == duty) }

// What having a duty on a day costs someone's wishes about that day.
pub spec fn day_cost(wishes: [Wish], day: Int, duty: Int) -> Int {
  wishes.sum(wish => wish.weight * day_misses(wish.request, day, duty))
}

pub spec fn day_misses(request: Request, day: Int, duty: Int) -> Int {
  match request {
    :have(wanted, days) => if duty != wanted { days.count(each => each == day) } else { 0 }
    :avoid(unwanted, days) => if duty == unwanted { days.count(each => each == day) } else { 0 }
    :total(_, _, _) => 0
  }
}

// What it costs someone's wishes for totals to go from this many days of a duty to one more.
pub spec fn total_step(wishes: [Wish], days: Int, duty: Int, count: Int) -> Int {
  wishes.sum(wish => wish.weight * step_misses(wish.request, days, duty, count))
}

pub spec fn step_misses(request: Request, days: Int, duty: Int, count: Int) -> Int {
  match request {
    :total(some(shift), low, high) if shift == duty => Int(count >= high) - Int(count < low)
    :total(none, low, high) if duty == off => Int(count >= days - low) - Int(count < days - high)
    else => 0
  }
}

// What it costs someone's wishes to take another duty on a day.
pub spec fn wish_price(wishes: [Wish], row: [Duty], day: Int, to: Int) -> Int {
  require 0 <= day < row.size

  from = row[day]
  day_cost(wishes, day, to)
    - day_cost(wishes, day, from)
    + total_step(wishes, row.size, to, days_of(row, to))
    - total_step(wishes, row.size, from, days_of(row, from) - 1)
}

// What it costs the cover to have one more person on a duty that has this surplus.
pub spec fn cover_step(duty: Int, extra: Int) -> Int {
  if duty == off { 0 } else if extra < 0 { -1000 } else { 1 }
}

// One change of duty alters the score by just those prices.
pub proof fn price_of_change(ward: Ward, roster: Roster, person: Int, day: Int, to: Duty) {
  require ward.is_shape_of(roster), 0 <= person < roster.size, 0 <= day < ward.days
  require to <= ward.shifts.size, to != roster[person][day]

  spec (from, next) = (roster[person][day], changed(roster, person, day, to))
  claim ward.is_shape_of(next)
  claim every duty in 0..=ward.shifts.size {
    days_of(next[person], duty)
      == days_of(roster[person], duty) + Int(duty == to) - Int(duty == from)
  }

  claim every other in 0..ward.days {
    every duty in 0..=ward.shifts.size {
      surplus(ward, next, other, duty)
        == surplus(ward, roster, other, duty)
          + if other == day { Int(duty == to) - Int(duty == from) } else { 0 }
    }
  }

  claim points_of(ward, next)
    == points_of(ward, roster)
      + wish_price(ward.staff[person].wishes, roster[person], day, to)
      + cover_step(to, surplus(ward, roster, day, to))
      - cover_step(from, surplus(ward, roster, day, from) - 1)

  cover_change(ward, roster, next, day, from, to)
  wishes_change(ward.staff[person].wishes, roster[person], day, to)
  sum_differs_at(
    range_list(0, ward.staff.size),
    person,
    at => points_for(ward, next, at),
    at => points_for(ward, roster, at),
  )
}

proof fn cover_change(ward: Ward, roster: Roster, next: Roster, day: Int, from: Duty, to: Duty) {
  require 0 <= day < ward.days, from <= ward.shifts.size, to <= ward.shifts.size, from != to
  require every other in 0..ward.days {
    every duty in 0..=ward.shifts.size {
      surplus(ward, next, other, duty)
        == surplus(ward, roster, other, duty)
          + if other == day { Int(duty == to) - Int(duty == from) } else { 0 }
    }
  }

  claim 1000 * all_missing(ward, next) + all_spare(ward, next)
    == 1000 * all_missing(ward, roster)
      + all_spare(ward, roster)
      + cover_step(to, surplus(ward, roster, day, to))
      - cover_step(from, surplus(ward, roster, day, from) - 1)

  sum_differs_at(
    range_list(0, ward.days),
    day,
    other => missing_on(ward, next, other),
    other => missing_on(ward, roster, other),
  )
  sum_differs_at(
    range_list(0, ward.days),
    day,
    other => spare_on(ward, next, other),
    other => spare_on(ward, roster, other),
  )
  sum_differs_twice(
    ward.shifts.size,
    from,
    to,
    shift => max(-surplus(ward, next, day, shift), 0),
    shift => max(-surplus(ward, roster, day, shift), 0),
  )
  sum_differs_twice(
    ward.shifts.size,
    from,
    to,
    shift => max(surplus(ward, next, day, shift), 0),
    shift => max(surplus(ward, roster, day, shift), 0),
  )
}

proof fn sum_differs_twice(last: Int, a: Int, b: Int, f: fn(Int) -> Int, g: fn(Int) -> Int) {
  require a != b, every at in 1..last + 1 { at == a or at == b or f(at) == g(at) }
  decreases last
  claim range_list(1, last + 1).sum(f)
    == range_list(1, last + 1).sum(g)
      + (if 1 <= a <= last { f(a) - g(a) } else { 0 })
      + (if 1 <= b <= last { f(b) - g(b) } else { 0 })

  if last > 0 { sum_differs_twice(last - 1, a, b, f, g) }
}

proof fn wishes_change(wishes: [Wish], row: [Duty], day: Int, to: Duty) {
  require 0 <= day < row.size, to != row[day]
  claim wishes.sum(wish => wish.weight * misses(wish.request, row.with_item_at(day, to)))
    == wishes.sum(wish => wish.weight * misses(wish.request, row))
      + wish_price(wishes, row, day, to)

  if wishes.last() is some(last) {
    wishes_change(wishes[..wishes.size - 1], row, day, to)
    misses_change(last.request, row, day, to)
  }
}

proof fn misses_change(request: Request, row: [Duty], day: Int, to: Duty) {
  require 0 <= day < row.size, to != row[day]
  claim misses(request, row.with_item_at(day, to))
    == misses(request, row)
      + day_misses(request, day, to)
      - day_misses(request, day, row[day])
      + step_misses(request, row.size, to, days_of(row, to))
      - step_misses(request, row.size, row[day], days_of(row, row[day]) - 1)
}
