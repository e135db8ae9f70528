// Why a roster for the remaining days and people is safe, and better, when it's joined to the rest.
part of remainder

// The rows before `end` of those who are kept, or of the others.
spec fn people_below(mend: Mend, are_kept: Bool, end: Int) -> [Int] {
  decreases end
  claim every at in result { 0 <= at < end and mend.kept.has(at) == are_kept }
  claim every at in 0..end {
    if mend.kept.has(at) == are_kept { result.has(at) }
  }

  claim every j in 0..result.size {
    every i in 0..j { result[i] < result[j] }
  }

  if end <= 0 { return [] }
  before = people_below(mend, are_kept, end - 1)
  if mend.kept.has(end - 1) == are_kept { before + [end - 1] } else { before }
}

spec fn others(mend: Mend) -> [Int] { people_below(mend, false, mend.published.size) }

spec fn is_ward_for(remaining: Ward, ward: Ward, mend: Mend, start: Roster) -> Bool {
  first = mend.first_day
  ward.is_shape_of(mend.published)
    and ward.is_shape_of(start)
    and remaining.days == ward.days - first
    and remaining.shifts == ward.shifts
    and is_cover_left(remaining.cover, ward, mend, start)
    and remaining.rest == ward.rest
    and remaining.staff.size == others(mend).size
    and every index, at in others(mend) {
      (person, after, row) = (ward.staff[at], remaining.staff[index], mend.published[at])
      after.wishes.size == person.wishes.size + ward.shifts.size + 1
        and is_person_after(after, person, row[..first])
        and are_wishes_for(after.wishes[person.wishes.size..], row[first..], mend.change_cost)
    }
}

spec fn is_cover_left(cover: [List<Count>], ward: Ward, mend: Mend, start: Roster) -> Bool {
  cover.size == ward.days - mend.first_day and every later, needs in cover {
    day = mend.first_day + later
    needs.size == ward.shifts.size and every shift, left in needs {
      left == max(ward.cover[day][shift] - kept_on(mend, start, day, shift + 1), 0)
    }
  }
}

// How many kept people work this shift.
spec fn kept_on(mend: Mend, start: Roster, day: Int, shift: Int) -> Int {
  people_below(mend, true, start.size).count(at => works(start, at, day, shift))
}

spec fn works(roster: Roster, at: Int, day: Int, shift: Int) -> Bool {
  0 <= at < roster.size and 0 <= day < roster[at].size and roster[at][day] == shift
}

spec fn is_person_after(after: Person, person: Person, past: [Duty]) -> Bool {
  opaque

  after.previous == person.previous + past
    and is_leave_after(after.leave, person.leave, past.size)
    and after.wishes.size >= person.wishes.size
    and every at, wish in person.wishes {
      after.wishes[at].weight == wish.weight
        and is_request_after(after.wishes[at].request, wish.request, past)
    }
}

spec fn is_leave_after(after: [Leave], periods: [Leave], first: Int) -> Bool {
  every leave in periods {
    leave.last < first or any moved in after {
      moved.first == max(leave.first - first, 0)
        and moved.last == leave.last - first
        and moved.from == leave.from
    }
  }
}

spec fn is_request_after(after: Request, request: Request, past: [Duty]) -> Bool {
  opaque

  match request {
    :have(duty, days) =>
      after is :have(same, later) and same == duty and are_days_after(later, days, past.size)
    :avoid(duty, days) =>
      after is :avoid(same, later) and same == duty and are_days_after(later, days, past.size)
    :total(shift, low, high) => after is :total(same, least, most)
      and same == shift
      and least == max(low - shifts_in(past, shift), 0)
      and most == max(high - shifts_in(past, shift), 0)
  }
}

spec fn shifts_in(row: [Duty], kind: Duty?) -> Int {
  match kind {
    none => row.count(duty => duty != off)
    some(shift) => row.count(duty => duty == shift)
  }
}

spec fn are_days_after(later: [Day], days: [Day], first: Int) -> Bool {
  later.map(day => day + first) == days.filter(day => day >= first).map(day => Int(day))
}

spec fn are_wishes_for(wishes: [Wish], planned: [Duty], weight: Int) -> Bool {
  opaque

  every duty, wish in wishes {
    wish.weight == weight
      and wish.request is :have(wanted, days)
      and wanted == duty
      and are_days_with(days, planned, duty, planned.size)
  }
}

spec fn are_days_with(days: [Day], planned: [Duty], duty: Int, end: Int) -> Bool {
  days.map(day => Int(day)) == range_list(0, end).filter(day => planned.get(day) == duty)
}

// A kept person's row is the start's. Any other is its published past, and then its remaining row.
spec fn is_joined(whole: Roster, mend: Mend, start: Roster, rows: Roster) -> Bool {
  whole.size == mend.published.size
    and start.size == whole.size
    and rows.size == others(mend).size
    and (every at, row in whole {
      if mend.kept.has(at) { row == start[at] }
    })
    and every index, at in others(mend) {
      mend.first_day <= mend.published[at].size
        and whole[at] == mend.published[at][..mend.first_day] + rows[index]
    }
}

proof fn stays_safe(
  ward: Ward,
  mend: Mend,
  remaining: Ward,
  start: Roster,
  whole: Roster,
  rows: Roster,
) {
  require is_ward_for(remaining, ward, mend, start), is_safe(ward, start), mend.keeps_past(start)
  require is_safe(remaining, rows), is_joined(whole, mend, start, rows)
  claim is_safe(ward, whole)

  prove every index, at in others(mend) { is_safe_row(ward, ward.staff[at], whole[at]) } by {
    row_stays_safe(
      ward,
      remaining,
      ward.staff[at],
      remaining.staff[index],
      start[at],
      mend.published[at][..mend.first_day],
      rows[index],
    )
  }
}

proof fn row_stays_safe(
  ward: Ward,
  remaining: Ward,
  person: Person,
  after: Person,
  start: [Duty],
  past: [Duty],
  row: [Duty],
) {
  require remaining.shifts == ward.shifts,
    remaining.rest == ward.rest,
    is_person_after(after, person, past)
  require past.size <= start.size, every day in 0..past.size { start[day] == past[day] }
  require is_safe_row(ward, person, start), is_safe_row(remaining, after, row)
  claim is_safe_row(ward, person, past + row)
}

// The points that no change to the remaining days and people could alter.
spec fn settled_points(ward: Ward, mend: Mend, start: Roster) -> Int {
  past = range_list(0, mend.first_day)
  1000 * past.sum(day => missing_on(ward, mend.published, day))
    + range_list(0, ward.days).sum(day => settled_spare(ward, mend, start, day))
    + range_list(0, ward.staff.size).sum(at => settled_for(ward, mend, start, at))
}

spec fn settled_spare(ward: Ward, mend: Mend, start: Roster, day: Int) -> Int {
  if day < mend.first_day { return spare_on(ward, mend.published, day) }
  range_list(1, ward.shifts.size + 1).sum(shift => kept_spare(ward, mend, start, day, shift))
}

spec fn kept_spare(ward: Ward, mend: Mend, start: Roster, day: Int, shift: Int) -> Int {
  max(kept_on(mend, start, day, shift) - needed(ward, day, shift), 0)
}

spec fn settled_for(ward: Ward, mend: Mend, start: Roster, at: Int) -> Int {
  if not (0 <= at < ward.staff.size
      and at < mend.published.size
      and mend.first_day <= mend.published[at].size) {
    return 0
  }

  if mend.kept.has(at) {
    points_for(ward, start, at) + mend.change_cost * changes_for(mend.published, start, at)
  } else {
    settled_wishes(ward.staff[at].wishes, mend.published[at][..mend.first_day])
  }
}

spec fn settled_wishes(wishes: [Wish], past: [Duty]) -> Int {
  wishes.sum(wish => wish.weight * settled_misses(wish.request, past))
}

spec fn settled_misses(request: Request, past: [Duty]) -> Int {
  if request is :total(shift, _, high) {
    max(shifts_in(past, shift) - high, 0)
  } else {
    misses(request, past)
  }
}

spec fn wish_points(wishes: [Wish], row: [Duty]) -> Int {
  wishes.sum(wish => wish.weight * misses(wish.request, row))
}

// So the search weighs just what the mend's score does.
proof fn points_add_up(
  ward: Ward,
  mend: Mend,
  remaining: Ward,
  start: Roster,
  whole: Roster,
  rows: Roster,
) {
  require is_ward_for(remaining, ward, mend, start), mend.keeps_past(start)
  require remaining.is_shape_of(rows), is_joined(whole, mend, start, rows)
  claim mend.points_of(ward, whole)
    == settled_points(ward, mend, start) + points_of(remaining, rows)

  cover_adds_up(ward, mend, remaining, start, whole, rows)
  prove every index, at in others(mend) {
    points_for(ward, whole, at) + mend.change_cost * changes_for(mend.published, whole, at)
      == settled_for(ward, mend, start, at) + points_for(remaining, rows, index)
  } by {
    person_adds_up(
      ward.staff[at],
      remaining.staff[index],
      mend.published[at],
      mend.first_day,
      rows[index],
      mend.change_cost,
    )
  }

  sums_balance(
    mend,
    ward.staff.size,
    mend.change_cost,
    at => points_for(ward, whole, at),
    at => changes_for(mend.published, whole, at),
    at => settled_for(ward, mend, start, at),
    index => points_for(remaining, rows, index),
  )
}

proof fn cover_adds_up(
  ward: Ward,
  mend: Mend,
  remaining: Ward,
  start: Roster,
  whole: Roster,
  rows: Roster,
) {
  require is_ward_for(remaining, ward, mend, start), mend.keeps_past(start)
  require remaining.is_shape_of(rows), is_joined(whole, mend, start, rows)

  spec first = mend.first_day
  claim all_missing(ward, whole)
    == range_list(0, first).sum(day => missing_on(ward, mend.published, day))
      + all_missing(remaining, rows)
  claim all_spare(ward, whole)
    == range_list(0, ward.days).sum(day => settled_spare(ward, mend, start, day))
      + all_spare(remaining, rows)

  prove every day in 0..first {
    missing_on(ward, whole, day) == missing_on(ward, mend.published, day)
      and spare_on(ward, whole, day) == spare_on(ward, mend.published, day)
  } by {
    same_day(ward, whole, mend.published, day)
  }

  prove every day in first..ward.days {
    missing_on(ward, whole, day) == missing_on(remaining, rows, day - first)
      and spare_on(ward, whole, day)
        == settled_spare(ward, mend, start, day) + spare_on(remaining, rows, day - first)
  } by {
    day_adds_up(ward, mend, remaining, start, whole, rows, day)
  }

  sum_splits(
    first,
    ward.days,
    day => missing_on(ward, whole, day),
    day => missing_on(ward, mend.published, day),
    day => missing_on(remaining, rows, day),
  )
  sum_overlaps(
    first,
    ward.days,
    day => spare_on(ward, whole, day),
    day => settled_spare(ward, mend, start, day),
    day => spare_on(remaining, rows, day),
  )
}

proof fn same_day(ward: Ward, a: Roster, b: Roster, day: Int) {
  require a.size == b.size, every at in 0..a.size { a[at].get(day) == b[at].get(day) }
  claim missing_on(ward, a, day) == missing_on(ward, b, day)
  claim spare_on(ward, a, day) == spare_on(ward, b, day)

  prove every shift in 1..=ward.shifts.size {
    surplus(ward, a, day, shift) == surplus(ward, b, day, shift)
  }
}

proof fn day_adds_up(
  ward: Ward,
  mend: Mend,
  remaining: Ward,
  start: Roster,
  whole: Roster,
  rows: Roster,
  day: Int,
) {
  require is_ward_for(remaining, ward, mend, start), mend.keeps_past(start)
  require remaining.is_shape_of(rows), is_joined(whole, mend, start, rows)
  require mend.first_day <= day < ward.days

  spec later = day - mend.first_day
  claim missing_on(ward, whole, day) == missing_on(remaining, rows, later)
  claim spare_on(ward, whole, day)
    == settled_spare(ward, mend, start, day) + spare_on(remaining, rows, later)

  prove every shift in 1..=ward.shifts.size {
    surplus(ward, whole, day, shift)
        == kept_spare(ward, mend, start, day, shift) + surplus(remaining, rows, later, shift)
      and (kept_spare(ward, mend, start, day, shift) == 0
        or surplus(remaining, rows, later, shift) >= 0)
  } by {
    crew_adds_up(mend, start, whole, rows, day, shift, whole.size)
  }
}

// Each person on a shift is either kept or one of the others.
proof fn crew_adds_up(
  mend: Mend,
  start: Roster,
  whole: Roster,
  rows: Roster,
  day: Int,
  shift: Int,
  end: Int,
) {
  require is_joined(whole, mend, start, rows), mend.first_day <= day, 0 <= end <= whole.size

  spec (later, done) = (day - mend.first_day, people_below(mend, false, end))

  require done.size <= rows.size, every index, at in done { others(mend)[index] == at }
  decreases end

  claim whole[..end].count(row => 0 <= day < row.size and row[day] == shift)
    == people_below(mend, true, end).count(at => works(start, at, day, shift))
      + rows[..done.size].count(row => 0 <= later < row.size and row[later] == shift)

  if end > 0 { crew_adds_up(mend, start, whole, rows, day, shift, end - 1) }
}

proof fn person_adds_up(
  person: Person,
  after: Person,
  published: [Duty],
  first: Int,
  row: [Duty],
  cost: Int,
) {
  require 0 <= first, first + row.size == published.size, after.wishes.size >= person.wishes.size

  spec past = published[..first]
  spec (own, added) = (after.wishes[..person.wishes.size], after.wishes[person.wishes.size..])

  require is_person_after(after, person, past), are_wishes_for(added, published[first..], cost)
  require every duty in published { duty < added.size }

  claim wish_points(person.wishes, past + row)
      + cost * differences(published, past + row, published.size)
    == settled_wishes(person.wishes, past) + wish_points(after.wishes, row)

  wishes_add_up(person.wishes, own, past, row)
  wishes_count_changes(added, published[first..], row, cost)
  past_is_no_change(published, first, row, published.size)
  prove after.wishes == own + added
}

proof fn wishes_add_up(wishes: [Wish], after: [Wish], past: [Duty], row: [Duty]) {
  require after.size == wishes.size,
    every at, wish in wishes {
      after[at].weight == wish.weight and is_request_after(after[at].request, wish.request, past)
    }

  claim wish_points(wishes, past + row) == settled_wishes(wishes, past) + wish_points(after, row)

  if wishes.size > 0 {
    spec last = wishes.size - 1
    wishes_add_up(wishes[..last], after[..last], past, row)
    misses_add_up(wishes[last].request, after[last].request, past, row)
  }
}

proof fn misses_add_up(request: Request, after: Request, past: [Duty], row: [Duty]) {
  require is_request_after(after, request, past)
  claim misses(request, past + row) == settled_misses(request, past) + misses(after, row)

  spec whole = past + row
  if request is :have(duty, days) and after is :have(_, later) {
    days_add_up(
      days,
      later,
      past.size,
      day => day < whole.size and whole[day] != duty,
      day => day < past.size and past[day] != duty,
      day => day < row.size and row[day] != duty,
    )
  }

  if request is :avoid(duty, days) and after is :avoid(_, later) {
    days_add_up(
      days,
      later,
      past.size,
      day => day < whole.size and whole[day] == duty,
      day => day < past.size and past[day] == duty,
      day => day < row.size and row[day] == duty,
    )
  }
}

proof fn days_add_up(
  days: [Day],
  later: [Day],
  first: Int,
  f: fn(Day) -> Bool,
  early: fn(Day) -> Bool,
  late: fn(Day) -> Bool,
) {
  require first >= 0, are_days_after(later, days, first)
  require every day in days {
    if day < first { f(day) == early(day) } else { f(day) == late(day - first) and not early(day) }
  }

  decreases days.size
  claim days.count(f) == days.count(early) + later.count(late)

  if days.last() is some(last) {
    days_add_up(
      days[..days.size - 1],
      if last < first { later } else { later[..later.size - 1] },
      first,
      f,
      early,
      late,
    )
  }
}

proof fn wishes_count_changes(wishes: [Wish], planned: [Duty], row: [Duty], cost: Int) {
  require are_wishes_for(wishes, planned, cost), row.size == planned.size
  claim wish_points(wishes, row) == cost * changes_below(planned, row, wishes.size, row.size)

  if wishes.last() is some(last) and last.request is :have(duty, days) {
    wishes_count_changes(wishes[..wishes.size - 1], planned, row, cost)
    wish_counts_changes(days, planned, row, duty, row.size)
  }
}

proof fn wish_counts_changes(days: [Day], planned: [Duty], row: [Duty], duty: Duty, end: Int) {
  require are_days_with(days, planned, duty, end), row.size == planned.size, 0 <= end <= row.size
  decreases end
  claim changes_below(planned, row, duty + 1, end)
    == changes_below(planned, row, duty, end)
      + days.count(day => day < row.size and row[day] != duty)

  if end > 0 {
    wish_counts_changes(
      if planned[end - 1] == duty { days[..days.size - 1] } else { days },
      planned,
      row,
      duty,
      end - 1,
    )
  }
}

// This counts only the days before `end` that were planned for one of the first so many duties.
spec fn changes_below(planned: [Duty], row: [Duty], duties: Int, end: Int) -> Int {
  range_list(0, end)
    .count(day => (planned.get(day) else 0) < duties and planned.get(day) != row.get(day))
}

proof fn past_is_no_change(published: [Duty], first: Int, row: [Duty], end: Int) {
  require 0 <= first <= end <= published.size
  decreases end
  claim differences(published, published[..first] + row, end)
    == differences(published[first..], row, end - first)

  if end > first { past_is_no_change(published, first, row, end - 1) }
}

proof fn sum_splits(
  first: Int,
  end: Int,
  f: fn(Int) -> Int,
  early: fn(Int) -> Int,
  late: fn(Int) -> Int,
) {
  require 0 <= first <= end, every at in 0..first { f(at) == early(at) }
  require every at in first..end { f(at) == late(at - first) }
  decreases end
  claim range_list(0, end).sum(f)
    == range_list(0, first).sum(early) + range_list(0, end - first).sum(late)

  if end > first { sum_splits(first, end - 1, f, early, late) }
}

proof fn sum_overlaps(
  first: Int,
  end: Int,
  f: fn(Int) -> Int,
  base: fn(Int) -> Int,
  late: fn(Int) -> Int,
) {
  require 0 <= first, every at in 0..min(first, end) { f(at) == base(at) }
  require every at in first..end { f(at) == base(at) + late(at - first) }
  decreases end
  claim range_list(0, end).sum(f)
    == range_list(0, end).sum(base) + range_list(0, end - first).sum(late)

  if end > 0 { sum_overlaps(first, end - 1, f, base, late) }
}

// The last function counts only those who aren't kept, by their place among themselves.
proof fn sums_balance(
  mend: Mend,
  end: Int,
  scale: Int,
  a: fn(Int) -> Int,
  b: fn(Int) -> Int,
  c: fn(Int) -> Int,
  d: fn(Int) -> Int,
) {
  spec (all, free) = (range_list(0, end), people_below(mend, false, end))

  require every at in 0..end {
    if mend.kept.has(at) { a(at) + scale * b(at) == c(at) }
  }

  require every index, at in free { a(at) + scale * b(at) == c(at) + d(index) }
  decreases end

  claim all.sum(a) + scale * all.sum(b) == all.sum(c) + range_list(0, free.size).sum(d)

  if end > 0 { sums_balance(mend, end - 1, scale, a, b, c, d) }
}
