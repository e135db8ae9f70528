// The days and people of a mend that may still change, as a ward of their own, which the usual
// search can take. The past becomes everyone's previous days, and kept people are left out, with
// their shifts taken off the cover, so no move can touch either. Each published duty becomes a
// wish, so a change costs its points only while it stands.
part proofs/remainder

import ./mend { Mend, all_changes, changes_for, differences }
import ./safety { is_safe, is_safe_row }
import ./score {
  all_missing, all_spare, all_wish_points, misses, missing_on, needed, points_for, points_of,
  spare_on, surplus, total_of,
}
import ./search { Outcome }
import ./ward { Count, Day, Duty, Leave, Person, Request, Roster, Ward, Weight, Wish, off }

// Returns the best mend that it finds in this many moves, or the start if none is better.
pub fn improve(ward: Ward, mend: Mend, start: Roster, max_moves: Int, seed: u64) -> Outcome {
  require mend.fits(ward)
  proved require is_safe(ward, start) and mend.keeps_past(start)
  claim terminates
  claim is_safe(ward, result.roster) and mend.keeps_past(result.roster)
  claim every at, row in result.roster {
    if mend.kept.has(at) { row == start[at] }
  }

  claim result.roster == start or mend.points_of(ward, result.roster) < mend.points_of(ward, start)

  (remaining, rows) = (ward_for(ward, mend, start), remaining_rows(mend, start))

  // The past and the kept people have settled these points. The goal is a whole score of 0.
  settled = mend.points(ward, start) - score.points(remaining, rows)
  outcome = search.improve(remaining, rows, max_moves, seed, goal: -settled)
  roster = with_rows(mend, start, outcome.roster)

  proof stays_safe(ward, mend, remaining, start, roster, outcome.roster)
  proof points_add_up(ward, mend, remaining, start, start, rows)
  proof points_add_up(ward, mend, remaining, start, roster, outcome.roster)
  Outcome { ..outcome, roster }
}

fn ward_for(ward: Ward, mend: Mend, start: Roster) -> Ward {
  require mend.fits(ward)
  proved require ward.is_shape_of(start)
  claim is_ward_for(result, ward, mend, start)

  first = mend.first_day
  Ward {
    days: ward.days - first,
    first_weekday: ward.weekday(first),
    shifts: ward.shifts,
    cover: cover_left(ward, mend, start),
    rest: ward.rest,
    staff: people(mend, are_kept: false).map(at => {
      (past, planned) = (mend.published[at][..first], mend.published[at][first..])
      person_after(ward.staff[at], past, wishes_for(planned, ward.shifts.size, mend.change_cost))
    }),
  }
}

// Returns the rows of those who are kept, or of the others, in order.
fn people(mend: Mend, are_kept: Bool) -> List<Size> {
  claim result.map(at => Int(at)) == people_below(mend, are_kept, mend.published.size)

  List<Size>.filled_by(mend.published.size, at => at).filter(at => mend.kept.has(at) == are_kept)
}

// If kept people alone give a shift all that it needs, anyone else on it is spare.
fn cover_left(ward: Ward, mend: Mend, start: Roster) -> List<List<Count>> {
  proved require mend.fits(ward) and ward.is_shape_of(start)
  claim is_cover_left(result, ward, mend, start)

  kept = people(mend, are_kept: true)
  List.filled_by(ward.days - mend.first_day, later => {
    day = mend.first_day + later
    List<Count>.filled_by(ward.shifts.size, shift => {
      max(ward.cover[day][shift] - kept.count(at => start[at][day] == shift + 1), 0)
    })
  })
}

fn remaining_rows(mend: Mend, roster: Roster) -> Roster {
  people(mend, are_kept: false).map(at => copy roster[at][mend.first_day..])
}

fn with_rows(mend: Mend, start: Roster, rows: Roster) -> Roster {
  proved require start.size == mend.published.size and mend.keeps_past(start)
  proved require rows.size == others(mend).size
  claim is_joined(result, mend, start, rows)

  var roster = start
  for index, at in people(mend, are_kept: false) {
    invariant every other, row in roster {
      if not others(mend)[..index].has(other) { row == start[other] }
    }

    invariant every done in 0..index {
      roster[others(mend)[done]] == start[others(mend)[done]][..mend.first_day] + rows[done]
    }

    roster[at][mend.first_day..].copy_from(rows[index])
  }

  roster
}

fn person_after(person: Person, past: [Duty], added: [Wish]) -> Person {
  claim is_person_after(result, person, past) and result.wishes[person.wishes.size..] == added

  own = person.wishes.map(wish => Wish { ..wish, request: request_after(wish.request, past) })
  Person {
    name: person.name,
    leave: leave_after(person.leave, past.size),
    wishes: own + added,
    previous: person.previous + past,
  }
}

fn leave_after(periods: [Leave], first: Day) -> List<Leave> {
  claim is_leave_after(result, periods, first)

  periods
    .filter(leave => leave.last >= first)
    .map(leave => Leave { ..leave, first: max(leave.first - first, 0), last: leave.last - first })
}

// If the past is already over a total, every further shift is one more too many.
fn request_after(request: Request, past: [Duty]) -> Request {
  claim is_request_after(result, request, past)

  match request {
    :have(duty, days) => :have(duty, days_after(days, past.size))
    :avoid(duty, days) => :avoid(duty, days_after(days, past.size))
    :total(shift, low, high) => {
      so_far = total_of(shift, past)
      :total(shift, max(low - so_far, 0), max(high - so_far, 0))
    }
  }
}

fn days_after(days: [Day], first: Day) -> List<Day> {
  claim are_days_after(result, days, first)

  days.filter(day => day >= first).map(day => day - first)
}

// There's a wish for each duty, on the days that it's planned for.
fn wishes_for(planned: [Duty], shifts: Size, weight: Weight) -> List<Wish> {
  claim result.size == shifts + 1 and are_wishes_for(result, planned, weight)

  List.filled_by(shifts + 1, duty => Wish {
    request: :have(u32(duty), days_with(planned, duty)),
    weight,
  })
}

fn days_with(planned: [Duty], duty: Int) -> List<Day> {
  claim are_days_with(result, planned, duty, planned.size)

  var days = List<Day>()
  for day, each in planned {
    if each == duty { days.push(day) }
  }

  days
}
