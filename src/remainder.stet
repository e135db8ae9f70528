// The days of a mend that may still change, as a ward of their own, which the usual search can
// take. The past becomes everyone's previous days, so no move can touch it. Each published duty
// becomes a wish, so a change costs its points only while it stands.
part proofs/remainder

import ./mend { Mend, all_changes, changes_for, differences }
import ./safety { is_safe, is_safe_row }
import ./score {
  all_missing, all_spare, all_wish_points, misses, missing_on, points_for, points_of, spare_on,
  surplus, total_of,
}
import ./search { Outcome }
import ./ward { Day, Duty, Leave, Person, Request, Roster, Ward, Weight, Wish, off }

// Returns the best mend that it finds in this many moves, or the start if none is better.
pub fn improve(ward: Ward, mend: Mend, start: Roster, max_moves: Int, seed: u64) -> Outcome {
  require mend.fits(ward)
  proved require is_safe(ward, start) and mend.keeps_past(start)
  claim terminates
  claim is_safe(ward, result.roster) and mend.keeps_past(result.roster)
  claim result.roster == start or mend.points_of(ward, result.roster) < mend.points_of(ward, start)

  (remaining, rows) = (ward_for(ward, mend), without_past(mend, start))

  // These are the points that the past has settled. The search's goal is a whole score of 0.
  settled = mend.points(ward, start) - score.points(remaining, rows)
  outcome = search.improve(remaining, rows, max_moves, seed, goal: -settled)
  roster = with_past(mend, outcome.roster)

  proof stays_safe(ward, mend, remaining, start, roster, outcome.roster)
  proof points_add_up(ward, mend, remaining, start, rows)
  proof points_add_up(ward, mend, remaining, roster, outcome.roster)
  Outcome { ..outcome, roster }
}

fn ward_for(ward: Ward, mend: Mend) -> Ward {
  require mend.fits(ward)
  claim is_ward_for(result, ward, mend)

  first = mend.first_day
  Ward {
    days: ward.days - first,
    first_weekday: ward.weekday(first),
    shifts: ward.shifts,
    cover: ward.cover[first..],
    rest: ward.rest,
    staff: List.filled_by(ward.staff.size, at => {
      (past, planned) = (mend.published[at][..first], mend.published[at][first..])
      person_after(ward.staff[at], past, wishes_for(planned, ward.shifts.size, mend.change_cost))
    }),
  }
}

fn without_past(mend: Mend, roster: Roster) -> Roster {
  roster.map(row => copy row[mend.first_day..])
}

fn with_past(mend: Mend, remaining: Roster) -> Roster {
  List.filled_by(remaining.size, at => mend.published[at][..mend.first_day] + remaining[at])
}

fn person_after(person: Person, past: [Duty], added: [Wish]) -> Person {
  claim is_person_after(result, person, past) and result.wishes[person.wishes.size..] == added

  own = person.wishes.map(wish => Wish { ..wish, request: request_after(wish.request, past) })
  Person {
    name: person.name,
    leave: leave_after(person.leave, past.size),
    wishes: own + added,
    previous: person.previous + past,
  }
}

fn leave_after(periods: [Leave], first: Day) -> List<Leave> {
  claim is_leave_after(result, periods, first)

  periods
    .filter(leave => leave.last >= first)
    .map(leave => Leave { first: max(leave.first - first, 0), last: leave.last - first })
}

// If the past is already over a total, every further shift is one more too many.
fn request_after(request: Request, past: [Duty]) -> Request {
  claim is_request_after(result, request, past)

  match request {
    :have(duty, days) => :have(duty, days_after(days, past.size))
    :avoid(duty, days) => :avoid(duty, days_after(days, past.size))
    :total(shift, low, high) => {
      so_far = total_of(shift, past)
      :total(shift, max(low - so_far, 0), max(high - so_far, 0))
    }
  }
}

fn days_after(days: [Day], first: Day) -> List<Day> {
  claim are_days_after(result, days, first)

  days.filter(day => day >= first).map(day => day - first)
}

// There's a wish for each duty, on the days that it's planned for.
fn wishes_for(planned: [Duty], shifts: Size, weight: Weight) -> List<Wish> {
  claim result.size == shifts + 1 and are_wishes_for(result, planned, weight)

  List.filled_by(shifts + 1, duty => Wish {
    request: :have(u32(duty), days_with(planned, duty)),
    weight,
  })
}

fn days_with(planned: [Duty], duty: Int) -> List<Day> {
  claim are_days_with(result, planned, duty, planned.size)

  var days = List<Day>()
  for day, each in planned {
    if each == duty { days.push(day) }
  }

  days
}
