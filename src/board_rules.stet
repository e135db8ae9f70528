// A ward's rests, wishes and cover, in the forms that both boards fill their tables from.
part proofs/board_rules

import ./blocking { clash_reach, does_clash, is_too_soon }
import ./pricing { all_off, total_step }
import ./score { misses, missing_on, points_for, points_of, shortage_weight, spare_on, surplus }
import ./ward { Duty, Person, RestMinutes, Ward, Weight, minutes_per_day, off }

// This duty can't be worked this many days later, or earlier if that's negative.
pub data Clash { days_later: i32, duty: u32 }

// A count goes up by one, or down.
pub type Step = Int where -1 <= it <= 1

// A wish for a number of days of one duty.
pub data Limit { low: Int, high: Int, weight: Weight }

pub spec fn step_of(limits: [Limit], count: Int) -> Int {
  limits.sum(limit => limit.weight * (Int(count >= limit.high) - Int(count < limit.low)))
}

pub inline fn Limit.one_more(self, count: Int) -> Int {
  @weight * (Int(count >= @high) - Int(count < @low))
}

// The score with everyone off.
pub fn idle_points(ward: Ward) -> Int {
  claim result == points_of(ward, all_off(ward))

  spec idle = all_off(ward)
  var missing = 0, points = 0
  for day, needs in ward.cover {
    invariant missing == range_list(0, day).sum(done => missing_on(ward, idle, done))
    invariant range_list(0, day).sum(done => spare_on(ward, idle, done)) == 0

    prove every shift in 1..=needs.size { surplus(ward, idle, day, shift) == -needs[shift - 1] }
    prove every size in 0..=needs.size {
      needs[..size].sum()
        == range_list(1, size + 1).sum(shift => max(-surplus(ward, idle, day, shift), 0))
    }

    missing += needs.sum(people => Int(people))
  }

  for at, person in ward.staff {
    invariant points == range_list(0, at).sum(done => points_for(ward, idle, done))

    spec before = points
    for index, wish in person.wishes {
      invariant points
        == before + person.wishes[..index].sum(done => done.weight * misses(done.request, idle[at]))

      missed = match wish.request {
        :have(duty, days) => if duty == off { 0 } else { days.size }
        :avoid(duty, days) => if duty == off { days.size } else { 0 }
        :total(_, low, _) => low
      }

      prove missed == misses(wish.request, idle[at])
      points += wish.weight * missed
    }
  }

  shortage_weight * missing + points
}

// Someone's wishes for totals, as limits on their days of one duty.
pub fn limits_on(ward: Ward, person: Person, duty: Duty) -> List<Limit> {
  claim every count in -1..=ward.days {
    step_of(result, count) == total_step(person.wishes, ward.days, duty, count)
  }

  person.wishes.filter_map(wish => match wish.request {
    :total(some(shift), low, high) if shift == duty => Limit { low, high, weight: wish.weight }
    // A range of shifts of any kind is a range of days off.
    :total(none, low, high) if duty == off => Limit {
      low: ward.days - high,
      high: ward.days - low,
      weight: wish.weight,
    }
    else => none
  })
}

// Lists, for each duty, what would leave too little rest before or after it.
pub fn find_clashes(ward: Ward) -> List<List<Clash>> {
  claim is_clash_table(result, ward)

  var clashes = List.filled(ward.shifts.size + 1, List<Clash>())
  for first, past in ward.shifts {
    invariant lists_clashes_before(clashes, ward, first + 1, 0, 0)

    for second, next in ward.shifts {
      invariant lists_clashes_before(clashes, ward, first + 1, second + 1, 0)

      rested_at = past.start + past.minutes + rest_owed(ward, first + 1, second + 1)
      var days = 1
      while days * minutes_per_day + next.start < rested_at {
        invariant days >= 1 and lists_clashes_before(clashes, ward, first + 1, second + 1, days)

        prove is_too_soon(ward, first + 1, days, second + 1)
        clashes[first + 1].push(Clash { days_later: i32(days), duty: u32(second + 1) })
        clashes[second + 1].push(Clash { days_later: i32(-days), duty: u32(first + 1) })
        days += 1
      }

      prove every k: Int {
        if k >= days { not is_too_soon(ward, first + 1, k, second + 1) }
      }
    }
  }

  clashes
}

fn rest_owed(ward: Ward, after: Int, before: Int) -> RestMinutes {
  claim result >= ward.rest.minutes
  claim every extra in ward.rest.extra {
    if extra.after == after and extra.before == before { result >= extra.minutes }
  }

  claim result == ward.rest.minutes or any extra in ward.rest.extra {
    extra.after == after and extra.before == before and result == extra.minutes
  }

  var owed = ward.rest.minutes
  for extra in ward.rest.extra {
    if extra.after == after and extra.before == before { owed = max(owed, extra.minutes) }
  }

  owed
}

// How many days in a row are worked at the end.
pub fn final_run(duties: [Duty]) -> Int {
  claim is_final_run(duties, result)

  duties.size - 1 - (duties.find_last_where(duty => duty == off) else -1)
}
