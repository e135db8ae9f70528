// What a Board's tables mean.
part of board

// Every table agrees with the ward and the roster.
pub spec fn Board.is_sound(self) -> Bool {
  @has_shape()
    and @holds_rows()
    and @has_surplus()
    and @has_wishes_of(@people)
    and @score == points_of(@ward, @rows)
}

pub spec fn Board.has_shape(self) -> Bool {
  @ward.is_shape_of(@rows)
    and @people == @ward.staff.size
    and @days == @ward.days
    and @duties == @ward.shifts.size + 1
    and @grid.size == @people * @days
    and @cells.size == @people * @days * @duties
    and @tallies.size == @people * @duties
    and @surplus.size == @days * @duties
}

spec fn Board.holds_rows(self) -> Bool {
  every person, row in @rows {
    every day, duty in row { @grid.get(person * @days + day) == duty }
  }
}

spec fn Board.has_surplus(self) -> Bool {
  every day in 0..@days {
    every shift in 1..@duties {
      @surplus.get(day * @duties + shift) == surplus(@ward, @rows, day, shift)
    }
  }
}

// The first so many people have their wishes priced, and the rest have no costs yet.
spec fn Board.has_wishes_of(self, people: Int) -> Bool {
  @rows.size == @ward.staff.size and every at, person in @ward.staff {
    every duty in 0..@duties {
      (every day in 0..@days {
        @wish_cost(at, day, duty)
          == if at < people { day_cost(person.wishes, day, duty) } else { 0 }
      })
        and (at >= people
          or (@tallies.get(at * @duties + duty) is some(tally)
            and is_tally_of(tally, person.wishes, @days, duty, days_of(@rows[at], duty))))
    }
  }
}

spec fn Board.wish_cost(self, person: Int, day: Int, duty: Int) -> Int {
  @cells.get((person * @days + day) * @duties + duty)?.wish_cost else 0
}

spec fn is_tally_of(tally: Tally, wishes: [Wish], days: Int, duty: Int, count: Int) -> Bool {
  tally.count == count
    and (every other in -1..=days {
      step_of(tally.limits, other) == total_step(wishes, days, duty, other)
    })
    and tally.one_more == step_of(tally.limits, count)
    and tally.one_fewer == -step_of(tally.limits, count - 1)
}

spec fn has_same_costs(now: [Cell], was: [Cell]) -> Bool {
  now.size == was.size and every at in 0..now.size { now[at].wish_cost == was[at].wish_cost }
}
