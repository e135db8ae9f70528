// What a LaneBoard's tables mean.
part of lane_board

// Every table agrees with the ward and the roster.
pub spec fn LaneBoard.is_sound<n>(self) -> Bool {
  @has_shape()
    and holds_duties(@columns, @rows)
    and strips_hold_duties(@strips, @pages, @rows)
    and has_covers(@covers, @ward, @rows)
    and has_wish_costs(@strips, @pages, @ward, @people)
    and has_change_costs(@columns, @ward, @rows, @people)
    and has_tallies(@tallies, @steps, @ward, @rows, @people)
    and has_totals_prices(@totals_prices, @tallies)
    and @score == points_of(@ward, @rows)
}

pub spec fn LaneBoard.has_shape<n>(self) -> Bool {
  @ward.is_shape_of(@rows)
    and @people == @ward.staff.size
    and @people <= n
    and @kinds == @ward.shifts.size + 1
    and @columns.size == @ward.days
    and @pages == (@ward.days + lanes - 1) / lanes
    and @strips.size == @people * @pages
    and @covers.size == @pages
}

spec fn holds_duties<n>(columns: [Column<n>], rows: Roster) -> Bool {
  rows.size <= n and every person, row in rows {
    row.size == columns.size and every day, duty in row { columns[day].states[person] / 16 == duty }
  }
}

spec fn strips_hold_duties(strips: [Strip], pages: Int, rows: Roster) -> Bool {
  every person, row in rows {
    every day, duty in row {
      strips.get(person * pages + day / lanes) is some(strip) and strip.duty[day % lanes] == duty
    }
  }
}

spec fn has_covers(covers: [Covers], ward: Ward, rows: Roster) -> Bool {
  every day in 0..ward.days {
    covers.get(day / lanes) is some(page) and every duty in 0..min(ward.shifts.size + 1, duties) {
      is_cover_of(page, day % lanes, duty, surplus(ward, rows, day, duty))
    }
  }
}

spec fn is_cover_of(page: Covers, lane: Int, duty: Int, extra: Int) -> Bool {
  0 <= lane < lanes
    and 0 <= duty < duties
    and (duty == off or page.surplus[duty][lane] == extra)
    and page.joining[duty][lane] == cover_step(duty, extra)
    and page.leaving[duty][lane] == -cover_step(duty, extra - 1)
}

// A duty that the ward doesn't have costs nothing.
spec fn cost_of(ward: Ward, wishes: [Wish], day: Int, duty: Int) -> Int {
  if duty <= ward.shifts.size { day_cost(wishes, day, duty) } else { 0 }
}

spec fn wish_cost_at(strips: [Strip], pages: Int, person: Int, day: Int, duty: Int) -> Int {
  strip = strips.get(person * pages + day / lanes) else return 0
  if day >= 0 and 0 <= duty < duties { strip.wish_cost[duty][day % lanes] } else { 0 }
}

// The first so many people have their wishes priced, and the rest have no costs yet.
spec fn has_wish_costs(strips: [Strip], pages: Int, ward: Ward, people: Int) -> Bool {
  every at, person in ward.staff {
    every day in 0..ward.days {
      every duty in 0..duties {
        wish_cost_at(strips, pages, at, day, duty)
          == if at < people { cost_of(ward, person.wishes, day, duty) } else { 0 }
      }
    }
  }
}

spec fn has_change_costs<n>(columns: [Column<n>], ward: Ward, rows: Roster, people: Int) -> Bool {
  ward.is_shape_of(rows)
    and columns.size == ward.days
    and people <= min(rows.size, n)
    and every at in 0..people {
      every day in 0..ward.days {
        every duty in 0..duties {
          columns[day].wish_costs[duty][at]
            == cost_of(ward, ward.staff[at].wishes, day, duty)
              - day_cost(ward.staff[at].wishes, day, rows[at][day])
        }
      }
    }
}

spec fn has_tallies<n>(
  tallies: [[Tally; duties]; n],
  steps: [Cost],
  ward: Ward,
  rows: Roster,
  people: Int,
) -> Bool {
  ward.is_shape_of(rows) and people <= min(rows.size, n) and every at in 0..people {
    every duty in 0..duties {
      is_tally_of(
        tallies[at][duty],
        steps,
        ward.staff[at].wishes,
        ward.days,
        duty,
        days_of(rows[at], duty),
      )
    }
  }
}

spec fn is_tally_of(
  tally: Tally,
  steps: [Cost],
  wishes: [Wish],
  days: Int,
  duty: Int,
  count: Int,
) -> Bool {
  (every other in -1..=days {
    steps.get(tally.step - count + other) == total_step(wishes, days, duty, other)
  })
    and tally.one_more == total_step(wishes, days, duty, count)
    and tally.one_fewer == -total_step(wishes, days, duty, count - 1)
}

// Each set of limits has its steps where the map says.
spec fn has_steps(steps: [Cost], known: Map<List<Limit>, Int>, days: Int) -> Bool {
  every limits, first in known {
    first < steps.size and has_steps_at(steps, first, limits, days)
  }
}

spec fn has_steps_at(steps: [Cost], first: Int, limits: [Limit], days: Int) -> Bool {
  first >= 0 and every count in -1..=days { steps.get(first + 1 + count) == step_of(limits, count) }
}

spec fn has_totals_prices<n>(
  prices: [[[TotalsPrice; n]; duties]; duties],
  tallies: [[Tally; duties]; n],
) -> Bool {
  every person in 0..n {
    every from in 0..duties {
      every to in 0..duties {
        prices[from][to][person] == tallies[person][to].one_more + tallies[person][from].one_fewer
      }
    }
  }
}

// Only what's blocked has changed.
spec fn LaneBoard.has_prices_of<n>(self, was: LaneBoard<n>) -> Bool {
  @strips.size == was.strips.size
    and @columns.size == was.columns.size
    and (every at, strip in @strips {
      strip.duty == was.strips[at].duty and strip.wish_cost == was.strips[at].wish_cost
    })
    and every day, column in @columns {
      column.wish_costs == was.columns[day].wish_costs and every person in 0..n {
        column.states[person] / 16 == was.columns[day].states[person] / 16
      }
    }
}

spec fn is_priced(tally: Tally, steps: [Cost]) -> Bool {
  1 <= tally.step < steps.size
    and tally.one_more == steps[tally.step]
    and tally.one_fewer == -steps[tally.step - 1]
}

spec fn has_pages(strips: [Strip], pages: Int, ward: Ward) -> Bool {
  pages == (ward.days + lanes - 1) / lanes
    and strips.size == ward.staff.size * pages
    and ward.shifts.size < duties
}

spec fn has_same_duties(now: [Strip], was: [Strip]) -> Bool {
  now.size == was.size and every at, strip in now {
    strip.duty == was[at].duty and strip.blocks == was[at].blocks
  }
}
