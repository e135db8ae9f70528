// What a LaneBoard's tables mean.
part of lane_board

// Every table agrees with the ward and the roster.
pub spec fn LaneBoard.is_sound<n>(self) -> Bool {
  @has_shape()
    and holds_duties(@columns, @rows)
    and strips_hold_duties(@strips, @pages, @rows)
    and has_covers(@covers, @ward, @rows)
    and has_wish_costs(@strips, @pages, @ward, @people)
    and has_change_costs(@columns, @ward, @rows, @people)
    and has_tallies(@tallies, @steps, @ward, @rows, @people)
    and has_totals_prices(@totals_prices, @tallies)
    and @has_states()
    and @has_blocks_for(@rows, @people)
    and @has_worked(@rows, @people)
    and @steps.size <= max_steps
    and @score == points_of(@ward, @rows)
}

pub spec fn LaneBoard.has_shape<n>(self) -> Bool {
  @ward.is_shape_of(@rows)
    and @people == @ward.staff.size
    and @people <= n <= max_people
    and @duties == @ward.shifts.size + 1
    and @columns.size == @ward.days
    and @pages == (@ward.days + lanes - 1) / lanes
    and @strips.size == @people * @pages
    and @covers.size == @pages
    and is_clash_table(@clashes, @ward)
    and @most_changes
      == @clashes[0].size + @clashes[1].size + @clashes[2].size + @clashes[3].size + 3 * max_duties
    and @max_run == @ward.rest.max_run
    and (@max_run else 0) < run_reach
    and @bytes_per_person == @ward.days / 8 + 8
}

spec fn holds_duties<n>(columns: [Column<n>], rows: Roster) -> Bool {
  rows.size <= n and every person, row in rows {
    row.size == columns.size
      and every day, duty in row { duty_in(columns[day].states[person]) == duty }
  }
}

spec fn strips_hold_duties(strips: [Strip], pages: Int, rows: Roster) -> Bool {
  every person, row in rows {
    every day, duty in row {
      strips.get(person * pages + day / lanes) is some(strip) and strip.duty[day % lanes] == duty
    }
  }
}

spec fn has_covers(covers: [Covers], ward: Ward, rows: Roster) -> Bool {
  every day in 0..ward.days {
    covers.get(day / lanes) is some(page)
      and every duty in 0..min(ward.shifts.size + 1, max_duties) {
        is_cover_of(page, day % lanes, duty, surplus(ward, rows, day, duty))
      }
  }
}

spec fn is_cover_of(page: Covers, lane: Int, duty: Int, extra: Int) -> Bool {
  0 <= lane < lanes
    and 0 <= duty < max_duties
    and (duty == off or page.surplus[duty][lane] == extra)
    and page.joining[duty][lane] == cover_step(duty, extra)
    and page.leaving[duty][lane] == -cover_step(duty, extra - 1)
}

// A duty that the ward doesn't have costs nothing.
spec fn cost_of(ward: Ward, wishes: [Wish], day: Int, duty: Int) -> Int {
  if duty <= ward.shifts.size { day_cost(wishes, day, duty) } else { 0 }
}

spec fn wish_cost_at(strips: [Strip], pages: Int, person: Int, day: Int, duty: Int) -> Int {
  strip = strips.get(person * pages + day / lanes) else return 0
  if day >= 0 and 0 <= duty < max_duties { strip.wish_cost[duty][day % lanes] } else { 0 }
}

// The first so many people have their wishes priced, and the rest have no costs yet.
spec fn has_wish_costs(strips: [Strip], pages: Int, ward: Ward, people: Int) -> Bool {
  every at, person in ward.staff {
    every day in 0..ward.days {
      every duty in 0..max_duties {
        wish_cost_at(strips, pages, at, day, duty)
          == if at < people { cost_of(ward, person.wishes, day, duty) } else { 0 }
      }
    }
  }
}

spec fn has_change_costs<n>(columns: [Column<n>], ward: Ward, rows: Roster, people: Int) -> Bool {
  ward.is_shape_of(rows)
    and columns.size == ward.days
    and people <= min(rows.size, n)
    and every at in 0..people {
      every day in 0..ward.days {
        every duty in 0..max_duties {
          columns[day].wish_costs[duty][at]
            == cost_of(ward, ward.staff[at].wishes, day, duty)
              - day_cost(ward.staff[at].wishes, day, rows[at][day])
        }
      }
    }
}

spec fn has_tallies<n>(
  tallies: [[Tally; max_duties]; n],
  steps: [Cost],
  ward: Ward,
  rows: Roster,
  people: Int,
) -> Bool {
  ward.is_shape_of(rows) and people <= min(rows.size, n) and every at in 0..people {
    every duty in 0..max_duties {
      is_tally_of(
        tallies[at][duty],
        steps,
        ward.staff[at].wishes,
        ward.days,
        duty,
        days_of(rows[at], duty),
      )
    }
  }
}

spec fn is_tally_of(
  tally: Tally,
  steps: [Cost],
  wishes: [Wish],
  days: Int,
  duty: Int,
  count: Int,
) -> Bool {
  (every other in -1..=days {
    steps.get(tally.step - count + other) == total_step(wishes, days, duty, other)
  })
    and tally.one_more == total_step(wishes, days, duty, count)
    and tally.one_fewer == -total_step(wishes, days, duty, count - 1)
}

// Each set of limits has its steps where the map says.
spec fn has_steps(steps: [Cost], known: Map<List<Limit>, Int>, days: Int) -> Bool {
  every limits, first in known {
    first < steps.size and has_steps_at(steps, first, limits, days)
  }
}

spec fn has_steps_at(steps: [Cost], first: Int, limits: [Limit], days: Int) -> Bool {
  first >= 0 and every count in -1..=days { steps.get(first + 1 + count) == step_of(limits, count) }
}

spec fn has_totals_prices<n>(
  prices: [[[TotalsPrice; n]; max_duties]; max_duties],
  tallies: [[Tally; max_duties]; n],
) -> Bool {
  every person in 0..n {
    every from in 0..max_duties {
      every to in 0..max_duties {
        prices[from][to][person] == tallies[person][to].one_more + tallies[person][from].one_fewer
      }
    }
  }
}

// Only what's blocked has changed.
spec fn LaneBoard.has_prices_of<n>(self, was: LaneBoard<n>) -> Bool {
  @strips.size == was.strips.size
    and @columns.size == was.columns.size
    and (every at, strip in @strips {
      strip.duty == was.strips[at].duty and strip.wish_cost == was.strips[at].wish_cost
    })
    and every day, column in @columns {
      column.wish_costs == was.columns[day].wish_costs and every person in 0..n {
        duty_in(column.states[person]) == duty_in(was.columns[day].states[person])
      }
    }
}

spec fn is_priced(tally: Tally, steps: [Cost]) -> Bool {
  1 <= tally.step < steps.size
    and tally.one_more == steps[tally.step]
    and tally.one_fewer == -steps[tally.step - 1]
}

spec fn has_pages(strips: [Strip], pages: Int, ward: Ward) -> Bool {
  pages == (ward.days + lanes - 1) / lanes
    and strips.size == ward.staff.size * pages
    and ward.shifts.size < max_duties
}

spec fn has_same_duties(now: [Strip], was: [Strip]) -> Bool {
  now.size == was.size and every at, strip in now {
    strip.duty == was[at].duty and strip.blocks == was[at].blocks
  }
}

spec fn times_listed(list: [LaneClash], days_later: Int, duty: Int) -> Int {
  list.count(clash => clash.days_later == days_later and clash.duty == duty)
}

spec fn are_clashes_of(list: [LaneClash], ward: Ward, duty: Int) -> Bool {
  every k: Int {
    every other: Int {
      times_listed(list, k, other) == Int(does_clash(ward, duty, k, other))
    }
  }
}

spec fn is_clash_table(table: [List<LaneClash>; max_duties], ward: Ward) -> Bool {
  every duty in 0..max_duties { are_clashes_of(table[duty], ward, duty) }
}

pub spec fn LaneBoard.blocks<n>(self, person: Int, day: Int, duty: Int) -> Int {
  strip = @strips.get(person * @pages + day / lanes) else return 1
  if day >= 0 and 0 <= duty < max_duties { strip.blocks[duty][day % lanes] } else { 1 }
}

// These read the two halves of a state.
spec fn duty_in(state: u8) -> Int { state / (1 << max_duties) }

spec fn is_blocked(state: u8, duty: Int) -> Bool {
  0 <= duty < max_duties and (state >> duty) & 1 == 1
}

// The columns say what's blocked just as the strips do, and a lane with nobody in it is all
// blocked.
spec fn LaneBoard.has_states<n>(self) -> Bool {
  @repriced.size <= @repriced.items.size and every day, column in @columns {
    every person in 0..n {
      every duty in 0..max_duties {
        is_blocked(column.states[person], duty)
          == (person >= @people or @blocks(person, day, duty) > 0)
      }
    }
  }
}

// The ward has this duty, and it doesn't fall in the person's leave.
spec fn is_allowed_by_leave(ward: Ward, person: Person, day: Int, duty: Int) -> Bool {
  duty <= ward.shifts.size and leaves_over(ward, person, day, duty) == 0
}

// The first so many people have a block for each reason against each duty. The rest, and the days
// that only fill out a page, have one block on everything.
spec fn LaneBoard.has_blocks_for<n>(self, rows: Roster, people: Int) -> Bool {
  rows.size == @ward.staff.size and every at, person in @ward.staff {
    every day in 0..@pages * lanes {
      every duty in 0..max_duties {
        excess = bans_on(@excess_bans, at, day, duty)
        counted = bans_on(@bans, at, day, duty) - excess
        if at >= people or day >= @ward.days {
          @blocks(at, day, duty) == 1
        } else {
          Int(excess > 0) <= counted <= max_blocks_for_ban
            and @blocks(at, day, duty)
              == Int(not is_allowed_by_leave(@ward, person, day, duty))
                + shifts_against(@ward, person, rows[at], day, duty)
                + counted
        }
      }
    }
  }
}

spec fn is_set(word: u64, at: Int) -> Bool { 0 <= at < 64 and (word >> at) & 1 == 1 }

spec fn has_bit(bits: [u8], row: Int, at: Int) -> Bool {
  is_set(bits.get(row + at / 8) else 0, at % 8)
}

// If runs have a limit, the first so many people have a bit for each day that's worked.
spec fn LaneBoard.has_worked<n>(self, rows: Roster, people: Int) -> Bool {
  rows.size == @ward.staff.size
    and @worked.size == rows.size * @bytes_per_person
    and (@max_run is none or every at, person in @ward.staff {
      every bit in 0..8 * @bytes_per_person {
        has_bit(@worked, at * @bytes_per_person, bit)
          == (at < people and worked(person, rows[at], bit - run_reach) != off)
      }
    })
}

// Going down or up from a place in the window, this many bits are set before one isn't.
spec fn is_run_down(window: u64, from: Int, run: Int) -> Bool {
  0 <= run <= from and not is_set(window, from - run - 1) and every at in 0..run_reach {
    if from - run <= at < from { is_set(window, at) }
  }
}

spec fn is_run_up(window: u64, from: Int, run: Int) -> Bool {
  0 <= run <= 2 * run_reach - from
    and (from + run == 2 * run_reach or not is_set(window, from + run + 1))
    and every at in 0..=2 * run_reach {
      if from < at <= from + run { is_set(window, at) }
    }
}

// The window has a bit for each day that's worked, with this day in its middle.
spec fn shows(window: u64, person: Person, row: [Duty], day: Int) -> Bool {
  every at in 0..=2 * run_reach {
    is_set(window, at) == (worked(person, row, day - run_reach + at) != off)
  }
}

spec fn RunEnds.are_within(self, days: Int) -> Bool {
  @left < @day < @right
    and 0 <= @day < days
    and (not @is_left or @left >= 0)
    and (not @is_right or @right < days)
}

spec fn RunEnds.filling(self, change: Int, day: Int) -> Int {
  if @is_own and day == @day { return -change }
  if (@is_left and day == @left) or (@is_right and day == @right) { change } else { 0 }
}

spec fn RunEnds.blocks(self, change: Int, day: Int, duty: Int) -> Int {
  if duty == off { 0 } else { @filling(change, day) }
}

// There's room to list this many changes to someone's blocks.
spec fn LaneBoard.can_block<n>(self, person: Int, changes: Int) -> Bool {
  @has_shape()
    and @has_states()
    and person < @people
    and @repriced.size + changes <= @repriced.items.size
}

// Each of someone's counts of blocks would still fit its byte.
spec fn LaneBoard.can_add<n>(self, person: Int, added: fn(Int, Int) -> Int) -> Bool {
  every day in 0..@ward.days {
    every duty in 0..max_duties { 0 <= @blocks(person, day, duty) + added(day, duty) <= 255 }
  }
}

// One person's blocks have changed by this much, and used no more than this much room in the list.
spec fn LaneBoard.has_added<n>(
  self,
  was: LaneBoard<n>,
  person: Int,
  changes: Int,
  added: fn(Int, Int) -> Int,
) -> Bool {
  @has_changed(was, person, added)
    and @repriced.items.size == was.repriced.items.size
    and @repriced.size <= was.repriced.size + changes
}

spec fn LaneBoard.has_changed<n>(
  self,
  was: LaneBoard<n>,
  person: Int,
  added: fn(Int, Int) -> Int,
) -> Bool {
  @follows(was) and every at in 0..@people {
    every day in 0..@pages * lanes {
      every duty in 0..max_duties {
        @blocks(at, day, duty)
          == was.blocks(at, day, duty)
            + if at == person and day < @ward.days { added(day, duty) } else { 0 }
      }
    }
  }
}

// No price has changed, and no placement has been closed without being listed.
spec fn LaneBoard.follows<n>(self, was: LaneBoard<n>) -> Bool {
  @has_prices_of(was) and @has_states() and @lists_closings_since(was)
}

spec fn LaneBoard.has_blocking_of<n>(self, was: LaneBoard<n>) -> Bool {
  @strips.size == was.strips.size
    and @columns.size == was.columns.size
    and (every at, strip in @strips { strip.blocks == was.strips[at].blocks })
    and every day, column in @columns {
      every person in 0..n {
        every duty in 0..max_duties {
          is_blocked(column.states[person], duty)
            == is_blocked(was.columns[day].states[person], duty)
        }
      }
    }
}

pub spec fn LaneBoard.lists_closings_since<n>(self, was: LaneBoard<n>) -> Bool {
  every person in 0..@people {
    every day in 0..@ward.days {
      every duty in 0..max_duties {
        if was.is_open_or_listed(person, day, duty) { @is_open_or_listed(person, day, duty) }
      }
    }
  }
}

pub spec fn LaneBoard.is_open_or_listed<n>(self, person: Int, day: Int, duty: Int) -> Bool {
  @blocks(person, day, duty) == 0 or any at in 0..min(@repriced.size, @repriced.items.size) {
    @repriced.items[at].person == person
      and @repriced.items[at].day == day
      and @repriced.items[at].duty == duty
  }
}

// The person has the first duty, and nothing blocks the second.
pub spec fn LaneBoard.is_open<n>(self, person: Int, day: Int, from: Int, to: Int) -> Bool {
  has_duty(@rows, person, day, from) and @blocks(person, day, to) == 0
}

// The columns say so, and the person isn't hidden.
pub spec fn LaneBoard.is_willing<n>(self, person: Int, day: Int, from: Int, to: Int) -> Bool {
  0 <= person < n
    and 0 <= day < @columns.size
    and (@columns[day].states[person] & duty_bits) >> max_duties == from
    and not @is_shut(person, day, to)
}

pub spec fn LaneBoard.is_shut<n>(self, person: Int, day: Int, duty: Int) -> Bool {
  not (0 <= person < n and 0 <= day < @columns.size)
    or is_blocked(@columns[day].states[person], duty)
}

// One person's state on one day was this, and is now all blocked. Nothing else has changed.
pub spec fn LaneBoard.has_hidden<n>(
  self,
  was: LaneBoard<n>,
  person: Int,
  day: Int,
  state: u8,
) -> Bool {
  0 <= person < n
    and 0 <= day < @columns.size
    and @columns.size == was.columns.size
    and identical(LaneBoard { ..self, columns: was.columns }, was)
    and state == was.columns[day].states[person]
    and @columns[day].states[person] == state | all_blocked
    and every at, column in @columns {
      earlier = was.columns[at]
      column.seats == earlier.seats
        and column.wish_costs == earlier.wish_costs
        and column.crews == earlier.crews
        and column.crew_sizes == earlier.crew_sizes
        and every other in 0..n {
          (at == day and other == person) or column.states[other] == earlier.states[other]
        }
    }
}

spec fn is_turn_of(prices: [[Price; lanes]], enough: Int, turn: u16) -> Bool {
  prices.get(turn % 256 / lanes) is some(row) and row[turn % 256 % lanes] <= enough
}

pub proof fn willing_is_open<n>(board: LaneBoard<n>) {
  require board.is_sound()
  claim every person: Int {
    every day: Int {
      every from in 0..max_duties {
        every to in 0..max_duties {
          board.is_willing(person, day, from, to) == board.is_open(person, day, from, to)
        }
      }
    }
  }
}

pub proof fn hidden_is_unwilling<n>(
  board: LaneBoard<n>,
  was: LaneBoard<n>,
  hidden: Int,
  day: Int,
  state: u8,
) {
  require board.has_hidden(was, hidden, day, state)
  claim every person: Int {
    every from in 0..max_duties {
      every to in 0..max_duties {
        if board.is_willing(person, day, from, to) {
          person != hidden and was.is_willing(person, day, from, to)
        }
      }
    }
  }
}

pub proof fn strip_shows_open<n>(board: LaneBoard<n>, person: Int, page: Int) {
  require board.is_sound(), 0 <= person < board.people, 0 <= page < board.pages
  claim board.strips.get(person * board.pages + page) is some(strip)
    and every day in page * lanes..(page + 1) * lanes {
      every to in 0..max_duties {
        if strip.blocks[to][day % lanes] == 0 {
          board.is_open(person, day, strip.duty[day % lanes], to)
        }
      }
    }

  prove every day in page * lanes..(page + 1) * lanes {
    every to in 0..max_duties {
      if board.blocks(person, day, to) == 0 { day < board.ward.days }
    }
  }
}

pub proof fn open_is_allowed<n>(board: LaneBoard<n>, person: Int, day: Int, from: Int, to: Int) {
  require board.is_sound(), 0 <= to < max_duties, from != to
  claim if has_duty(board.rows, person, day, from) {
    board.is_open(person, day, from, to)
      == may_change(board.ward, board.rows, board.bans, person, day, from, to)
  }
}

// A change has its true price, unless it's banned or would break leave or rest.
pub spec fn LaneBoard.is_true_price<n>(
  self,
  person: Staffer,
  day: Day,
  from: LaneDuty,
  to: LaneDuty,
  price: Int,
) -> Bool {
  opaque

  if not (@is_sound()
      and is_safe(@ward, @rows)
      and has_duty(@rows, person, day, from)
      and to < @duties
      and to != from) {
    return true
  }

  (staffer, row) = (@ward.staff[person], @rows[person])
  if is_safe_row(@ward, staffer, row.with_item_at(day, u32(to)))
      and bans_on(@bans, person, day, to) == 0 {
    price == wish_price(staffer.wishes, row, day, to)
  } else {
    price == forbidden
  }
}

proof fn price_is_right<n>(
  board: LaneBoard<n>,
  person: Staffer,
  day: Day,
  from: LaneDuty,
  to: LaneDuty,
) {
  claim if person < n and day < board.columns.size {
    board.is_true_price(
      person,
      day,
      from,
      to,
      if board.is_shut(person, day, to) {
        forbidden
      } else {
        board.columns[day].wish_costs[to][person] + board.totals_prices[from][to][person]
      },
    )
  }

  if board.is_sound()
      and is_safe(board.ward, board.rows)
      and has_duty(board.rows, person, day, from)
      and to < board.duties
      and to != from {
    allowed_is_safe(board.ward, board.ward.staff[person], board.rows[person], day, u32(to))
    willing_is_open(board)
    open_is_allowed(board, person, day, from, to)
    prove board.is_willing(person, day, from, to) == not board.is_shut(person, day, to)
  }
}
