// What a Board's tables mean.
part of board

// Every table agrees with the ward and the roster.
pub spec fn Board.is_sound(self) -> Bool {
  @has_shape()
    and @holds_rows()
    and @has_surplus()
    and @has_wishes_of(@people)
    and @has_blocks_of(@people)
    and @lists_its_own()
    and @score == points_of(@ward, @rows)
}

pub spec fn Board.has_shape(self) -> Bool {
  @ward.is_shape_of(@rows)
    and @people == @ward.staff.size
    and @days == @ward.days
    and @duties == @ward.shifts.size + 1
    and @grid.size == @people * @days
    and @cells.size == @people * @days * @duties
    and @tallies.size == @people * @duties
    and @surplus.size == @days * @duties
    and @is_run_full.size == @people * @days
    and is_clash_table(@clashes, @ward)
    and @max_run == @ward.rest.max_run
    and @previous_run.size == @people
    and every at, person in @ward.staff { is_final_run(person.previous, @previous_run[at]) }
}

spec fn Board.holds_rows(self) -> Bool {
  every person, row in @rows {
    every day, duty in row { @grid.get(person * @days + day) == duty }
  }
}

spec fn Board.has_surplus(self) -> Bool {
  every day in 0..@days {
    every shift in 1..@duties {
      @surplus.get(day * @duties + shift) == surplus(@ward, @rows, day, shift)
    }
  }
}

// The first so many people have their wishes priced, and the rest have no costs yet.
spec fn Board.has_wishes_of(self, people: Int) -> Bool {
  @rows.size == @ward.staff.size and every at, person in @ward.staff {
    every duty in 0..@duties {
      (every day in 0..@days {
        @wish_cost(at, day, duty)
          == if at < people { day_cost(person.wishes, day, duty) } else { 0 }
      })
        and (at >= people
          or (@tallies.get(at * @duties + duty) is some(tally)
            and is_tally_of(tally, person.wishes, @days, duty, days_of(@rows[at], duty))))
    }
  }
}

spec fn Board.wish_cost(self, person: Int, day: Int, duty: Int) -> Int {
  @cells.get((person * @days + day) * @duties + duty)?.wish_cost else 0
}

spec fn is_tally_of(tally: Tally, wishes: [Wish], days: Int, duty: Int, count: Int) -> Bool {
  tally.count == count
    and (every other in -1..=days {
      step_of(tally.limits, other) == total_step(wishes, days, duty, other)
    })
    and tally.one_more == step_of(tally.limits, count)
    and tally.one_fewer == -step_of(tally.limits, count - 1)
}

spec fn has_same_blocks(now: [Cell], was: [Cell]) -> Bool {
  now.size == was.size and every at in 0..now.size { now[at].blocks == was[at].blocks }
}

pub spec fn Board.blocks(self, person: Int, day: Int, duty: Int) -> Int {
  @cells.get((person * @days + day) * @duties + duty)?.blocks else 0
}

spec fn Board.is_marked(self, person: Int, day: Int) -> Bool {
  @is_run_full.get(person * @days + day) else false
}

// The blocks that don't come from a full run.
spec fn Board.other_blocks(self, person: Int, day: Int, duty: Int) -> Int {
  @blocks(person, day, duty) - Int(duty != off and @is_marked(person, day))
}

// The first so many people have a block for each reason against each duty, and the rest have none.
spec fn Board.has_blocks_of(self, people: Int) -> Bool { @has_blocks_for(@rows, people) }

spec fn Board.has_blocks_for(self, rows: Roster, people: Int) -> Bool {
  rows.size == @ward.staff.size and every at, person in @ward.staff {
    every day in 0..@days {
      @is_marked(at, day) == (at < people and is_full(@ward, person, rows[at], day))
        and every duty in 0..@duties {
          @other_blocks(at, day, duty)
            == if at >= people {
              0
            } else {
              leaves_over(@ward, person, day, duty)
                + clashes_before(@ward, person, rows[at], @days, day, duty)
                + bans_on(@bans, at, day, duty)
            }
        }
    }
  }
}

// Only this person's runs have been marked or unmarked, along with their blocks.
spec fn Board.has_only_marked(self, was: Board, person: Int) -> Bool {
  @is_run_full.size == was.is_run_full.size and every at in 0..@people {
    every day in 0..@days {
      (at == person or @is_marked(at, day) == was.is_marked(at, day)) and every duty in 0..@duties {
        @other_blocks(at, day, duty) == was.other_blocks(at, day, duty)
      }
    }
  }
}

// The other day is this one, or the nearest day off on one side.
spec fn Board.is_next_to_run(self, person: Int, day: Int, other: Int) -> Bool {
  if not (0 <= person < min(@rows.size, @ward.staff.size)) { return false }
  other == day
    or other == day - blocking.run_before(@ward.staff[person], @rows[person], day) - 1
    or other == day + blocking.run_after(@ward.staff[person], @rows[person], day) + 1
}

// Each placement's blocks have changed by this much.
spec fn Board.has_added(self, was: Board, added: fn(Int, Int, Int) -> Int) -> Bool {
  @follows(was) and every person in 0..@people {
    every day in 0..@days {
      every duty in 0..@duties {
        @blocks(person, day, duty) == was.blocks(person, day, duty) + added(person, day, duty)
      }
    }
  }
}

// No cost has changed, and no placement has been closed without being listed.
spec fn Board.follows(self, was: Board) -> Bool {
  @cells.size == was.cells.size
    and (every at, cell in @cells { cell.wish_cost == was.cells[at].wish_cost })
    and @lists_closings_since(was)
    and (@lists_its_own() or not was.lists_its_own())
}

spec fn Board.lists_its_own(self) -> Bool {
  (every listed in @repriced {
    listed.person < @people and listed.day < @days and listed.duty < @duties
  }) and every listed in @repriced_tallies { listed.0 < @people and listed.1 < @duties }
}

pub spec fn Board.lists_closings_since(self, was: Board) -> Bool {
  every person in 0..@people {
    every day in 0..@days {
      every duty in 0..@duties {
        if was.is_open_or_listed(person, day, duty) { @is_open_or_listed(person, day, duty) }
      }
    }
  }
}

pub spec fn Board.is_open_or_listed(self, person: Int, day: Int, duty: Int) -> Bool {
  @blocks(person, day, duty) <= 0 or any listed in @repriced {
    listed.person == person and listed.day == day and listed.duty == duty
  }
}

pub proof fn open_is_allowed(board: Board, person: Int, day: Int, from: Int, to: Int) {
  require board.is_sound()
  claim if has_duty(board.rows, person, day, from)
      and 0 <= to < board.duties
      and from != to
      and board.blocks(person, day, to) <= 0 {
    may_change(board.ward, board.rows, board.bans, person, day, from, to)
  }
}
