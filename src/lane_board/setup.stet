// Builds a LaneBoard from a ward and a roster.
part of lane_board

// Returns none if the ward has too many shifts or people, too long a run or wishes that are too
// heavy. Nobody is in a crew yet.
pub fn LaneBoard.new<n>(ward: Ward, roster: Roster) -> LaneBoard<n>? {
  require ward.fits(roster), n <= max_people
  claim never panics except [add_points, idle_points]
  claim if result is some(board) {
    board.is_sound()
      and identical(board.ward, ward)
      and identical(board.rows, roster)
      and board.bans.is_empty()
  }

  var board = try LaneBoard.idle<n>(ward)
  for at, row in roster {
    invariant board.is_sound() and identical(board.ward, ward)

    for day, duty in row {
      invariant every done in 0..at { board.rows[done] == roster[done] }
      invariant every done in 0..day { board.rows[at][done] == row[done] }

      board.assign(at, day, duty)
      board.forget_changes()
    }
  }

  board
}

// Everyone is off every day.
fn LaneBoard.idle<n>(ward: Ward) -> LaneBoard<n>? {
  proved require n <= max_people
  claim never panics except [idle_points]
  claim if result is some(board) {
    board.is_sound() and identical(board.ward, ward) and board.bans.is_empty()
  }

  people = ward.staff.size
  if ward.shifts.size >= max_duties or people > n or (ward.rest.max_run else 0) >= run_reach {
    return none
  }

  clashes = find_lane_clashes(ward)
  pages = ward.days.ceil_div(lanes)
  bytes_per_person = ward.days / 8 + 8
  var board = LaneBoard<n> {
    people,
    duties: ward.shifts.size + 1,
    pages,
    score: idle_points(ward),
    strips: List.filled(people * pages, Strip {}),
    covers: idle_covers(ward),
    columns: List<Column<n>>.filled(ward.days, Column.new<n>()),
    most_changes: clashes[0].size
      + clashes[1].size
      + clashes[2].size
      + clashes[3].size
      + 3 * max_duties,
    clashes,
    worked: List.filled(people * bytes_per_person, u8(0)),
    bytes_per_person,
    max_run: ward.rest.max_run,
    ward: proof_only(ward),
    rows: proof_only(all_off(ward)),
  }

  var known_steps = Map<List<Limit>, Int>()
  for at, person in ward.staff {
    invariant board.has_shape() and holds_duties(board.columns, board.rows)
    invariant strips_hold_duties(board.strips, board.pages, board.rows)
    invariant has_wish_costs(board.strips, board.pages, ward, at)
    invariant has_change_costs(board.columns, ward, board.rows, at)
    invariant has_tallies(board.tallies, board.steps, ward, board.rows, at)
    invariant has_totals_prices(board.totals_prices, board.tallies)
    invariant has_steps(board.steps, known_steps, ward.days)
    invariant board.steps.size <= at * max_duties * (max_days + 2)
      and known_steps.size <= at * max_duties
    invariant board.has_states()
      and board.has_blocks_for(board.rows, at)
      and board.has_worked(board.rows, at)

    if not board.add_wishes(ward, at, person)
        or not board.add_totals(ward, at, person, edit known_steps) {
      return none
    }

    board.add_change_costs(at)
    board.add_rules(ward, at, person)
    board.forget_changes()
  }

  board
}

fn find_lane_clashes(ward: Ward) -> [List<LaneClash>; max_duties] {
  require ward.shifts.size < max_duties
  claim is_clash_table(result, ward)

  var clashes = [List<LaneClash>(); max_duties]
  table = find_clashes(ward)
  for duty, found in table {
    invariant every done in 0..max_duties {
      if done < duty { are_clashes_of(clashes[done], ward, done) } else { clashes[done].is_empty() }
    }

    clashes[duty] =
      found.map(clash => LaneClash { days_later: i8(clash.days_later), duty: u8(clash.duty) })
    prove every k: Int {
      every other: Int {
        times_listed(clashes[duty], k, other) == board_rules.times_listed(found, k, other)
      }
    }
  }

  prove are_clashes_of(clashes[off], ward, off)
  clashes
}

fn idle_covers(ward: Ward) -> List<Covers> {
  require ward.shifts.size < max_duties
  claim result.size == (ward.days + lanes - 1) / lanes and has_covers(result, ward, all_off(ward))

  var covers = List.filled(ward.days.ceil_div(lanes), Covers {})
  for day, needs in ward.cover {
    for at, needed in needs {
      invariant every other in 0..ward.days {
        every duty in 0..=ward.shifts.size {
          if other < day or duty == off or (other == day and duty <= at) {
            is_cover_of(
              covers[other / lanes],
              other % lanes,
              duty,
              surplus(ward, all_off(ward), other, duty),
            )
          } else {
            covers[other / lanes].surplus[duty][other % lanes] == 0
          }
        }
      }

      covers[day / lanes].staff(day % lanes, at + 1, i32(-needed))
    }
  }

  covers
}

// Opens the ward's duties to someone who's still off every day, apart from what leave and the
// roster before rule out.
fn LaneBoard.add_rules<n>(edit self, ward: Ward, at: Staffer, person: Person) {
  proved require @has_shape() and @has_states() and @bans.is_empty() and @excess_bans.is_empty()
  proved require @has_blocks_for(@rows, at) and @has_worked(@rows, at)
  proved require identical(ward, @ward) and identical(@rows, all_off(ward))
  proved require at < @people and identical(person, ward.staff[at])
  claim never panics
  claim @follows(old self) and @has_blocks_for(@rows, at + 1) and @has_worked(@rows, at + 1)

  for day in 0..ward.days {
    invariant @has_changed(
      old self,
      at,
      (other, taken) => -Int(other < day and is_allowed_by_leave(ward, person, other, taken)),
    )

    @repriced.make_room(max_duties)
    spec before = self
    for duty in 0..max_duties {
      invariant @has_added(
        before,
        at,
        duty,
        (other, taken) => -Int(
          other == day and taken < duty and is_allowed_by_leave(ward, person, other, taken)
        ),
      )

      if leave_allows(ward, person, day, duty) { @block(at, day, duty, -1) }
    }
  }

  @add_previous(at, person)
  prove @has_changed(
    old self,
    at,
    (other, taken) => shifts_against(ward, person, @rows[at], other, taken)
      - Int(is_allowed_by_leave(ward, person, other, taken)),
  )
  @add_worked(at, person)
}

fn LaneBoard.add_previous<n>(edit self, at: Staffer, person: Person) {
  proved require @can_block(at, 0)
    and identical(person, @ward.staff[at])
    and identical(@rows, all_off(@ward))
  proved require every day in 0..@ward.days {
    every duty in 0..max_duties { @blocks(at, day, duty) <= 1 }
  }

  claim @has_changed(
    old self,
    at,
    (other, taken) => shifts_against(@ward, person, @rows[at], other, taken),
  )

  proof idle_blocks(@ward, person, @rows[at])
  for index, duty in person.previous {
    invariant @has_changed(
      old self,
      at,
      (other, taken) => clashes_before(
        @ward,
        person,
        @rows[at],
        index - person.previous.size,
        other,
        taken,
      ),
    )

    proof all_clashes_grow(@ward, person, @rows[at], index - person.previous.size)
    @repriced.make_room(@most_changes)
    @block_clashes(at, index - person.previous.size, duty, 1)
  }

  run = final_run(person.previous)
  is_run_full = @max_run is some(limit) and run >= limit
  proof run_before_is(person, @rows[at], 0, run)
  prove every other in 0..@ward.days {
    every taken in 0..max_duties {
      shifts_against(@ward, person, @rows[at], other, taken)
        == clashes_before(@ward, person, @rows[at], 0, other, taken)
          + Int(is_run_full and other == 0 and taken != off)
    }
  }

  prove every taken in 1..max_duties {
    @blocks(at, 0, taken) <= 1 + clashes_before(@ward, person, @rows[at], 0, 0, taken)
  }

  @repriced.make_room(max_duties)
  @block_shifts_if(is_run_full, at, 0, 1)
}

// It's false for a duty that the ward doesn't have, too. This is kept apart from
// `safety.falls_in_leave`, which checks the search.
fn leave_allows(ward: Ward, person: Person, day: Day, duty: LaneDuty) -> Bool {
  claim result == is_allowed_by_leave(ward, person, day, duty)

  shift = ward.shift(u32(duty)) else return duty == off
  past_midnight = shift.start + shift.minutes - minutes_per_day
  not person.leave.any(
    leave => leave.first <= day + 1
      and day <= leave.last
      and (leave.first <= day or past_midnight > leave.from)
  )
}

fn LaneBoard.add_worked<n>(edit self, at: Staffer, person: Person) {
  proved require @has_shape() and @has_worked(@rows, at) and identical(@rows, all_off(@ward))
  proved require at < @people and identical(person, @ward.staff[at])
  claim @has_worked(@rows, at + 1)

  if @max_run is none { return }
  for bit in 0..run_reach {
    invariant every other in 0..@people {
      every each in 0..8 * @bytes_per_person {
        has_bit(@worked, other * @bytes_per_person, each)
          == if other == at and each < bit {
            worked(person, @rows[at], each - run_reach) != off
          } else {
            has_bit(old @worked, other * @bytes_per_person, each)
          }
      }
    }

    duty = person.previous.get(person.previous.size - run_reach + bit) else off
    if duty != off { flip_bit(edit @worked, at * @bytes_per_person, bit) }
  }
}

// Returns false if they're too heavy.
fn LaneBoard.add_wishes<n>(edit self, ward: Ward, at: Staffer, person: Person) -> Bool {
  proved require at < ward.staff.size and identical(person, ward.staff[at])
  proved require has_pages(@strips, @pages, ward) and has_wish_costs(@strips, @pages, ward, at)
  claim has_same_duties(@strips, old @strips)
  claim if result { has_wish_costs(@strips, @pages, ward, at + 1) }

  for index, wish in person.wishes {
    invariant every other in 0..ward.staff.size {
      every day in 0..ward.days {
        every duty in 0..max_duties {
          wish_cost_at(@strips, @pages, other, day, duty)
            == if other == at {
              cost_of(ward, person.wishes[..index], day, duty)
            } else {
              wish_cost_at(old @strips, @pages, other, day, duty)
            }
        }
      }
    }

    if not add_wish(edit @strips, @pages, ward, at, wish) { return false }
  }

  true
}

fn add_wish(
  edit strips: List<Strip>,
  pages: PageCount,
  ward: Ward,
  at: Staffer,
  wish: Wish,
) -> Bool {
  proved require has_pages(strips, pages, ward)
    and at < ward.staff.size
    and wish.request.fits(ward.days, ward.shifts.size)
  claim has_same_duties(strips, old strips)
  claim if result {
    every other in 0..ward.staff.size {
      every day in 0..ward.days {
        every duty in 0..max_duties {
          wish_cost_at(strips, pages, other, day, duty)
            == wish_cost_at(old strips, pages, other, day, duty)
              + if other == at and duty <= ward.shifts.size {
                wish.weight * day_misses(wish.request, day, duty)
              } else {
                0
              }
        }
      }
    }
  }

  (:have(named, days) | :avoid(named, days)) = wish.request else return true
  is_wanted = wish.request is :have(_, _)
  for index, wished in days {
    invariant every other in 0..ward.staff.size {
      every day in 0..ward.days {
        every duty in 0..max_duties {
          wish_cost_at(strips, pages, other, day, duty)
            == wish_cost_at(old strips, pages, other, day, duty)
              + if other == at and duty <= ward.shifts.size and (duty == named) != is_wanted {
                wish.weight * days[..index].count(each => each == day)
              } else {
                0
              }
        }
      }
    }

    spec before = strips
    for taken in 0..ward.shifts.size + 1 {
      invariant every other in 0..ward.staff.size {
        every day in 0..ward.days {
          every duty in 0..max_duties {
            wish_cost_at(strips, pages, other, day, duty)
              == wish_cost_at(before, pages, other, day, duty)
                + if other == at
                    and day == wished
                    and duty < taken
                    and (duty == named) != is_wanted {
                      wish.weight
                    } else {
                      0
                    }
          }
        }
      }

      if (taken == named) == is_wanted { continue }
      edit cost = strips[at * pages + wished / lanes].wish_cost[taken][wished % lanes]
      cost = WishCost.of(cost + wish.weight) else return false
    }
  }

  true
}

// Prices each change from a day off.
fn LaneBoard.add_change_costs<n>(edit self, at: Staffer) {
  proved require @has_shape()
    and at < @people
    and identical(@rows, all_off(@ward))
    and holds_duties(@columns, @rows)
  proved require has_wish_costs(@strips, @pages, @ward, at + 1)
    and has_change_costs(@columns, @ward, @rows, at)
  claim has_change_costs(@columns, @ward, @rows, at + 1)
  claim @columns.size == (old @columns).size
    and every day, column in @columns { column.states == (old @columns)[day].states }

  for day in 0..@columns.size {
    invariant has_change_costs(@columns, @ward, @rows, at)
    invariant every done in 0..day {
      every duty in 0..max_duties {
        @columns[done].wish_costs[duty][at]
          == wish_cost_at(@strips, @pages, at, done, duty)
            - wish_cost_at(@strips, @pages, at, done, off)
      }
    }

    costs = @strips[at * @pages + day / lanes].wish_cost
    for duty in 0..max_duties {
      @columns[day].wish_costs[duty][at] = costs[duty][day % lanes] - costs[off][day % lanes]
    }
  }
}

// Returns false if they're too heavy.
fn LaneBoard.add_totals<n>(
  edit self,
  ward: Ward,
  at: Staffer,
  person: Person,
  edit known: Map<List<Limit>, Int>,
) -> Bool {
  proved require at < min(ward.staff.size, n) and identical(person, ward.staff[at])
  proved require has_tallies(@tallies, @steps, ward, all_off(ward), at)
  proved require @steps.size <= at * max_duties * (max_days + 2) and known.size <= at * max_duties
  proved require has_totals_prices(@totals_prices, @tallies) and has_steps(@steps, known, ward.days)
  claim never panics
  claim @steps.size <= (at + 1) * max_duties * (max_days + 2)
    and known.size <= (at + 1) * max_duties
  claim if result { has_tallies(@tallies, @steps, ward, all_off(ward), at + 1) }
  claim has_totals_prices(@totals_prices, @tallies) and has_steps(@steps, known, ward.days)

  for duty in 0..max_duties {
    invariant has_tallies(@tallies, @steps, ward, all_off(ward), at)
    invariant @steps.size <= (at * max_duties + duty) * (max_days + 2)
      and known.size <= at * max_duties + duty
    invariant has_totals_prices(@totals_prices, @tallies) and has_steps(@steps, known, ward.days)
    invariant every done in 0..duty {
      is_tally_of(
        @tallies[at][done],
        @steps,
        person.wishes,
        ward.days,
        done,
        days_of(all_off(ward)[at], done),
      )
    }

    limits = limits_on(ward, person, u32(duty))
    if not are_light(limits) { return false }
    first = find_steps(edit @steps, edit known, limits, ward.days)
    count = if duty == off { ward.days } else { 0 }
    @tallies[at][duty].step = u32(first + 1 + count)
    @reprice_tally(at, duty)
  }

  true
}

// Returns where the steps for these limits begin. People with the same limits share them.
fn find_steps(
  edit steps: List<Cost>,
  edit known: Map<List<Limit>, Int>,
  limits: List<Limit>,
  days: DayCount,
) -> Int {
  proved require has_steps(steps, known, days)
  proved require limits.sum(limit => limit.weight) <= max_cost
    and steps.size + days + 2 <= max_steps
    and known.size < max_people * max_duties
  claim never panics
  claim steps.size <= (old steps).size + days + 2 and known.size <= (old known).size + 1
  claim has_steps(steps, known, days) and has_steps_at(steps, result, limits, days)
  claim (old steps).is_prefix_of(steps)

  if known.get(limits) is some(first) { return first }
  first = steps.size
  for count in -1..days + 1 {
    invariant (old steps).is_prefix_of(steps) and steps.size == first + 1 + count

    steps.push(step_at(limits, count))
  }

  known[limits] = first
  first
}

fn are_light(limits: [Limit]) -> Bool {
  claim never panics
  claim result == (limits.sum(limit => limit.weight) <= max_cost)

  var weight = 0
  for limit in limits {
    weight += limit.weight
    if weight > max_cost { return false }
  }

  true
}

fn step_at(limits: [Limit], count: Int) -> Cost {
  proved require limits.sum(limit => limit.weight) <= max_cost
  claim never panics
  claim result == step_of(limits, count)

  var step = 0
  for at, limit in limits {
    invariant step.abs() <= limits[..at].sum(each => each.weight) <= max_cost

    step += limit.one_more(count)
  }

  i16(step)
}
