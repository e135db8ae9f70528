// A roster in flat tables, which say at once what any change of duty would cost, and whether it's
// allowed. Each change updates only the entries that it affects.
part proofs/board

import ./blocking {
  all_clashes_change, all_clashes_grow, allowed_is_safe, ban_is_lifted, bans_on, clashes_before,
  does_clash, falls_in, idle_blocks, is_full, leaves_over, lifted, run_after_is, run_before_is,
  runs_around, runs_change,
}
import ./board_rules {
  Clash, Limit, Step, final_run, find_clashes, idle_points, is_clash_table, is_final_run, limits_on,
  step_of, times_listed,
}
import ./moves { Placement, has_duty, may_change }
import ./pricing {
  all_off, changed, day_cost, day_misses, days_of, price_of_change, total_step, wish_price,
}
import ./safety { is_safe, is_safe_row }
import ./score { points_of, shortage_weight, spare_weight, surplus }
import ./ward { Duty, Leave, Person, Roster, Ward, Wish, minutes_per_day, off }

// The price of a change that isn't allowed. It's above any real price, and two can be added.
pub const forbidden = 1 << 60

// There's a Cell for each Placement. `blocks` counts the reasons why it can't be made now: leave,
// each shift that's too near, a run that's full, and each ban.
type Cell { wish_cost: Int = 0, blocks: Int = 0 }

// How many days someone has of a duty, and what one more or one fewer would cost their wishes.
type Tally { count: Int = 0, one_more: Int = 0, one_fewer: Int = 0, limits: List<Limit> = [] }

pub type Board {
  pub readonly people: u32,
  pub readonly days: u32,
  pub readonly duties: u32,
  pub readonly score: Int = 0,

  // These hold the prices that have changed since `forget_changes`. A tally is a person and a duty,
  // and stands for their prices into and out of that duty on every day.
  pub readonly repriced: List<Placement> = [],
  pub readonly repriced_tallies: List<(u32, u32)> = [],

  grid: List<u32>,             // by person and day
  is_run_full: List<Bool>,     // by person and day
  cells: List<Cell>,           // by person, day and duty
  tallies: List<Tally>,        // by person and duty
  surplus: List<Int>,          // by day and duty
  clashes: List<List<Clash>>,  // by duty
  previous_run: List<Int>,     // by person
  max_run: Int?,

  // The tables stand for these.
  pub readonly ward: ProofOnly<Ward>,
  pub readonly rows: ProofOnly<Roster>,
  pub readonly bans: ProofOnly<List<Placement>> = proof_only([]),
}

pub fn Board.new(ward: Ward, roster: Roster) -> Board {
  require ward.fits(roster)
  claim result.is_sound()
    and identical(result.ward, ward)
    and identical(result.rows, roster)
    and result.bans.is_empty()

  var board = Board.idle(ward)
  for at, row in roster {
    for day, duty in row {
      invariant board.is_sound() and identical(board.ward, ward)
      invariant every done in 0..at { board.rows[done] == roster[done] }
      invariant every done in 0..day { board.rows[at][done] == row[done] }

      board.assign(Placement { person: u32(at), day: u32(day), duty })
    }

    board.forget_changes()
  }

  board
}

// Everyone is off every day.
fn Board.idle(ward: Ward) -> Board {
  claim result.is_sound() and identical(result.ward, ward) and result.bans.is_empty()

  people = ward.staff.size
  duties = ward.shifts.size + 1
  var board = Board {
    people: u32(people),
    days: u32(ward.days),
    duties: u32(duties),
    score: idle_points(ward),
    grid: List.filled(people * ward.days, off),
    is_run_full: List.filled(people * ward.days, false),
    cells: List.filled(people * ward.days * duties, Cell {}),
    tallies: List.filled(people * duties, Tally {}),
    surplus: idle_surplus(ward),
    clashes: find_clashes(ward),
    previous_run: ward.staff.map(person => final_run(person.previous)),
    max_run: ward.rest.max_run.map(days => Int(days)),
    ward: proof_only(ward),
    rows: proof_only(all_off(ward)),
  }

  for at, person in ward.staff {
    invariant board.has_shape()
      and board.has_wishes_of(at)
      and board.has_blocks_of(at)
      and board.lists_its_own()

    board.add_rules(ward, u32(at), person)
    board.add_wishes(ward, u32(at), person)
    board.forget_changes()
  }

  board
}

fn idle_surplus(ward: Ward) -> List<Int> {
  claim result.size == ward.days * (ward.shifts.size + 1)
  claim every day in 0..ward.days {
    every shift in 1..=ward.shifts.size {
      result.get(day * (ward.shifts.size + 1) + shift) == surplus(ward, all_off(ward), day, shift)
    }
  }

  duties = ward.shifts.size + 1
  List.filled_by(ward.days * duties, at => if at % duties == off {
    0
  } else {
    -ward.cover[at / duties][at % duties - 1]
  })
}

pub inline fn Board.duty(self, person: u32, day: u32) -> u32 { @grid[@spot(person, day)] }

// What it would cost someone's wishes to take a duty in place of the one that they have that day.
pub inline fn Board.price(self, person: u32, day: u32, from: u32, to: u32) -> Int {
  cells = @spot(person, day) * @duties
  tallies = Int(person) * @duties
  cell = @cells[cells + to]
  price = cell.wish_cost
    - @cells[cells + from].wish_cost
    + @tallies[tallies + to].one_more
    + @tallies[tallies + from].one_fewer
  if cell.blocks > 0 { forbidden } else { price }
}

// A change has its true price, unless it's banned or would break leave or rest.
pub proof fn price_is_right(board: Board, person: u32, day: u32, to: u32) {
  require board.is_sound(), is_safe(board.ward, board.rows)
  require person < board.people, day < board.days, to < board.duties, to != board.rows[person][day]

  spec row = board.rows[person]
  spec staffer = board.ward.staff[person]
  claim if board.price(person, day, row[day], to) returns price {
    if is_safe_row(board.ward, staffer, row.with_item_at(day, to))
        and bans_on(board.bans, person, day, to) == 0 {
      price == wish_price(staffer.wishes, row, day, to)
    } else {
      price == forbidden
    }
  }

  allowed_is_safe(board.ward, staffer, row, day, to)
}

// What it would cost the ward's cover to have one more person on a duty.
pub inline fn Board.joining_price(self, day: u32, duty: u32) -> Int {
  if duty == off { return 0 }
  if @surplus[Int(day) * @duties + duty] < 0 { -shortage_weight } else { spare_weight }
}

pub inline fn Board.leaving_price(self, day: u32, duty: u32) -> Int {
  if duty == off { return 0 }
  if @surplus[Int(day) * @duties + duty] > 0 { -spare_weight } else { shortage_weight }
}

// Makes the change even if it's forbidden, and keeps every table right.
pub fn Board.assign(edit self, placement: Placement) {
  require placement.person < @people, placement.day < @days, placement.duty < @duties
  proved require @is_sound()
  claim @is_sound()
  claim @rows == changed(old @rows, placement.person, placement.day, placement.duty)
  claim @lists_closings_since(old self)

  Placement { person, day, duty: to } = placement
  from = @duty(person, day)
  if from == to { return }

  spec (wishes, row) = (@ward.staff[person].wishes, @rows[person])
  prove from == row[day]
  prove @wish_cost(person, day, to) == day_cost(wishes, day, to)
    and @wish_cost(person, day, from) == day_cost(wishes, day, from)
  proof price_of_change(@ward, @rows, person, day, to)
  @rows = proof_only(changed(@rows, person, day, to))

  cells = @spot(person, day) * @duties
  @score += @cells[cells + to].wish_cost
    - @cells[cells + from].wish_cost
    + @leaving_price(day, from)
    + @joining_price(day, to)
  @grid[@spot(person, day)] = to
  @surplus[Int(day) * @duties + from] -= 1
  @surplus[Int(day) * @duties + to] += 1

  @recount(person, from, -1)
  @recount(person, to, 1)
  prove @score == points_of(@ward, @rows)

  @reblock(person, day, from, to, proof_only(old @rows))
}

inline fn Board.reblock(
  edit self,
  person: u32,
  day: u32,
  from: Duty,
  to: Duty,
  was: ProofOnly<Roster>,
) {
  proved require @has_shape()
    and @holds_rows()
    and @ward.is_shape_of(was)
    and @has_blocks_for(was, @people)
  proved require person < @people and day < @days and to < @duties and from == was[person][day]
  proved require identical(@rows, changed(was, person, day, to))
  claim @has_blocks_of(@people) and @follows(old self)

  spec (staffer, row) = (@ward.staff[person], was[person])

  // Adding first keeps a cell that both duties block from opening in between.
  @block_clashes(person, day, to, 1)
  @block_clashes(person, day, from, -1)
  if from == off or to == off { @update_runs(person, day) }

  proof all_clashes_change(@ward, staffer, row, day, to)
  prove every other in 0..@days {
    @is_marked(person, other) == is_full(@ward, staffer, @rows[person], other)
  } by {
    runs_change(staffer, row, day, to, other)
    runs_change(staffer, row, day, to, day)
  }
}

// Forbids a placement until `lift_ban` has been called as many times.
pub fn Board.ban(edit self, placement: Placement) {
  require placement.person < @people, placement.day < @days, placement.duty < @duties
  proved require @is_sound()
  claim @is_sound() and @lists_closings_since(old self) and @bans == old @bans + [placement]

  @block(placement, 1)
  @bans = proof_only(@bans + [placement])
}

pub fn Board.lift_ban(edit self, placement: Placement) {
  require placement.person < @people, placement.day < @days, placement.duty < @duties
  proved require @is_sound() and @bans.has(placement)
  claim @is_sound() and @lists_closings_since(old self) and @bans == lifted(old @bans, placement)

  proof ban_is_lifted(@bans, placement)
  @block(placement, -1)
  @bans = proof_only(lifted(@bans, placement))
}

pub fn Board.forget_changes(edit self) {
  @repriced.clear()
  @repriced_tallies.clear()
}

// The position of a person's day in a table that has one entry for each.
pub inline fn Board.spot(self, person: u32, day: u32) -> Int { Int(person) * @days + day }

inline fn Board.block(edit self, placement: Placement, change: Step) {
  proved require placement.person < @people and placement.day < @days and placement.duty < @duties
  claim @has_added(
    old self,
    (at, other, taken) => if at == placement.person
        and other == placement.day
        and taken == placement.duty {
      change
    } else {
      0
    },
  )

  edit cell = @cells[@spot(placement.person, placement.day) * @duties + placement.duty]
  was_open = cell.blocks == 0
  cell.blocks += change
  if was_open or cell.blocks == 0 { @repriced.push(placement) }
}

// The day may be one from the roster before.
fn Board.block_clashes(edit self, person: u32, day: Int, duty: u32, change: Step) {
  proved require is_clash_table(@clashes, @ward)
    and @duties == @ward.shifts.size + 1
    and person < @people
  claim @has_added(
    old self,
    (at, other, taken) => if at == person and does_clash(@ward, duty, other - day, taken) {
      change
    } else {
      0
    },
  )

  for index in 0..@clashes[duty].size {
    invariant @has_added(old self, (at, other, taken) => if at == person {
      change * times_listed(@clashes[duty][..index], other - day, taken)
    } else {
      0
    })

    clash = @clashes[duty][index]
    other_day = day + clash.days_later
    if 0 <= other_day < @days {
      @block(Placement { person, day: u32(other_day), duty: clash.duty }, change)
    }
  }
}

inline fn Board.recount(edit self, person: u32, duty: u32, change: Int) {
  edit tally = @tallies[Int(person) * @duties + duty]
  @score += if change > 0 { tally.one_more } else { tally.one_fewer }
  tally.count += change
  if tally.reprice() { @repriced_tallies.push((person, duty)) }
}

// Returns true if a price has changed.
inline fn Tally.reprice(edit self) -> Bool {
  claim @one_more == step_of(@limits, @count) and @one_fewer == -step_of(@limits, @count - 1)

  var more = 0, fewer = 0
  for limit in @limits {
    more += limit.one_more(@count)
    fewer -= limit.one_more(@count - 1)
  }

  has_changed = more != @one_more or fewer != @one_fewer
  (@one_more, @one_fewer) = (more, fewer)
  has_changed
}

// A day off is full if working it would make too long a run. When a day changes between work and
// rest, that can only alter the day itself and the nearest day off on each side.
fn Board.update_runs(edit self, person: u32, day: u32) {
  proved require @has_shape() and @holds_rows() and person < @people and day < @days
  claim @follows(old self) and @has_only_marked(old self, person)
  claim every other in 0..@days {
    @is_marked(person, other)
      == if @max_run is not none and @is_next_to_run(person, day, other) {
        is_full(@ward, @ward.staff[person], @rows[person], other)
      } else {
        (old self).is_marked(person, other)
      }
  }

  limit = @max_run else return
  proof runs_around(@ward.staff[person], @rows[person], day)
  before = @run_before(person, day)
  after = @run_after(person, day)
  is_off = @duty(person, day) == off
  @mark_run(person, day, is_off and before + after >= limit)

  left = day - before - 1
  if left >= 0 {
    run = @run_before(person, left) + before + if is_off { 0 } else { 1 + after }
    @mark_run(person, u32(left), run >= limit)
  }

  right = day + after + 1
  if right < @days {
    run = @run_after(person, right) + after + if is_off { 0 } else { 1 + before }
    @mark_run(person, u32(right), run >= limit)
  }
}

inline fn Board.run_before(self, person: u32, day: Int) -> Int {
  proved require @has_shape() and @holds_rows() and person < @people and 0 <= day < @days
  claim result == blocking.run_before(@ward.staff[person], @rows[person], day)

  row = @spot(person, 0)
  var first = day
  while first > 0 and @grid[row + first - 1] != off { first -= 1 }

  run = if first == 0 { day + @previous_run[person] } else { day - first }
  proof run_before_is(@ward.staff[person], @rows[person], day, run)
  run
}

inline fn Board.run_after(self, person: u32, day: Int) -> Int {
  proved require @has_shape() and @holds_rows() and person < @people and 0 <= day < @days
  claim result == blocking.run_after(@ward.staff[person], @rows[person], day)

  row = @spot(person, 0)
  var next = day + 1
  while next < @days and @grid[row + next] != off { next += 1 }

  proof run_after_is(@ward.staff[person], @rows[person], day, next - day - 1)
  next - day - 1
}

inline fn Board.mark_run(edit self, person: u32, day: u32, is_now_full: Bool) {
  proved require person < @people and day < @days
  claim @follows(old self) and @has_only_marked(old self, person)
  claim every other in 0..@days {
    @is_marked(person, other)
      == if other == day { is_now_full } else { (old self).is_marked(person, other) }
  }

  if replace(edit @is_run_full[@spot(person, day)], is_now_full) == is_now_full { return }
  change = if is_now_full { 1 } else { -1 }
  for duty in 1..@duties {
    invariant @has_added(
      old self,
      (at, other, taken) => if at == person and other == day and off < taken < duty {
        change
      } else {
        0
      },
    )

    @block(Placement { person, day, duty: u32(duty) }, change)
  }
}

// Blocks what leave and the roster before rule out.
fn Board.add_rules(edit self, ward: Ward, number: u32, person: Person) {
  proved require @has_shape() and @holds_rows() and @has_blocks_of(number) and @bans.is_empty()
  proved require identical(ward, @ward) and identical(@rows, all_off(ward))
  proved require number < @people and identical(person, ward.staff[number])
  claim @follows(old self) and @has_blocks_of(number + 1)

  for index, leave in person.leave {
    invariant @has_added(old self, (at, other, taken) => if at == number {
      person.leave[..index].count(each => falls_in(ward, each, other, taken))
    } else {
      0
    })

    @block_leave(ward, number, leave)
  }

  proof idle_blocks(ward, person, @rows[number])
  for index, duty in person.previous {
    invariant @has_added(old self, (at, other, taken) => if at == number {
      leaves_over(ward, person, other, taken)
        + clashes_before(ward, person, @rows[number], index - person.previous.size, other, taken)
    } else {
      0
    })

    proof all_clashes_grow(ward, person, @rows[number], index - person.previous.size)
    @block_clashes(number, index - person.previous.size, duty, 1)
  }

  @update_runs(number, 0)
}

fn Board.block_leave(edit self, ward: Ward, person: u32, leave: Leave) {
  proved require @days == ward.days and @duties == ward.shifts.size + 1 and person < @people
  claim @has_added(
    old self,
    (at, other, taken) => Int(at == person and falls_in(ward, leave, other, taken)),
  )

  for index, shift in ward.shifts {
    runs_into_leave = shift.start + shift.minutes > minutes_per_day + leave.from
    first = max(leave.first - Int(runs_into_leave), 0)
    spec before = self
    for day in first..min(leave.last + 1, ward.days) {
      invariant @has_added(
        before,
        (at, other, taken) => Int(at == person and taken == index + 1 and first <= other < day),
      )

      @block(Placement { person, day: u32(day), duty: u32(index + 1) }, 1)
    }
  }
}

// Prices the wishes of someone who's still off every day.
fn Board.add_wishes(edit self, ward: Ward, at: u32, person: Person) {
  proved require @has_shape() and @has_wishes_of(at) and identical(ward, @ward)
  proved require at < @people and identical(person, ward.staff[at]) and @rows == all_off(ward)
  claim @has_shape() and @has_wishes_of(at + 1) and has_same_blocks(@cells, old @cells)

  for index, wish in person.wishes {
    invariant has_same_blocks(@cells, old @cells)
    invariant every other in 0..@people {
      every day in 0..@days {
        every duty in 0..@duties {
          @wish_cost(other, day, duty)
            == if other == at {
              day_cost(person.wishes[..index], day, duty)
            } else {
              (old self).wish_cost(other, day, duty)
            }
        }
      }
    }

    @add_wish(at, wish)
  }

  spec priced = self
  for duty in 0..@duties {
    invariant every spot in 0..at * @duties { @tallies[spot] == priced.tallies[spot] }
    invariant every done in 0..duty {
      is_tally_of(
        @tallies[at * @duties + done],
        person.wishes,
        @days,
        done,
        days_of(@rows[at], done),
      )
    }

    var tally = Tally {
      count: if duty == off { ward.days } else { 0 },
      limits: limits_on(ward, person, u32(duty)),
    }

    _ = tally.reprice()
    @tallies[Int(at) * @duties + duty] = tally
  }
}

fn Board.add_wish(edit self, at: u32, wish: Wish) {
  proved require @has_shape() and at < @people and wish.request.fits(@days, @duties - 1)
  claim has_same_blocks(@cells, old @cells)
  claim every other in 0..@people {
    every day in 0..@days {
      every duty in 0..@duties {
        @wish_cost(other, day, duty)
          == (old self).wish_cost(other, day, duty)
            + if other == at { wish.weight * day_misses(wish.request, day, duty) } else { 0 }
      }
    }
  }

  (:have(named, days) | :avoid(named, days)) = wish.request else return
  is_wanted = wish.request is :have(_, _)
  for index, wished in days {
    invariant every other in 0..@people {
      every day in 0..@days {
        every duty in 0..@duties {
          @wish_cost(other, day, duty)
            == (old self).wish_cost(other, day, duty)
              + if other == at and (duty == named) != is_wanted {
                wish.weight * days[..index].count(each => each == day)
              } else {
                0
              }
        }
      }
    }

    spec before = self
    for taken in 0..@duties {
      invariant every other in 0..@people {
        every day in 0..@days {
          every duty in 0..@duties {
            @wish_cost(other, day, duty)
              == before.wish_cost(other, day, duty)
                + if other == at
                    and day == wished
                    and duty < taken
                    and (duty == named) != is_wanted {
                      wish.weight
                    } else {
                      0
                    }
          }
        }
      }

      if (taken == named) != is_wanted {
        @cells[@spot(at, u32(wished)) * @duties + taken].wish_cost += wish.weight
      }
    }
  }
}
