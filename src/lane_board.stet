// The board of src/board.stet, laid out for vector instructions. Prices take 16 bits, and come in
// rows of 32 people or 32 days. It reports the same changes of price, in the same order.
part proofs/lane_board

import ./blocking {
  all_clashes_grow, allowed_is_safe, ban_is_lifted, ban_is_swapped_out, bans_on, clashes_before,
  does_clash, filling, reasons_change, run_blocks, idle_blocks, is_full, leaves_over, lifted,
  run_after, run_before, run_before_is, shifts_against,
}
import ./board {
  Clash, Limit, Step, final_run, find_clashes, idle_points, is_clash_table, limits_on, step_of,
}
import ./moves { Placement, has_duty, may_change }
import ./pricing {
  all_off, changed, cover_step, day_cost, day_misses, days_of, price_of_change, total_step,
  wish_price,
}
import ./safety { is_safe, is_safe_row, worked }
import ./score { points_of, shortage_weight, spare_weight, surplus }
import ./ward { Day, DayCount, Duty, Person, Roster, Ward, Wish, max_days, minutes_per_day, off }

pub const lanes = 32

// A ward with fewer duties has the rest blocked.
pub const duties = 4

// A person's number fits in a byte.
pub const max_people = 256

// This is the most that someone's wishes may weigh on one day, or for one shift of one total.
pub const max_cost = 2000

// A price is the sum of three costs. Two forbidden prices can be added without overflow.
pub const max_price = 3 * max_cost
pub const forbidden = 16_000

// A run is looked for in one word of bits, which reaches this many days each way.
const run_reach = 28

// These are a person's and a duty's numbers, with ranges that let most guards be dropped.
pub type Staffer = Int where 0 <= it < max_people
pub type Kind = Int where 0 <= it < duties

pub type Price = i16 where -max_price <= it <= forbidden
pub type CoverPrice = i16 where -shortage_weight <= it <= shortage_weight
pub type TotalsPrice = i16 where -2 * max_cost <= it <= 2 * max_cost
type Cost = i16 where -max_cost <= it <= max_cost
type WishCost = i16 where 0 <= it <= max_cost
type KindCount = Int where 1 <= it <= duties
type KindByte = u8 where it < duties
type CrewSize = u16 where it <= max_people
type PageCount = Int where 0 <= it <= max_days

// A state has a bit for each duty that's blocked, and above those, the person's own duty.
const all_blocked = (1 << duties) - 1
const duty_bits = (duties - 1) << duties

// One day of the whole staff. Those who share a duty are a crew, and their order in it breaks ties.
type Column<n> {
  states: [u8; n] = [all_blocked; n],
  seats: [u16; n],  // Each is 256 times a position in a crew, plus the person.
  wish_costs: [[Cost; n]; duties] = [[0; n]; duties],  // of changing to each duty
  crew_sizes: [CrewSize; duties] = [0; duties],
  crews: [[u8; n]; duties] = [[0; n]; duties],
}
  claim every person, seat in @seats { seat % 256 == person % 256 }

fn Column.new<n>() -> Column<n> {
  claim every state in result.states { state == all_blocked }

  var seats = [u16(0); n]
  for person, edit seat in seats { seat = u16(person % 256) }
  Column { seats }
}

type Columns<n> = List<Column<n>> where it.size <= max_days

// 32 days of one person. `blocks` counts the reasons why a duty can't be taken now, as on a Board.
pub data Strip {
  duty: [KindByte; lanes] = [0; lanes],
  blocks: [[u8; lanes]; duties] = [[1; lanes]; duties],
  wish_cost: [[WishCost; lanes]; duties] = [[0; lanes]; duties],
}

// What it would cost the cover of each of 32 days to have one more or one fewer person on a duty.
pub data Covers {
  joining: [[CoverPrice; lanes]; duties] = [[0; lanes]; duties],
  leaving: [[CoverPrice; lanes]; duties] = [[0; lanes]; duties],
  surplus: [[i32; lanes]; duties] = [[0; lanes]; duties],
}

type ShortDay = u16 where it < max_days
pub data Change { person: u8 = 0, duty: KindByte = 0, day: ShortDay = 0 }

// What one more or one fewer of a duty would cost someone's wishes. `step` is where the first of
// those is in the board's `steps`.
type Tally { step: u32 = 0, one_more: Cost = 0, one_fewer: Cost = 0 }

const max_steps = max_people * duties * (max_days + 2)

type Blocker { days_later: i8, duty: KindByte }

// A list that can be added to without a branch: write past its end, and then count that or not.
pub data Changes { items: List<Change> = [], size: Size = 0 }

inline fn Changes.make_room(edit self, more: Size) {
  proved require @size <= @items.size
  claim @size + more <= @items.size and (old @items).is_prefix_of(@items)

  if @items.size - @size < more { @items.grow_by(@size + more, Change {}) }
}

inline fn Changes.push_if(edit self, is_wanted: Bool, person: Staffer, day: Day, duty: Kind) {
  proved require @size < @items.size

  @items[@size] = Change { person: u8(person), duty: u8(duty), day: u16(day) }
  @size += Int(is_wanted)
}

// Bans that would take a count of blocks past this are kept in a list, so that it fits a byte.
const max_blocks_for_ban = 128

// It has room for n people, which is a whole number of rows.
pub type LaneBoard<n> {
  pub readonly people: Size,
  pub readonly kinds: KindCount,  // This is how many of the duties the ward has.
  pub readonly pages: PageCount,  // of 32 days
  pub readonly score: Int = 0,
  pub readonly strips: List<Strip>,   // by person and page
  pub readonly covers: List<Covers>,  // by page
  pub readonly repriced: Changes = Changes {},
  pub readonly repriced_tallies: List<(u8, KindByte)> = [],  // Each is a person and a duty.
  columns: Columns<n>,                                       // by day

  // What a change would cost someone's wishes for totals, by duty left, duty taken and person.
  totals_prices: [[[TotalsPrice; n]; duties]; duties] = [[[0; n]; duties]; duties],
  tallies: [[Tally; duties]; n] = [[Tally {}; duties]; n],

  // For each set of limits, this has what it costs to go from each count to the next.
  steps: List<Cost> = [],
  clashes: [List<Blocker>; duties],
  most_changes: Size,  // This is the most prices that one assignment can change.
  excess_bans: List<Placement> = [],

  // Each person has a bit for each day that's worked. The first `run_reach` are for days before.
  worked: List<u8>,
  bytes_per_person: PageCount,
  max_run: DayCount?,

  // The tables stand for these.
  pub readonly ward: ProofOnly<Ward>,
  pub readonly rows: ProofOnly<Roster>,
  pub readonly bans: ProofOnly<List<Placement>> = proof_only([]),
}

// Returns none if the ward has too many shifts or people, too long a run or wishes that are too
// heavy. Nobody is in a crew yet.
pub fn LaneBoard.new<n>(ward: Ward, roster: Roster) -> LaneBoard<n>? {
  require ward.fits(roster), n <= max_people
  claim never panics except [add_points, idle_points]
  claim if result is some(board) {
    board.is_sound()
      and identical(board.ward, ward)
      and identical(board.rows, roster)
      and board.bans.is_empty()
  }

  var board = try LaneBoard.idle<n>(ward)
  for at, row in roster {
    invariant board.is_sound() and identical(board.ward, ward)
    invariant every done in 0..at { board.rows[done] == roster[done] }

    for day, duty in row {
      invariant board.is_sound() and identical(board.ward, ward)
      invariant every done in 0..at { board.rows[done] == roster[done] }
      invariant every done in 0..day { board.rows[at][done] == row[done] }

      board.assign(at, day, duty)
      board.forget_changes()
    }
  }

  board
}

// Everyone is off every day.
fn LaneBoard.idle<n>(ward: Ward) -> LaneBoard<n>? {
  proved require n <= max_people
  claim never panics except [idle_points]
  claim if result is some(board) {
    board.is_sound() and identical(board.ward, ward) and board.bans.is_empty()
  }

  people = ward.staff.size
  if ward.shifts.size >= duties or people > n or (ward.rest.max_run else 0) >= run_reach {
    return none
  }

  clashes = blockers_of(ward)
  pages = ward.days.ceil_div(lanes)
  bytes_per_person = ward.days / 8 + 8
  var board = LaneBoard<n> {
    people,
    kinds: ward.shifts.size + 1,
    pages,
    score: idle_points(ward),
    strips: List.filled(people * pages, Strip {}),
    covers: idle_covers(ward),
    columns: List<Column<n>>.filled(ward.days, Column.new<n>()),
    most_changes: clashes[0].size
      + clashes[1].size
      + clashes[2].size
      + clashes[3].size
      + 3 * duties,
    clashes,
    worked: List.filled(people * bytes_per_person, u8(0)),
    bytes_per_person,
    max_run: ward.rest.max_run,
    ward: proof_only(ward),
    rows: proof_only(all_off(ward)),
  }

  var known_steps = Map<List<Limit>, Int>()
  for at, person in ward.staff {
    invariant board.has_shape() and holds_duties(board.columns, board.rows)
    invariant strips_hold_duties(board.strips, board.pages, board.rows)
    invariant has_wish_costs(board.strips, board.pages, ward, at)
    invariant has_change_costs(board.columns, ward, board.rows, at)
    invariant has_tallies(board.tallies, board.steps, ward, board.rows, at)
    invariant has_totals_prices(board.totals_prices, board.tallies)
    invariant has_steps(board.steps, known_steps, ward.days)
    invariant board.steps.size <= at * duties * (max_days + 2) and known_steps.size <= at * duties
    invariant board.has_states()
      and board.has_blocks_for(board.rows, at)
      and board.has_worked(board.rows, at)

    if not board.add_wishes(ward, at, person)
        or not board.add_totals(ward, at, person, edit known_steps) {
      return none
    }

    board.add_change_costs(at)
    board.add_rules(ward, at, person)
    board.forget_changes()
  }

  board
}

fn blockers_of(ward: Ward) -> [List<Blocker>; duties] {
  require ward.shifts.size < duties
  claim has_blockers(result, ward)

  var clashes = [List<Blocker>(); duties]
  table = find_clashes(ward)
  for duty, found in table {
    invariant every done in 0..duties {
      if done < duty {
        are_blockers_of(clashes[done], ward, done)
      } else {
        clashes[done].is_empty()
      }
    }

    clashes[duty] =
      found.map(clash => Blocker { days_later: i8(clash.days_later), duty: u8(clash.duty) })
    prove every k: Int {
      every other: Int {
        times_listed(clashes[duty], k, other) == board.times_listed(found, k, other)
      }
    }
  }

  prove are_blockers_of(clashes[off], ward, off)
  clashes
}

fn idle_covers(ward: Ward) -> List<Covers> {
  require ward.shifts.size < duties
  claim result.size == (ward.days + lanes - 1) / lanes and has_covers(result, ward, all_off(ward))

  var covers = List.filled(ward.days.ceil_div(lanes), Covers {})
  for day, needs in ward.cover {
    invariant covers.size == (ward.days + lanes - 1) / lanes
    invariant every other in 0..ward.days {
      every duty in 0..=ward.shifts.size {
        if other < day or duty == off {
          is_cover_of(
            covers[other / lanes],
            other % lanes,
            duty,
            surplus(ward, all_off(ward), other, duty),
          )
        } else {
          covers[other / lanes].surplus[duty][other % lanes] == 0
        }
      }
    }

    for at, needed in needs {
      invariant covers.size == (ward.days + lanes - 1) / lanes
      invariant every other in 0..ward.days {
        every duty in 0..=ward.shifts.size {
          if other < day or duty == off or (other == day and duty <= at) {
            is_cover_of(
              covers[other / lanes],
              other % lanes,
              duty,
              surplus(ward, all_off(ward), other, duty),
            )
          } else {
            covers[other / lanes].surplus[duty][other % lanes] == 0
          }
        }
      }

      prove surplus(ward, all_off(ward), day, at + 1) == -needed
      covers[day / lanes].staff(day % lanes, at + 1, i32(-needed))
    }
  }

  covers
}

pub inline fn LaneBoard.days<n>(self) -> Size { @columns.size }

pub inline fn LaneBoard.duty<n>(self, person: Staffer, day: Day) -> Kind {
  (@columns[day].states[person] & duty_bits) >> duties
}

// What it would cost someone's wishes to take a duty in place of the one that they have that day.
pub inline fn LaneBoard.price<n>(self, person: Staffer, day: Day, from: Kind, to: Kind) -> Price {
  claim (result == forbidden) == @is_shut(person, day, to)

  column = @columns[day]
  price = column.wish_costs[to][person] + @price_for_totals(person, from, to)
  if (column.states[person] >> to) & 1 == 0 { price } else { forbidden }
}

// A change has its true price, unless it's banned or would break leave or rest.
pub proof fn price_is_right<n>(board: LaneBoard<n>, person: Staffer, day: Day, to: Kind) {
  require board.is_sound(), is_safe(board.ward, board.rows)
  require person < board.people,
    day < board.ward.days,
    to < board.kinds,
    to != board.rows[person][day]

  spec row = board.rows[person]
  spec staffer = board.ward.staff[person]
  claim if board.price(person, day, row[day], to) returns price {
    if is_safe_row(board.ward, staffer, row.with_item_at(day, u32(to)))
        and bans_on(board.bans, person, day, to) == 0 {
      price == wish_price(staffer.wishes, row, day, to)
    } else {
      price == forbidden
    }
  }

  allowed_is_safe(board.ward, staffer, row, day, u32(to))
  willing_is_free(board)
  free_is_allowed(board, person, day, row[day], to)
}

pub inline fn LaneBoard.price_for_totals<n>(
  self,
  person: Staffer,
  from: Kind,
  to: Kind,
) -> TotalsPrice {
  @totals_prices[from][to][person]
}

pub inline fn LaneBoard.crew_size<n>(self, day: Day, duty: Kind) -> CrewSize {
  @columns[day].crew_sizes[duty]
}

// Going round a crew from the start, finds the first who would change duty for no more than a
// price, or if nobody would, the first with the lowest. If that's `forbidden`, the person means
// nothing.
pub inline fn LaneBoard.first_willing<n>(
  self,
  day: Day,
  from: Kind,
  to: Kind,
  start: u8,
  price: Price,
) -> (Staffer, Price) {
  proved require n <= max_people
  claim result.1 == forbidden or @is_willing(result.0, day, from, to)

  column = @columns[day]
  (tested, wanted) = (u8(duty_bits | (1 << to)), u8(from << duties))
  prove every state: u8 {
    (state & tested == wanted)
      == ((state & duty_bits) >> duties == from and not is_blocked(state, to))
  }

  var prices = [[Price(0); lanes]; n / lanes], lows = [Price(forbidden); lanes]
  for row in 0..n / lanes {
    invariant every done in 0..row {
      every k in 0..lanes {
        prices[done][k] == forbidden or column.states[done * lanes + k] & tested == wanted
      }
    }

    invariant every k in 0..lanes {
      lows[k] == forbidden or any done in 0..row { prices[done][k] == lows[k] }
    }

    spec (earlier, earlier_lows) = (prices, lows)
    for k in 0..lanes {
      invariant every done in 0..row { prices[done] == earlier[done] }
      invariant every lane in 0..k {
        prices[row][lane] == forbidden or column.states[row * lanes + lane] & tested == wanted
      }

      invariant every lane in 0..lanes {
        lows[lane] == earlier_lows[lane] or (lane < k and lows[lane] == prices[row][lane])
      }

      person = row * lanes + k
      asked = column.wish_costs[to][person] + @totals_prices[from][to][person]
      prices[row][k] = if column.states[person] & tested == wanted { asked } else { forbidden }
      lows[k] = min(lows[k], prices[row][k])
    }
  }

  low = lowest(lows, forbidden)
  person = column.first_seated(prices, start, max(low, min(price, forbidden - 1)))
  prove if low < forbidden {
    any row in 0..n / lanes {
      any k in 0..lanes { prices[row][k] == low }
    }
  }

  prove if low < forbidden { @is_willing(person, day, from, to) }
  (person, if low < price { @price(person, day, from, to) } else { low })
}

// Going round the seats from the start, finds the first person who asks no more than is enough.
inline fn Column.first_seated<n>(
  self,
  prices: [[Price; lanes]; n / lanes],
  start: u8,
  enough: Price,
) -> Staffer {
  proved require n <= max_people
  claim if any row in 0..n / lanes {
    any k in 0..lanes { prices[row][k] <= enough }
  } {
    result / lanes < n / lanes and prices[result / lanes][result % lanes] <= enough
  }

  // A seat before the start is meant to wrap, so that it comes after all the rest.
  first_seat = u16(start) * 256
  var turns = [u16.max_value(); lanes]
  for row in 0..n / lanes {
    invariant every lane in 0..lanes {
      is_turn_of(prices, enough, turns[lane]) or turns[lane] == u16.max_value()
    }

    invariant every done in 0..row {
      every lane in 0..lanes {
        if prices[done][lane] <= enough { is_turn_of(prices, enough, turns[lane]) }
      }
    }

    for k in 0..lanes {
      invariant every lane in 0..lanes {
        is_turn_of(prices, enough, turns[lane]) or turns[lane] == u16.max_value()
      }

      invariant every done in 0..row {
        every lane in 0..lanes {
          if prices[done][lane] <= enough { is_turn_of(prices, enough, turns[lane]) }
        }
      }

      invariant every lane in 0..k {
        if prices[row][lane] <= enough { is_turn_of(prices, enough, turns[lane]) }
      }

      turn = @seats[row * lanes + k] -% first_seat
      prove turn % 256 == row * lanes + k
      prove if prices[row][k] <= enough { is_turn_of(prices, enough, turn) }
      turns[k] = if prices[row][k] <= enough { min(turns[k], turn) } else { turns[k] }
    }
  }

  Int(lowest(turns, u16.max_value()) % 256)
}

pub inline fn lowest<T: Ordered + Plain>(row: [T; lanes], ceiling: T) -> T {
  claim (result == ceiling or row.has(result))
    and result <= ceiling
    and every each in row { result <= each }

  var low = ceiling
  for k in 0..lanes { low = min(low, row[k]) }
  low
}

// The last of the crew takes the empty seat.
pub inline fn LaneBoard.leave_crew<n>(edit self, person: Staffer, day: Day, duty: Kind) {
  proved require @is_sound()
  claim @is_sound()

  edit column = @columns[day]
  size = column.crew_sizes[duty] - 1
  (last, position) = (column.crews[duty][size], column.seats[person] / 256)
  column.crew_sizes[duty] = size
  column.crews[duty][position] = last
  column.seats[last] = 256 * position + last
}

// `first_willing` goes by duties, so it has to be told to pass over someone who's left their crew.
// This returns the state to give to `unhide`.
pub inline fn LaneBoard.hide<n>(edit self, person: Staffer, day: Day) -> u8 {
  claim @has_hidden(old self, person, day, result)

  state = @columns[day].states[person]
  @columns[day].states[person] = state | all_blocked
  state
}

pub inline fn LaneBoard.unhide<n>(
  edit self,
  person: Staffer,
  day: Day,
  state: u8,
  was: ProofOnly<LaneBoard<n>>,
) {
  proved require @has_hidden(was, person, day, state)
  claim identical(self, was)

  @columns[day].states[person] = state
}

pub inline fn LaneBoard.join_crew<n>(edit self, person: Staffer, day: Day, duty: Kind) {
  proved require @is_sound()
  claim @is_sound()

  edit column = @columns[day]
  size = column.crew_sizes[duty]
  column.crews[duty][size] = u8(person)
  column.crew_sizes[duty] = size + 1
  column.seats[person] = u16(256 * size + person)
}

// Makes the change even if it's forbidden, and keeps every price right.
pub inline fn LaneBoard.assign<n>(edit self, person: Staffer, day: Day, to: Kind) {
  require person < @people, day < @days(), to < @kinds
  proved require @is_sound()
  claim never panics except [add_points]
  claim @is_sound()
  claim @rows == changed(old @rows, person, day, u32(to)) and @lists_closings_since(old self)

  from = @duty(person, day)
  if from == to { return }

  // Each case gets its own copy of the code, which leaves out what a day off doesn't need.
  if to == off {
    @change_duty(person, day, from, off)
  } else if from == off {
    @change_duty(person, day, off, to)
  } else {
    @change_duty(person, day, from, to)
  }
}

inline fn LaneBoard.change_duty<n>(edit self, person: Staffer, day: Day, from: Kind, to: Kind) {
  proved require @is_sound() and person < @people and day < @ward.days and to < @kinds
  proved require from == @rows[person][day] and from != to
  claim never panics except [add_points]
  claim @is_sound()
  claim identical(@rows, changed(old @rows, person, day, u32(to)))
    and @lists_closings_since(old self)

  proof price_of_change(@ward, @rows, person, day, u32(to))
  @reprice_day(person, day, to)
  @move_cover(day, from, to)
  prove 1 <= days_of(@rows[person], from) <= @ward.days
    and 0 <= days_of(@rows[person], to) < @ward.days
  prove @steps.get(
    @tallies[person][from].step - days_of(@rows[person], from) + (days_of(@rows[person], from) - 2)
  ) is not none
  prove @steps.get(@tallies[person][from].step - days_of(@rows[person], from) + @ward.days)
    is not none
  prove @steps.get(@tallies[person][to].step - days_of(@rows[person], to) + @ward.days) is not none
  @recount(person, from, -1)
  @recount(person, to, 1)
  @rows = proof_only(changed(@rows, person, day, u32(to)))
  prove @score == points_of(@ward, @rows)
  prove has_covers(@covers, @ward, @rows)
  prove has_tallies(@tallies, @steps, @ward, @rows, @people)
  @reblock(person, day, from, to, proof_only(old @rows))
}

inline fn LaneBoard.reprice_day<n>(edit self, person: Staffer, day: Day, to: Kind) {
  proved require @is_sound() and person < @people and day < @ward.days and to < @kinds

  spec wishes = (old @ward).staff[person].wishes
  spec next = changed(old @rows, person, day, u32(to))
  claim never panics except [add_points]
  claim @has_shape() and holds_duties(@columns, next) and strips_hold_duties(@strips, @pages, next)
  claim has_wish_costs(@strips, @pages, @ward, @people) and @has_blocking_of(old self)
  claim has_change_costs(@columns, @ward, next, @people)
  claim @score == old @score + day_cost(wishes, day, to) - day_cost(wishes, day, @rows[person][day])

  prove every duty in 0..duties { 0 <= cost_of(@ward, wishes, day, duty) <= max_cost } by {
    prove cost_of(@ward, wishes, day, duty) == wish_cost_at(@strips, @pages, person, day, duty)
  }

  prove every duty in 0..duties {
    @columns[day].wish_costs[duty][person] - @columns[day].wish_costs[to][person]
      == cost_of(@ward, wishes, day, duty) - cost_of(@ward, wishes, day, to)
  }

  @strips[person * @pages + day / lanes].duty[day % lanes] = u8(to)
  edit column = @columns[day]
  column.states[person] = (column.states[person] & all_blocked) | u8(to << duties)
  cost = column.wish_costs[to][person]
  if cost != 0 { column.shift_costs(person, cost) }
  add_points(edit @score, cost)
}

inline fn Column.shift_costs<n>(edit self, person: Staffer, cost: Cost) {
  proved require person < n
    and every duty in 0..duties { (@wish_costs[duty][person] - cost).abs() <= max_cost }
  claim never panics
  claim every duty in 0..duties {
    every other in 0..n {
      @wish_costs[duty][other]
        == (old @wish_costs)[duty][other] - if other == person { cost } else { 0 }
    }
  }

  for kind in 0..duties {
    invariant every duty in 0..duties {
      every other in 0..n {
        @wish_costs[duty][other]
          == (old @wish_costs)[duty][other] - if other == person and duty < kind { cost } else { 0 }
      }
    }

    @wish_costs[kind][person] -= cost
  }
}

inline fn LaneBoard.move_cover<n>(edit self, day: Day, from: Kind, to: Kind) {
  proved require has_covers(@covers, @ward, @rows) and day < @ward.days and from != to
  proved require from <= @ward.shifts.size and to <= @ward.shifts.size
  proved require @rows.size <= max_people and @ward.shifts.size < duties
  claim never panics except [add_points]
  claim @covers.size == (old @covers).size
  claim every other in 0..@ward.days {
    every duty in 0..min(@ward.shifts.size + 1, duties) {
      is_cover_of(
        @covers[other / lanes],
        other % lanes,
        duty,
        surplus(@ward, @rows, other, duty)
          + if other == day { Int(duty == to) - Int(duty == from) } else { 0 },
      )
    }
  }

  claim @score
    == old @score
      + cover_step(to, surplus(@ward, @rows, day, to))
      - cover_step(from, surplus(@ward, @rows, day, from) - 1)

  lane = day % lanes
  edit covers = @covers[day / lanes]
  add_points(edit @score, Int(covers.leaving[from][lane]) + covers.joining[to][lane])
  if from != off { covers.staff(lane, from, -1) }
  if to != off { covers.staff(lane, to, 1) }
}

inline fn LaneBoard.reblock<n>(
  edit self,
  person: Staffer,
  day: Day,
  from: Kind,
  to: Kind,
  was: ProofOnly<Roster>,
) {
  proved require @has_shape() and @has_states() and @ward.is_shape_of(was)
  proved require @has_blocks_for(was, @people) and @has_worked(was, @people)
  proved require person < @people and day < @ward.days and from == was[person][day] and from != to
  proved require identical(@rows, changed(was, person, day, u32(to)))
  claim never panics
  claim @follows(old self) and @has_blocks_for(@rows, @people) and @has_worked(@rows, @people)

  spec (staffer, row, next) = (@ward.staff[person], was[person], @rows[person])
  prove identical(next, row.with_item_at(day, u32(to)))
  proof reasons_change(@ward, staffer, row, day, u32(to))
  prove every other in 0..@ward.days {
    every kind in 0..duties {
      0
        <= @blocks(person, other, kind) - shifts_against(@ward, staffer, row, other, kind)
        <= max_blocks_for_ban + 1
    }
  }

  @move_clashes(person, day, from, to)
  if from == off { @update_runs(person, day, 1, was) }
  if to == off { @update_runs(person, day, -1, was) }
  prove @has_changed(
    old self,
    person,
    (other, kind) => shifts_against(@ward, staffer, next, other, kind)
      - shifts_against(@ward, staffer, row, other, kind),
  )
}

// This leaves room in the list for the changes to runs.
inline fn LaneBoard.move_clashes<n>(edit self, person: Staffer, day: Day, from: Kind, to: Kind) {
  proved require @can_block(person, 0) and from != to
  proved require @can_add(person, (other, kind) => Int(does_clash(@ward, to, other - day, kind)))
  proved require @can_add(
    person,
    (other, kind) => Int(does_clash(@ward, to, other - day, kind))
      - Int(does_clash(@ward, from, other - day, kind)),
  )
  claim @can_block(person, 3 * (duties - 1))
  claim @has_changed(
    old self,
    person,
    (other, kind) => Int(does_clash(@ward, to, other - day, kind))
      - Int(does_clash(@ward, from, other - day, kind)),
  )

  // Adding first keeps a cell that both duties block from opening in between.
  @repriced.make_room(@most_changes)
  if to != off { @block_clashes(person, day, to, 1) }
  if from != off { @block_clashes(person, day, from, -1) }
}

// Forbids a placement until `lift_ban` has been called as many times.
pub inline fn LaneBoard.ban<n>(edit self, placement: Placement) {
  require placement.person < @people, placement.day < @days(), placement.duty < @kinds
  proved require @is_sound()
  claim never panics
  claim @is_sound() and @lists_closings_since(old self) and @bans == old @bans + [placement]

  Placement { person, day, duty } = placement
  @bans = proof_only(@bans + [placement])
  if @strip(person, day).blocks[duty][day % lanes] >= max_blocks_for_ban {
    @excess_bans.push(placement)
    return
  }

  @repriced.make_room(1)
  @block(person, day, duty, 1)
}

pub inline fn LaneBoard.lift_ban<n>(edit self, placement: Placement) {
  require placement.person < @people, placement.day < @days(), placement.duty < @kinds
  proved require @is_sound() and @bans.has(placement)
  claim never panics
  claim @is_sound() and @lists_closings_since(old self) and @bans == lifted(old @bans, placement)

  proof ban_is_lifted(@bans, placement)
  prove bans_on(@bans, placement.person, placement.day, placement.duty) > 0
  @bans = proof_only(lifted(@bans, placement))
  if not @excess_bans.is_empty() and @excess_bans.find(placement) is some(at) {
    _ = @excess_bans.swap_remove(at)
    proof ban_is_swapped_out(old @excess_bans, at)
    return
  }

  prove bans_on(@excess_bans, placement.person, placement.day, placement.duty) == 0
  @repriced.make_room(1)
  @block(placement.person, placement.day, placement.duty, -1)
}

pub inline fn LaneBoard.forget_changes<n>(edit self) {
  @repriced.size = 0
  @repriced_tallies.clear()
}

inline fn LaneBoard.strip<n>(self, person: Staffer, day: Day) -> read Strip {
  @strips[person * @pages + day / lanes]
}

// Nothing says that a score fits in 64 bits, though it would take a file of terabytes not to.
inline fn add_points(edit score: Int, points: Int) { score += points }

inline fn Covers.staff(edit self, lane: Int, duty: Kind, change: i32) {
  surplus = @surplus[duty][lane] + change
  @surplus[duty][lane] = surplus
  @joining[duty][lane] = if surplus < 0 { -shortage_weight } else { spare_weight }
  @leaving[duty][lane] = if surplus > 0 { -spare_weight } else { shortage_weight }
}

inline fn LaneBoard.recount<n>(edit self, person: Staffer, duty: Kind, change: Step) {
  proved require person < n and has_totals_prices(@totals_prices, @tallies)
  proved require 1 <= @tallies[person][duty].step + change < @steps.size <= max_steps

  spec was = (old @tallies)[person][duty]
  claim never panics except [add_points]
  claim has_totals_prices(@totals_prices, @tallies)
  claim @tallies == (old @tallies).with_item_at(
    person,
    (old @tallies)[person].with_item_at(duty, @tallies[person][duty]),
  )
  claim @tallies[person][duty].step == was.step + change
    and is_priced(@tallies[person][duty], @steps)
  claim @score == old @score + if change > 0 { was.one_more } else { was.one_fewer }

  edit tally = @tallies[person][duty]
  add_points(edit @score, if change > 0 { tally.one_more } else { tally.one_fewer })
  step = Int(tally.step) + change
  tally.step = u32(step)
  if (@steps[step] ^ tally.one_more) | (-@steps[step - 1] ^ tally.one_fewer) != 0 {
    @reprice_tally(person, duty)
  }
}

inline fn LaneBoard.reprice_tally<n>(edit self, person: Staffer, duty: Kind) {
  proved require person < n and has_totals_prices(@totals_prices, @tallies)
  claim has_totals_prices(@totals_prices, @tallies)
  claim @tallies == (old @tallies).with_item_at(
    person,
    (old @tallies)[person].with_item_at(duty, @tallies[person][duty]),
  )
  claim @tallies[person][duty].step == (old @tallies)[person][duty].step
    and is_priced(@tallies[person][duty], @steps)

  edit tallies = @tallies[person]
  step = Int(tallies[duty].step)
  (tallies[duty].one_more, tallies[duty].one_fewer) = (@steps[step], -@steps[step - 1])
  for other in 0..duties {
    @totals_prices[other][duty][person] = tallies[duty].one_more + tallies[other].one_fewer
    @totals_prices[duty][other][person] = tallies[other].one_more + tallies[duty].one_fewer
  }

  // A second look at the same prices would find nothing to change, so a tally is listed only once.
  @repriced_tallies.push_unique((u8(person), u8(duty)))
}

inline fn LaneBoard.block<n>(edit self, person: Staffer, day: Day, duty: Kind, change: Step) {
  proved require @can_block(person, 1) and day < @ward.days and change != 0
  proved require 0 <= @blocks(person, day, duty) + change <= 255
  claim @has_added(old self, person, 1, (other, kind) => if other == day and kind == duty {
    change
  } else {
    0
  })

  edit blocks = @strips[person * @pages + day / lanes].blocks[duty][day % lanes]
  has_flipped = blocks == u8(Int(change < 0))
  blocks = u8(blocks + change)
  @columns[day].states[person] = flip_if(has_flipped, @columns[day].states[person], duty)
  @repriced.push_if(has_flipped, person, day, duty)
}

inline fn flip_if(is_wanted: Bool, state: u8, duty: Kind) -> u8 {
  claim result / 16 == state / 16
  claim every kind in 0..duties {
    is_blocked(result, kind) == (is_blocked(state, kind) != (is_wanted and kind == duty))
  }

  state ^ u8(Int(is_wanted) << duty)
}

// The day may be one from the roster before.
inline fn LaneBoard.block_clashes<n>(
  edit self,
  person: Staffer,
  day: Int,
  duty: Kind,
  change: Step,
) {
  proved require @can_block(person, @clashes[duty].size)
    and day.abs() <= Size.max_items()
    and change != 0
  proved require @can_add(person, (other, kind) => if does_clash(@ward, duty, other - day, kind) {
    change
  } else {
    0
  })

  claim @has_added(
    old self,
    person,
    @clashes[duty].size,
    (other, kind) => if does_clash(@ward, duty, other - day, kind) { change } else { 0 },
  )

  for at in 0..@clashes[duty].size {
    invariant @has_added(
      old self,
      person,
      at,
      (other, kind) => change * times_listed(@clashes[duty][..at], other - day, kind),
    )

    clash = @clashes[duty][at]
    other_day = day + clash.days_later
    prove times_listed(@clashes[duty][..at], clash.days_later, clash.duty)
      < times_listed(@clashes[duty], clash.days_later, clash.duty)
    if 0 <= other_day < @columns.size { @block(person, other_day, clash.duty, change) }
  }
}

inline fn LaneBoard.block_shifts_if<n>(
  edit self,
  is_wanted: Bool,
  person: Staffer,
  day: Int,
  change: Step,
) {
  proved require @can_block(person, duties - 1) and change != 0
  proved require if is_wanted {
    0 <= day < @ward.days
      and every kind in 1..duties { 0 <= @blocks(person, day, kind) + change <= 255 }
  }

  claim @has_added(
    old self,
    person,
    duties - 1,
    (other, kind) => if is_wanted and other == day and kind != off { change } else { 0 },
  )

  if not is_wanted { return }
  for duty in 1..duties {
    invariant @has_added(
      old self,
      person,
      duty - 1,
      (other, kind) => if other == day and off < kind < duty { change } else { 0 },
    )

    @block(person, day, duty, change)
  }
}

// A day off is full if working it would make too long a run. When a day changes to work (1) or to
// rest (-1), that can only alter the day itself and the nearest day off on each side.
inline fn LaneBoard.update_runs<n>(
  edit self,
  person: Staffer,
  day: Day,
  change: Step,
  was: ProofOnly<Roster>,
) {
  proved require @can_block(person, 3 * (duties - 1)) and day < @ward.days and change != 0
  proved require @ward.is_shape_of(was) and @has_worked(was, @people)
  proved require identical(@rows, changed(was, person, day, @rows[person][day]))
    and (@rows[person][day] == off) != (was[person][day] == off)
  proved require @can_add(
    person,
    (other, kind) => run_blocks(@ward, @ward.staff[person], was[person], day, change, other, kind),
  )
  claim @has_changed(
    old self,
    person,
    (other, kind) => run_blocks(@ward, @ward.staff[person], was[person], day, change, other, kind),
  )
  claim @has_worked(@rows, @people)

  limit = @max_run else return
  window = @flip_worked(person, day, was)
  spec (staffer, row) = (@ward.staff[person], was[person])
  ends = RunEnds.new(window, day, @columns.size, limit, proof_only(staffer), proof_only(row))
  prove every other in 0..@ward.days {
    every kind in 0..duties {
      run_blocks(@ward, staffer, row, day, change, other, kind) == ends.blocks(change, other, kind)
    }
  }

  @block_run_ends(person, ends, change)
}

// A day that has changed and the nearest day off on each side, with whether each is affected.
type RunEnds { day: Int, left: Int, right: Int, is_own: Bool, is_left: Bool, is_right: Bool }

inline fn RunEnds.new(
  window: u64,
  day: Day,
  days: Size,
  limit: DayCount,
  person: ProofOnly<Person>,
  row: ProofOnly<List<Duty>>,
) -> RunEnds {
  proved require day < row.size
    and limit < run_reach
    and days == row.size
    and shows(window, person, row, day)
  claim result.are_within(days)
  claim every other in 0..days {
    every change: Step {
      filling(person, row, limit, day, change, other) == result.filling(change, other)
    }
  }

  (before, left_run) = runs_before(window)
  (after, right_run) = runs_after(window)
  (left, right) = (day - before - 1, day + after + 1)
  proof window_shows_runs(person, row, day, window, before, left_run, after, right_run)
  RunEnds {
    day,
    left,
    right,
    is_own: before + after >= limit,
    is_left: (left >= 0) & (left_run < limit) & (left_run + 1 + after >= limit),
    is_right: (right < days) & (right_run < limit) & (right_run + 1 + before >= limit),
  }
}

inline fn LaneBoard.block_run_ends<n>(edit self, person: Staffer, ends: RunEnds, change: Step) {
  proved require @can_block(person, 3 * (duties - 1))
    and change != 0
    and ends.are_within(@ward.days)
  proved require @can_add(person, (other, kind) => ends.blocks(change, other, kind))
  claim @has_changed(old self, person, (other, kind) => ends.blocks(change, other, kind))

  @block_shifts_if(ends.is_own, person, ends.day, -change)
  prove @has_changed(old self, person, (other, kind) => if other == ends.day {
    ends.blocks(change, other, kind)
  } else {
    0
  })

  @block_shifts_if(ends.is_left, person, ends.left, change)
  prove @has_changed(old self, person, (other, kind) => if other != ends.right {
    ends.blocks(change, other, kind)
  } else {
    0
  })

  @block_shifts_if(ends.is_right, person, ends.right, change)
}

// Returns the bits around that day, as they were.
inline fn LaneBoard.flip_worked<n>(
  edit self,
  person: Staffer,
  day: Day,
  was: ProofOnly<Roster>,
) -> u64 {
  proved require @has_shape() and person < @people and day < @ward.days and @max_run is not none
  proved require @ward.is_shape_of(was) and @has_worked(was, @people)
  proved require identical(@rows, changed(was, person, day, @rows[person][day]))
    and (@rows[person][day] == off) != (was[person][day] == off)
  claim @has_worked(@rows, @people)
  claim shows(result, @ward.staff[person], was[person], day)

  window = read_window(@worked, person * @bytes_per_person, day)
  flip_bit(edit @worked, person * @bytes_per_person, day + run_reach)
  window
}

// Returns the 57 bits from this one on.
inline fn read_window(bits: [u8], row: Size, first: Size) -> u64 {
  proved require row + first / 8 + 8 <= bits.size
  claim every at in 0..=2 * run_reach { is_set(result, at) == has_bit(bits, row, first + at) }

  word = bits.load_le64(row + first / 8)
  prove every byte in 0..8 {
    every bit in 0..8 {
      is_set(word, 8 * byte + bit) == is_set(bits[row + first / 8 + byte], bit)
    }
  }

  prove every at in 0..=2 * run_reach {
    is_set(word >> (first % 8), at) == is_set(word, at + first % 8)
  }

  word >> (first % 8)
}

inline fn flip_bit(edit bits: [u8], row: Size, bit: Size) {
  proved require row + bit / 8 < bits.size
  claim every at, byte in bits {
    every place in 0..8 {
      is_set(byte, place)
        == (is_set((old bits)[at], place) != (at == row + bit / 8 and place == bit % 8))
    }
  }

  bits[row + bit / 8] ^= u8(1 << (bit % 8))
}

// Returns the run that leads up to the window's middle, and then that with the run before it too. A
// run that goes out of sight is already too long for its length to matter.
inline fn runs_before(window: u64) -> (Int, Int) {
  claim is_run_down(window, run_reach, result.0)
  claim if result.0 == run_reach {
    result.1 == run_reach
  } else {
    is_run_down(window, run_reach - result.0 - 1, result.1 - result.0)
  }

  earlier = window <<% (64 - run_reach)
  run = (~earlier).leading_zeros()
  (run, run + (~(earlier <<% (run + 1))).leading_zeros())
}

inline fn runs_after(window: u64) -> (Int, Int) {
  claim is_run_up(window, run_reach, result.0)
  claim if result.0 == run_reach {
    result.1 == run_reach
  } else {
    is_run_up(window, run_reach + result.0 + 1, result.1 - result.0)
  }

  later = (window >> (run_reach + 1)) & ((1 << run_reach) - 1)
  run = (~later).trailing_zeros()
  (run, run + (~(later >> (run + 1))).trailing_zeros())
}

// Opens the ward's duties to someone who's still off every day, apart from what leave and the
// roster before rule out.
fn LaneBoard.add_rules<n>(edit self, ward: Ward, at: Staffer, person: Person) {
  proved require @has_shape() and @has_states() and @bans.is_empty() and @excess_bans.is_empty()
  proved require @has_blocks_for(@rows, at) and @has_worked(@rows, at)
  proved require identical(ward, @ward) and identical(@rows, all_off(ward))
  proved require at < @people and identical(person, ward.staff[at])
  claim never panics
  claim @follows(old self) and @has_blocks_for(@rows, at + 1) and @has_worked(@rows, at + 1)

  for day in 0..ward.days {
    invariant @has_changed(
      old self,
      at,
      (other, kind) => -Int(other < day and is_offered(ward, person, other, kind)),
    )

    @repriced.make_room(duties)
    spec before = self
    for duty in 0..duties {
      invariant @has_added(
        before,
        at,
        duty,
        (other, kind) => -Int(
          other == day and kind < duty and is_offered(ward, person, other, kind)
        ),
      )

      if is_free_for(ward, person, day, duty) { @block(at, day, duty, -1) }
    }
  }

  @add_previous(at, person)
  prove @has_changed(
    old self,
    at,
    (other, kind) => shifts_against(ward, person, @rows[at], other, kind)
      - Int(is_offered(ward, person, other, kind)),
  )
  @add_worked(at, person)
}

fn LaneBoard.add_previous<n>(edit self, at: Staffer, person: Person) {
  proved require @can_block(at, 0)
    and identical(person, @ward.staff[at])
    and identical(@rows, all_off(@ward))
  proved require every day in 0..@ward.days {
    every duty in 0..duties { @blocks(at, day, duty) <= 1 }
  }

  claim @has_changed(
    old self,
    at,
    (other, kind) => shifts_against(@ward, person, @rows[at], other, kind),
  )

  proof idle_blocks(@ward, person, @rows[at])
  for index, duty in person.previous {
    invariant @has_changed(
      old self,
      at,
      (other, kind) => clashes_before(
        @ward,
        person,
        @rows[at],
        index - person.previous.size,
        other,
        kind,
      ),
    )

    proof all_clashes_grow(@ward, person, @rows[at], index - person.previous.size)
    @repriced.make_room(@most_changes)
    @block_clashes(at, index - person.previous.size, duty, 1)
  }

  run = final_run(person.previous)
  is_run_full = @max_run is some(limit) and run >= limit
  proof run_before_is(person, @rows[at], 0, run)
  prove every other in 0..@ward.days {
    every kind in 0..duties {
      shifts_against(@ward, person, @rows[at], other, kind)
        == clashes_before(@ward, person, @rows[at], 0, other, kind)
          + Int(is_run_full and other == 0 and kind != off)
    }
  }

  prove every kind in 1..duties {
    @blocks(at, 0, kind) <= 1 + clashes_before(@ward, person, @rows[at], 0, 0, kind)
  }

  @repriced.make_room(duties)
  @block_shifts_if(is_run_full, at, 0, 1)
}

fn is_free_for(ward: Ward, person: Person, day: Day, duty: Kind) -> Bool {
  claim result == is_offered(ward, person, day, duty)

  shift = ward.shift(u32(duty)) else return duty == off
  last_day = day + Int(shift.start + shift.minutes > minutes_per_day)
  not person.leave.any(leave => leave.first <= last_day and day <= leave.last)
}

fn LaneBoard.add_worked<n>(edit self, at: Staffer, person: Person) {
  proved require @has_shape() and @has_worked(@rows, at) and identical(@rows, all_off(@ward))
  proved require at < @people and identical(person, @ward.staff[at])
  claim @has_worked(@rows, at + 1)

  if @max_run is none { return }
  for bit in 0..run_reach {
    invariant @worked.size == (old @worked).size
    invariant every other in 0..@people {
      every each in 0..8 * @bytes_per_person {
        has_bit(@worked, other * @bytes_per_person, each)
          == if other == at and each < bit {
            worked(person, @rows[at], each - run_reach) != off
          } else {
            has_bit(old @worked, other * @bytes_per_person, each)
          }
      }
    }

    duty = person.previous.get(person.previous.size - run_reach + bit) else off
    if duty != off { flip_bit(edit @worked, at * @bytes_per_person, bit) }
  }
}

// Returns false if they're too heavy.
fn LaneBoard.add_wishes<n>(edit self, ward: Ward, at: Staffer, person: Person) -> Bool {
  proved require at < ward.staff.size and identical(person, ward.staff[at])
  proved require has_pages(@strips, @pages, ward) and has_wish_costs(@strips, @pages, ward, at)
  claim has_same_duties(@strips, old @strips)
  claim if result { has_wish_costs(@strips, @pages, ward, at + 1) }

  for index, wish in person.wishes {
    invariant has_same_duties(@strips, old @strips)
    invariant every other in 0..ward.staff.size {
      every day in 0..ward.days {
        every duty in 0..duties {
          wish_cost_at(@strips, @pages, other, day, duty)
            == if other == at {
              cost_of(ward, person.wishes[..index], day, duty)
            } else {
              wish_cost_at(old @strips, @pages, other, day, duty)
            }
        }
      }
    }

    if not add_wish(edit @strips, @pages, ward, at, wish) { return false }
  }

  true
}

fn add_wish(
  edit strips: List<Strip>,
  pages: PageCount,
  ward: Ward,
  at: Staffer,
  wish: Wish,
) -> Bool {
  proved require has_pages(strips, pages, ward)
    and at < ward.staff.size
    and wish.request.fits(ward.days, ward.shifts.size)
  claim has_same_duties(strips, old strips)
  claim if result {
    every other in 0..ward.staff.size {
      every day in 0..ward.days {
        every duty in 0..duties {
          wish_cost_at(strips, pages, other, day, duty)
            == wish_cost_at(old strips, pages, other, day, duty)
              + if other == at and duty <= ward.shifts.size {
                wish.weight * day_misses(wish.request, day, duty)
              } else {
                0
              }
        }
      }
    }
  }

  (:have(named, days) | :avoid(named, days)) = wish.request else return true
  is_wanted = wish.request is :have(_, _)
  for index, wished in days {
    invariant has_same_duties(strips, old strips)
    invariant every other in 0..ward.staff.size {
      every day in 0..ward.days {
        every duty in 0..duties {
          wish_cost_at(strips, pages, other, day, duty)
            == wish_cost_at(old strips, pages, other, day, duty)
              + if other == at and duty <= ward.shifts.size and (duty == named) != is_wanted {
                wish.weight * days[..index].count(each => each == day)
              } else {
                0
              }
        }
      }
    }

    spec before = strips
    for kind in 0..ward.shifts.size + 1 {
      invariant has_same_duties(strips, old strips)
      invariant every other in 0..ward.staff.size {
        every day in 0..ward.days {
          every duty in 0..duties {
            wish_cost_at(strips, pages, other, day, duty)
              == wish_cost_at(before, pages, other, day, duty)
                + if other == at
                    and day == wished
                    and duty < kind
                    and (duty == named) != is_wanted {
                      wish.weight
                    } else {
                      0
                    }
          }
        }
      }

      if (kind == named) == is_wanted { continue }
      edit cost = strips[at * pages + wished / lanes].wish_cost[kind][wished % lanes]
      cost = WishCost.of(cost + wish.weight) else return false
    }
  }

  true
}

// Prices each change from a day off.
fn LaneBoard.add_change_costs<n>(edit self, at: Staffer) {
  proved require @has_shape()
    and at < @people
    and identical(@rows, all_off(@ward))
    and holds_duties(@columns, @rows)
  proved require has_wish_costs(@strips, @pages, @ward, at + 1)
    and has_change_costs(@columns, @ward, @rows, at)
  claim has_change_costs(@columns, @ward, @rows, at + 1)
  claim @columns.size == (old @columns).size
    and every day, column in @columns { column.states == (old @columns)[day].states }

  for day in 0..@columns.size {
    invariant @columns.size == (old @columns).size
      and every other, column in @columns { column.states == (old @columns)[other].states }
    invariant has_change_costs(@columns, @ward, @rows, at)
    invariant every done in 0..day {
      every duty in 0..duties {
        @columns[done].wish_costs[duty][at]
          == wish_cost_at(@strips, @pages, at, done, duty)
            - wish_cost_at(@strips, @pages, at, done, off)
      }
    }

    costs = @strips[at * @pages + day / lanes].wish_cost
    for duty in 0..duties {
      @columns[day].wish_costs[duty][at] = costs[duty][day % lanes] - costs[off][day % lanes]
    }
  }
}

// Returns false if they're too heavy.
fn LaneBoard.add_totals<n>(
  edit self,
  ward: Ward,
  at: Staffer,
  person: Person,
  edit known: Map<List<Limit>, Int>,
) -> Bool {
  proved require at < min(ward.staff.size, n) and identical(person, ward.staff[at])
  proved require has_tallies(@tallies, @steps, ward, all_off(ward), at)
  proved require @steps.size <= at * duties * (max_days + 2) and known.size <= at * duties
  proved require has_totals_prices(@totals_prices, @tallies) and has_steps(@steps, known, ward.days)
  claim never panics
  claim @steps.size <= (at + 1) * duties * (max_days + 2) and known.size <= (at + 1) * duties
  claim if result { has_tallies(@tallies, @steps, ward, all_off(ward), at + 1) }
  claim has_totals_prices(@totals_prices, @tallies) and has_steps(@steps, known, ward.days)

  for duty in 0..duties {
    invariant has_tallies(@tallies, @steps, ward, all_off(ward), at)
    invariant @steps.size <= (at * duties + duty) * (max_days + 2)
      and known.size <= at * duties + duty
    invariant has_totals_prices(@totals_prices, @tallies) and has_steps(@steps, known, ward.days)
    invariant every done in 0..duty {
      is_tally_of(
        @tallies[at][done],
        @steps,
        person.wishes,
        ward.days,
        done,
        days_of(all_off(ward)[at], done),
      )
    }

    limits = limits_on(ward, person, u32(duty))
    if not are_light(limits) { return false }
    first = find_steps(edit @steps, edit known, limits, ward.days)
    count = if duty == off { ward.days } else { 0 }
    prove count == days_of(all_off(ward)[at], duty)
    @tallies[at][duty].step = u32(first + 1 + count)
    @reprice_tally(at, duty)
  }

  true
}

// Returns where the steps for these limits begin. People with the same limits share them.
fn find_steps(
  edit steps: List<Cost>,
  edit known: Map<List<Limit>, Int>,
  limits: List<Limit>,
  days: DayCount,
) -> Int {
  proved require has_steps(steps, known, days)
  proved require limits.sum(limit => limit.weight) <= max_cost
    and steps.size + days + 2 <= max_steps
    and known.size < max_people * duties
  claim never panics
  claim steps.size <= (old steps).size + days + 2 and known.size <= (old known).size + 1
  claim has_steps(steps, known, days) and has_steps_at(steps, result, limits, days)
  claim (old steps).is_prefix_of(steps)

  if known.get(limits) is some(first) { return first }
  first = steps.size
  for count in -1..days + 1 {
    invariant (old steps).is_prefix_of(steps) and steps.size == first + 1 + count
    invariant every done in -1..count { steps[first + 1 + done] == step_of(limits, done) }

    steps.push(step_at(limits, count))
  }

  known[limits] = first
  first
}

fn are_light(limits: [Limit]) -> Bool {
  claim never panics
  claim result == (limits.sum(limit => limit.weight) <= max_cost)

  var weight = 0
  for at, limit in limits {
    invariant weight == limits[..at].sum(each => each.weight) and 0 <= weight <= max_cost

    weight += limit.weight
    if weight > max_cost { return false }
  }

  true
}

fn step_at(limits: [Limit], count: Int) -> Cost {
  proved require limits.sum(limit => limit.weight) <= max_cost
  claim never panics
  claim result == step_of(limits, count)

  var step = 0
  for at, limit in limits {
    invariant step == step_of(limits[..at], count)
    invariant step.abs() <= limits[..at].sum(each => each.weight) <= max_cost

    step += limit.one_more(count)
  }

  i16(step)
}
