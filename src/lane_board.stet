// The board of src/board.stet, laid out for vector instructions. Prices take 16 bits, and come in
// rows of 32 people or 32 days. It reports the same changes of price, in the same order.
part lane_board/setup, lane_board/blocks, proofs/lane_board

import ./blocking {
  all_clashes_grow, allowed_is_safe, ban_is_lifted, ban_is_swapped_out, bans_on, clashes_before,
  does_clash, filling, idle_blocks, leaves_over, lifted, reasons_change, run_before_is, run_blocks,
  shifts_against,
}
import ./board_rules { Limit, Step, final_run, find_clashes, idle_points, limits_on, step_of }
import ./moves { Placement, has_duty, may_change }
import ./pricing {
  all_off, changed, cover_step, day_cost, day_misses, days_of, price_of_change, total_step,
  wish_price,
}
import ./safety { is_safe, is_safe_row, worked }
import ./score { points_of, shortage_weight, spare_weight, surplus }
import ./ward { Day, DayCount, Duty, Person, Roster, Ward, Wish, max_days, minutes_per_day, off }

pub const lanes = 32

// The tables have room for this many duties, and a ward with fewer has the rest blocked.
pub const max_duties = 4

// A person's number fits in a byte.
pub const max_people = 256

// This is the most that someone's wishes may weigh on one day, or for one shift of one total.
pub const max_cost = 2000

// A price is the sum of three costs. Two forbidden prices can be added without overflow.
pub const max_price = 3 * max_cost
pub const forbidden = 16_000

// A run is looked for in one word of bits, which reaches this many days each way.
const run_reach = 28

// These are a person's number and a Duty, with ranges that let most guards be dropped.
pub type Staffer = Int where 0 <= it < max_people
pub type LaneDuty = Int where 0 <= it < max_duties

pub type Price = i16 where -max_price <= it <= forbidden
pub type CoverPrice = i16 where -shortage_weight <= it <= shortage_weight
pub type TotalsPrice = i16 where -2 * max_cost <= it <= 2 * max_cost
type Cost = i16 where -max_cost <= it <= max_cost
type WishCost = i16 where 0 <= it <= max_cost
type DutyCount = Int where 1 <= it <= max_duties
type DutyByte = u8 where it < max_duties
type CrewSize = u16 where it <= max_people
type PageCount = Int where 0 <= it <= max_days

// A state has a bit for each duty that's blocked, and above those, the person's own duty.
const all_blocked = (1 << max_duties) - 1
const duty_bits = (max_duties - 1) << max_duties

// One day of the whole staff. Those who share a duty are a crew, and their order in it breaks ties.
type Column<n> {
  states: [u8; n] = [all_blocked; n],
  seats: [u16; n],  // Each is 256 times a position in a crew, plus the person.
  wish_costs: [[Cost; n]; max_duties] = [[0; n]; max_duties],  // of changing to each duty
  crew_sizes: [CrewSize; max_duties] = [0; max_duties],
  crews: [[u8; n]; max_duties] = [[0; n]; max_duties],
}
  claim every person, seat in @seats { seat % 256 == person % 256 }

fn Column.new<n>() -> Column<n> {
  claim every state in result.states { state == all_blocked }

  var seats = [u16(0); n]
  for person, edit seat in seats { seat = u16(person % 256) }
  Column { seats }
}

type Columns<n> = List<Column<n>> where it.size <= max_days

// 32 days of one person. `blocks` counts the reasons why a duty can't be taken now, as on a Board.
pub data Strip {
  duty: [DutyByte; lanes] = [0; lanes],
  blocks: [[u8; lanes]; max_duties] = [[1; lanes]; max_duties],
  wish_cost: [[WishCost; lanes]; max_duties] = [[0; lanes]; max_duties],
}

// What it would cost the cover of each of 32 days to have one more or one fewer person on a duty.
pub data Covers {
  joining: [[CoverPrice; lanes]; max_duties] = [[0; lanes]; max_duties],
  leaving: [[CoverPrice; lanes]; max_duties] = [[0; lanes]; max_duties],
  surplus: [[i32; lanes]; max_duties] = [[0; lanes]; max_duties],
}

type ShortDay = u16 where it < max_days

// It's a Placement in four bytes.
pub data LanePlacement { person: u8 = 0, duty: DutyByte = 0, day: ShortDay = 0 }

// What one more or one fewer of a duty would cost someone's wishes. `step` is where the first of
// those is in the board's `steps`.
type Tally { step: u32 = 0, one_more: Cost = 0, one_fewer: Cost = 0 }

const max_steps = max_people * max_duties * (max_days + 2)

// It's a Clash in two bytes.
type LaneClash { days_later: i8, duty: DutyByte }

// A list that can be added to without a branch: write past its end, and then count that or not.
pub data Changes { items: List<LanePlacement> = [], size: Size = 0 }

inline fn Changes.make_room(edit self, more: Size) {
  proved require @size <= @items.size
  claim @size + more <= @items.size and (old @items).is_prefix_of(@items)

  if @items.size - @size < more { @items.grow_by(@size + more, LanePlacement {}) }
}

inline fn Changes.push_if(edit self, is_wanted: Bool, person: Staffer, day: Day, duty: LaneDuty) {
  proved require @size < @items.size

  @items[@size] = LanePlacement { person: u8(person), duty: u8(duty), day: u16(day) }
  @size += Int(is_wanted)
}

// Bans that would take a count of blocks past this are kept in a list, so that it fits a byte.
const max_blocks_for_ban = 128

// It has room for n people, which is a whole number of rows.
pub type LaneBoard<n> {
  pub readonly people: Size,
  pub readonly duties: DutyCount,  // This is how many the ward has, with the day off.
  pub readonly pages: PageCount,   // of 32 days
  pub readonly score: Int = 0,
  pub readonly strips: List<Strip>,   // by person and page
  pub readonly covers: List<Covers>,  // by page
  pub readonly repriced: Changes = Changes {},
  pub readonly repriced_tallies: List<(u8, DutyByte)> = [],  // Each is a person and a duty.
  columns: Columns<n>,                                       // by day

  // What a change would cost someone's wishes for totals, by duty left, duty taken and person.
  totals_prices: [[[TotalsPrice; n]; max_duties]; max_duties] = [[[0; n]; max_duties]; max_duties],
  tallies: [[Tally; max_duties]; n] = [[Tally {}; max_duties]; n],

  // For each set of limits, this has what it costs to go from each count to the next.
  steps: List<Cost> = [],
  clashes: [List<LaneClash>; max_duties],
  most_changes: Size,  // This is the most prices that one assignment can change.
  excess_bans: List<Placement> = [],

  // Each person has a bit for each day that's worked. The first `run_reach` are for days before.
  worked: List<u8>,
  bytes_per_person: PageCount,
  max_run: DayCount?,

  // The tables stand for these.
  pub readonly ward: ProofOnly<Ward>,
  pub readonly rows: ProofOnly<Roster>,
  pub readonly bans: ProofOnly<List<Placement>> = proof_only([]),
}

pub inline fn LaneBoard.days<n>(self) -> Size { @columns.size }

pub inline fn LaneBoard.duty<n>(self, person: Staffer, day: Day) -> LaneDuty {
  (@columns[day].states[person] & duty_bits) >> max_duties
}

// What it would cost someone's wishes to take a duty in place of the one that they have that day.
pub inline fn LaneBoard.price<n>(
  self,
  person: Staffer,
  day: Day,
  from: LaneDuty,
  to: LaneDuty,
) -> Price {
  claim (result == forbidden) == @is_shut(person, day, to)
  claim @is_true_price(person, day, from, to, result)

  proof price_is_right(self, person, day, from, to)
  column = @columns[day]
  price = column.wish_costs[to][person] + @price_for_totals(person, from, to)
  if (column.states[person] >> to) & 1 == 0 { price } else { forbidden }
}

pub inline fn LaneBoard.price_for_totals<n>(
  self,
  person: Staffer,
  from: LaneDuty,
  to: LaneDuty,
) -> TotalsPrice {
  @totals_prices[from][to][person]
}

pub inline fn LaneBoard.crew_size<n>(self, day: Day, duty: LaneDuty) -> CrewSize {
  @columns[day].crew_sizes[duty]
}

// Going round a crew from the start, finds the first who would change duty for no more than a
// price, or if nobody would, the first with the lowest. If that's `forbidden`, the person means
// nothing.
pub inline fn LaneBoard.first_willing<n>(
  self,
  day: Day,
  from: LaneDuty,
  to: LaneDuty,
  start: u8,
  price: Price,
) -> (Staffer, Price) {
  proved require n <= max_people
  claim result.1 == forbidden or @is_willing(result.0, day, from, to)

  column = @columns[day]
  (tested, wanted) = (u8(duty_bits | (1 << to)), u8(from << max_duties))
  prove every state: u8 {
    (state & tested == wanted)
      == ((state & duty_bits) >> max_duties == from and not is_blocked(state, to))
  }

  var prices = [[Price(0); lanes]; n / lanes], lows = [Price(forbidden); lanes]
  for row in 0..n / lanes {
    invariant every done in 0..row {
      every k in 0..lanes {
        prices[done][k] == forbidden or column.states[done * lanes + k] & tested == wanted
      }
    }

    invariant every k in 0..lanes {
      lows[k] == forbidden or any done in 0..row { prices[done][k] == lows[k] }
    }

    for k in 0..lanes {
      invariant every lane in 0..k {
        prices[row][lane] == forbidden or column.states[row * lanes + lane] & tested == wanted
      }

      person = row * lanes + k
      asked = column.wish_costs[to][person] + @totals_prices[from][to][person]
      prices[row][k] = if column.states[person] & tested == wanted { asked } else { forbidden }
      lows[k] = min(lows[k], prices[row][k])
    }
  }

  low = lowest(lows, forbidden)
  person = column.first_seated(prices, start, max(low, min(price, forbidden - 1)))
  prove if low < forbidden {
    any row in 0..n / lanes {
      any k in 0..lanes { prices[row][k] == low }
    }
  }

  prove if low < forbidden { @is_willing(person, day, from, to) }
  (person, if low < price { @price(person, day, from, to) } else { low })
}

// Going round the seats from the start, finds the first person who asks no more than is enough.
inline fn Column.first_seated<n>(
  self,
  prices: [[Price; lanes]; n / lanes],
  start: u8,
  enough: Price,
) -> Staffer {
  proved require n <= max_people
  claim if any row in 0..n / lanes {
    any k in 0..lanes { prices[row][k] <= enough }
  } {
    result / lanes < n / lanes and prices[result / lanes][result % lanes] <= enough
  }

  // A seat before the start is meant to wrap, so that it comes after all the rest.
  first_seat = u16(start) * 256
  var turns = [u16.max_value(); lanes]
  for row in 0..n / lanes {
    invariant every lane in 0..lanes {
      is_turn_of(prices, enough, turns[lane]) or turns[lane] == u16.max_value()
    }

    invariant every done in 0..row {
      every lane in 0..lanes {
        if prices[done][lane] <= enough { is_turn_of(prices, enough, turns[lane]) }
      }
    }

    for k in 0..lanes {
      turn = @seats[row * lanes + k] -% first_seat
      turns[k] = if prices[row][k] <= enough { min(turns[k], turn) } else { turns[k] }
    }
  }

  Int(lowest(turns, u16.max_value()) % 256)
}

pub inline fn lowest<T: Ordered + Plain>(row: [T; lanes], ceiling: T) -> T {
  claim (result == ceiling or row.has(result))
    and result <= ceiling
    and every each in row { result <= each }

  var low = ceiling
  for k in 0..lanes { low = min(low, row[k]) }
  low
}

// The last of the crew takes the empty seat.
pub inline fn LaneBoard.leave_crew<n>(edit self, person: Staffer, day: Day, duty: LaneDuty) {
  proved require @is_sound()
  claim @is_sound()

  edit column = @columns[day]
  size = column.crew_sizes[duty] - 1
  (last, position) = (column.crews[duty][size], column.seats[person] / 256)
  column.crew_sizes[duty] = size
  column.crews[duty][position] = last
  column.seats[last] = 256 * position + last
}

// `first_willing` goes by duties, so it has to be told to pass over someone who's left their crew.
// This returns the state to give to `unhide`.
pub inline fn LaneBoard.hide<n>(edit self, person: Staffer, day: Day) -> u8 {
  claim @has_hidden(old self, person, day, result)

  state = @columns[day].states[person]
  @columns[day].states[person] = state | all_blocked
  state
}

pub inline fn LaneBoard.unhide<n>(
  edit self,
  person: Staffer,
  day: Day,
  state: u8,
  was: ProofOnly<LaneBoard<n>>,
) {
  proved require @has_hidden(was, person, day, state)
  claim identical(self, was)

  @columns[day].states[person] = state
}

pub inline fn LaneBoard.join_crew<n>(edit self, person: Staffer, day: Day, duty: LaneDuty) {
  proved require @is_sound()
  claim @is_sound()

  edit column = @columns[day]
  size = column.crew_sizes[duty]
  column.crews[duty][size] = u8(person)
  column.crew_sizes[duty] = size + 1
  column.seats[person] = u16(256 * size + person)
}

// Makes the change even if it's forbidden, and keeps every price right.
pub inline fn LaneBoard.assign<n>(edit self, person: Staffer, day: Day, to: LaneDuty) {
  require person < @people, day < @days(), to < @duties
  proved require @is_sound()
  claim never panics except [add_points]
  claim @is_sound()
  claim @rows == changed(old @rows, person, day, u32(to)) and @lists_closings_since(old self)

  from = @duty(person, day)
  if from == to { return }

  // Each case gets its own copy of the code, which leaves out what a day off doesn't need.
  if to == off {
    @change_duty(person, day, from, off)
  } else if from == off {
    @change_duty(person, day, off, to)
  } else {
    @change_duty(person, day, from, to)
  }
}

inline fn LaneBoard.change_duty<n>(
  edit self,
  person: Staffer,
  day: Day,
  from: LaneDuty,
  to: LaneDuty,
) {
  proved require @is_sound() and person < @people and day < @ward.days and to < @duties
  proved require from == @rows[person][day] and from != to
  claim never panics except [add_points]
  claim @is_sound()
  claim identical(@rows, changed(old @rows, person, day, u32(to)))
    and @lists_closings_since(old self)

  proof price_of_change(@ward, @rows, person, day, u32(to))
  @reprice_day(person, day, to)
  @move_cover(day, from, to)
  prove 1 <= days_of(@rows[person], from) <= @ward.days
    and 0 <= days_of(@rows[person], to) < @ward.days
  prove @steps.get(
    @tallies[person][from].step - days_of(@rows[person], from) + (days_of(@rows[person], from) - 2)
  ) is not none
  prove @steps.get(@tallies[person][from].step - days_of(@rows[person], from) + @ward.days)
    is not none
  prove @steps.get(@tallies[person][to].step - days_of(@rows[person], to) + @ward.days) is not none
  @recount(person, from, -1)
  @recount(person, to, 1)
  @rows = proof_only(changed(@rows, person, day, u32(to)))
  prove @score == points_of(@ward, @rows)
  prove has_covers(@covers, @ward, @rows)
  prove has_tallies(@tallies, @steps, @ward, @rows, @people)
  @reblock(person, day, from, to, proof_only(old @rows))
}

inline fn LaneBoard.reprice_day<n>(edit self, person: Staffer, day: Day, to: LaneDuty) {
  proved require @is_sound() and person < @people and day < @ward.days and to < @duties

  spec wishes = (old @ward).staff[person].wishes
  spec next = changed(old @rows, person, day, u32(to))
  claim never panics except [add_points]
  claim @has_shape() and holds_duties(@columns, next) and strips_hold_duties(@strips, @pages, next)
  claim has_wish_costs(@strips, @pages, @ward, @people) and @has_blocking_of(old self)
  claim has_change_costs(@columns, @ward, next, @people)
  claim @score == old @score + day_cost(wishes, day, to) - day_cost(wishes, day, @rows[person][day])

  prove every duty in 0..max_duties { 0 <= cost_of(@ward, wishes, day, duty) <= max_cost } by {
    prove cost_of(@ward, wishes, day, duty) == wish_cost_at(@strips, @pages, person, day, duty)
  }

  prove every duty in 0..max_duties {
    @columns[day].wish_costs[duty][person] - @columns[day].wish_costs[to][person]
      == cost_of(@ward, wishes, day, duty) - cost_of(@ward, wishes, day, to)
  }

  @strips[person * @pages + day / lanes].duty[day % lanes] = u8(to)
  edit column = @columns[day]
  column.states[person] = (column.states[person] & all_blocked) | u8(to << max_duties)
  cost = column.wish_costs[to][person]
  if cost != 0 { column.shift_costs(person, cost) }
  add_points(edit @score, cost)
}

inline fn Column.shift_costs<n>(edit self, person: Staffer, cost: Cost) {
  proved require person < n
    and every duty in 0..max_duties { (@wish_costs[duty][person] - cost).abs() <= max_cost }
  claim never panics
  claim every duty in 0..max_duties {
    every other in 0..n {
      @wish_costs[duty][other]
        == (old @wish_costs)[duty][other] - if other == person { cost } else { 0 }
    }
  }

  for taken in 0..max_duties { @wish_costs[taken][person] -= cost }
}

inline fn LaneBoard.move_cover<n>(edit self, day: Day, from: LaneDuty, to: LaneDuty) {
  proved require has_covers(@covers, @ward, @rows) and day < @ward.days and from != to
  proved require from <= @ward.shifts.size and to <= @ward.shifts.size
  proved require @rows.size <= max_people and @ward.shifts.size < max_duties
  claim never panics except [add_points]
  claim @covers.size == (old @covers).size
  claim every other in 0..@ward.days {
    every duty in 0..min(@ward.shifts.size + 1, max_duties) {
      is_cover_of(
        @covers[other / lanes],
        other % lanes,
        duty,
        surplus(@ward, @rows, other, duty)
          + if other == day { Int(duty == to) - Int(duty == from) } else { 0 },
      )
    }
  }

  claim @score
    == old @score
      + cover_step(to, surplus(@ward, @rows, day, to))
      - cover_step(from, surplus(@ward, @rows, day, from) - 1)

  lane = day % lanes
  edit covers = @covers[day / lanes]
  add_points(edit @score, Int(covers.leaving[from][lane]) + covers.joining[to][lane])
  if from != off { covers.staff(lane, from, -1) }
  if to != off { covers.staff(lane, to, 1) }
}

pub inline fn LaneBoard.forget_changes<n>(edit self) {
  @repriced.size = 0
  @repriced_tallies.clear()
}

inline fn LaneBoard.strip<n>(self, person: Staffer, day: Day) -> read Strip {
  @strips[person * @pages + day / lanes]
}

// This is the one sum that may keep its guard: the score has 64 bits, and no bound is claimed for
// it.
inline fn add_points(edit score: Int, points: Int) { score += points }

inline fn Covers.staff(edit self, lane: Int, duty: LaneDuty, change: i32) {
  surplus = @surplus[duty][lane] + change
  @surplus[duty][lane] = surplus
  @joining[duty][lane] = if surplus < 0 { -shortage_weight } else { spare_weight }
  @leaving[duty][lane] = if surplus > 0 { -spare_weight } else { shortage_weight }
}

inline fn LaneBoard.recount<n>(edit self, person: Staffer, duty: LaneDuty, change: Step) {
  proved require person < n and has_totals_prices(@totals_prices, @tallies)
  proved require 1 <= @tallies[person][duty].step + change < @steps.size <= max_steps

  spec was = (old @tallies)[person][duty]
  claim never panics except [add_points]
  claim has_totals_prices(@totals_prices, @tallies)
  claim @tallies == (old @tallies).with_item_at(
    person,
    (old @tallies)[person].with_item_at(duty, @tallies[person][duty]),
  )
  claim @tallies[person][duty].step == was.step + change
    and is_priced(@tallies[person][duty], @steps)
  claim @score == old @score + if change > 0 { was.one_more } else { was.one_fewer }

  edit tally = @tallies[person][duty]
  add_points(edit @score, if change > 0 { tally.one_more } else { tally.one_fewer })
  step = Int(tally.step) + change
  tally.step = u32(step)
  if (@steps[step] ^ tally.one_more) | (-@steps[step - 1] ^ tally.one_fewer) != 0 {
    @reprice_tally(person, duty)
  }
}

inline fn LaneBoard.reprice_tally<n>(edit self, person: Staffer, duty: LaneDuty) {
  proved require person < n and has_totals_prices(@totals_prices, @tallies)
  claim has_totals_prices(@totals_prices, @tallies)
  claim @tallies == (old @tallies).with_item_at(
    person,
    (old @tallies)[person].with_item_at(duty, @tallies[person][duty]),
  )
  claim @tallies[person][duty].step == (old @tallies)[person][duty].step
    and is_priced(@tallies[person][duty], @steps)

  edit tallies = @tallies[person]
  step = Int(tallies[duty].step)
  (tallies[duty].one_more, tallies[duty].one_fewer) = (@steps[step], -@steps[step - 1])
  for other in 0..max_duties {
    @totals_prices[other][duty][person] = tallies[duty].one_more + tallies[other].one_fewer
    @totals_prices[duty][other][person] = tallies[other].one_more + tallies[duty].one_fewer
  }

  // A second look at the same prices would find nothing to change, so a tally is listed only once.
  @repriced_tallies.push_unique((u8(person), u8(duty)))
}
