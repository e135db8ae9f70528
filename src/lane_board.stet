// The board of src/board.stet, laid out for vector instructions. Prices take 16 bits, and come in
// rows of 32 people or 32 days. It reports the same changes of price, in the same order.
import ./board { Limit, final_run, find_clashes, idle_points, limits_on }
import ./moves { Placement }
import ./score { shortage_weight, spare_weight }
import ./ward { Day, DayCount, Person, Roster, Ward, max_days, minutes_per_day, off }

pub const lanes = 32

// A ward with fewer duties has the rest blocked.
pub const duties = 4

// A person's number fits in a byte.
pub const max_people = 256

// This is the most that someone's wishes may weigh on one day, or for one shift of one total.
pub const max_cost = 2000

// A price is the sum of three costs. Two forbidden prices can be added without overflow.
pub const max_price = 3 * max_cost
pub const forbidden = 16_000

// A run is looked for in one word of bits, which reaches this many days each way.
const run_reach = 28

// These are a person's and a duty's numbers, with ranges that let most guards be dropped.
pub type Staffer = Int where 0 <= it < max_people
pub type Kind = Int where 0 <= it < duties

pub type Price = i16 where -max_price <= it <= forbidden
pub type CoverPrice = i16 where -shortage_weight <= it <= shortage_weight
pub type TotalsPrice = i16 where -2 * max_cost <= it <= 2 * max_cost
type Cost = i16 where -max_cost <= it <= max_cost
type WishCost = i16 where 0 <= it <= max_cost
type KindByte = u8 where it < duties
type CrewSize = u16 where it <= max_people
type PageCount = Int where 0 <= it <= max_days

// A state has a bit for each duty that's blocked, and above those, the person's own duty.
const all_blocked = (1 << duties) - 1
const duty_bits = (duties - 1) << duties

// One day of the whole staff. Those who share a duty are a crew, and their order in it breaks ties.
type Column<n> {
  states: [u8; n] = [all_blocked; n],
  seats: [u16; n] = [0; n],  // Each is 256 times a position in a crew, plus the person.
  wish_costs: [[Cost; n]; duties] = [[0; n]; duties],  // of changing to each duty
  crew_sizes: [CrewSize; duties] = [0; duties],
  crews: [[u8; n]; duties] = [[0; n]; duties],
}

type Columns<n> = List<Column<n>> where it.size <= max_days

// 32 days of one person. `blocks` counts the reasons why a duty can't be taken now, as on a Board.
pub data Strip {
  duty: [KindByte; lanes] = [0; lanes],
  blocks: [[u8; lanes]; duties] = [[1; lanes]; duties],
  wish_cost: [[WishCost; lanes]; duties] = [[0; lanes]; duties],
}

// What it would cost the cover of each of 32 days to have one more or one fewer person on a duty.
pub data Covers {
  joining: [[CoverPrice; lanes]; duties] = [[0; lanes]; duties],
  leaving: [[CoverPrice; lanes]; duties] = [[0; lanes]; duties],
  surplus: [[i32; lanes]; duties] = [[0; lanes]; duties],
}

type ShortDay = u16 where it < max_days
pub data Change { person: u8 = 0, duty: KindByte = 0, day: ShortDay = 0 }

// What one more or one fewer of a duty would cost someone's wishes. `step` is where the first of
// those is in the board's `steps`.
type Tally { step: u32 = 0, one_more: Cost = 0, one_fewer: Cost = 0 }

type Blocker { days_later: i8, duty: KindByte }

// A list that can be added to without a branch: write past its end, and then count that or not.
pub data Changes { items: List<Change> = [], size: Size = 0 }

inline fn Changes.make_room(edit self, more: Size) {
  if @items.size - @size < more { @items.grow_by(@size + more, Change {}) }
}

inline fn Changes.push_if(edit self, is_wanted: Bool, person: Staffer, day: Day, duty: Kind) {
  @items[@size] = Change { person: u8(person), duty: u8(duty), day: u16(day) }
  @size += Int(is_wanted)
}

// Bans that would take a count of blocks past this are kept in a list, so that it fits a byte.
const max_blocks_for_ban = 128

// It has room for n people, which is a whole number of rows.
pub type LaneBoard<n> {
  pub readonly people: Size,
  pub readonly pages: PageCount,  // of 32 days
  pub readonly score: Int = 0,
  pub readonly strips: List<Strip>,   // by person and page
  pub readonly covers: List<Covers>,  // by page
  pub readonly repriced: Changes = Changes {},
  pub readonly repriced_tallies: List<(u8, KindByte)> = [],  // Each is a person and a duty.
  columns: Columns<n>,                                       // by day

  // What a change would cost someone's wishes for totals, by duty left, duty taken and person.
  totals_prices: [[[TotalsPrice; n]; duties]; duties] = [[[0; n]; duties]; duties],
  tallies: [[Tally; duties]; n] = [[Tally {}; duties]; n],

  // For each set of limits, this has what it costs to go from each count to the next.
  steps: List<Cost> = [],
  clashes: [List<Blocker>; duties],
  most_changes: Size,  // This is the most prices that one assignment can change.
  excess_bans: List<Placement> = [],

  // Each person has a bit for each day that's worked. The first `run_reach` are for days before.
  worked: List<u8>,
  bytes_per_person: PageCount,
  max_run: DayCount?,
}

// Returns none if the ward has too many shifts or people, too long a run or wishes that are too
// heavy. Nobody is in a crew yet.
pub fn LaneBoard.new<n>(ward: Ward, roster: Roster) -> LaneBoard<n>? {
  require ward.fits(roster)

  people = ward.staff.size
  if ward.shifts.size >= duties or people > n or (ward.rest.max_run else 0) >= run_reach {
    return none
  }

  var clashes = [List<Blocker>(); duties]
  for duty, found in find_clashes(ward.shifts, ward.rest) {
    clashes[duty] =
      found.map(clash => Blocker { days_later: i8(clash.days_later), duty: u8(clash.duty) })
  }

  pages = ward.days.ceil_div(lanes)
  bytes_per_person = ward.days / 8 + 8
  var board = LaneBoard<n> {
    people,
    pages,
    score: idle_points(ward),
    strips: List.filled(people * pages, Strip {}),
    covers: List.filled(pages, Covers {}),
    columns: List<Column<n>>.filled(ward.days, Column<n> {}),
    most_changes: clashes.sum(each => each.size) + 3 * duties,
    clashes,
    worked: List.filled(people * bytes_per_person, u8(0)),
    bytes_per_person,
    max_run: ward.rest.max_run,
  }

  for day, needs in ward.cover {
    for at, needed in needs {
      board.covers[day / lanes].staff(day % lanes, at + 1, i32(-needed))
    }
  }

  var known_steps = Map<List<Limit>, Int>()
  for at, person in ward.staff {
    if not board.add_wishes(ward, at, person)
        or not board.add_totals(ward, at, person, edit known_steps) {
      return none
    }

    board.add_rules(ward, at, person)
    for day, duty in roster[at] {
      board.assign(at, day, duty)
      board.forget_changes()
    }
  }

  board
}

pub inline fn LaneBoard.days<n>(self) -> Size { @columns.size }

pub inline fn LaneBoard.duty<n>(self, person: Staffer, day: Day) -> Kind {
  (@columns[day].states[person] & duty_bits) >> duties
}

// What it would cost someone's wishes to take a duty in place of the one that they have that day.
pub inline fn LaneBoard.price<n>(self, person: Staffer, day: Day, from: Kind, to: Kind) -> Price {
  column = @columns[day]
  price = column.wish_costs[to][person] + @price_for_totals(person, from, to)
  if (column.states[person] >> to) & 1 == 0 { price } else { forbidden }
}

pub inline fn LaneBoard.price_for_totals<n>(
  self,
  person: Staffer,
  from: Kind,
  to: Kind,
) -> TotalsPrice {
  @totals_prices[from][to][person]
}

pub inline fn LaneBoard.crew_size<n>(self, day: Day, duty: Kind) -> CrewSize {
  @columns[day].crew_sizes[duty]
}

// Going round a crew from the start, finds the first who would change duty for no more than a
// price, or if nobody would, the first with the lowest. If that's `forbidden`, the person means
// nothing.
pub inline fn LaneBoard.first_willing<n>(
  self,
  day: Day,
  from: Kind,
  to: Kind,
  start: u8,
  price: Price,
) -> (Staffer, Price) {
  column = @columns[day]
  (tested, wanted) = (u8(duty_bits | (1 << to)), u8(from << duties))
  var prices = [[Price(0); lanes]; n / lanes], lows = [Price(forbidden); lanes]
  for row in 0..n / lanes {
    for k in 0..lanes {
      person = row * lanes + k
      asked = column.wish_costs[to][person] + @totals_prices[from][to][person]
      prices[row][k] = if column.states[person] & tested == wanted { asked } else { forbidden }
      lows[k] = min(lows[k], prices[row][k])
    }
  }

  // A seat before the start is meant to wrap, so that it comes after all the rest.
  low = lowest(lows, forbidden)
  (enough, first_seat) = (max(low, price), u16(start) * 256)
  var turns = [u16.max_value(); lanes]
  for row in 0..n / lanes {
    for k in 0..lanes {
      turn = column.seats[row * lanes + k] -% first_seat
      turns[k] = if prices[row][k] <= enough { min(turns[k], turn) } else { turns[k] }
    }
  }

  person = Int(lowest(turns, u16.max_value()) % 256)
  (person, if low < price { @price(person, day, from, to) } else { low })
}

pub inline fn lowest<T: Ordered + Plain>(row: [T; lanes], ceiling: T) -> T {
  var low = ceiling
  for k in 0..lanes { low = min(low, row[k]) }
  low
}

// The last of the crew takes the empty seat.
pub inline fn LaneBoard.leave_crew<n>(edit self, person: Staffer, day: Day, duty: Kind) {
  edit column = @columns[day]
  size = column.crew_sizes[duty] - 1
  (last, position) = (column.crews[duty][size], column.seats[person] / 256)
  column.crew_sizes[duty] = size
  column.crews[duty][position] = last
  column.seats[last] = 256 * position + last
}

// `first_willing` goes by duties, so it has to be told to pass over someone who's left their crew.
// This returns the state to give to `unhide`.
pub inline fn LaneBoard.hide<n>(edit self, person: Staffer, day: Day) -> u8 {
  state = @columns[day].states[person]
  @columns[day].states[person] = state | all_blocked
  state
}

pub inline fn LaneBoard.unhide<n>(edit self, person: Staffer, day: Day, state: u8) {
  @columns[day].states[person] = state
}

pub inline fn LaneBoard.join_crew<n>(edit self, person: Staffer, day: Day, duty: Kind) {
  edit column = @columns[day]
  size = column.crew_sizes[duty]
  column.crews[duty][size] = u8(person)
  column.crew_sizes[duty] = size + 1
  column.seats[person] = u16(256 * size + person)
}

// Makes the change even if it's forbidden, and keeps every price right.
pub inline fn LaneBoard.assign<n>(edit self, person: Staffer, day: Day, to: Kind) {
  from = @duty(person, day)
  if from == to { return }

  // Each case gets its own copy of the code, which leaves out what a day off doesn't need.
  if to == off {
    @change_duty(person, day, from, off)
  } else if from == off {
    @change_duty(person, day, off, to)
  } else {
    @change_duty(person, day, from, to)
  }
}

inline fn LaneBoard.change_duty<n>(edit self, person: Staffer, day: Day, from: Kind, to: Kind) {
  lane = day % lanes
  @strips[person * @pages + day / lanes].duty[lane] = u8(to)
  edit column = @columns[day]
  column.states[person] = (column.states[person] & all_blocked) | u8(to << duties)
  cost = column.wish_costs[to][person]
  if cost != 0 {
    for duty in 0..duties { column.wish_costs[duty][person] -= cost }
  }

  edit covers = @covers[day / lanes]
  @score += Int(cost) + covers.leaving[from][lane] + covers.joining[to][lane]
  if from != off { covers.staff(lane, from, -1) }
  if to != off { covers.staff(lane, to, 1) }

  @recount(person, from, -1)
  @recount(person, to, 1)

  // Adding first keeps a cell that both duties block from opening in between.
  @repriced.make_room(@most_changes)
  if to != off { @block_clashes(person, day, to, 1) }
  if from != off { @block_clashes(person, day, from, -1) }
  if from == off { @update_runs(person, day, 1) }
  if to == off { @update_runs(person, day, -1) }
}

// Forbids a placement until `lift_ban` has been called as many times.
pub inline fn LaneBoard.ban<n>(edit self, placement: Placement) {
  Placement { person, day, duty } = placement
  if @strip(person, day).blocks[duty][day % lanes] >= max_blocks_for_ban {
    @excess_bans.push(placement)
    return
  }

  @repriced.make_room(1)
  @block(person, day, duty, 1)
}

pub inline fn LaneBoard.lift_ban<n>(edit self, placement: Placement) {
  if not @excess_bans.is_empty() and @excess_bans.find(placement) is some(at) {
    _ = @excess_bans.swap_remove(at)
    return
  }

  @repriced.make_room(1)
  @block(placement.person, placement.day, placement.duty, -1)
}

pub inline fn LaneBoard.forget_changes<n>(edit self) {
  @repriced.size = 0
  @repriced_tallies.clear()
}

inline fn LaneBoard.strip<n>(self, person: Staffer, day: Day) -> read Strip {
  @strips[person * @pages + day / lanes]
}

type Step = Int where -1 <= it <= 1

inline fn Covers.staff(edit self, lane: Int, duty: Kind, change: i32) {
  surplus = @surplus[duty][lane] + change
  @surplus[duty][lane] = surplus
  @joining[duty][lane] = if surplus < 0 { -shortage_weight } else { spare_weight }
  @leaving[duty][lane] = if surplus > 0 { -spare_weight } else { shortage_weight }
}

inline fn LaneBoard.recount<n>(edit self, person: Staffer, duty: Kind, change: Step) {
  edit tally = @tallies[person][duty]
  @score += if change > 0 { tally.one_more } else { tally.one_fewer }
  step = Int(tally.step) + change
  tally.step = u32(step)
  if (@steps[step] ^ tally.one_more) | (-@steps[step - 1] ^ tally.one_fewer) != 0 {
    @reprice_tally(person, duty)
  }
}

inline fn LaneBoard.reprice_tally<n>(edit self, person: Staffer, duty: Kind) {
  edit tallies = @tallies[person]
  step = Int(tallies[duty].step)
  (tallies[duty].one_more, tallies[duty].one_fewer) = (@steps[step], -@steps[step - 1])
  for other in 0..duties {
    @totals_prices[other][duty][person] = tallies[duty].one_more + tallies[other].one_fewer
    @totals_prices[duty][other][person] = tallies[other].one_more + tallies[duty].one_fewer
  }

  // A second look at the same prices would find nothing to change, so a tally is listed only once.
  @repriced_tallies.push_unique((u8(person), u8(duty)))
}

inline fn LaneBoard.block<n>(edit self, person: Staffer, day: Day, duty: Kind, change: Step) {
  edit blocks = @strips[person * @pages + day / lanes].blocks[duty][day % lanes]
  has_flipped = blocks == u8(Int(change < 0))
  blocks = u8(blocks + change)
  @columns[day].states[person] ^= u8(Int(has_flipped) << duty)
  @repriced.push_if(has_flipped, person, day, duty)
}

// The day may be one from the roster before.
inline fn LaneBoard.block_clashes<n>(
  edit self,
  person: Staffer,
  day: Int,
  duty: Kind,
  change: Step,
) {
  for at in 0..@clashes[duty].size {
    clash = @clashes[duty][at]
    other_day = day + clash.days_later
    if 0 <= other_day < @columns.size { @block(person, other_day, clash.duty, change) }
  }
}

inline fn LaneBoard.block_shifts<n>(edit self, person: Staffer, day: Day, change: Step) {
  for duty in 1..duties { @block(person, day, duty, change) }
}

// A day off is full if working it would make too long a run. When a day changes to work (1) or to
// rest (-1), that can only alter the day itself and the nearest day off on each side.
inline fn LaneBoard.update_runs<n>(edit self, person: Staffer, day: Day, change: Step) {
  limit = @max_run else return
  row = person * @bytes_per_person
  window = @worked.load_le64(row + day / 8) >> (day % 8)
  @flip_worked(person, day + run_reach)

  // A run that goes out of sight is already too long for its length to matter.
  (earlier, later) =
    (window <<% (64 - run_reach), (window >> (run_reach + 1)) & ((1 << run_reach) - 1))
  (before, after) = ((~earlier).leading_zeros(), (~later).trailing_zeros())
  if before + after >= limit { @block_shifts(person, day, -change) }

  left = day - before - 1
  left_run = before + (~(earlier <<% (before + 1))).leading_zeros()
  if (left >= 0) & (left_run < limit) & (left_run + 1 + after >= limit) {
    @block_shifts(person, left, change)
  }

  right = day + after + 1
  right_run = after + (~(later >> (after + 1))).trailing_zeros()
  if (right < @columns.size) & (right_run < limit) & (right_run + 1 + before >= limit) {
    @block_shifts(person, right, change)
  }
}

inline fn LaneBoard.flip_worked<n>(edit self, person: Staffer, bit: Size) {
  @worked[person * @bytes_per_person + bit / 8] ^= u8(1 << (bit % 8))
}

// Opens the ward's duties to someone who's still off every day, apart from what leave and the
// roster before rule out.
fn LaneBoard.add_rules<n>(edit self, ward: Ward, at: Staffer, person: Person) {
  for day in 0..ward.days {
    edit strip = @strips[at * @pages + day / lanes]
    edit column = @columns[day]
    for duty in 0..duties {
      is_open = if ward.shift(u32(duty)) is some(shift) {
        last_day = day + Int(shift.start + shift.minutes > minutes_per_day)
        not person.leave.any(leave => leave.first <= last_day and day <= leave.last)
      } else {
        duty == off
      }

      strip.blocks[duty][day % lanes] = u8(Int(not is_open))
      column.states[at] ^= u8(Int(is_open) << duty)
      column.wish_costs[duty][at] =
        strip.wish_cost[duty][day % lanes] - strip.wish_cost[off][day % lanes]
    }
  }

  for index, duty in person.previous {
    @repriced.make_room(@most_changes)
    @block_clashes(at, index - person.previous.size, duty, 1)
  }

  limit = @max_run else return
  run = min(final_run(person.previous), limit)
  for bit in run_reach - run..run_reach { @flip_worked(at, bit) }
  @repriced.make_room(duties)
  if run == limit { @block_shifts(at, 0, 1) }
}

// Returns false if they're too heavy.
fn LaneBoard.add_wishes<n>(edit self, ward: Ward, at: Staffer, person: Person) -> Bool {
  for wish in person.wishes {
    (:have(duty, days) | :avoid(duty, days)) = wish.request else continue
    is_wanted = wish.request is :have(_, _)
    for day in days {
      for other in 0..=ward.shifts.size {
        if (other == duty) == is_wanted { continue }
        edit cost = @strips[at * @pages + day / lanes].wish_cost[other][day % lanes]
        cost = WishCost.of(cost + wish.weight) else return false
      }
    }
  }

  true
}

// Returns false if they're too heavy. People with the same limits share their steps.
fn LaneBoard.add_totals<n>(
  edit self,
  ward: Ward,
  at: Staffer,
  person: Person,
  edit known: Map<List<Limit>, Int>,
) -> Bool {
  for duty in 0..duties {
    limits = limits_on(ward, person, u32(duty))
    if limits.sum(limit => limit.weight) > max_cost { return false }
    first = known.get_or_insert(limits, @steps.size)
    if first == @steps.size {
      for count in -1..=ward.days { @steps.push(i16(limits.sum(limit => limit.one_more(count)))) }
    }

    count = if duty == off { ward.days } else { 0 }
    @tallies[at][duty].step = u32(first + 1 + count)
    @reprice_tally(at, duty)
  }

  true
}
