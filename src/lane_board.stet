// The board of src/board.stet, laid out for vector instructions. Prices take 16 bits, and come in
// rows of 32 people or 32 days. It reports the same changes of price, in the same order.
import ./board { Limit, final_run, find_clashes, limits_on }
import ./moves { Placement }
import ./score { shortage_weight, spare_weight }
import ./ward { Day, DayCount, Person, Roster, Ward, max_days, minutes_per_day, off }

pub const lanes = 32

// A ward with fewer duties has the rest blocked.
pub const duties = 4
pub const max_people = 16_000

// This is the most that someone's wishes may weigh on one day, or for one shift of one total.
pub const max_cost = 2000

// It's added to the price of a change that isn't allowed.
pub const blocked = 24_000

pub type Staffer = Int where 0 <= it < max_people
pub type Kind = Int where 0 <= it < duties
pub type Cost = i16 where -max_cost <= it <= max_cost
pub type Cell = i16 where -max_cost <= it <= blocked + max_cost
pub type CoverPrice = i16 where -shortage_weight <= it <= shortage_weight
type WishCost = i16 where 0 <= it <= max_cost
type KindByte = u8 where it < duties
type RowCount = Int where 0 <= it <= max_people

// One day of 32 people. By duty, it has what their wishes for that day would lose by changing to
// it.
pub type Tile = [[Cell; lanes]; duties]

// 32 days of one person. `blocks` counts the reasons why a duty can't be taken now, as on a Board.
pub data Strip {
  duty: [KindByte; lanes] = [0; lanes],
  blocks: [[u8; lanes]; duties] = [[1; lanes]; duties],
  wish_cost: [[WishCost; lanes]; duties] = [[0; lanes]; duties],
}

// What one more or one fewer of a duty would cost each of 32 people's wishes for totals.
pub data Tallies {
  one_more: [[Cost; lanes]; duties] = [[0; lanes]; duties],
  one_fewer: [[Cost; lanes]; duties] = [[0; lanes]; duties],
  step: [[u32; lanes]; duties] = [[0; lanes]; duties],  // This is where one_more is in `steps`.
  is_listed: [[Bool; lanes]; duties] = [[false; lanes]; duties],  // It's in `repriced_tallies`.
}

// What it would cost the cover of each of 32 days to have one more or one fewer person on a duty.
pub data Covers {
  joining: [[CoverPrice; lanes]; duties] = [[0; lanes]; duties],
  leaving: [[CoverPrice; lanes]; duties] = [[0; lanes]; duties],
  surplus: [[i32; lanes]; duties] = [[0; lanes]; duties],
}

pub type ShortStaffer = u16 where it < max_people
pub type ShortDay = u16 where it < max_days
pub data Change { person: ShortStaffer = 0, day: ShortDay = 0, duty: KindByte = 0 }

type Blocker { days_later: i8, duty: KindByte }

// A list that can be added to without a branch: write past its end, and then count that or not.
pub data Changes { items: List<Change> = [], size: Size = 0 }

inline fn Changes.make_room(edit self, more: Size) {
  if @items.size - @size < more { @items.grow_by(@size + more, Change {}) }
}

inline fn Changes.push_if(edit self, is_wanted: Bool, person: Staffer, day: Day, duty: Kind) {
  @items[@size] = Change { person: u16(person), day: u16(day), duty: u8(duty) }
  @size += Int(is_wanted)
}

// Bans that would take a count of blocks past this are kept in a list, so that it fits a byte.
const max_blocks_for_ban = 128

pub type LaneBoard {
  pub readonly people: RowCount,
  pub readonly days: DayCount,
  pub readonly groups: RowCount,  // of 32 people
  pub readonly pages: RowCount,   // of 32 days
  pub readonly score: Int = 0,
  pub readonly tiles: List<Tile>,       // by day and group
  pub readonly strips: List<Strip>,     // by person and page
  pub readonly tallies: List<Tallies>,  // by group
  pub readonly covers: List<Covers>,    // by page
  pub readonly repriced: Changes = Changes {},
  pub readonly repriced_tallies: Changes = Changes {},

  // For each set of limits: what it costs to go from each count to the next.
  steps: List<Cost> = [],
  clashes: [List<Blocker>; duties],
  most_changes: Size,  // This is the most prices that one assignment can change.
  excess_bans: List<Placement> = [],

  // Each person has a bit for each day that's worked. The first `max_run` + 1 are for days before.
  worked: List<u64>,
  words_per_person: RowCount,
  max_run: DayCount?,
}

// Returns none if the ward has too many shifts or people, or wishes that are too heavy.
pub fn LaneBoard.new(ward: Ward, roster: Roster) -> LaneBoard? {
  require ward.fits(roster)

  people = ward.staff.size
  if ward.shifts.size >= duties or people > max_people { return none }

  var clashes = [List<Blocker>(); duties]
  for duty, found in find_clashes(ward.shifts, ward.rest) {
    clashes[duty] =
      found.map(clash => Blocker { days_later: i8(clash.days_later), duty: u8(clash.duty) })
  }

  groups = people.ceil_div(lanes)
  pages = ward.days.ceil_div(lanes)
  words_per_person = ((ward.rest.max_run else 0) + ward.days + 2).ceil_div(64)
  var board = LaneBoard {
    people,
    days: ward.days,
    groups,
    pages,
    tiles: List<Tile>.filled(ward.days * groups, [[0; lanes]; duties]),
    strips: List.filled(people * pages, Strip {}),
    tallies: List.filled(groups, Tallies {}),
    covers: List.filled(pages, Covers {}),
    most_changes: clashes.sum(each => each.size) + 3 * duties,
    clashes,
    worked: List.filled(people * words_per_person, u64(0)),
    words_per_person,
    max_run: ward.rest.max_run,
  }

  for cover in ward.cover {
    board.covers[cover.day / lanes].staff(cover.day % lanes, cover.shift, i32(-cover.needed))
    board.score += shortage_weight * cover.needed
  }

  var known_steps = Map<List<Limit>, Int>()
  for at, person in ward.staff {
    if not board.add_wishes(ward, at, person)
        or not board.add_totals(ward, at, person, edit known_steps) {
      return none
    }

    board.add_rules(ward, at, person)
    for day, duty in roster[at] {
      board.assign(at, day, duty)
      board.forget_changes()
    }
  }

  board
}

pub inline fn LaneBoard.duty(self, person: Staffer, day: Day) -> Kind {
  @strip(person, day).duty[day % lanes]
}

// What it would cost someone's wishes to take a duty in place of the one that they have that day.
// It has `blocked` added if that isn't allowed.
pub inline fn LaneBoard.price(self, person: Staffer, day: Day, from: Kind, to: Kind) -> i16 {
  (group, lane) = (person / lanes, person % lanes)
  tallies = @tallies[group]
  @tiles[day * @groups + group][to][lane]
    + tallies.one_more[to][lane]
    + tallies.one_fewer[from][lane]
}

// Makes the change even if it's forbidden, and keeps every table right.
pub inline fn LaneBoard.assign(edit self, person: Staffer, day: Day, to: Kind) {
  edit strip = @strips[person * @pages + day / lanes]
  lane = day % lanes
  from: Kind = strip.duty[lane]
  if from == to { return }

  strip.duty[lane] = u8(to)
  cost = strip.wish_cost[to][lane] - strip.wish_cost[from][lane]
  edit tile = @tiles[day * @groups + person / lanes]
  for duty in 0..duties { tile[duty][person % lanes] -= cost }

  edit covers = @covers[day / lanes]
  @score += Int(cost) + covers.leaving[from][lane] + covers.joining[to][lane]
  covers.staff(lane, from, -1)
  covers.staff(lane, to, 1)

  @repriced_tallies.make_room(2)
  @recount(person, from, -1)
  @recount(person, to, 1)

  // Adding first keeps a cell that both duties block from opening in between.
  @repriced.make_room(@most_changes)
  @block_clashes(person, day, to, 1)
  @block_clashes(person, day, from, -1)
  if (from == off) | (to == off) {
    @update_runs(person, day, if to == off { -1 } else { 1 })
  }
}

// Forbids a placement until `lift_ban` has been called as many times.
pub inline fn LaneBoard.ban(edit self, placement: Placement) {
  Placement { person, day, duty } = placement
  if @strip(person, day).blocks[duty][day % lanes] >= max_blocks_for_ban {
    @excess_bans.push(placement)
    return
  }

  @repriced.make_room(1)
  @block(person, day, duty, 1)
}

pub inline fn LaneBoard.lift_ban(edit self, placement: Placement) {
  if not @excess_bans.is_empty() and @excess_bans.find(placement) is some(at) {
    _ = @excess_bans.swap_remove(at)
    return
  }

  @repriced.make_room(1)
  @block(placement.person, placement.day, placement.duty, -1)
}

pub inline fn LaneBoard.forget_changes(edit self) {
  for at in 0..@repriced_tallies.size {
    Change { person, duty, .. } = @repriced_tallies.items[at]
    @tallies[person / lanes].is_listed[duty][person % lanes] = false
  }

  (@repriced.size, @repriced_tallies.size) = (0, 0)
}

inline fn LaneBoard.strip(self, person: Staffer, day: Day) -> read Strip {
  @strips[person * @pages + day / lanes]
}

type Step = Int where -1 <= it <= 1

const shortage_prices: [CoverPrice; duties] = [0, shortage_weight, shortage_weight, shortage_weight]
const spare_prices: [CoverPrice; duties] = [0, spare_weight, spare_weight, spare_weight]

inline fn Covers.staff(edit self, lane: Int, duty: Kind, change: i32) {
  surplus = @surplus[duty][lane] + change
  (shortage, spare) = (shortage_prices[duty], spare_prices[duty])
  @surplus[duty][lane] = surplus
  @joining[duty][lane] = if surplus < 0 { -shortage } else { spare }
  @leaving[duty][lane] = if surplus > 0 { -spare } else { shortage }
}

inline fn LaneBoard.recount(edit self, person: Staffer, duty: Kind, change: Step) {
  edit tallies = @tallies[person / lanes]
  lane = person % lanes
  (old_more, old_fewer) = (tallies.one_more[duty][lane], tallies.one_fewer[duty][lane])
  @score += if change > 0 { old_more } else { old_fewer }

  step = tallies.step[duty][lane] + change
  (more, fewer) = (@steps[step], -@steps[step - 1])
  tallies.step[duty][lane] = u32(step)
  (tallies.one_more[duty][lane], tallies.one_fewer[duty][lane]) = (more, fewer)

  // A second look at the same prices would find nothing to change, so a tally is listed only once.
  has_changed = (more != old_more) | (fewer != old_fewer)
  was_listed = tallies.is_listed[duty][lane]
  tallies.is_listed[duty][lane] = was_listed | has_changed
  @repriced_tallies.push_if(has_changed & (not was_listed), person, 0, duty)
}

inline fn LaneBoard.block(edit self, person: Staffer, day: Day, duty: Kind, change: Step) {
  edit blocks = @strips[person * @pages + day / lanes].blocks[duty][day % lanes]
  after = blocks + change
  has_flipped = blocks + after == 1
  blocks = u8(after)
  edit cell = @tiles[day * @groups + person / lanes][duty][person % lanes]
  cell = i16(cell + Int(has_flipped) * change * blocked)
  @repriced.push_if(has_flipped, person, day, duty)
}

// The day may be one from the roster before.
inline fn LaneBoard.block_clashes(edit self, person: Staffer, day: Int, duty: Kind, change: Step) {
  for at in 0..@clashes[duty].size {
    clash = @clashes[duty][at]
    other_day = day + clash.days_later
    if 0 <= other_day < @days { @block(person, other_day, clash.duty, change) }
  }
}

inline fn LaneBoard.block_shifts(edit self, person: Staffer, day: Day, change: Step) {
  for duty in 1..duties { @block(person, day, duty, change) }
}

// A day off is full if working it would make too long a run. When a day changes to work (1) or to
// rest (-1), that can only alter the day itself and the nearest day off on each side.
inline fn LaneBoard.update_runs(edit self, person: Staffer, day: Day, change: Step) {
  limit = @max_run else return
  at = 64 * person * @words_per_person + limit + 1 + day
  @worked[at / 64] ^= u64(1) << (at % 64)

  before = ones_before(@worked, at)
  after = ones_after(@worked, at)
  if before + after >= limit { @block_shifts(person, day, -change) }

  left = day - before - 1
  if left >= 0 {
    run = ones_before(@worked, at - before - 1) + before
    if (run < limit) & (run + 1 + after >= limit) { @block_shifts(person, left, change) }
  }

  right = day + after + 1
  if right < @days {
    run = ones_after(@worked, at + after + 1) + after
    if (run < limit) & (run + 1 + before >= limit) { @block_shifts(person, right, change) }
  }
}

// These count the set bits next to a position. Each person's bits begin and end with a clear one.
inline fn ones_before(words: [u64], at: Size) -> Int {
  var word = at / 64
  var clear = ~words[word] & ((u64(1) << (at % 64)) - 1)
  while clear == 0 {
    word -= 1
    clear = ~words[word]
  }

  at - 64 * word - 64 + clear.leading_zeros()
}

inline fn ones_after(words: [u64], at: Size) -> Int {
  var word = at / 64
  var clear = ~words[word] & (~u64(1) <<% (at % 64))
  while clear == 0 {
    word += 1
    clear = ~words[word]
  }

  64 * word + clear.trailing_zeros() - at - 1
}

// Opens the ward's duties to someone who's still off every day, apart from what leave and the
// roster before rule out.
fn LaneBoard.add_rules(edit self, ward: Ward, at: Staffer, person: Person) {
  for day in 0..ward.days {
    edit strip = @strips[at * @pages + day / lanes]
    for duty in 0..duties {
      is_open = if ward.shift(u32(duty)) is some(shift) {
        last_day = day + Int(shift.start + shift.minutes > minutes_per_day)
        not person.leave.any(leave => leave.first <= last_day and day <= leave.last)
      } else {
        duty == off
      }

      strip.blocks[duty][day % lanes] = u8(Int(not is_open))
      cost = strip.wish_cost[duty][day % lanes] - strip.wish_cost[off][day % lanes]
      @tiles[day * @groups + at / lanes][duty][at % lanes] = if is_open {
        cost
      } else {
        cost + blocked
      }
    }
  }

  for index, duty in person.previous {
    @repriced.make_room(@most_changes)
    @block_clashes(at, index - person.previous.size, duty, 1)
  }

  limit = @max_run else return
  run = min(final_run(person.previous), limit)
  for bit in limit + 1 - run..=limit {
    @worked[at * @words_per_person + bit / 64] |= u64(1) << (bit % 64)
  }

  @repriced.make_room(duties)
  if run == limit { @block_shifts(at, 0, 1) }
}

// Returns false if they're too heavy.
fn LaneBoard.add_wishes(edit self, ward: Ward, at: Staffer, person: Person) -> Bool {
  for wish in person.wishes {
    (:have(duty, days) | :avoid(duty, days)) = wish.request else continue
    is_wanted = wish.request is :have(_, _)
    for day in days {
      for other in 0..=ward.shifts.size {
        if (other == duty) == is_wanted { continue }
        edit cost = @strips[at * @pages + day / lanes].wish_cost[other][day % lanes]
        cost = WishCost.of(cost + wish.weight) else return false
        if other == off { @score += wish.weight }
      }
    }
  }

  true
}

// Returns false if they're too heavy. People with the same limits share their steps.
fn LaneBoard.add_totals(
  edit self,
  ward: Ward,
  at: Staffer,
  person: Person,
  edit known: Map<List<Limit>, Int>,
) -> Bool {
  for duty in 0..duties {
    limits = limits_on(ward, person, u32(duty))
    if limits.sum(limit => limit.weight) > max_cost { return false }
    first = known.get_or_insert(limits, @steps.size)
    if first == @steps.size {
      for count in -1..=ward.days { @steps.push(i16(limits.sum(limit => limit.one_more(count)))) }
    }

    count = if duty == off { ward.days } else { 0 }
    @score += limits.sum(limit => limit.cost(count))
    step = first + 1 + count
    edit tallies = @tallies[at / lanes]
    tallies.step[duty][at % lanes] = u32(step)
    tallies.one_more[duty][at % lanes] = @steps[step]
    tallies.one_fewer[duty][at % lanes] = -@steps[step - 1]
  }

  true
}
