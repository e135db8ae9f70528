// The market of src/market.stet, on a LaneBoard. It makes the same offers and draws the same random
// numbers, and so chooses the same moves, but it looks at 32 people or 32 days at a time.
part proofs/lane_market

import masks
import random
import ./lane_board {
  Covers, LaneBoard, LaneDuty, Price, Staffer, Strip, TotalsPrice, forbidden, hidden_is_unwilling,
  lanes, lowest, max_duties, max_people, max_price, open_is_allowed, strip_shows_open,
  willing_is_open,
}
import ./moves { Move, MoveFinder, Placement, has_duty, is_fair, pick }
import ./pricing { changed }
import ./score { shortage_weight }
import ./ward { Day, Roster, Ward, off }

// A day's price is above this only if none of its moves is allowed.
const max_move_price = max_price + 2 * shortage_weight

// A day has an offer for each duty left and duty taken.
const duty_pairs = max_duties * max_duties

// This person holds an offer that's forbidden.
const nobody = 0xffff

// The offers of 32 days, by duty left and duty taken. An "offer" to stay on the same duty has the
// lowest price that there is, so that nobody ever takes it over.
type Page {
  prices: [[[Price; lanes]; max_duties]; max_duties] =
    [[[forbidden; lanes]; max_duties]; max_duties],
  holders: [[[u16; lanes]; max_duties]; max_duties] = [[[nobody; lanes]; max_duties]; max_duties],
  day_prices: [i16; lanes] = [forbidden; lanes],
}

pub type LaneMarket<n> {
  board: LaneBoard<n>,
  pages: List<Page>,
  stale_pages: u64,      // Each bit stands for every 64th page.
  withdrawn: List<u16>,  // This has room for the day and duty of each offer that a person holds.
  rng: random.Rng,
}

pub fn LaneMarket.new<n>(take board: LaneBoard<n>, take rng: random.Rng) -> LaneMarket<n> {
  proved require board.is_sound()
  claim result.is_sound() and identical(result.board.ward, board.ward)
  claim result.board.rows == board.rows and result.board.bans == board.bans

  var page = Page {}
  for duty in 0..max_duties { page.prices[duty][duty] = [-max_price; lanes] }

  var market = LaneMarket {
    pages: List.filled(board.pages, page),
    stale_pages: u64.max_value(),
    withdrawn: List.filled((board.days() + 1) * max_duties, u16(0)),
    board,
    rng,
  }

  for day in 0..market.board.days() {
    invariant market.is_in_order()

    for person in 0..market.board.people {
      market.join_crew(person, day, market.board.duty(person, day))
    }
  }

  market
}

pub LaneMarket<n> is MoveFinder {
  spec fn is_sound(self) -> Bool {
    opaque

    @is_in_order()
  }

  spec fn ward(self) -> Ward { @board.ward }
  spec fn rows(self) -> Roster { @board.rows }
  spec fn bans(self) -> [Placement] { @board.bans }

  fn score(self) -> Int { @board.score }
  fn duty(self, person: u32, day: u32) -> u32 { u32(@board.duty(person, day)) }

  fn is_open(self, placement: Placement) -> Bool {
    Placement { person, day, duty } = placement
    proof open_is_allowed(@board, person, day, off, duty)
    @board.price(person, day, off, duty) != forbidden
  }

  fn best_move(edit self) -> Move? { @cheapest_move() }

  fn assign(edit self, placement: Placement) {
    @change_crew(placement.person, placement.day, placement.duty)
  }

  inline fn ban(edit self, placement: Placement) { @board.ban(placement) }
  inline fn lift_ban(edit self, placement: Placement) { @board.lift_ban(placement) }
}

simd fn LaneMarket.cheapest_move<n>(edit self) -> Move? {
  proved require @is_in_order()
  claim @is_in_order()
  claim if result is some(move) { is_fair(move, @board.ward, @board.rows, @board.bans) }

  @review_changes()
  for at in 0..@board.repriced_tallies.size {
    invariant @pages.size == @board.pages and is_all_current(@pages, @board)

    (person, duty) = @board.repriced_tallies[at]
    @review_tally(person, duty)
  }

  @board.forget_changes()
  @reprice_days()

  var lows = [i16(forbidden); lanes]
  for page in @pages {
    for k in 0..lanes { lows[k] = min(lows[k], page.day_prices[k]) }
  }

  price = lowest(lows, forbidden)
  if price > max_move_price { return none }
  @move_at_price(@day_at_price(price), price)
}

simd fn LaneMarket.change_crew<n>(edit self, person: Staffer, day: Day, to: LaneDuty) {
  proved require @is_in_order() and person < @board.people and day < @board.ward.days
  claim @is_in_order() and @board.rows == changed(old @board.rows, person, day, u32(to))

  from = @board.duty(person, day)
  @board.leave_crew(person, day, from)
  @withdraw_offers(person, day, from)
  @board.assign(person, day, to)
  prove has_offers(@pages, @board)
  @join_crew(person, day, to)
  @mark_stale(day)
}

inline fn LaneMarket.withdraw_offers<n>(edit self, person: Staffer, day: Day, from: LaneDuty) {
  proved require @is_in_order() and has_duty(@board.rows, person, day, from)
  claim identical(@board, old @board) and is_newer(@pages, old @pages, @board)
  claim every to in 0..max_duties {
    price_at(@pages, day, from, to) == forbidden or holder_at(@pages, day, from, to) != person
  }

  var held: u64 = 0  // This has a bit for each offer that the person has to give up.
  for other in 0..max_duties {
    invariant held < 1 << max_duties and every done in 0..other {
      if holder_at(@pages, day, from, done) == person { (held >> done) & 1 == 1 }
    }

    held |= u64(Int(@pages[day / lanes].holders[from][other][day % lanes] == person)) << other
  }

  proof willing_is_open(@board)
  state = @board.hide(person, day)
  proof hidden_is_unwilling(@board, old @board, person, day, state)
  while held != 0 {
    invariant held < 1 << max_duties and is_newer(@pages, old @pages, old @board)
    invariant every to in 0..max_duties {
      (held >> to) & 1 == 1
        or price_at(@pages, day, from, to) == forbidden
        or holder_at(@pages, day, from, to) != person
    }

    @find_offer(day, from, held.trailing_zeros())
    held = masks.clear_first_set_bit(held)
  }

  @board.unhide(person, day, state, proof_only(old @board))
}

inline fn LaneMarket.mark_stale<n>(edit self, day: Day) {
  @stale_pages |= u64(1) << (day / lanes % 64)
}

inline fn LaneMarket.join_crew<n>(edit self, person: Staffer, day: Day, duty: LaneDuty) {
  proved require @is_in_order() and has_duty(@board.rows, person, day, duty)
  claim @is_in_order()

  @board.join_crew(person, day, duty)
  for step in 1..max_duties {
    to = duty ^ step  // This goes through the other duties without a branch.
    @bid(day, duty, to, person, @board.price(person, day, duty, to))
  }
}

// The person takes over the offer if their price is lower.
inline fn LaneMarket.bid<n>(
  edit self,
  day: Day,
  from: LaneDuty,
  to: LaneDuty,
  person: Staffer,
  price: Price,
) {
  proved require price == forbidden or @board.is_open(person, day, from, to)
  claim is_newer(@pages, old @pages, @board)

  edit page = @pages[day / lanes]
  (offered, holder) = (page.prices[from][to][day % lanes], page.holders[from][to][day % lanes])
  page.holders[from][to][day % lanes] = if price < offered { u16(person) } else { holder }
  page.prices[from][to][day % lanes] = min(price, offered)
}

inline fn LaneMarket.review_changes<n>(edit self) {
  proved require @is_in_order()
  claim @pages.size == @board.pages and is_all_current(@pages, @board)

  for at in 0..@board.repriced.size {
    invariant every done in 0..at {
      every from in 0..max_duties {
        listed = @board.repriced.items[done]
        holder_at(@pages, listed.day, from, listed.duty) != listed.person
          or is_current(@pages, @board, listed.day, from, listed.duty)
      }
    }

    change = @board.repriced.items[at]
    @review_change(change.person, change.day, change.duty)
  }
}

inline fn LaneMarket.review_change<n>(edit self, person: Staffer, day: Day, to: LaneDuty) {
  proved require @is_in_order()
  claim is_newer(@pages, old @pages, @board)
  claim every from in 0..max_duties {
    holder_at(@pages, day, from, to) != person or is_current(@pages, @board, day, from, to)
  }

  proof willing_is_open(@board)
  from = @board.duty(person, day)
  price = @board.price(person, day, from, to)
  prove every other in 0..max_duties {
    if has_duty(@board.rows, person, day, other) { other == from }
  }

  @mark_stale(day)
  page = @pages[day / lanes]
  if (page.holders[from][to][day % lanes] == person)
      & (price > page.prices[from][to][day % lanes]) {
    @find_offer(day, from, to)
  } else {
    @bid(day, from, to, person, price)
  }
}

// Reviews someone's prices into and out of a duty, on every day. The offers that they withdraw are
// replaced afterward, in order of day and duty.
inline fn LaneMarket.review_tally<n>(edit self, person: Staffer, duty: LaneDuty) {
  proved require @board.is_sound() and @pages.size == @board.pages
  claim is_newer(@pages, old @pages, @board)

  var count: Size = 0
  strips = @board.strips[person * @board.pages..][..@pages.size]
  for number, edit page in @pages {
    invariant is_newer(@pages, old @pages, @board)

    proof strip_shows_open(@board, person, number)
    spec before = page
    strip = strips[number]
    var by_duty = [u32(0); max_duties], days: u32 = 0, into_duty: u32 = 0
    for step in 1..max_duties {
      invariant page.has_taken_bids(before, strip, person)

      other = duty ^ step
      by_duty[other] =
        page.review(strip, @board.price_for_totals(person, duty, other), person, duty, other)
      days |= by_duty[other]
      into_duty |= page.review(
        strip,
        @board.price_for_totals(person, other, duty),
        person,
        other,
        duty,
      )
    }

    by_duty[duty] = into_duty
    days |= into_duty
    while days != 0 {
      lane = days.trailing_zeros()
      for to in 0..max_duties {
        @withdrawn[count] = u16((number * lanes + lane) * max_duties + to)
        count += (by_duty[to] >> lane) & 1
      }

      days &= days - 1
    }
  }

  proof willing_is_open(@board)
  for at in 0..count {
    offer = Int(@withdrawn[at])
    @find_offer(offer / max_duties, @board.duty(person, offer / max_duties), offer % max_duties)
  }

  @stale_pages = u64.max_value()
}

// Bids on each day that the person has the first duty. Returns a bit for each day on which they
// hold the offer, and now ask for more.
inline fn Page.review(
  edit self,
  strip: Strip,
  for_totals: TotalsPrice,
  person: Staffer,
  from: LaneDuty,
  to: LaneDuty,
) -> u32 {
  claim never panics
  claim @has_taken_bids(old self, strip, person)

  (who, duty) = (u16(person), u8(from))
  var prices = [Price(0); lanes]
  for k in 0..lanes {
    price = strip.wish_cost[to][k] - strip.wish_cost[from][k] + for_totals
    prices[k] = if (strip.duty[k] == duty) & (strip.blocks[to][k] == 0) { price } else { forbidden }
  }

  (offered, holders) = (@prices[from][to], @holders[from][to])
  for k in 0..lanes {
    @holders[from][to][k] = if prices[k] < offered[k] { who } else { holders[k] }
    @prices[from][to][k] = min(prices[k], offered[k])
  }

  masks.bitmask_x32(k => (holders[k] == who) & (prices[k] > offered[k]))
}

// Replaces an offer that's been withdrawn. Anyone whose price has fallen below it has yet to be
// reviewed, so the first person who matches it will do.
inline fn LaneMarket.find_offer<n>(edit self, day: Day, from: LaneDuty, to: LaneDuty) {
  proved require n <= max_people
  claim changes_all(
    @pages,
    old @pages,
    (other, left, taken) => other == day and left == from and taken == to,
  )
  claim price_at(@pages, day, from, to) == forbidden
    or @board.is_willing(holder_at(@pages, day, from, to), day, from, to)

  edit page = @pages[day / lanes]
  start = u8(pick(edit @rng, @board.crew_size(day, from)))
  (person, price) = @board.first_willing(day, from, to, start, page.prices[from][to][day % lanes])
  page.holders[from][to][day % lanes] = if price == forbidden { nobody } else { u16(person) }
  page.prices[from][to][day % lanes] = price
}

inline fn LaneMarket.reprice_days<n>(edit self) {
  claim has_same_offers(@pages, old @pages)

  var stale = replace(edit @stale_pages, 0)
  if @pages.size < 64 { stale &= (u64(1) << @pages.size) - 1 }
  while stale != 0 {
    var number = stale.trailing_zeros()
    while number < @pages.size {
      @pages[number].reprice(@board.covers[number])
      number += 64
    }

    stale = masks.clear_first_set_bit(stale)
  }
}

inline fn Page.reprice(edit self, covers: Covers) {
  claim never panics

  var best = [i16(forbidden); lanes]
  for first in 1..max_duties {
    for second in 0..first {
      for k in 0..lanes {
        (there, back) = (@prices[first][second][k], @prices[second][first][k])
        there_alone = covers.leaving[first][k] + covers.joining[second][k]
        back_alone = covers.leaving[second][k] + covers.joining[first][k]
        best[k] = min(best[k], min(there + min(back, there_alone), back + back_alone))
      }
    }
  }

  @day_prices = best
}

// Chooses at random among the days that have this price.
inline fn LaneMarket.day_at_price<n>(edit self, price: i16) -> Day {
  var ties = 0
  for page in @pages { ties += page.days_at(price).count_ones() }

  chosen = pick(edit @rng, ties)
  var number = 0, skipped = 0, seen = 0
  for page in @pages[..@pages.size - 1] {
    seen += page.days_at(price).count_ones()
    number += Int(seen <= chosen)
    skipped = if seen <= chosen { seen } else { skipped }
  }

  number * lanes + nth_set_bit(@pages[number].days_at(price), chosen - skipped)
}

inline fn Page.days_at(self, price: i16) -> u32 { masks.bitmask_x32(k => @day_prices[k] == price) }

inline fn with_bit_if(is_wanted: Bool, bits: u64, at: Int) -> u64 {
  proved require bits < 1 << duty_pairs and 0 <= at < duty_pairs
  claim result < 1 << duty_pairs
  claim every bit in 0..duty_pairs {
    ((result >> bit) & 1 == 1) == ((bits >> bit) & 1 == 1 or (is_wanted and bit == at))
  }

  bits | (u64(Int(is_wanted)) << at)
}

// Returns the position of the set bit that has this many below it.
inline fn nth_set_bit(mask: u32, below: Int) -> Int {
  var at = 0
  for width in [16, 8, 4, 2, 1] {
    at += width * Int((u64(mask) & ((u64(1) << (at + width)) - 1)).count_ones() <= below)
  }

  at
}

// Chooses at random among the day's moves that have this price.
inline fn LaneMarket.move_at_price<n>(edit self, day: Day, price: i16) -> Move {
  proved require @board.is_sound() and is_all_current(@pages, @board) and price <= max_move_price
  claim is_fair(result, @board.ward, @board.rows, @board.bans)

  (page, covers, lane) = (@pages[day / lanes], @board.covers[day / lanes], day % lanes)
  var tied: u64 = 0
  for from in 0..max_duties {
    invariant has_real_offers(@pages, day, tied)

    for to in 0..max_duties {
      if from == to { continue }
      alone = covers.leaving[from][lane] + covers.joining[to][lane]
      total = page.prices[from][to][lane] + min(alone, page.prices[to][from][lane])
      tied = with_bit_if(total == price, tied, from * max_duties + to)
    }
  }

  if tied == 0 { panic("a day's price is the price of one of its moves") }
  var chosen = 0, ties = 0
  while tied != 0 {
    invariant has_real_offers(@pages, day, tied) and ties >= 0
    invariant if ties == 0 {
      tied != 0
    } else {
      0 <= chosen < duty_pairs
        and price_at(@pages, day, chosen / max_duties, chosen % max_duties) != forbidden
    }

    ties += 1
    next = tied.trailing_zeros()
    chosen = if pick(edit @rng, ties) == 0 { next } else { chosen }
    tied = masks.clear_first_set_bit(tied)
  }

  (from, to) = (chosen / max_duties, chosen % max_duties)
  is_swap = page.prices[to][from][lane] < covers.leaving[from][lane] + covers.joining[to][lane]
  prove is_current(@pages, @board, day, from, to) and is_current(@pages, @board, day, to, from)

  // Both offers are current, so the person and any partner may make their changes.
  proof open_is_allowed(@board, page.holders[from][to][lane], day, from, to)
  proof open_is_allowed(@board, page.holders[to][from][lane], day, to, from)
  Move {
    price,
    day: u32(day),
    from: u32(from),
    to: u32(to),
    person: page.holders[from][to][lane],
    partner: if is_swap { page.holders[to][from][lane] } else { none },
  }
}
