// Finds the cheapest move without trying every pair of people.
//
// A swap leaves the cover as it was, so its price is just the sum of its two people's prices. The
// cheapest swap between two duties on a day therefore joins the cheapest way from the first to the
// second with the cheapest way back. The market keeps those offers, and each day's best price.
part proofs/market

import random
import ./board { Board, forbidden, open_is_allowed }
import ./moves { Move, MoveFinder, Placement, has_duty, is_fair, is_within, pick }
import ./pricing { changed }
import ./ward { Roster, Ward, off }

// Among those who have one duty on a day, this person would change to another most cheaply. If
// nobody can, the price is `forbidden` and the person means nothing.
type Offer { price: Price = forbidden, person: u32 = 0 }

// No saving is large enough to make a forbidden offer look like a real one.
type Price = Int where -forbidden / 4 <= it <= forbidden

pub type Market {
  pub readonly board: Board,
  crews: List<List<u32>>,  // by day and duty
  offers: List<Offer>,  // by day, duty left and duty taken
  day_prices: List<Int>,  // by day
  is_stale: List<Bool>,  // by day
  rng: random.Rng,  // It breaks ties, so that the search doesn't favor the first days or people.
}

pub fn Market.new(take board: Board, take rng: random.Rng) -> Market {
  proved require board.is_sound()
  claim result.is_sound() and identical(result.board, board)

  days = Int(board.days)
  duties = Int(board.duties)
  var market = Market {
    board,
    crews: List.filled(days * duties, List<u32>()),
    offers: List.filled(days * duties * duties, Offer {}),
    day_prices: List.filled(days, forbidden),
    is_stale: List.filled(days, true),
    rng,
  }

  for person in 0..market.board.people {
    invariant market.is_in_order()
    invariant every later in person..market.board.people {
      every day in 0..days { market.is_in_no_crew(later, day) }
    }

    for day in 0..days {
      invariant market.is_in_order()
      invariant every later in person..market.board.people {
        every other in 0..days {
          market.is_in_no_crew(later, other) or (later == person and other < day)
        }
      }

      market.join_crew(u32(person), u32(day))
    }
  }

  market
}

pub Market is MoveFinder {
  spec fn is_sound(self) -> Bool {
    opaque

    @is_in_order()
  }

  spec fn ward(self) -> Ward { @board.ward }
  spec fn rows(self) -> Roster { @board.rows }
  spec fn bans(self) -> [Placement] { @board.bans }

  fn score(self) -> Int { @board.score }
  fn duty(self, person: u32, day: u32) -> u32 { @board.duty(person, day) }

  fn is_open(self, placement: Placement) -> Bool {
    Placement { person, day, duty } = placement
    proof open_is_allowed(@board, person, day, off, duty)
    @board.price(person, day, off, duty) != forbidden
  }

  fn best_move(edit self) -> Move? { @cheapest_move() }
  fn assign(edit self, placement: Placement) { @change_crew(placement) }
  fn ban(edit self, placement: Placement) { @board.ban(placement) }
  fn lift_ban(edit self, placement: Placement) { @board.lift_ban(placement) }
}

fn Market.cheapest_move(edit self) -> Move? {
  proved require @is_in_order()
  claim @is_in_order()
  claim if result is some(move) { is_fair(move, @board.ward, @board.rows, @board.bans) }

  @apply_price_changes()

  for day in 0..@is_stale.size {
    if @is_stale[day] { @reprice_day(u32(day)) }
  }

  (price, ties) = lowest(@day_prices)

  // A forbidden offer's price may have had a saving added to it.
  if price >= forbidden / 2 { return none }

  var day: u32 = 0, remaining = pick(edit @rng, ties) + 1
  loop {
    remaining -= Int(@day_prices[day] == price)
    if remaining == 0 { break }
    day += 1
  }

  @move_at_price(day, price)
}

fn Market.change_crew(edit self, placement: Placement) {
  proved require @is_in_order() and is_within(placement, @board.ward)
  claim @is_in_order()
  claim @board.rows == changed(old @board.rows, placement.person, placement.day, placement.duty)

  Placement { person, day, .. } = placement
  from = @board.duty(person, day)
  @leave_crew(person, day, from)
  for to in 0..@board.duties {
    invariant @has_offers()
    invariant every done in 0..to {
      @offer(day, from, done).price == forbidden or @offer(day, from, done).person != person
    }

    offer = @offers[@offer_at(day, from, u32(to))]
    if offer.person == person and offer.price != forbidden { @find_offer(day, from, u32(to)) }
  }

  @board.assign(placement)
  @join_crew(person, day)
  @is_stale[day] = true
}

inline fn Market.offer_at(self, day: u32, from: u32, to: u32) -> Int {
  (Int(day) * @board.duties + from) * @board.duties + to
}

inline fn Market.leave_crew(edit self, person: u32, day: u32, from: u32) {
  proved require @board.is_sound() and @has_crews() and has_duty(@board.rows, person, day, from)
  claim @has_crews() and @is_in_no_crew(person, day)

  edit crew = @crews[Int(day) * @board.duties + from]
  at = crew.find(person) else panic("everyone is in the crew of their duty")
  prove every index, member in crew { index == at or member != person }
  _ = crew.swap_remove(at)
  prove every member in @crew(day, from) { member != person }
}

fn Market.join_crew(edit self, person: u32, day: u32) {
  proved require @is_in_order()
    and person < @board.people
    and day < @board.days
    and @is_in_no_crew(person, day)
  claim @is_in_order()
  claim every other in 0..@board.people {
    every each in 0..@board.days {
      if (old self).is_in_no_crew(other, each) and (other != person or each != day) {
        @is_in_no_crew(other, each)
      }
    }
  }

  @crews[Int(day) * @board.duties + @board.duty(person, day)].push(person)
  @review_day(person, day)
}

fn Market.apply_price_changes(edit self) {
  proved require @is_in_order()
  claim @is_in_order() and @is_all_current()

  for at in 0..@board.repriced.size {
    invariant @is_newer_than(old self)
    invariant every listed in @board.repriced[..at] {
      every duty in 0..@board.duties {
        @offer(listed.day, duty, listed.duty).person != listed.person
          or @is_current(listed.day, duty, listed.duty)
      }
    }

    Placement { person, day, duty: to } = @board.repriced[at]
    from = @board.duty(person, day)
    if from != to { @review(person, day, from, to) }
  }

  for at in 0..@board.repriced_tallies.size {
    invariant @is_all_current()

    (person, duty) = @board.repriced_tallies[at]
    for day in 0..@board.days {
      from = @board.duty(person, u32(day))
      if from == duty {
        @review_day(person, u32(day))
      } else {
        @review(person, u32(day), from, duty)
      }
    }
  }

  @board.forget_changes()
}

inline fn Market.review_day(edit self, person: u32, day: u32) {
  proved require @board.is_sound() and @has_crews() and person < @board.people and day < @board.days
  claim @is_newer_than(old self)

  from = @board.duty(person, day)
  for to in 0..@board.duties {
    if to != from { @review(person, day, from, u32(to)) }
  }
}

// The rest of the crew only needs a look if the person who made the offer now asks for more.
inline fn Market.review(edit self, person: u32, day: u32, from: u32, to: u32) {
  proved require @board.is_sound() and @has_crews() and has_duty(@board.rows, person, day, from)
  proved require to < @board.duties and from != to
  claim @is_newer_than(old self)
  claim @offer(day, from, to).person != person or @is_current(day, from, to)

  price = @board.price(person, day, from, to)
  edit offer = @offers[@offer_at(day, from, to)]
  if price < offer.price {
    offer = Offer { price, person }
    @is_stale[day] = true
  } else if (offer.person == person) & (price > offer.price) {
    @find_offer(day, from, to)
  }
}

// Replaces an offer that's been withdrawn. Anyone whose price has fallen below it has yet to be
// reviewed, so the first person who matches it will do.
fn Market.find_offer(edit self, day: u32, from: u32, to: u32) {
  proved require @board.is_sound() and @has_crews() and day < @board.days
  proved require from < @board.duties and to < @board.duties and from != to
  claim @is_current(day, from, to)
  claim @offer(day, from, to).price == forbidden
    or @crew(day, from).has(@offer(day, from, to).person)
  claim every other in 0..@board.days {
    every left in 0..@board.duties {
      every taken in 0..@board.duties {
        (other == day and left == from and taken == to)
          or @offer(other, left, taken) == (old self).offer(other, left, taken)
      }
    }
  }

  crew = @crews[Int(day) * @board.duties + from][..]
  withdrawn = @offers[@offer_at(day, from, to)].price
  var best = Offer {}
  var at = pick(edit @rng, crew.size)
  for _ in 0..crew.size {
    invariant best.price == forbidden
      or (crew.has(best.person) and @board.blocks(best.person, day, to) <= 0)

    person = crew[at]
    price = @board.price(person, day, from, to)
    if price < best.price { best = Offer { price, person } }
    if price <= withdrawn { break }
    at = if at + 1 == crew.size { 0 } else { at + 1 }
  }

  @offers[@offer_at(day, from, to)] = best
  if best.price != withdrawn { @is_stale[day] = true }
}

// This runs for every day that a move touches, so it has no branch on a price, and doesn't note
// which move is the best. That's worked out only for the day that's chosen.
fn Market.reprice_day(edit self, day: u32) {
  duties = Int(@board.duties)
  offers = @offers[@offer_at(day, 0, 0)..][..duties * duties]
  var best = forbidden
  for first in 1..duties {
    leaving = @board.leaving_price(day, u32(first))
    joining = @board.joining_price(day, u32(first))
    for second in 0..first {
      there = offers[first * duties + second].price
      back = offers[second * duties + first].price
      there_alone = there + leaving + @board.joining_price(day, u32(second))
      back_alone = back + joining + @board.leaving_price(day, u32(second))
      best = min(min(best, there + back), min(there_alone, back_alone))
    }
  }

  @day_prices[day] = best
  @is_stale[day] = false
}

// Chooses at random among the day's moves that have this price.
fn Market.move_at_price(edit self, day: u32, price: Int) -> Move {
  proved require @board.is_sound()
    and @is_all_current()
    and day < @board.days
    and price < forbidden / 2
  claim is_fair(result, @board.ward, @board.rows, @board.bans)

  var chosen: Move? = none, ties = 0
  for from in 0..@board.duties {
    invariant if chosen is some(move) { is_fair(move, @board.ward, @board.rows, @board.bans) }

    for to in 0..@board.duties {
      there = @offers[@offer_at(day, u32(from), u32(to))]
      back = @offers[@offer_at(day, u32(to), u32(from))]
      alone = @board.leaving_price(day, u32(from)) + @board.joining_price(day, u32(to))
      if there.price + min(alone, back.price) != price { continue }

      // Both offers are current, so the person and any partner may make their changes.
      proof open_is_allowed(@board, there.person, day, from, to)
      proof open_is_allowed(@board, back.person, day, to, from)
      ties += 1
      if pick(edit @rng, ties) > 0 { continue }
      partner: u32? = if back.price < alone { back.person } else { none }
      chosen = Move { price, day, from: u32(from), to: u32(to), person: there.person, partner }
    }
  }

  chosen else panic("a day's price is the price of one of its moves")
}

// Returns the lowest price, and how many have it.
simd fn lowest(prices: [Int]) -> (Int, Int) {
  var low = forbidden
  for price in prices { low = min(low, price) }
  (low, prices.count(price => price == low))
}
