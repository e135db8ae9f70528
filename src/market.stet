// Finds the cheapest move without trying every pair of people.
//
// A swap leaves the cover as it was, so its price is just the sum of its two people's prices. The
// cheapest swap between two duties on a day therefore joins the cheapest way from the first to the
// second with the cheapest way back. The market keeps those offers, and each day's best price.
import random
import ./board { Board, forbidden }
import ./moves { Move, MoveFinder, Placement, pick }

// Among those who have one duty on a day, this person would change to another most cheaply. If
// nobody can, the price is `forbidden` and the person means nothing.
type Offer { price: Int = forbidden, person: u32 = 0 }

pub type Market {
  pub readonly board: Board,
  crews: List<List<u32>>,  // by day and duty
  offers: List<Offer>,  // by day, duty left and duty taken
  day_prices: List<Int>,  // by day
  is_stale: List<Bool>,  // by day
  rng: random.Rng,  // It breaks ties, so that the search doesn't favor the first days or people.
}
  claim @board.is_sound()

pub fn Market.new(take board: Board, take rng: random.Rng) -> Market {
  proved require board.is_sound()

  days = Int(board.days)
  duties = Int(board.duties)
  var market = Market {
    board,
    crews: List.filled(days * duties, List<u32>()),
    offers: List.filled(days * duties * duties, Offer {}),
    day_prices: List.filled(days, forbidden),
    is_stale: List.filled(days, true),
    rng,
  }

  for person in 0..market.board.people {
    for day in 0..days { market.join_crew(u32(person), u32(day)) }
  }

  market
}

pub Market is MoveFinder {
  fn score(self) -> Int { @board.score }
  fn duty(self, person: u32, day: u32) -> u32 { @board.duty(person, day) }
  fn best_move(edit self) -> Move? { @cheapest_move() }
  fn assign(edit self, placement: Placement) { @change_crew(placement) }
  fn ban(edit self, placement: Placement) { @board.ban(placement) }
  fn lift_ban(edit self, placement: Placement) { @board.lift_ban(placement) }
}

fn Market.cheapest_move(edit self) -> Move? {
  @apply_price_changes()

  for day in 0..@is_stale.size {
    if @is_stale[day] { @reprice_day(u32(day)) }
  }

  (price, ties) = lowest(@day_prices)

  // A forbidden offer's price may have had a saving added to it.
  if price >= forbidden / 2 { return none }

  var day: u32 = 0, remaining = pick(edit @rng, ties) + 1
  loop {
    remaining -= Int(@day_prices[day] == price)
    if remaining == 0 { break }
    day += 1
  }

  @move_at_price(day, price)
}

fn Market.change_crew(edit self, placement: Placement) {
  Placement { person, day, .. } = placement
  from = @board.duty(person, day)
  edit crew = @crews[Int(day) * @board.duties + from]
  _ = crew.swap_remove(crew.find(person) else panic("everyone is in the crew of their duty"))
  for to in 0..@board.duties {
    offer = @offers[@offer_at(day, from, u32(to))]
    if offer.person == person and offer.price != forbidden { @find_offer(day, from, u32(to)) }
  }

  @board.assign(placement)
  @join_crew(person, day)
  @is_stale[day] = true
}

inline fn Market.offer_at(self, day: u32, from: u32, to: u32) -> Int {
  (Int(day) * @board.duties + from) * @board.duties + to
}

fn Market.join_crew(edit self, person: u32, day: u32) {
  @crews[Int(day) * @board.duties + @board.duty(person, day)].push(person)
  @review_day(person, day)
}

fn Market.apply_price_changes(edit self) {
  for at in 0..@board.repriced.size {
    Placement { person, day, duty: to } = @board.repriced[at]
    from = @board.duty(person, day)
    if from != to { @review(person, day, from, to) }
  }

  for at in 0..@board.repriced_tallies.size {
    (person, duty) = @board.repriced_tallies[at]
    for day in 0..@board.days {
      from = @board.duty(person, u32(day))
      if from == duty {
        @review_day(person, u32(day))
      } else {
        @review(person, u32(day), from, duty)
      }
    }
  }

  @board.forget_changes()
}

inline fn Market.review_day(edit self, person: u32, day: u32) {
  from = @board.duty(person, day)
  for to in 0..@board.duties {
    if to != from { @review(person, day, from, u32(to)) }
  }
}

// The rest of the crew only needs a look if the person who made the offer now asks for more.
inline fn Market.review(edit self, person: u32, day: u32, from: u32, to: u32) {
  price = @board.price(person, day, from, to)
  edit offer = @offers[@offer_at(day, from, to)]
  if price < offer.price {
    offer = Offer { price, person }
    @is_stale[day] = true
  } else if (offer.person == person) & (price > offer.price) {
    @find_offer(day, from, to)
  }
}

// Replaces an offer that's been withdrawn. Anyone whose price has fallen below it has yet to be
// reviewed, so the first person who matches it will do.
fn Market.find_offer(edit self, day: u32, from: u32, to: u32) {
  crew = @crews[Int(day) * @board.duties + from][..]
  withdrawn = @offers[@offer_at(day, from, to)].price
  var best = Offer {}
  var at = pick(edit @rng, crew.size)
  for _ in 0..crew.size {
    person = crew[at]
    price = @board.price(person, day, from, to)
    if price < best.price { best = Offer { price, person } }
    if price <= withdrawn { break }
    at = if at + 1 == crew.size { 0 } else { at + 1 }
  }

  @offers[@offer_at(day, from, to)] = best
  if best.price != withdrawn { @is_stale[day] = true }
}

// This runs for every day that a move touches, so it has no branch on a price, and doesn't note
// which move is the best. That's worked out only for the day that's chosen.
fn Market.reprice_day(edit self, day: u32) {
  duties = Int(@board.duties)
  offers = @offers[@offer_at(day, 0, 0)..][..duties * duties]
  var best = forbidden
  for first in 1..duties {
    leaving = @board.leaving_price(day, u32(first))
    joining = @board.joining_price(day, u32(first))
    for second in 0..first {
      there = offers[first * duties + second].price
      back = offers[second * duties + first].price
      there_alone = there + leaving + @board.joining_price(day, u32(second))
      back_alone = back + joining + @board.leaving_price(day, u32(second))
      best = min(min(best, there + back), min(there_alone, back_alone))
    }
  }

  @day_prices[day] = best
  @is_stale[day] = false
}

// Chooses at random among the day's moves that have this price.
fn Market.move_at_price(edit self, day: u32, price: Int) -> Move {
  var chosen: Move? = none, ties = 0
  for from in 0..@board.duties {
    for to in 0..@board.duties {
      there = @offers[@offer_at(day, u32(from), u32(to))]
      back = @offers[@offer_at(day, u32(to), u32(from))]
      alone = @board.leaving_price(day, u32(from)) + @board.joining_price(day, u32(to))
      if there.price + min(alone, back.price) != price { continue }

      ties += 1
      if pick(edit @rng, ties) > 0 { continue }
      partner: u32? = if back.price < alone { back.person } else { none }
      chosen = Move { price, day, from: u32(from), to: u32(to), person: there.person, partner }
    }
  }

  chosen else panic("a day's price is the price of one of its moves")
}

// Returns the lowest price, and how many have it.
simd fn lowest(prices: [Int]) -> (Int, Int) {
  var low = forbidden
  for price in prices { low = min(low, price) }
  (low, prices.count(price => price == low))
}
