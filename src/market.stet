// Finds the cheapest move without trying every pair of people.
//
// A swap leaves the cover as it was, so its price is just the sum of its two people's prices. The
// cheapest swap between two duties on a day therefore joins the cheapest way from the first to the
// second with the cheapest way back. The market keeps those offers, and each day's best move.
import random
import ./board { Board, Placement, forbidden }

// A person goes from one duty to another. In a swap, a partner goes the other way.
pub data Move { price: Int, day: u32, from: u32, to: u32, person: u32, partner: u32? }

// Among those who have one duty on a day, this person would change to another most cheaply. If
// nobody can, the price is `forbidden` and the person means nothing.
type Offer { price: Int = forbidden, person: u32 = 0 }

// The best move on a day.
type Deal { from: u32 = 0, to: u32 = 0, is_swap: Bool = false }

pub type Market {
  pub readonly board: Board,
  crews: List<List<u32>>,  // by day and duty
  offers: List<Offer>,  // by day, duty left and duty taken
  deals: List<Deal>,  // by day
  deal_prices: List<Int>,  // by day
  is_stale: List<Bool>,  // by day
  rng: random.Rng,  // It breaks ties, so that the search doesn't favor the first days or people.
}

pub fn Market.new(take board: Board, take rng: random.Rng) -> Market {
  days = Int(board.days)
  duties = Int(board.duties)
  var market = Market {
    board,
    crews: List.filled(days * duties, List<u32>()),
    offers: List.filled(days * duties * duties, Offer {}),
    deals: List.filled(days, Deal {}),
    deal_prices: List.filled(days, forbidden),
    is_stale: List.filled(days, true),
    rng,
  }

  for person in 0..market.board.people {
    for day in 0..days { market.join_crew(u32(person), u32(day)) }
  }

  market
}

// Returns the cheapest move that's allowed, even if it makes the roster worse.
pub fn Market.best_move(edit self) -> Move? {
  @apply_price_changes()

  var price = forbidden, ties = 0
  for day in 0..@deals.size {
    if @is_stale[day] { @find_deal(u32(day)) }
    price = min(price, @deal_prices[day])
  }

  if price == forbidden { return none }
  for each in @deal_prices { ties += Int(each == price) }

  var day: u32 = 0, remaining = @rng.below(ties) + 1
  loop {
    remaining -= Int(@deal_prices[day] == price)
    if remaining == 0 { break }
    day += 1
  }

  Deal { from, to, is_swap } = @deals[day]
  person = @offers[@offer_at(day, from, to)].person
  partner: u32? = if is_swap { @offers[@offer_at(day, to, from)].person } else { none }
  Move { price, day, from, to, person, partner }
}

pub fn Market.assign(edit self, placement: Placement) {
  Placement { person, day, .. } = placement
  from = @board.duty(person, day)
  edit crew = @crews[Int(day) * @board.duties + from]
  _ = crew.swap_remove(crew.find(person) else panic("everyone is in the crew of their duty"))
  for to in 0..@board.duties {
    offer = @offers[@offer_at(day, from, u32(to))]
    if offer.person == person and offer.price != forbidden { @find_offer(day, from, u32(to)) }
  }

  @board.assign(placement)
  @join_crew(person, day)
  @is_stale[day] = true
}

pub fn Market.ban(edit self, placement: Placement) { @board.ban(placement) }
pub fn Market.lift_ban(edit self, placement: Placement) { @board.lift_ban(placement) }

inline fn Market.offer_at(self, day: u32, from: u32, to: u32) -> Int {
  (Int(day) * @board.duties + from) * @board.duties + to
}

fn Market.join_crew(edit self, person: u32, day: u32) {
  @crews[Int(day) * @board.duties + @board.duty(person, day)].push(person)
  @review_day(person, day)
}

fn Market.apply_price_changes(edit self) {
  for at in 0..@board.repriced.size {
    Placement { person, day, duty: to } = @board.repriced[at]
    from = @board.duty(person, day)
    if from != to { @review(person, day, from, to) }
  }

  for at in 0..@board.repriced_people.size {
    person = @board.repriced_people[at]
    for day in 0..@board.days { @review_day(person, u32(day)) }
  }

  @board.forget_changes()
}

inline fn Market.review_day(edit self, person: u32, day: u32) {
  from = @board.duty(person, day)
  for to in 0..@board.duties {
    if to != from { @review(person, day, from, u32(to)) }
  }
}

// The rest of the crew only needs a look if the person who made the offer now asks for more.
inline fn Market.review(edit self, person: u32, day: u32, from: u32, to: u32) {
  price = @board.price(person, day, from, to)
  edit offer = @offers[@offer_at(day, from, to)]
  if price < offer.price {
    offer = Offer { price, person }
    @is_stale[day] = true
  } else if (offer.person == person) & (price > offer.price) {
    @find_offer(day, from, to)
  }
}

fn Market.find_offer(edit self, day: u32, from: u32, to: u32) {
  crew = @crews[Int(day) * @board.duties + from][..]
  var best = Offer {}
  var at = Int(@rng.next().mul_high(u64(crew.size)))
  for _ in 0..crew.size {
    person = crew[at]
    price = @board.price(person, day, from, to)
    if price < best.price { best = Offer { price, person } }
    at = if at + 1 == crew.size { 0 } else { at + 1 }
  }

  edit offer = @offers[@offer_at(day, from, to)]
  if best.price != offer.price { @is_stale[day] = true }
  offer = best
}

fn Market.find_deal(edit self, day: u32) {
  duties = @board.duties
  var best = Deal {}, best_price = forbidden, best_luck: u64 = 0
  var luck = @rng.next()
  for from in 0..duties {
    leaving = @board.leaving_price(day, u32(from))
    for to in 0..duties {
      there = @offers[@offer_at(day, u32(from), u32(to))].price
      if there == forbidden { continue }
      alone = leaving + @board.joining_price(day, u32(to))
      back = @offers[@offer_at(day, u32(to), u32(from))].price
      price = there + min(alone, back)
      luck = luck *% 0x9e37_79b9_7f4a_7c15
      if price < best_price or (price == best_price and luck > best_luck) {
        best = Deal { from: u32(from), to: u32(to), is_swap: back < alone }
        (best_price, best_luck) = (price, luck)
      }
    }
  }

  @deals[day] = best
  @deal_prices[day] = best_price
  @is_stale[day] = false
}
