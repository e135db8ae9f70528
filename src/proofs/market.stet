// What a Market's tables have to hold for its moves to be safe.
part of market

spec fn Market.is_in_order(self) -> Bool {
  @board.is_sound() and @has_crews() and @has_offers() and @day_prices.size == @board.days
}

spec fn Market.crew(self, day: Int, duty: Int) -> [u32] {
  @crews.get(day * @board.duties + duty) else []
}

spec fn Market.offer(self, day: Int, from: Int, to: Int) -> Offer {
  @offers.get((day * @board.duties + from) * @board.duties + to) else Offer {}
}

// Everyone in a crew has its duty, and is there only once.
spec fn Market.has_crews(self) -> Bool {
  every day in 0..@board.days {
    every duty in 0..@board.duties {
      every at, person in @crew(day, duty) {
        has_duty(@board.rows, person, day, duty)
          and every other in 0..at { @crew(day, duty)[other] != person }
      }
    }
  }
}

spec fn Market.is_in_no_crew(self, person: Int, day: Int) -> Bool {
  every duty in 0..@board.duties {
    every member in @crew(day, duty) { member != person }
  }
}

// Whoever makes an offer has its duty, and can take the other unless a listed change says not.
spec fn Market.has_offers(self) -> Bool {
  every day in 0..@board.days {
    every from in 0..@board.duties {
      every to in 0..@board.duties {
        offer = @offer(day, from, to)
        offer.price == forbidden
          or (from != to
            and has_duty(@board.rows, offer.person, day, from)
            and @board.is_open_or_listed(offer.person, day, to))
      }
    }
  }
}

spec fn Market.is_current(self, day: Int, from: Int, to: Int) -> Bool {
  offer = @offer(day, from, to)
  offer.price == forbidden
    or (from != to
      and has_duty(@board.rows, offer.person, day, from)
      and @board.blocks(offer.person, day, to) <= 0)
}

spec fn Market.is_all_current(self) -> Bool {
  every day in 0..@board.days {
    every from in 0..@board.duties {
      every to in 0..@board.duties { @is_current(day, from, to) }
    }
  }
}

// Every offer that has changed is current.
spec fn Market.is_newer_than(self, was: Market) -> Bool {
  every day in 0..@board.days {
    every from in 0..@board.duties {
      every to in 0..@board.duties {
        @offer(day, from, to) == was.offer(day, from, to) or @is_current(day, from, to)
      }
    }
  }
}
