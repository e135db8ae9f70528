// What a LaneMarket's pages have to hold for its moves to be safe.
part of lane_market

spec fn LaneMarket.is_in_order<n>(self) -> Bool {
  @board.is_sound() and @pages.size == @board.pages and has_offers(@pages, @board)
}

spec fn price_at(pages: [Page], day: Int, from: Int, to: Int) -> Int {
  page = pages.get(day / lanes) else return forbidden
  if day >= 0 and 0 <= from < max_duties and 0 <= to < max_duties and from != to {
    page.prices[from][to][day % lanes]
  } else {
    forbidden
  }
}

spec fn holder_at(pages: [Page], day: Int, from: Int, to: Int) -> Int {
  page = pages.get(day / lanes) else return nobody
  if day >= 0 and 0 <= from < max_duties and 0 <= to < max_duties {
    page.holders[from][to][day % lanes]
  } else {
    nobody
  }
}

// Whoever holds an offer has its duty, and can take the other unless a listed change says not.
spec fn has_offers<n>(pages: [Page], board: LaneBoard<n>) -> Bool {
  every day in 0..pages.size * lanes {
    every from in 0..max_duties {
      every to in 0..max_duties {
        holder = holder_at(pages, day, from, to)
        price_at(pages, day, from, to) == forbidden
          or (has_duty(board.rows, holder, day, from) and board.is_open_or_listed(holder, day, to))
      }
    }
  }
}

spec fn is_current<n>(pages: [Page], board: LaneBoard<n>, day: Int, from: Int, to: Int) -> Bool {
  price_at(pages, day, from, to) == forbidden
    or board.is_open(holder_at(pages, day, from, to), day, from, to)
}

spec fn is_all_current<n>(pages: [Page], board: LaneBoard<n>) -> Bool {
  every day in 0..pages.size * lanes {
    every from in 0..max_duties {
      every to in 0..max_duties { is_current(pages, board, day, from, to) }
    }
  }
}

spec fn is_same_offer(pages: [Page], was: [Page], day: Int, from: Int, to: Int) -> Bool {
  price_at(pages, day, from, to) == price_at(was, day, from, to)
    and holder_at(pages, day, from, to) == holder_at(was, day, from, to)
}

// Every offer that has changed meets this test.
spec fn changes_all(pages: [Page], was: [Page], test: fn(Int, Int, Int) -> Bool) -> Bool {
  pages.size == was.size and every day in 0..pages.size * lanes {
    every from in 0..max_duties {
      every to in 0..max_duties {
        is_same_offer(pages, was, day, from, to) or test(day, from, to)
      }
    }
  }
}

// Every offer that has changed is current.
spec fn is_newer<n>(pages: [Page], was: [Page], board: LaneBoard<n>) -> Bool {
  changes_all(pages, was, (day, from, to) => is_current(pages, board, day, from, to))
}

// Every offer that has changed is now this person's, on a day when their strip lets them make it.
spec fn Page.has_taken_bids(self, was: Page, strip: Strip, person: Int) -> Bool {
  every from in 0..max_duties {
    every to in 0..max_duties {
      every k in 0..lanes {
        (@prices[from][to][k] == was.prices[from][to][k]
            and @holders[from][to][k] == was.holders[from][to][k])
          or (@holders[from][to][k] == person
            and strip.duty[k] == from
            and strip.blocks[to][k] == 0)
      }
    }
  }
}

spec fn has_same_offers(pages: [Page], was: [Page]) -> Bool {
  pages.size == was.size and every at, page in pages {
    page.prices == was[at].prices and page.holders == was[at].holders
  }
}

// Each bit stands for a duty left and a duty taken, for which somebody has an offer.
spec fn has_real_offers(pages: [Page], day: Int, bits: u64) -> Bool {
  bits < 1 << duty_pairs and every at in 0..duty_pairs {
    if (bits >> at) & 1 == 1 {
      price_at(pages, day, at / max_duties, at % max_duties) != forbidden
    }
  }
}
