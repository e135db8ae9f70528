// What a Search has to keep true for its proposal to be safe, and rightly scored.
part of search

spec fn Search.is_in_order<M: MoveFinder>(self) -> Bool {
  @is_on(@ward)
    and has_bans(@market.bans(), @history, @first_ban)
    and is_safe(@ward, @round_best)
    and @round_best_score == points_of(@ward, @round_best)
    and leads_back(@history, @first_since_round_best, @market.rows(), @round_best)
    and every spot in 0..64 * @restored.size { not has_bit(@restored, spot) }
}

spec fn Search.is_on<M: MoveFinder>(self, ward: Ward) -> Bool {
  @market.is_sound()
    and identical(@market.ward(), ward)
    and ward.is_shape_of(@market.rows())
    and @people == ward.staff.size
    and @days == ward.days
    and every change in @history { is_within(change.placement, ward) }
}

// The roster that the search is at is safe too, and is no better than the round's best.
spec fn Search.is_between_moves<M: MoveFinder>(self) -> Bool {
  @is_in_order()
    and is_safe(@ward, @market.rows())
    and @round_best_score <= points_of(@ward, @market.rows())
}

spec fn Search.has_true_earlier_best<M: MoveFinder>(self) -> Bool {
  is_safe(@ward, @earlier_best.roster)
    and @earlier_best.score == points_of(@ward, @earlier_best.roster)
}

// The score of the roster that the search would return if it ended now.
spec fn Search.best_score<M: MoveFinder>(self) -> Int {
  min(@round_best_score, @earlier_best.score)
}

spec fn has_bans(bans: [Placement], history: [Reversal], first: Size) -> Bool {
  first + bans.size == history.size
    and every at, ban in bans { ban == history[first + at].placement }
}

// Each spot of the round's best has the duty of its first reversal since, or else the current one.
spec fn leads_back(history: [Reversal], first: Size, rows: Roster, best: Roster) -> Bool {
  first <= history.size and every person, row in rows {
    every day, duty in row {
      has_duty(best, person, day, first_duty(history[first..], person, day) else duty)
    }
  }
}

spec fn first_duty(changes: [Reversal], person: Int, day: Int) -> Duty? {
  last = changes.last() else return none
  first_duty(changes[..changes.size - 1], person, day)
    else if last.placement.person == person and last.placement.day == day {
      last.placement.duty
    } else {
      none
    }
}

// One of the changes from this one on is at this spot.
spec fn Search.has_spot<M: MoveFinder>(self, first: Size, spot: Int) -> Bool {
  any at in first..@history.size {
    @history[at].placement.person * @days + @history[at].placement.day == spot
  }
}

spec fn has_bit(bits: [u64], at: Int) -> Bool {
  at >= 0 and ((bits.get(at / 64) else 0) >> (at % 64)) & 1 == 1
}
