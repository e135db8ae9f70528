// What the search asks of the tables that price its moves.
import random
import ./ward { Duty }

// One person doing one duty on one day.
pub data Placement { person: u32, day: u32, duty: Duty }

// A person goes from one duty to another. In a swap, a partner goes the other way.
pub data Move { price: Int, day: u32, from: Duty, to: Duty, person: u32, partner: u32? }

// Holds a roster, and finds its cheapest move as it changes.
pub trait MoveFinder: Owned {
  score(self) -> Int
  duty(self, person: u32, day: u32) -> Duty

  // Returns the cheapest move that's allowed, even if it makes the roster worse.
  best_move(edit self) -> Move?

  // Makes the change even if it's forbidden.
  assign(edit self, placement: Placement)

  // Forbids a placement until `lift_ban` has been called as many times.
  ban(edit self, placement: Placement)
  lift_ban(edit self, placement: Placement)
}

// Returns a random number below the count, or 0 if that's 0, without a division.
pub inline fn pick(edit rng: random.Rng, count: Int) -> Int { Int(rng.next().mul_high(u64(count))) }
