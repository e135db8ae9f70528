// What the search asks of the tables that price its moves.
import random
import ./blocking { bans_on, is_allowed, lifted }
import ./pricing { changed }
import ./score { points_of }
import ./ward { Duty, Roster, Ward, off }

// One person doing one duty on one day.
pub data Placement { person: u32, day: u32, duty: Duty }

// A person goes from one duty to another. In a swap, a partner goes the other way.
pub data Move { price: Int, day: u32, from: Duty, to: Duty, person: u32, partner: u32? }

// Holds a roster, and finds its cheapest move as it changes.
pub trait MoveFinder: Owned {
  // Its tables agree with this ward, this roster and these bans.
  spec is_sound(self) -> Bool
  spec ward(self) -> Ward
  spec rows(self) -> Roster
  spec bans(self) -> [Placement]

  score(self) -> Int
    proved require @is_sound()
    claim result == points_of(@ward(), @rows())

  duty(self, person: u32, day: u32) -> Duty
    proved require @is_sound() and person < @ward().staff.size and day < @ward().days
    claim has_duty(@rows(), person, day, result)

  // Says whether someone who's off that day may take up this shift.
  is_open(self, placement: Placement) -> Bool
    proved require @is_sound() and is_within(placement, @ward()) and placement.duty != off
    proved require has_duty(@rows(), placement.person, placement.day, off)
    claim if result {
      may_change(@ward(), @rows(), @bans(), placement.person, placement.day, off, placement.duty)
    }

  // Returns the cheapest move that's allowed, even if it makes the roster worse.
  best_move(edit self) -> Move?
    proved require @is_sound()
    claim @is_sound() and identical(@ward(), (old self).ward())
    claim @rows() == (old self).rows() and @bans() == (old self).bans()
    claim if result is some(move) { is_fair(move, @ward(), @rows(), @bans()) }

  // Makes the change even if it's forbidden.
  assign(edit self, placement: Placement)
    proved require @is_sound() and is_within(placement, @ward())
    claim @is_sound() and identical(@ward(), (old self).ward()) and @bans() == (old self).bans()
    claim @rows() == changed((old self).rows(), placement.person, placement.day, placement.duty)

  // Forbids a placement until `lift_ban` has been called as many times.
  ban(edit self, placement: Placement)
    proved require @is_sound() and is_within(placement, @ward())
    claim @is_sound() and identical(@ward(), (old self).ward()) and @rows() == (old self).rows()
    claim @bans() == (old self).bans() + [placement]

  lift_ban(edit self, placement: Placement)
    proved require @is_sound() and is_within(placement, @ward()) and @bans().has(placement)
    claim @is_sound() and identical(@ward(), (old self).ward()) and @rows() == (old self).rows()
    claim @bans() == lifted((old self).bans(), placement)
}

pub spec fn is_within(placement: Placement, ward: Ward) -> Bool {
  placement.person < ward.staff.size
    and placement.day < ward.days
    and placement.duty <= ward.shifts.size
}

pub spec fn has_duty(rows: Roster, person: Int, day: Int, duty: Int) -> Bool {
  0 <= person < rows.size and 0 <= day < rows[person].size and rows[person][day] == duty
}

// Each person in the move has the duty that they'd leave, and may take the other.
pub spec fn is_fair(move: Move, ward: Ward, rows: Roster, bans: [Placement]) -> Bool {
  may_change(ward, rows, bans, move.person, move.day, move.from, move.to)
    and if move.partner is some(partner) {
      may_change(ward, rows, bans, partner, move.day, move.to, move.from)
    } else {
      true
    }
}

pub spec fn may_change(
  ward: Ward,
  rows: Roster,
  bans: [Placement],
  person: Int,
  day: Int,
  from: Int,
  to: Int,
) -> Bool {
  has_duty(rows, person, day, from)
    and person < ward.staff.size
    and from != to
    and to <= ward.shifts.size
    and is_allowed(ward, ward.staff[person], rows[person], day, to)
    and bans_on(bans, person, day, to) == 0
}

// Returns a random number below the count, or 0 if that's 0, without a division.
pub inline fn pick(edit rng: random.Rng, count: Int) -> Int {
  claim 0 <= result < max(count, 1)

  Int(rng.next().mul_high(u64(count)))
}
