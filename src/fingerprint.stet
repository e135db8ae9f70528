// A roster's fingerprint is the XOR of the keys of all the shifts that are worked in it.
import random
import ./moves { Placement }
import ./ward { DayCount, Roster, Ward, off }

pub type Keys {
  days: DayCount,
  shifts: u32,
  keys: List<u64>,  // by person, day and shift
}

pub fn Keys.new(ward: Ward) -> Keys {
  var rng = random.new(0)
  Keys {
    days: ward.days,
    shifts: u32(ward.shifts.size),
    keys: List.filled_by(ward.staff.size * ward.days * ward.shifts.size, _ => rng.next()),
  }
}

// A day off has a key of 0. This reads a key even then, since a branch would often be mispredicted.
pub inline fn Keys.of(self, placement: Placement) -> u64 {
  key = @keys[@first_key(placement) + max(placement.duty, 1) - 1]
  if placement.duty == off { 0 } else { key }
}

// A large ward's keys don't fit in the cache, so ask for them early.
pub inline fn Keys.prefetch(self, placement: Placement) {
  @keys.prefetch(@first_key(placement))
  @keys.prefetch(@first_key(placement) + @shifts - 1)
}

inline fn Keys.first_key(self, placement: Placement) -> Size {
  (Int(placement.person) * @days + placement.day) * @shifts
}

pub fn Keys.fingerprint(self, roster: Roster) -> u64 {
  var fingerprint: u64 = 0
  for person, row in roster {
    for day, duty in row {
      if duty == off { continue }
      fingerprint ^= @of(Placement { person: u32(person), day: u32(day), duty })
    }
  }

  fingerprint
}
