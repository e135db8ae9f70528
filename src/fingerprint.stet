// A roster's fingerprint is the XOR of the keys of all the shifts that are worked in it.
import random
import ./moves { Placement }
import ./ward { Roster, Ward, off }

pub type Keys {
  days: u32,
  shifts: u32,
  keys: List<u64>,  // by person, day and shift
}

pub fn Keys.new(ward: Ward) -> Keys {
  var rng = random.new(0)
  Keys {
    days: u32(ward.days),
    shifts: u32(ward.shifts.size),
    keys: List.filled_by(ward.staff.size * ward.days * ward.shifts.size, _ => rng.next()),
  }
}

pub inline fn Keys.of(self, placement: Placement) -> u64 {
  Placement { person, day, duty } = placement
  if duty == off { 0 } else { @keys[(Int(person) * @days + day) * @shifts + duty - 1] }
}

pub fn Keys.fingerprint(self, roster: Roster) -> u64 {
  var fingerprint: u64 = 0
  for person, row in roster {
    for day, duty in row {
      fingerprint ^= @of(Placement { person: u32(person), day: u32(day), duty })
    }
  }

  fingerprint
}
