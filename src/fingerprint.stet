// A roster's fingerprint is the XOR of the keys of all the shifts that are worked in it. The keys
// are one long series of random numbers, by person, day and shift.
import random
import ./moves { Placement }
import ./ward { DayCount, Duty, Roster, Ward, off }

// A table of more keys than this would miss the cache, and take longer than drawing them again.
const max_listed_keys = 16_384
const spots_per_mark = 8

pub type Keys {
  days: DayCount,
  shifts: u32,
  listed: List<u64> = [],        // A small ward has every key here.
  marks: List<random.Rng> = [],  // A large one has the generator as it was at every few spots.
}

pub fn Keys.new(ward: Ward, max_listed: Int = max_listed_keys) -> Keys {
  (spots, shifts) = (ward.staff.size * ward.days, ward.shifts.size)
  var rng = random.new(0), keys = Keys { days: ward.days, shifts: u32(shifts) }
  if spots * shifts <= max_listed {
    keys.listed = List.filled_by(spots * shifts, _ => rng.next())
  } else {
    keys.marks = List.filled_by(spots.ceil_div(spots_per_mark), _ => {
      mark = copy rng
      for _ in 0..spots_per_mark * shifts { _ = rng.next() }
      mark
    })
  }

  keys
}

// Returns what to XOR into a fingerprint when this placement replaces another duty.
pub inline fn Keys.change(self, placement: Placement, from: Duty) -> u64 {
  (spot, to) = (@spot(placement), placement.duty)
  if @marks.is_empty() {
    @listed_key(spot, from) ^ @listed_key(spot, to)
  } else {
    @draw_change(spot, from, to)
  }
}

fn Keys.draw_change(self, spot: Size, from: Duty, to: Duty) -> u64 {
  var rng = @marks[spot / spots_per_mark], change: u64 = 0
  for _ in 0..spot % spots_per_mark * @shifts { _ = rng.next() }
  for shift in 1..=@shifts {
    key = rng.next()
    change ^= if (shift == from) != (shift == to) { key } else { 0 }
  }

  change
}

pub inline fn Keys.prefetch(self, placement: Placement) {
  @marks.prefetch(@spot(placement) / spots_per_mark)
}

pub fn Keys.fingerprint(self, roster: Roster) -> u64 {
  var fingerprint: u64 = 0
  for person, row in roster {
    for day, duty in row {
      if duty == off { continue }
      fingerprint ^= @change(Placement { person: u32(person), day: u32(day), duty }, off)
    }
  }

  fingerprint
}

inline fn Keys.spot(self, placement: Placement) -> Size {
  Int(placement.person) * @days + placement.day
}

// A day off has a key of 0. This reads a key even then, since a branch would often be mispredicted.
inline fn Keys.listed_key(self, spot: Size, duty: Duty) -> u64 {
  key = @listed[spot * @shifts + max(duty, 1) - 1]
  if duty == off { 0 } else { key }
}
