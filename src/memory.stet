// Notices when the search is going in circles, and decides how long a move's reversal is banned.

const slot_bits = 16

// A roster that was last seen longer ago than this isn't part of a circle.
const longest_circle = 1000

pub const shortest_ban = 2

// Only so many fingerprints are kept whole, in a ring that's longer than any circle.
const ring_size = 1024
type RingPlace = u16 where it < ring_size

// The table never grows. A roster takes over the slot of any other, which is then forgotten, and
// two rosters could share a fingerprint. Either can only make a ban a little too short or too long.
pub type Memory {
  slots: List<RingPlace>,  // by a fingerprint's top bits: where in the ring it was last seen
  ring: List<u64>,         // by visit, which is numbered from 1
  ban_limit: Int,
  visits: Size = 0,
  last_change: Int = 0,    // This is the visit at which the ban last changed.
  usual_circle: Int = 16,  // This is a moving average of the visits between returns.
  pub readonly ban: Int = shortest_ban,
  pub readonly longest_ban: Int = shortest_ban,
  pub readonly returns: Int = 0,
}
  claim shortest_ban <= @ban <= @longest_ban <= @ban_limit

pub fn Memory.new(ban_limit: Int) -> Memory {
  require ban_limit >= shortest_ban

  Memory { slots: List.filled(1 << slot_bits, 0), ring: List.filled(ring_size, 0), ban_limit }
}

// Each return lengthens the ban by about an eighth. It shortens at the same rate whenever a circle
// of the usual length would have closed, and none did.
pub fn Memory.visit(edit self, fingerprint: u64) {
  claim if @returns > old @returns {
    @ban > old @ban or @ban == @ban_limit
  } else {
    @ban <= old @ban
  }

  @visits += 1
  edit slot = @slots[Int(fingerprint >> (64 - slot_bits))]
  circle = (@visits - slot).floor_mod(ring_size)
  is_return = @ring[slot] == fingerprint and 0 < circle <= longest_circle and circle < @visits
  slot = u16(@visits % ring_size)
  @ring[slot] = fingerprint

  if is_return {
    @returns += 1
    @usual_circle = (7 * @usual_circle + circle).ceil_div(8)
    @ban = min(@ban + @ban / 8 + 1, @ban_limit)
    @longest_ban = max(@longest_ban, @ban)
    @last_change = @visits
  } else if @visits - @last_change > @usual_circle {
    @ban = max(@ban - @ban / 8 - 1, shortest_ban)
    @last_change = @visits
  }
}
