// Notices when the search is going in circles, and decides how long a move's reversal is banned.

const slot_bits = 16

// A roster that was last seen longer ago than this isn't part of a circle.
const longest_circle = 1000

pub const shortest_ban = 2

// Visits are numbered from 1, so a slot with 0 is empty.
type Slot { fingerprint: u64 = 0, last_visit: Int = 0 }

// The table never grows. A roster takes over the slot of any other, which is then forgotten, and
// two rosters could share a fingerprint. Either can only make a ban a little too short or too long.
pub type Memory {
  slots: List<Slot>,
  ban_limit: Int,
  visits: Int = 0,
  last_change: Int = 0,    // This is the visit at which the ban last changed.
  usual_circle: Int = 16,  // This is a moving average of the visits between returns.
  pub readonly ban: Int = shortest_ban,
  pub readonly longest_ban: Int = shortest_ban,
  pub readonly returns: Int = 0,
}
  claim shortest_ban <= @ban <= @longest_ban <= @ban_limit

pub fn Memory.new(ban_limit: Int) -> Memory {
  require ban_limit >= shortest_ban

  Memory { slots: List.filled(1 << slot_bits, Slot {}), ban_limit }
}

// Each return lengthens the ban by about an eighth. It shortens at the same rate whenever a circle
// of the usual length would have closed, and none did.
pub fn Memory.visit(edit self, fingerprint: u64) {
  claim if @returns > old @returns {
    @ban > old @ban or @ban == @ban_limit
  } else {
    @ban <= old @ban
  }

  @visits += 1
  edit slot = @slots[Int(fingerprint >> (64 - slot_bits))]
  circle = @visits - slot.last_visit
  is_return = slot.fingerprint == fingerprint and slot.last_visit > 0 and circle <= longest_circle
  slot = Slot { fingerprint, last_visit: @visits }

  if is_return {
    @returns += 1
    @usual_circle = (7 * @usual_circle + circle).ceil_div(8)
    @ban = min(@ban + @ban / 8 + 1, @ban_limit)
    @longest_ban = max(@longest_ban, @ban)
    @last_change = @visits
  } else if @visits - @last_change > @usual_circle {
    @ban = max(@ban - @ban / 8 - 1, shortest_ban)
    @last_change = @visits
  }
}
