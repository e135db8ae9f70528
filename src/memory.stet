// Notices when the search is going in circles, and decides how long a move's reversal is banned.

// Rosters whose fingerprints begin with the same bits share a slot.
const slot_bits = 16

// Few slots are in use at a time, so they're found through a table with fewer buckets, which stays
// in the processor's nearest cache.
const bucket_bits = 12

// A roster that was last seen longer ago than this isn't part of a circle.
const longest_circle = 1000

pub const shortest_ban = 2

// Only so many fingerprints are kept whole, in a ring that's longer than any circle.
const ring_size = 1024
type RingPlace = u16 where it < ring_size

// The gap is the number of visits since the last in the same bucket, or `ring_size` if it's too
// old.
type Visit { fingerprint: u64 = 0, gap: Gap = ring_size }
type Gap = Int where 0 < it <= ring_size

// The table never grows. A roster takes over the slot of any other, which is then forgotten, and
// two rosters could share a fingerprint. Either can only make a ban a little too short or too long.
pub type Memory {
  buckets: Box<[RingPlace; 1 << bucket_bits]>,  // where in the ring each was last visited
  ring: Box<[Visit; ring_size]>,                // by visit, which is numbered from 1
  ban_limit: Int,
  visits: Size = 0,
  last_change: Int = 0,    // This is the visit at which the ban last changed.
  usual_circle: Int = 16,  // This is a moving average of the visits between returns.
  pub readonly ban: Int = shortest_ban,
  pub readonly longest_ban: Int = shortest_ban,
  pub readonly returns: Int = 0,
  pub readonly seen: ProofOnly<List<u64>> = proof_only([]),  // every fingerprint so far, in order
}
  claim shortest_ban <= @ban <= @longest_ban <= @ban_limit
  claim @seen.size == @visits

  // The ring has each recent visit, and its gap passes over none in the same bucket.
  claim every at in max(@visits - ring_size, 0)..@visits {
    is_record_of(@ring[(at + 1) % ring_size], @seen, at)
  }

  // A recent visit's bucket leads to that visit, or to a later one in the same bucket.
  claim every at in max(@visits - ring_size, 0)..@visits {
    latest = @visits - 1 - (@visits - @buckets[bucket_of(@seen[at])]).floor_mod(ring_size)
    latest >= at and bucket_of(@seen[latest]) == bucket_of(@seen[at])
  }

spec fn is_record_of(visit: Visit, seen: [u64], at: Int) -> Bool {
  0 <= at < seen.size
    and visit.fingerprint == seen[at]
    and skips_none(seen, at, visit.gap, seen[at])
}

// Going back by a gap from a position leads to the last visit in this bucket, unless that's too
// old.
spec fn skips_none(seen: [u64], at: Int, gap: Int, fingerprint: u64) -> Bool {
  at <= seen.size
    and (gap == ring_size
      or (0 < gap <= at and bucket_of(seen[at - gap]) == bucket_of(fingerprint)))
    and every skipped in max(at - gap + 1, 0)..at {
      bucket_of(seen[skipped]) != bucket_of(fingerprint)
    }
}

// It's among the last 1,000 fingerprints, and none since has begun with the same 16 bits.
pub spec fn is_return(seen: [u64], fingerprint: u64) -> Bool {
  any at in max(seen.size - 1000, 0)..seen.size {
    seen[at] == fingerprint and has_kept_slot(seen, at, fingerprint)
  }
}

spec fn has_kept_slot(seen: [u64], at: Int, fingerprint: u64) -> Bool {
  every later in max(at + 1, 0)..seen.size { seen[later] >> 48 != fingerprint >> 48 }
}

pub fn Memory.new(ban_limit: Int) -> Memory {
  require ban_limit >= shortest_ban
  claim result.seen.is_empty() and result.returns == 0

  Memory { buckets: Box.of([0; 1 << bucket_bits]), ring: Box.of([Visit {}; ring_size]), ban_limit }
}

// Each return lengthens the ban by about an eighth. It shortens at the same rate whenever a circle
// of the usual length would have closed, and none did.
pub fn Memory.visit(edit self, fingerprint: u64) {
  claim @seen == old @seen + [fingerprint]
  claim @returns == old @returns + Int(is_return(old @seen, fingerprint))
  claim if @returns > old @returns {
    @ban > old @ban or @ban == @ban_limit
  } else {
    @ban <= old @ban
  }

  claim if @returns == old @returns and @visits - old @last_change > old @usual_circle {
    @ban < old @ban or @ban == shortest_ban
  }

  gap = @gap_in_bucket(fingerprint)
  closed = @circle_closed_by(fingerprint, gap)
  @visits += 1
  @seen = proof_only(@seen + [fingerprint])
  @buckets[bucket_of(fingerprint)] = u16(@visits % ring_size)
  @ring[@visits % ring_size] = Visit { fingerprint, gap }

  if closed is some(circle) {
    @returns += 1
    @usual_circle = (7 * @usual_circle + circle).ceil_div(8)
    @ban = min(@ban + @ban / 8 + 1, @ban_limit)
    @longest_ban = max(@longest_ban, @ban)
    @last_change = @visits
  } else if @visits - @last_change > @usual_circle {
    @ban = max(@ban - @ban / 8 - 1, shortest_ban)
    @last_change = @visits
  }
}

fn bucket_of(fingerprint: u64) -> Int { Int(fingerprint >> (64 - bucket_bits)) }

// A bucket's place in the ring may since have gone to a visit in another.
fn Memory.gap_in_bucket(self, fingerprint: u64) -> Gap {
  claim skips_none(@seen, @visits, result, fingerprint)

  place = @buckets[bucket_of(fingerprint)]
  gap = (@visits - place).floor_mod(ring_size) + 1
  is_current = (bucket_of(@ring[place].fingerprint) == bucket_of(fingerprint)) & (gap <= @visits)
  if is_current { gap } else { ring_size }
}

// Goes back through the bucket to the last visit in this slot, to see if it was the same roster's.
fn Memory.circle_closed_by(self, fingerprint: u64, gap: Gap) -> Int? {
  proved require skips_none(@seen, @visits, gap, fingerprint)
  claim (result is not none) == is_return(@seen, fingerprint)

  prove every other: u64 {
    ((other ^ fingerprint) >> 48 == 0) == (other >> 48 == fingerprint >> 48)
  } by bits

  var circle: Int = gap
  while circle <= longest_circle {
    invariant if circle <= longest_circle {
      circle <= @visits and bucket_of(@seen[@visits - circle]) == bucket_of(fingerprint)
    }

    invariant has_kept_slot(@seen, max(@visits - circle, @visits - longest_circle - 1), fingerprint)

    visit = @ring[(@visits + 1 - circle).floor_mod(ring_size)]
    if visit.fingerprint == fingerprint { return circle }
    if (visit.fingerprint ^ fingerprint) >> (64 - slot_bits) == 0 { break }
    circle += visit.gap
  }

  none
}
