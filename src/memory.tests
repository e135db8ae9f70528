import random

// The top bits choose the slot, so these all have their own.
fn print_of(roster: Int) -> u64 { u64(roster) << (64 - slot_bits) }

test "going in a circle lengthens the ban, as far as its limit" {
  var memory = Memory.new(40)
  for roster in 0..5 { memory.visit(print_of(roster)) }
  expect memory.returns == 0 and memory.ban == shortest_ban

  memory.visit(print_of(0))
  expect memory.returns == 1 and memory.ban == shortest_ban + 1

  for visit in 1..100 { memory.visit(print_of(visit % 5)) }
  expect memory.returns == 100 and memory.ban == 40
}

test "new ground shortens the ban again" {
  var memory = Memory.new(40)
  for visit in 0..100 { memory.visit(print_of(visit % 5)) }
  for roster in 5..500 { memory.visit(print_of(roster)) }
  expect memory.ban == shortest_ban and memory.longest_ban == 40
}

test "a return counts only if it's recent" {
  circle = each(longest_circle, longest_circle + 1)
  var memory = Memory.new(40)
  for visit in 0..=circle { memory.visit(print_of(visit % circle)) }
  expect memory.returns == Int(circle == longest_circle)
}

test "rosters that share a slot aren't taken for each other" {
  var memory = Memory.new(40)
  for fingerprint in [u64(1), 2, 1, 2] { memory.visit(fingerprint) }
  expect memory.returns == 0
}

// The plain version keeps the whole fingerprint, and the number of its last visit, in each slot.
test "it finds the returns and circles that a plain table does" (seed: u64) {
  var rng = random.new(seed)
  (rosters, spread) = (1 + rng.below(1500), 1 + rng.below(40))
  var memory = Memory.new(40), slots = Map<u64, (u64, Int)>(), returns = 0, usual_circle = 16
  for visit in 1..3000 {
    fingerprint = print_of(rng.below(rosters) * spread) | u64(Int(rng.chance(0.1)))
    slot = fingerprint >> (64 - slot_bits)
    if slots.get(slot) is some((seen, at))
        and seen == fingerprint
        and visit - at <= longest_circle {
      returns += 1
      usual_circle = (7 * usual_circle + visit - at).ceil_div(8)
    }

    slots[slot] = (fingerprint, visit)
    memory.visit(fingerprint)
    expect memory.returns == returns and memory.usual_circle == usual_circle
  }
}

test "a visit that the ring has overwritten isn't a return" {
  circle = each(ring_size - 1, ring_size, ring_size + 1, 2 * ring_size + 5)
  var memory = Memory.new(40)
  for visit in 0..=circle { memory.visit(print_of(visit % circle)) }
  expect memory.returns == 0
}
