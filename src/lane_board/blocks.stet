// Keeps a LaneBoard's counts of the reasons against each change: rest, runs and bans.
part of lane_board

inline fn LaneBoard.reblock<n>(
  edit self,
  person: Staffer,
  day: Day,
  from: LaneDuty,
  to: LaneDuty,
  was: ProofOnly<Roster>,
) {
  proved require @has_shape() and @has_states() and @ward.is_shape_of(was)
  proved require @has_blocks_for(was, @people) and @has_worked(was, @people)
  proved require person < @people and day < @ward.days and from == was[person][day] and from != to
  proved require identical(@rows, changed(was, person, day, u32(to)))
  claim never panics
  claim @follows(old self) and @has_blocks_for(@rows, @people) and @has_worked(@rows, @people)

  spec (staffer, row, next) = (@ward.staff[person], was[person], @rows[person])
  prove identical(next, row.with_item_at(day, u32(to)))
  proof reasons_change(@ward, staffer, row, day, u32(to))
  prove every other in 0..@ward.days {
    every taken in 0..max_duties {
      0
        <= @blocks(person, other, taken) - shifts_against(@ward, staffer, row, other, taken)
        <= max_blocks_for_ban + 1
    }
  }

  @move_clashes(person, day, from, to)
  if from == off { @update_runs(person, day, 1, was) }
  if to == off { @update_runs(person, day, -1, was) }
  prove @has_changed(
    old self,
    person,
    (other, taken) => shifts_against(@ward, staffer, next, other, taken)
      - shifts_against(@ward, staffer, row, other, taken),
  )
}

// This leaves room in the list for the changes to runs.
inline fn LaneBoard.move_clashes<n>(
  edit self,
  person: Staffer,
  day: Day,
  from: LaneDuty,
  to: LaneDuty,
) {
  proved require @can_block(person, 0) and from != to
  proved require @can_add(person, (other, taken) => Int(does_clash(@ward, to, other - day, taken)))
  proved require @can_add(
    person,
    (other, taken) => Int(does_clash(@ward, to, other - day, taken))
      - Int(does_clash(@ward, from, other - day, taken)),
  )
  claim @can_block(person, 3 * (max_duties - 1))
  claim @has_changed(
    old self,
    person,
    (other, taken) => Int(does_clash(@ward, to, other - day, taken))
      - Int(does_clash(@ward, from, other - day, taken)),
  )

  // Adding first keeps a cell that both duties block from opening in between.
  @repriced.make_room(@most_changes)
  if to != off { @block_clashes(person, day, to, 1) }
  if from != off { @block_clashes(person, day, from, -1) }
}

// Forbids a placement until `lift_ban` has been called as many times.
pub inline fn LaneBoard.ban<n>(edit self, placement: Placement) {
  require placement.person < @people, placement.day < @days(), placement.duty < @duties
  proved require @is_sound()
  claim never panics
  claim @is_sound() and @lists_closings_since(old self) and @bans == old @bans + [placement]

  Placement { person, day, duty } = placement
  @bans = proof_only(@bans + [placement])
  if @strip(person, day).blocks[duty][day % lanes] >= max_blocks_for_ban {
    @excess_bans.push(placement)
    return
  }

  @repriced.make_room(1)
  @block(person, day, duty, 1)
}

pub inline fn LaneBoard.lift_ban<n>(edit self, placement: Placement) {
  require placement.person < @people, placement.day < @days(), placement.duty < @duties
  proved require @is_sound() and @bans.has(placement)
  claim never panics
  claim @is_sound() and @lists_closings_since(old self) and @bans == lifted(old @bans, placement)

  proof ban_is_lifted(@bans, placement)
  prove bans_on(@bans, placement.person, placement.day, placement.duty) > 0
  @bans = proof_only(lifted(@bans, placement))
  if not @excess_bans.is_empty() and @excess_bans.find(placement) is some(at) {
    _ = @excess_bans.swap_remove(at)
    proof ban_is_swapped_out(old @excess_bans, at)
    return
  }

  prove bans_on(@excess_bans, placement.person, placement.day, placement.duty) == 0
  @repriced.make_room(1)
  @block(placement.person, placement.day, placement.duty, -1)
}

inline fn LaneBoard.block<n>(edit self, person: Staffer, day: Day, duty: LaneDuty, change: Step) {
  proved require @can_block(person, 1) and day < @ward.days and change != 0
  proved require 0 <= @blocks(person, day, duty) + change <= 255
  claim @has_added(old self, person, 1, (other, taken) => if other == day and taken == duty {
    change
  } else {
    0
  })

  edit blocks = @strips[person * @pages + day / lanes].blocks[duty][day % lanes]
  has_flipped = blocks == u8(Int(change < 0))
  blocks = u8(blocks + change)
  @columns[day].states[person] = flip_if(has_flipped, @columns[day].states[person], duty)
  @repriced.push_if(has_flipped, person, day, duty)
}

inline fn flip_if(is_wanted: Bool, state: u8, duty: LaneDuty) -> u8 {
  claim duty_in(result) == duty_in(state)
  claim every taken in 0..max_duties {
    is_blocked(result, taken) == (is_blocked(state, taken) != (is_wanted and taken == duty))
  }

  state ^ u8(Int(is_wanted) << duty)
}

// The day may be one from the roster before.
inline fn LaneBoard.block_clashes<n>(
  edit self,
  person: Staffer,
  day: Int,
  duty: LaneDuty,
  change: Step,
) {
  proved require @can_block(person, @clashes[duty].size)
    and day.abs() <= Size.max_items()
    and change != 0
  proved require @can_add(person, (other, taken) => if does_clash(@ward, duty, other - day, taken) {
    change
  } else {
    0
  })

  claim @has_added(
    old self,
    person,
    @clashes[duty].size,
    (other, taken) => if does_clash(@ward, duty, other - day, taken) { change } else { 0 },
  )

  for at in 0..@clashes[duty].size {
    invariant @has_added(
      old self,
      person,
      at,
      (other, taken) => change * times_listed(@clashes[duty][..at], other - day, taken),
    )

    clash = @clashes[duty][at]
    other_day = day + clash.days_later
    prove times_listed(@clashes[duty][..at], clash.days_later, clash.duty)
      < times_listed(@clashes[duty], clash.days_later, clash.duty)
    if 0 <= other_day < @columns.size { @block(person, other_day, clash.duty, change) }
  }
}

inline fn LaneBoard.block_shifts_if<n>(
  edit self,
  is_wanted: Bool,
  person: Staffer,
  day: Int,
  change: Step,
) {
  proved require @can_block(person, max_duties - 1) and change != 0
  proved require if is_wanted {
    0 <= day < @ward.days
      and every taken in 1..max_duties { 0 <= @blocks(person, day, taken) + change <= 255 }
  }

  claim @has_added(
    old self,
    person,
    max_duties - 1,
    (other, taken) => if is_wanted and other == day and taken != off { change } else { 0 },
  )

  if not is_wanted { return }
  for duty in 1..max_duties {
    invariant @has_added(
      old self,
      person,
      duty - 1,
      (other, taken) => if other == day and off < taken < duty { change } else { 0 },
    )

    @block(person, day, duty, change)
  }
}

// A day off is full if working it would make too long a run. When a day changes to work (1) or to
// rest (-1), that can only alter the day itself and the nearest day off on each side.
inline fn LaneBoard.update_runs<n>(
  edit self,
  person: Staffer,
  day: Day,
  change: Step,
  was: ProofOnly<Roster>,
) {
  proved require @can_block(person, 3 * (max_duties - 1)) and day < @ward.days and change != 0
  proved require @ward.is_shape_of(was) and @has_worked(was, @people)
  proved require identical(@rows, changed(was, person, day, @rows[person][day]))
    and (@rows[person][day] == off) != (was[person][day] == off)
  proved require @can_add(
    person,
    (other, taken) => run_blocks(
      @ward,
      @ward.staff[person],
      was[person],
      day,
      change,
      other,
      taken,
    ),
  )
  claim @has_changed(
    old self,
    person,
    (other, taken) => run_blocks(
      @ward,
      @ward.staff[person],
      was[person],
      day,
      change,
      other,
      taken,
    ),
  )
  claim @has_worked(@rows, @people)

  limit = @max_run else return
  window = @flip_worked(person, day, was)
  spec (staffer, row) = (@ward.staff[person], was[person])
  ends = RunEnds.new(window, day, @columns.size, limit, proof_only(staffer), proof_only(row))
  prove every other in 0..@ward.days {
    every taken in 0..max_duties {
      run_blocks(@ward, staffer, row, day, change, other, taken)
        == ends.blocks(change, other, taken)
    }
  }

  @block_run_ends(person, ends, change)
}

// A day that has changed and the nearest day off on each side, with whether each is affected.
type RunEnds { day: Int, left: Int, right: Int, is_own: Bool, is_left: Bool, is_right: Bool }

inline fn RunEnds.new(
  window: u64,
  day: Day,
  days: Size,
  limit: DayCount,
  person: ProofOnly<Person>,
  row: ProofOnly<List<Duty>>,
) -> RunEnds {
  proved require day < row.size
    and limit < run_reach
    and days == row.size
    and shows(window, person, row, day)
  claim result.are_within(days)
  claim every other in 0..days {
    every change: Step {
      filling(person, row, limit, day, change, other) == result.filling(change, other)
    }
  }

  (before, left_run) = runs_before(window)
  (after, right_run) = runs_after(window)
  (left, right) = (day - before - 1, day + after + 1)
  RunEnds {
    day,
    left,
    right,
    is_own: before + after >= limit,
    is_left: (left >= 0) & (left_run < limit) & (left_run + 1 + after >= limit),
    is_right: (right < days) & (right_run < limit) & (right_run + 1 + before >= limit),
  }
}

inline fn LaneBoard.block_run_ends<n>(edit self, person: Staffer, ends: RunEnds, change: Step) {
  proved require @can_block(person, 3 * (max_duties - 1))
    and change != 0
    and ends.are_within(@ward.days)
  proved require @can_add(person, (other, taken) => ends.blocks(change, other, taken))
  claim @has_changed(old self, person, (other, taken) => ends.blocks(change, other, taken))

  @block_shifts_if(ends.is_own, person, ends.day, -change)
  prove @has_changed(old self, person, (other, taken) => if other == ends.day {
    ends.blocks(change, other, taken)
  } else {
    0
  })

  @block_shifts_if(ends.is_left, person, ends.left, change)
  prove @has_changed(old self, person, (other, taken) => if other != ends.right {
    ends.blocks(change, other, taken)
  } else {
    0
  })

  @block_shifts_if(ends.is_right, person, ends.right, change)
}

// Returns the bits around that day, as they were.
inline fn LaneBoard.flip_worked<n>(
  edit self,
  person: Staffer,
  day: Day,
  was: ProofOnly<Roster>,
) -> u64 {
  proved require @has_shape() and person < @people and day < @ward.days and @max_run is not none
  proved require @ward.is_shape_of(was) and @has_worked(was, @people)
  proved require identical(@rows, changed(was, person, day, @rows[person][day]))
    and (@rows[person][day] == off) != (was[person][day] == off)
  claim @has_worked(@rows, @people)
  claim shows(result, @ward.staff[person], was[person], day)

  window = read_window(@worked, person * @bytes_per_person, day)
  flip_bit(edit @worked, person * @bytes_per_person, day + run_reach)
  window
}

// Returns the 57 bits from this one on.
inline fn read_window(bits: [u8], row: Size, first: Size) -> u64 {
  proved require row + first / 8 + 8 <= bits.size
  claim every at in 0..=2 * run_reach { is_set(result, at) == has_bit(bits, row, first + at) }

  word = bits.load_le64(row + first / 8)
  prove every byte in 0..8 {
    every bit in 0..8 {
      is_set(word, 8 * byte + bit) == is_set(bits[row + first / 8 + byte], bit)
    }
  }

  word >> (first % 8)
}

inline fn flip_bit(edit bits: [u8], row: Size, bit: Size) {
  proved require row + bit / 8 < bits.size
  claim every at, byte in bits {
    every place in 0..8 {
      is_set(byte, place)
        == (is_set((old bits)[at], place) != (at == row + bit / 8 and place == bit % 8))
    }
  }

  bits[row + bit / 8] ^= u8(1 << (bit % 8))
}

// Returns the run that leads up to the window's middle, and then that with the run before it too. A
// run that goes out of sight is already too long for its length to matter.
inline fn runs_before(window: u64) -> (Int, Int) {
  claim is_run_down(window, run_reach, result.0)
  claim if result.0 == run_reach {
    result.1 == run_reach
  } else {
    is_run_down(window, run_reach - result.0 - 1, result.1 - result.0)
  }

  earlier = window <<% (64 - run_reach)
  run = (~earlier).leading_zeros()
  (run, run + (~(earlier <<% (run + 1))).leading_zeros())
}

inline fn runs_after(window: u64) -> (Int, Int) {
  claim is_run_up(window, run_reach, result.0)
  claim if result.0 == run_reach {
    result.1 == run_reach
  } else {
    is_run_up(window, run_reach + result.0 + 1, result.1 - result.0)
  }

  later = (window >> (run_reach + 1)) & ((1 << run_reach) - 1)
  run = (~later).trailing_zeros()
  (run, run + (~(later >> (run + 1))).trailing_zeros())
}
