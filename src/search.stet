// Tabu search. It always makes the cheapest move that's allowed, even a bad one, and then bans the
// people who moved from going back to those duties for a while.
//
// It goes in rounds: the first is from the roster that it's given, and each later one from a fresh
// start. A round's best roster may be worse than an earlier round's.
part proofs/search

import random
import ./blocking { change_is_safe }
import ./board { Board }
import ./fingerprint { Keys }
import ./lane_board { LaneBoard }
import ./lane_market { LaneMarket }
import ./market { Market }
import ./memory { Memory, shortest_ban }
import ./moves { MoveFinder, Placement, has_duty, is_within }
import ./pricing { changed }
import ./safety { is_safe }
import ./score { points_of }
import ./ward { Day, DayCount, Duty, Roster, Ward, off }

// In a ward of any size, so many moves cost nothing that the search can wander among equal rosters
// without ever coming back to one, and no ban would get it out. So after this many moves without
// progress, it clears a patch of the round's best roster and fills it again. These sizes did best
// in trials on wards of 8 to 60 people.
const patience = 10
const max_patch_people = 4
const max_patch_days = 7

// A search is circling if more than one move in this many is a return. In trials on ordinary wards,
// no more than about one in 400 was.
const circling_moves_per_return = 200

// The history is cut when it has this many changes that are no longer needed.
const spent_history = 128

pub data Outcome { roster: Roster, moves: Int, returns: Int, longest_ban: Int }

// What a search found, and the score that it worked out for that on the way.
type Proposal { outcome: Outcome, score: Int }

// The roster is safe, the score is its true one, and that's no worse than the start's.
spec fn is_good(proposal: Proposal, ward: Ward, start: Roster) -> Bool {
  is_safe(ward, proposal.outcome.roster)
    and proposal.score == points_of(ward, proposal.outcome.roster)
    and proposal.score <= points_of(ward, start)
}

// What would undo a change, and the move that it was made in.
type Reversal { placement: Placement, move_number: Size }

type ScoredRoster { roster: Roster, score: Int }

type Search<M> {
  market: M,
  people: u32,
  days: DayCount,
  keys: Keys,
  fingerprint: u64,
  memory: Memory,
  moves: Size = 0,
  round_best_score: Int,
  round_best_fingerprint: u64,
  rng: random.Rng,

  // This is the lowest score since the last patch was cleared, and the move that reached it.
  recent_low: Int,
  recent_low_move: Size = 0,

  // This is the best roster from before this round.
  earlier_best: ScoredRoster,

  // These are the counts of moves and returns when the round's best last got better.
  gain_move: Size = 0,
  gain_returns: Int = 0,

  // The latest changes, oldest first. The reversals from `first_ban` on are banned. The round's
  // best isn't copied: it's the current roster with the changes from `first_since_round_best` on
  // undone.
  history: List<Reversal> = [],
  first_ban: Size = 0,
  first_since_round_best: Size = 0,
  restored: List<u64>,  // While they're being undone, this has a bit for each spot that has been.

  ward: ProofOnly<Ward>,
  round_best: ProofOnly<Roster>,
}

// Returns the best roster that it finds in this many moves, or the start if none is better. The
// same seed gives the same answer. It ends early if the score falls to the goal.
pub fn improve(ward: Ward, start: Roster, max_moves: Int, seed: u64, goal: Int = 0) -> Outcome {
  require ward.fits(start), safety.breaches(ward, start).is_empty()
  claim terminates
  claim is_safe(ward, result.roster)
  claim result.roster == start or points_of(ward, result.roster) < points_of(ward, start)

  proposal = propose(ward, start, max_moves, seed, goal)
  best = proposal.outcome.roster

  // `propose` is proved to pass both checks. They cost little, and don't rest on the compiler's
  // vector code.
  if not safety.breaches(ward, best).is_empty() {
    panic("the search broke a rule of leave or rest")
  }

  points = score.points(ward, best)
  if points != proposal.score { panic("the search's score doesn't match a fresh count") }

  if points < score.points(ward, start) {
    proposal.outcome
  } else {
    Outcome { ..proposal.outcome, roster: start }
  }
}

// Both markets choose the same moves. The one with lanes is much faster, but can't hold every ward.
fn propose(ward: Ward, start: Roster, max_moves: Int, seed: u64, goal: Int) -> Proposal {
  proved require is_safe(ward, start)
  claim is_good(result, ward, start)

  // Each size is another copy of the code, to build and to prove, so they mostly double. 224 spares
  // the 200 people of bench/load.py's largest usual ward an empty row, which is worth about 4%.
  fast = match ward.staff.size {
    0..=32 => propose_with_lanes<32>(ward, start, max_moves, seed, goal)
    33..=64 => propose_with_lanes<64>(ward, start, max_moves, seed, goal)
    65..=128 => propose_with_lanes<128>(ward, start, max_moves, seed, goal)
    129..=224 => propose_with_lanes<224>(ward, start, max_moves, seed, goal)
    else => propose_with_lanes<256>(ward, start, max_moves, seed, goal)
  }

  fast else propose_plainly(ward, start, max_moves, seed, goal)
}

fn propose_plainly(ward: Ward, start: Roster, max_moves: Int, seed: u64, goal: Int) -> Proposal {
  proved require is_safe(ward, start)
  claim is_good(result, ward, start)

  market = Market.new(Board.new(ward, start), random.stream(seed, 0))
  Search.new(ward, start, market, seed).run(ward, max_moves, goal)
}

fn propose_with_lanes<n>(
  ward: Ward,
  start: Roster,
  max_moves: Int,
  seed: u64,
  goal: Int,
) -> Proposal? {
  proved require is_safe(ward, start)
  claim if result is some(proposal) { is_good(proposal, ward, start) }

  market = LaneMarket.new(try LaneBoard.new<n>(ward, start), random.stream(seed, 0))
  Search.new(ward, start, market, seed).run(ward, max_moves, goal)
}

fn Search.new<M: MoveFinder>(ward: Ward, start: Roster, take market: M, seed: u64) -> Search<M> {
  proved require is_safe(ward, start) and market.is_sound() and market.bans().is_empty()
  proved require identical(market.ward(), ward) and identical(market.rows(), start)
  claim result.is_between_moves() and identical(result.ward, ward)
  claim result.round_best_score == points_of(ward, start) and result.moves == 0
  claim result.has_true_earlier_best()

  spots = ward.staff.size * ward.days
  keys = Keys.new(ward)
  fingerprint = keys.fingerprint(start)
  Search {
    people: u32(ward.staff.size),
    days: ward.days,
    round_best_score: market.score(),
    recent_low: market.score(),
    earlier_best: ScoredRoster { roster: start, score: market.score() },
    market,
    keys,
    fingerprint,
    round_best_fingerprint: fingerprint,
    rng: random.stream(seed, 1),
    // A much longer ban would leave hardly any moves to choose from.
    memory: Memory.new(ban_limit: shortest_ban + spots / 2),
    restored: List.filled(spots.ceil_div(64), u64(0)),
    ward: proof_only(ward),
    round_best: proof_only(start),
  }
}

fn Search.run<M: MoveFinder>(take self, ward: Ward, max_moves: Int, goal: Int) -> Proposal {
  proved require @is_between_moves() and @has_true_earlier_best() and identical(ward, @ward)
  proved require @moves == 0
  claim is_good(result, old @ward, old @round_best)

  @memory.visit(@fingerprint)
  while @moves < max_moves and @round_best_score > goal {
    // The roster is safe after every move, and what it would return only gets better.
    invariant @is_between_moves()
      and @has_true_earlier_best()
      and @best_score() <= old @round_best_score
    invariant @moves - @recent_low_move <= patience

    // Each time around, it makes a move or else lifts a ban.
    decreases (max_moves - @moves, @history.size - @first_ban)

    if not @make_move() { break }
    if @market.score() < @recent_low { @note_low() }
    if @moves - @recent_low_move > patience {
      if @is_stuck() { @start_afresh(ward) } else { @escape() }
    }
  }

  @update_earlier_best()
  outcome = Outcome {
    roster: @earlier_best.roster,
    moves: @moves,
    returns: @memory.returns,
    longest_ban: @memory.longest_ban,
  }

  Proposal { outcome, score: @earlier_best.score }
}

fn Search.roster<M: MoveFinder>(self) -> Roster {
  proved require @is_on(@ward)
  claim result == @market.rows()

  List.filled_by(
    @people,
    person => List.filled_by(@days, day => @market.duty(u32(person), u32(day))),
  )
}

// Returns false if leave and rest allow no move at all.
fn Search.make_move<M: MoveFinder>(edit self) -> Bool {
  proved require @is_between_moves()
  claim @is_between_moves() and @round_best_score <= old @round_best_score

  // It moves, lifts a ban or gives up.
  claim @moves == old @moves + 1
    or (@moves == old @moves
      and @history.size == (old @history).size
      and (@first_ban > old @first_ban or not result))

  while @history.get(@first_ban) is some(ban) and @moves - ban.move_number >= @memory.ban {
    decreases @history.size - @first_ban

    _ = @lift_oldest_ban()
  }

  move = @market.best_move() else return @lift_oldest_ban()
  @moves += 1
  proof change_is_safe(@ward, @market.rows(), move.person, move.day, move.to)
  @place(Placement { person: move.person, day: move.day, duty: move.to })
  if move.partner is some(person) {
    proof change_is_safe(@ward, @market.rows(), person, move.day, move.from)
    @place(Placement { person, day: move.day, duty: move.from })
  }

  @memory.visit(@fingerprint)
  if @market.score() <= @round_best_score { @note_round_best() }
  @trim_history()
  true
}

fn Search.trim_history<M: MoveFinder>(edit self) {
  proved require @is_in_order()
  claim @is_in_order()

  spent = min(@first_ban, @first_since_round_best)
  if spent < max(spent_history, @history.size / 2) { return }
  @history.remove_range(0, spent)
  @first_ban -= spent
  @first_since_round_best -= spent
}

// Returns false if there's none.
fn Search.lift_oldest_ban<M: MoveFinder>(edit self) -> Bool {
  proved require @is_in_order()
  claim @is_in_order() and identical(@market.rows(), (old @market).rows())
  claim result == (old @first_ban < @history.size) and @first_ban == old @first_ban + Int(result)

  ban = @history.get(@first_ban) else return false
  @market.lift_ban(ban.placement)
  @first_ban += 1
  true
}

fn Search.note_low<M: MoveFinder>(edit self) {
  proved require @market.is_sound()
  claim @recent_low_move == @moves

  (@recent_low, @recent_low_move) = (@market.score(), @moves)
}

// Clears a patch of the round's best. The bans stop the next moves from simply putting it back.
fn Search.escape<M: MoveFinder>(edit self) {
  proved require @is_between_moves()
  claim @is_between_moves() and @round_best_score <= old @round_best_score
  claim @recent_low_move == @moves

  @return_to_round_best()
  days = 1 + @rng.below(min(max_patch_days, @days))
  first_day = @rng.below(@days - days + 1)
  for _ in 0..1 + @rng.below(max_patch_people) {
    person = u32(@rng.below(@people))
    @clear(person, first_day, first_day + days)
  }

  if @market.score() < @round_best_score { @note_round_best() }
  @note_low()
}

// A patch can't mend a roster whose shifts all have to move together, as in a rota of strict turns,
// and the cheapest moves may only ever refill it one way. The search then keeps coming back, or
// wanders among equal rosters. A larger ward gains more from patches and less from a fresh start,
// so it waits longer: 20 people for a month may wander for over a million moves.
fn Search.is_stuck<M: MoveFinder>(self) -> Bool {
  spots = Int(@people) * @days
  (moves, returns) = (@moves - @gain_move, @memory.returns - @gain_returns)
  is_circling = returns > spots and returns > moves / circling_moves_per_return
  is_circling or moves / spots > 4 * spots
}

// Puts the round's best aside, and begins a new round from a random roster, however bad.
fn Search.start_afresh<M: MoveFinder>(edit self, ward: Ward) {
  proved require @is_between_moves() and @has_true_earlier_best() and identical(ward, @ward)
  claim @is_between_moves()
    and @has_true_earlier_best()
    and @best_score() <= (old self).best_score()
  claim @recent_low_move == @moves

  @update_earlier_best()
  for person in 0..@people { @clear(u32(person), 0, @days) }

  while @lift_oldest_ban() { decreases @history.size - @first_ban }

  @fill_at_random(ward)
  @note_round_best()
  @note_gain()
  @note_low()
}

// Going outward from one day puts each shift close to the last, so that people fall into turns.
// Half of the rosters ignore the cover, since it may be wishes that ask for the shifts.
fn Search.fill_at_random<M: MoveFinder>(edit self, ward: Ward) {
  proved require @is_in_order() and is_safe(@ward, @market.rows()) and identical(ward, @ward)
  claim @is_in_order() and is_safe(@ward, @market.rows())

  follows_cover = @rng.chance(0.5)
  middle = @rng.below(@days)
  for step in 0..@days {
    day = if step <= middle { middle - step } else { step }
    first = @rng.below(ward.shifts.size)
    for turn in 0..ward.shifts.size {
      at = (first + turn) % ward.shifts.size
      wanted = if follows_cover { ward.cover[day][at] } else { @rng.below(Int(@people) + 1) }
      @fill_shift(day, u32(at + 1), wanted)
    }
  }
}

// Goes round the staff from anyone, until the shift has enough of those who may work it.
fn Search.fill_shift<M: MoveFinder>(edit self, day: Day, shift: Duty, wanted: Int) {
  proved require @is_in_order() and is_safe(@ward, @market.rows())
  proved require day < @days and off < shift <= @ward.shifts.size
  claim @is_in_order() and is_safe(@ward, @market.rows())

  var missing = wanted
  first = @rng.below(@people)
  for turn in 0..@people {
    invariant @is_in_order() and is_safe(@ward, @market.rows())

    if missing == 0 { break }
    placement = Placement { person: u32((first + turn) % @people), day: u32(day), duty: shift }
    if @market.duty(placement.person, placement.day) == off and @market.is_open(placement) {
      proof change_is_safe(@ward, @market.rows(), placement.person, day, shift)
      @place(placement)
      missing -= 1
    }
  }
}

// Taking people off their shifts can't break leave or rest.
inline fn Search.clear<M: MoveFinder>(edit self, person: u32, first_day: Size, end_day: Size) {
  proved require @is_in_order() and is_safe(@ward, @market.rows())
  proved require person < @people and end_day <= @days
  claim @is_in_order() and is_safe(@ward, @market.rows())

  for day in first_day..end_day {
    if @market.duty(person, u32(day)) != off {
      proof change_is_safe(@ward, @market.rows(), person, day, off)
      @place(Placement { person, day: u32(day), duty: off })
    }
  }
}

inline fn Search.place<M: MoveFinder>(edit self, placement: Placement) {
  proved require @is_in_order() and is_within(placement, @ward)
  claim @is_in_order()
  claim identical(
    @market.rows(),
    changed((old @market).rows(), placement.person, placement.day, placement.duty),
  )

  reversal = Placement { ..placement, duty: @market.duty(placement.person, placement.day) }
  @keys.prefetch(placement)
  @market.assign(placement)
  @market.ban(reversal)
  @history.push(Reversal { placement: reversal, move_number: @moves })
  prove identical(
    @history[@first_since_round_best..][..@history.size - 1 - @first_since_round_best],
    (old @history)[@first_since_round_best..],
  )
  @fingerprint ^= @keys.change(placement, reversal.duty)
}

inline fn Search.note_round_best<M: MoveFinder>(edit self) {
  proved require @is_on(@ward)
  claim identical(@round_best, @market.rows())
    and @round_best_score == points_of(@ward, @round_best)
  claim leads_back(@history, @first_since_round_best, @market.rows(), @round_best)

  if @market.score() < @round_best_score { @note_gain() }
  (@round_best_score, @round_best_fingerprint) = (@market.score(), @fingerprint)
  @first_since_round_best = @history.size
  @round_best = proof_only(@market.rows())
}

fn Search.note_gain<M: MoveFinder>(edit self) {
  (@gain_move, @gain_returns) = (@moves, @memory.returns)
}

// Goes back to the round's best, which replaces the earlier best unless that's better.
fn Search.update_earlier_best<M: MoveFinder>(edit self) {
  proved require @is_in_order() and @has_true_earlier_best()
  claim @is_between_moves()
    and @has_true_earlier_best()
    and @earlier_best.score == (old self).best_score()

  @return_to_round_best()
  if @round_best_score <= @earlier_best.score {
    @earlier_best = ScoredRoster { roster: @roster(), score: @round_best_score }
  }
}

// Where a spot has changed several times, its first reversal has the duty to go back to.
fn Search.return_to_round_best<M: MoveFinder>(edit self) {
  proved require @is_in_order()
  claim @is_between_moves()
    and @round_best_score == old @round_best_score
    and identical(@market.rows(), @round_best)

  spec changes = @history[@first_since_round_best..]
  for at in @first_since_round_best..@history.size {
    invariant @is_on(@ward)
      and identical(@market.bans(), (old @market).bans())
      and @restored.size == (old @restored).size

    invariant every person in 0..@people {
      every day in 0..@days {
        undone = first_duty(changes[..at - @first_since_round_best], person, day)
        has_bit(@restored, person * @days + day) == (undone is not none)
          and @market.rows()[person][day] == (undone else (old @market).rows()[person][day])
      }
    }

    placement = @history[at].placement
    prove identical(
      changes[..at + 1 - @first_since_round_best][..at - @first_since_round_best],
      changes[..at - @first_since_round_best],
    )
    if not set_bit(edit @restored, @spot(placement)) { @market.assign(placement) }
  }

  prove @market.rows() == @round_best
  for at in @first_since_round_best..@history.size {
    invariant every spot in 0..64 * @restored.size {
      if has_bit(@restored, spot) { @has_spot(at, spot) }
    }

    @restored[@spot(@history[at].placement) / 64] = 0
  }

  @fingerprint = @round_best_fingerprint
  @note_round_best()
}

// Returns true if it was already set.
inline fn set_bit(edit bits: [u64], at: Size) -> Bool {
  claim result == has_bit(old bits, at)
  claim every other: Int {
    has_bit(bits, other) == (has_bit(old bits, other) or other == at)
  }

  (word, bit) = (bits[at / 64], u64(1) << (at % 64))

  bits[at / 64] = word | bit
  word & bit != 0
}

fn Search.spot<M: MoveFinder>(self, placement: Placement) -> Size {
  Int(placement.person) * @days + placement.day
}
