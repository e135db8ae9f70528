// Tabu search. It always makes the cheapest move that's allowed, even a bad one, and then bans the
// people who moved from going back to those duties for a while.
import random
import ./board { Board }
import ./fingerprint { Keys }
import ./lane_board { LaneBoard }
import ./lane_market { LaneMarket }
import ./market { Market }
import ./memory { Memory, shortest_ban }
import ./moves { MoveFinder, Placement }
import ./safety { is_safe }
import ./score { points_of }
import ./ward { DayCount, Roster, Ward, off }

// In a ward of any size, so many moves cost nothing that the search can wander among equal rosters
// without ever coming back to one, and no ban would get it out. So after this many moves without
// progress, it clears a patch of the best roster and fills it again. These sizes did best in trials
// on wards of 8 to 60 people.
const patience = 10
const max_patch_people = 4
const max_patch_days = 7

// The history is cut when it has this many changes that are no longer needed.
const spent_history = 128

pub data Outcome { roster: Roster, moves: Int, returns: Int, longest_ban: Int }

// What a search found, and the score that it worked out for that on the way.
type Proposal { outcome: Outcome, score: Int }

// What would undo a change, and the move that it was made in.
type Reversal { placement: Placement, move_number: Size }

type Search<M> {
  market: M,
  people: u32,
  days: DayCount,
  keys: Keys,
  fingerprint: u64,
  memory: Memory,
  moves: Size = 0,
  best_score: Int,
  best_fingerprint: u64,
  rng: random.Rng,

  // This is the lowest score since the last patch was cleared, and the move that reached it.
  recent_low: Int,
  recent_low_move: Size = 0,

  // The latest changes, oldest first. The reversals from `first_ban` on are banned. The best roster
  // isn't copied: it's the current one with the changes from `first_since_best` on undone.
  history: List<Reversal> = [],
  first_ban: Size = 0,
  first_since_best: Size = 0,
  restored: List<u64>,  // While they're being undone, this has a bit for each spot that has been.
}

// Returns the best roster that it finds in this many moves, or the start if none is better. The
// same seed gives the same answer.
pub fn improve(ward: Ward, start: Roster, max_moves: Int, seed: u64) -> Outcome {
  require ward.fits(start), safety.breaches(ward, start).is_empty()
  claim is_safe(ward, result.roster)
  claim points_of(ward, result.roster) <= points_of(ward, start)

  proposal = propose(ward, start, max_moves, seed)
  best = proposal.outcome.roster

  // The search only proposes. The plain check and the plain count decide.
  if not safety.breaches(ward, best).is_empty() {
    panic("the search broke a rule of leave or rest")
  }

  points = score.points(ward, best)
  if points != proposal.score { panic("the search's score doesn't match a fresh count") }

  if points < score.points(ward, start) {
    proposal.outcome
  } else {
    Outcome { ..proposal.outcome, roster: start }
  }
}

// Both markets choose the same moves. The one with lanes is much faster, but can't hold every ward.
fn propose(ward: Ward, start: Roster, max_moves: Int, seed: u64) -> Proposal {
  fast = match ward.staff.size {
    0..=32 => propose_with_lanes<32>(ward, start, max_moves, seed)
    33..=64 => propose_with_lanes<64>(ward, start, max_moves, seed)
    65..=128 => propose_with_lanes<128>(ward, start, max_moves, seed)
    129..=224 => propose_with_lanes<224>(ward, start, max_moves, seed)
    else => propose_with_lanes<256>(ward, start, max_moves, seed)
  }

  fast else propose_plainly(ward, start, max_moves, seed)
}

fn propose_plainly(ward: Ward, start: Roster, max_moves: Int, seed: u64) -> Proposal {
  market = Market.new(Board.new(ward, start), random.stream(seed, 0))
  Search.new(ward, start, market, seed).run(max_moves)
}

fn propose_with_lanes<n>(ward: Ward, start: Roster, max_moves: Int, seed: u64) -> Proposal? {
  market = LaneMarket.new(try LaneBoard.new<n>(ward, start), random.stream(seed, 0))
  Search.new(ward, start, market, seed).run(max_moves)
}

fn Search.new<M: MoveFinder>(ward: Ward, start: Roster, take market: M, seed: u64) -> Search<M> {
  spots = ward.staff.size * ward.days
  keys = Keys.new(ward)
  fingerprint = keys.fingerprint(start)
  Search {
    people: u32(ward.staff.size),
    days: ward.days,
    best_score: market.score(),
    recent_low: market.score(),
    market,
    keys,
    fingerprint,
    best_fingerprint: fingerprint,
    rng: random.stream(seed, 1),
    // A much longer ban would leave hardly any moves to choose from.
    memory: Memory.new(ban_limit: shortest_ban + spots / 2),
    restored: List.filled(spots.ceil_div(64), u64(0)),
  }
}

fn Search.run<M: MoveFinder>(take self, max_moves: Int) -> Proposal {
  @memory.visit(@fingerprint)
  while @moves < max_moves and @best_score > 0 {
    if not @make_move() { break }
    if @market.score() < @recent_low { @note_low() }
    if @moves - @recent_low_move > patience { @escape() }
  }

  @return_to_best()
  outcome = Outcome {
    roster: @roster(),
    moves: @moves,
    returns: @memory.returns,
    longest_ban: @memory.longest_ban,
  }

  Proposal { outcome, score: @best_score }
}

fn Search.roster<M: MoveFinder>(self) -> Roster {
  List.filled_by(
    @people,
    person => List.filled_by(@days, day => @market.duty(u32(person), u32(day))),
  )
}

// Returns false if leave and rest allow no move at all.
fn Search.make_move<M: MoveFinder>(edit self) -> Bool {
  while @history.get(@first_ban) is some(ban) and @moves - ban.move_number >= @memory.ban {
    _ = @lift_oldest_ban()
  }

  move = @market.best_move() else return @lift_oldest_ban()
  @moves += 1
  @place(Placement { person: move.person, day: move.day, duty: move.to })
  if move.partner is some(person) { @place(Placement { person, day: move.day, duty: move.from }) }

  @memory.visit(@fingerprint)
  if @market.score() <= @best_score { @keep_as_best() }
  @trim_history()
  true
}

fn Search.trim_history<M: MoveFinder>(edit self) {
  spent = min(@first_ban, @first_since_best)
  if spent < max(spent_history, @history.size / 2) { return }
  @history.remove_range(0, spent)
  @first_ban -= spent
  @first_since_best -= spent
}

// Returns false if there's none.
fn Search.lift_oldest_ban<M: MoveFinder>(edit self) -> Bool {
  ban = @history.get(@first_ban) else return false
  @market.lift_ban(ban.placement)
  @first_ban += 1
  true
}

fn Search.note_low<M: MoveFinder>(edit self) {
  (@recent_low, @recent_low_move) = (@market.score(), @moves)
}

// Taking people off their shifts can't break leave or rest, and the bans stop the next moves from
// simply putting them back.
fn Search.escape<M: MoveFinder>(edit self) {
  @return_to_best()
  days = 1 + @rng.below(min(max_patch_days, @days))
  first_day = @rng.below(@days - days + 1)
  for _ in 0..1 + @rng.below(max_patch_people) {
    person = u32(@rng.below(@people))
    for day in first_day..first_day + days {
      if @market.duty(person, u32(day)) != off {
        @place(Placement { person, day: u32(day), duty: off })
      }
    }
  }

  @note_low()
}

fn Search.place<M: MoveFinder>(edit self, placement: Placement) {
  reversal = Placement { ..placement, duty: @market.duty(placement.person, placement.day) }
  @keys.prefetch(placement)
  @market.assign(placement)
  @market.ban(reversal)
  @history.push(Reversal { placement: reversal, move_number: @moves })
  @fingerprint ^= @keys.change(placement, reversal.duty)
}

fn Search.keep_as_best<M: MoveFinder>(edit self) {
  (@best_score, @best_fingerprint) = (@market.score(), @fingerprint)
  @first_since_best = @history.size
}

// Where a spot has changed several times, its first reversal has the duty to go back to.
fn Search.return_to_best<M: MoveFinder>(edit self) {
  for at in @first_since_best..@history.size {
    placement = @history[at].placement
    spot = @spot(placement)
    bit = u64(1) << (spot % 64)
    if @restored[spot / 64] & bit == 0 { @market.assign(placement) }
    @restored[spot / 64] |= bit
  }

  for at in @first_since_best..@history.size { @restored[@spot(@history[at].placement) / 64] = 0 }
  if @market.score() != @best_score { panic("the way back leads to the best roster") }
  @fingerprint = @best_fingerprint
  @keep_as_best()
}

fn Search.spot<M: MoveFinder>(self, placement: Placement) -> Size {
  Int(placement.person) * @days + placement.day
}
