import ./board { forbidden }
import ./helpers { safe_rows }
import ./samples { night, random_ward, row, ward_of }
import ./score { points }
import ./ward { Day, Duty, Leave, Person, RestRules, Wish }

fn plain_search(ward: Ward, start: Roster, seed: u64) -> Search<Market> {
  Search.new(ward, start, Market.new(Board.new(ward, start), random.stream(seed, 0)), seed)
}

test "wherever it's stopped, the roster is safe and no worse than its start" (
  seed: u64,
  moves: u8,
) {
  var rng = random.new(seed)
  ward = random_ward(edit rng)
  var roster = ward.empty_roster()
  for limit in [Int(moves) % 8, Int(moves)] {
    outcome = improve(ward, roster, limit, seed)
    expect outcome.moves <= limit
    expect safety.breaches(ward, outcome.roster).is_empty()
    expect outcome.roster == roster or points(ward, outcome.roster) < points(ward, roster)
    roster = outcome.roster
  }
}

test "the search ends the same way with either market" (seed: u64) {
  var rng = random.new(seed)
  ward = random_ward(edit rng, max_people: 6, max_days: 12)
  var start = ward.empty_roster()
  for _ in 0..2 {
    proposal = propose(ward, start, 200, seed, 0)
    expect proposal == propose_plainly(ward, start, 200, seed, 0)
    start = proposal.outcome.roster
  }
}

test "a ward at the edge of what each size of lanes holds ends the same way too" {
  people = each(32, 33, 64, 65, 128, 129, 224, 225, 256, 257)
  wishes = [Wish { request: :total(none, 1, 1), weight: 30 }]
  staff = List.filled_by(people, at => Person { name: "P{at}", wishes })
  ward = ward_of(2, staff, needed: 3, rest: RestRules { minutes: 0, max_run: 1 })
  start = ward.empty_roster()
  expect propose(ward, start, 60, 1, 0) == propose_plainly(ward, start, 60, 1, 0)
}

test "a longer limit on runs than the lanes can see is still kept" {
  limit = each(27, 28, 29)
  ward =
    ward_of(32, [Person { name: "Ann" }], needed: 1, rest: RestRules { minutes: 0, max_run: limit })
  expect points(ward, improve(ward, ward.empty_roster(), 200, 1).roster) == 1000 * (3 * 32 - 31)
}

test "it stops at a perfect roster" {
  ward = ward_of(7, List.filled_by(5, at => Person { name: "P{at}" }), needed: 1)
  outcome = improve(ward, ward.empty_roster(), 10_000, 1)
  expect points(ward, outcome.roster) == 0 and outcome.moves < 1000
}

test "it stops if nobody can work, whatever they wish" {
  eager = Wish { request: :avoid(off, [0, 1]), weight: 1_000_000 }
  away = Person { name: "Ann", leave: [Leave { first: 0, last: 1 }], wishes: [eager] }
  ward = ward_of(2, List.filled(each(0, 1), away), needed: 1)
  outcome = improve(ward, ward.empty_roster(), 10_000, 1)
  expect outcome.moves == 0 and outcome.roster == ward.empty_roster()
}

test "it stops if there are no shifts to work" {
  eager = Person { name: "Ann", wishes: [Wish { request: :avoid(off, [0]), weight: 5 }] }
  ward = Ward { ..ward_of(2, [eager]), shifts: [], cover: [[], []] }
  expect improve(ward, ward.empty_roster(), 100, 1).moves == 0
}

test "in a ward with few rosters it notices circles, and bans for longer" {
  ward = ward_of(3, [Person { name: "Ann" }, Person { name: "Bo" }], needed: 1)
  outcome = improve(ward, ward.empty_roster(), 500, 1)
  expect outcome.moves == 500 and outcome.returns > 0 and outcome.longest_ban > shortest_ban
}

test "a move isn't reversed while it's banned" {
  ward = ward_of(4, List.filled_by(4, at => Person { name: "P{at}" }), needed: 2)
  var search = plain_search(ward, ward.empty_roster(), 1)
  var history: List<Roster> = [ward.empty_roster()]
  for _ in 0..200 {
    expect search.make_move()
    now = search.roster()
    recent = history.last_items(shortest_ban + 1)
    for person, duties in now {
      for day, duty in duties {
        if duty != recent[recent.size - 1][person][day] {
          expect recent.all(past => past[person][day] != duty)
        }
      }
    }

    history.push(now)
  }
}

// Tries every change of duty, alone and with each partner, at the board's own prices.
fn lowest_price(board: Board) -> Int? {
  var prices = List<Int>()
  staff = List.filled_by(board.people, at => u32(at))
  for day in List.filled_by(board.days, at => u32(at)) {
    for person in staff {
      from = board.duty(person, day)
      for to in List.filled_by(board.duties, at => u32(at)).filter(duty => duty != from) {
        own = board.price(person, day, from, to)
        prices.push(own + board.leaving_price(day, from) + board.joining_price(day, to))
        for partner in staff.filter(other => board.duty(other, day) == to) {
          prices.push(own + board.price(partner, day, to, from))
        }
      }
    }
  }

  prices.filter(price => price < forbidden / 2).min()
}

test "the market's move is still the cheapest after the search goes back and clears a patch" (
  seed: u64,
) {
  var rng = random.new(seed)
  ward = random_ward(edit rng, max_people: 8, max_days: 10)
  var search = plain_search(ward, ward.empty_roster(), seed)
  for _ in 0..60 {
    if rng.chance(0.15) { search.escape() } else { _ = search.make_move() }
    var market = copy search.market
    expect market.best_move()?.price == lowest_price(market.board)
  }
}

test "the running fingerprint is the roster's, even after a patch is cleared" (seed: u64) {
  var rng = random.new(seed)
  ward = random_ward(edit rng)
  var search = plain_search(ward, ward.empty_roster(), seed)
  for step in 0..40 {
    if step % 8 == 7 { search.escape() } else { _ = search.make_move() }
    expect search.fingerprint == search.keys.fingerprint(search.roster())
  }
}

test "a roster that's better for having a patch cleared isn't thrown away" {
  ward = ward_of(1, [Person { name: "Ann" }], needed: 0)
  var search = plain_search(ward, [row("E")], 1)
  search.escape()
  expect search.roster() == [row(".")]
  expect search.run(ward, 0, 0).outcome.roster == [row(".")]
}

test "after a fresh start, both markets still make the same, cheapest move" (seed: u64) {
  var rng = random.new(seed)
  (people, days) = [(4, 8), (4, 8), (40, 3), (2, 40)][rng.below(4)]
  ward = random_ward(edit rng, people, days, max_weight: 500)
  start = ward.empty_roster()
  board = LaneBoard.new<64>(ward, start) else panic("this ward fits the lanes")
  var fast = Search.new(ward, start, LaneMarket.new(board, random.stream(seed, 0)), seed)
  var plain = plain_search(ward, start, seed)
  for _ in 0..3 {
    fast.start_afresh(ward)
    plain.start_afresh(ward)
    var market = copy plain.market
    expect market.best_move()?.price == lowest_price(market.board)
    for _ in 0..10 {
      expect fast.make_move() == plain.make_move() and fast.roster() == plain.roster()
    }
  }
}

test "a fresh start is safe and has its own fingerprint, and the best roster outlasts it" (
  seed: u64,
) {
  var rng = random.new(seed)
  ward = random_ward(edit rng)
  var search = plain_search(ward, ward.empty_roster(), seed)
  var lowest = points(ward, ward.empty_roster())
  for _ in 0..40 {
    if rng.chance(0.2) { search.start_afresh(ward) } else { _ = search.make_move() }
    roster = search.roster()
    expect safety.breaches(ward, roster).is_empty()
    expect search.fingerprint == search.keys.fingerprint(roster)
    lowest = min(lowest, points(ward, roster))
  }

  search.update_earlier_best()
  expect search.earlier_best.score == lowest and points(ward, search.earlier_best.roster) == lowest
}

test "a roster that can't be improved comes back unchanged" {
  ward = ward_of(2, [Person { name: "Ann" }, Person { name: "Bo" }], needed: 1)
  start: Roster = [row("EL"), row("NN")]
  expect improve(ward, start, 300, 1).roster == start
}

test "in a tiny ward it does as well as trying every roster" (seed: u64) {
  var rng = random.new(seed)
  ward = random_ward(edit rng, max_people: 2, max_days: 3)
  var rosters: List<Roster> = [[]]
  for person in ward.staff {
    rows = safe_rows(ward, person)
    rosters = rosters.flat_map(start => rows.map(each => start + [each]))
  }

  found = improve(ward, ward.empty_roster(), 1000, seed).roster
  expect points(ward, found) == rosters.map(roster => points(ward, roster)).min()
}

// Single moves alone stall here, since everyone's total has to be exact. It gets the command's
// usual limit on moves, and typically needs 30,000.
test "it finds a perfect roster in a ward with no slack" {
  rows = [
    "EELLN..EELLN..", "N..EELLN..EELL", "LLN..EELLN..EE", ".EELLN..EELLN.", "..EELLN..EELLN",
    "LN..EELLN..EEL", "ELLN..EELLN..E",
  ].map(letters => row(letters))
  staff = List.filled_by(rows.size, at => Person {
    name: "P{at}",
    wishes: [
      Wish { request: :total(none, 10, 10), weight: 30 },
      Wish { request: :total(night, 0, 2), weight: 20 },
      Wish {
        request: :have(
          off,
          List<Day>.filled_by(14, day => day).filter(day => rows[at][day] == off),
        ),
        weight: 5,
      },
    ],
  })

  var ward = ward_of(14, staff, rest: RestRules { minutes: 11 * 60, max_run: 5 })
  for edit needs in ward.cover { needs = [2, 2, 1] }

  expect points(ward, rows) == 0
  expect points(ward, improve(ward, ward.empty_roster(), 1_000_000, each(1, 2, 3)).roster) == 0
}
