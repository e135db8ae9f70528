import ./samples { random_ward, row, ward_of }
import ./ward { Leave, Person, Wish }

fn points(ward: Ward, roster: Roster) -> Int { score.count(ward, roster).points() }

test "wherever it's stopped, the roster is safe and no worse than its start" (
  seed: u64,
  moves: u8,
) {
  var rng = random.new(seed)
  ward = random_ward(edit rng)
  var roster = ward.empty_roster()
  for limit in [Int(moves) % 8, Int(moves)] {
    outcome = improve(ward, roster, limit, seed)
    expect outcome.moves <= limit
    expect safety.breaches(ward, outcome.roster).is_empty()
    expect outcome.roster == roster or points(ward, outcome.roster) < points(ward, roster)
    roster = outcome.roster
  }
}

test "it stops at a perfect roster" {
  ward = ward_of(7, List.filled_by(5, at => Person { name: "P{at}" }), needed: 1)
  outcome = improve(ward, ward.empty_roster(), 10_000, 1)
  expect points(ward, outcome.roster) == 0 and outcome.moves < 1000
}

test "it stops if nobody can work, whatever they wish" {
  eager = Wish { request: :avoid(none, [0, 1]), weight: 1_000_000 }
  away = Person { name: "Ann", leave: [Leave { first: 0, last: 1 }], wishes: [eager] }
  ward = ward_of(2, List.filled(each(0, 1), away), needed: 1)
  outcome = improve(ward, ward.empty_roster(), 10_000, 1)
  expect outcome.moves == 0 and outcome.roster == ward.empty_roster()
}

test "in a ward with few rosters it notices circles, and bans for longer" {
  ward = ward_of(3, [Person { name: "Ann" }, Person { name: "Bo" }], needed: 1)
  outcome = improve(ward, ward.empty_roster(), 500, 1)
  expect outcome.moves == 500 and outcome.returns > 0 and outcome.longest_ban > shortest_ban
}

test "a move isn't reversed while it's banned" {
  ward = ward_of(4, List.filled_by(4, at => Person { name: "P{at}" }), needed: 2)
  var search = Search.new(Board.new(ward, ward.empty_roster()), 1)
  var history: List<Roster> = [ward.empty_roster()]
  for _ in 0..200 {
    expect search.make_move()
    now = search.market.board.roster(ward)
    recent = history.last_items(shortest_ban + 1)
    for person, duties in now {
      for day, duty in duties {
        if duty != recent[recent.size - 1][person][day] {
          expect recent.all(past => past[person][day] != duty)
        }
      }
    }

    history.push(now)
  }
}

test "a roster that can't be improved comes back unchanged" {
  ward = ward_of(2, [Person { name: "Ann" }, Person { name: "Bo" }], needed: 1)
  start: Roster = [row("EL"), row("NN")]
  expect improve(ward, start, 300, 1).roster == start
}
