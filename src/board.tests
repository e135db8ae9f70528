import random
import ./helpers { roster_on }
import ./safety
import ./samples { random_ward, row, ward_of }

fn all_placements(board: Board) -> List<Placement> {
  var placements = List<Placement>()
  for person in 0..board.people {
    for day in 0..board.days {
      for duty in 0..board.duties {
        placements.push(Placement { person: u32(person), day: u32(day), duty: u32(duty) })
      }
    }
  }

  placements
}

// Compares the price of every change with the plain check and the plain count, and returns the
// changes that are allowed.
fn check_prices(ward: Ward, board: Board) -> List<Placement> {
  roster = roster_on(board)
  expect board.score == score.count(ward, roster).points()

  var allowed = List<Placement>()
  for placement in all_placements(board) {
    Placement { person, day, duty: to } = placement
    from = board.duty(person, day)
    if from == to { continue }

    var changed = copy roster
    changed[person][day] = to
    price = board.price(person, day, from, to)
    expect (price != forbidden) == safety.breaches(ward, changed).is_empty()
    if price == forbidden { continue }

    expect board.score + price + board.leaving_price(day, from) + board.joining_price(day, to)
      == score.count(ward, changed).points()
    allowed.push(placement)
  }

  allowed
}

test "along a random walk, every price agrees with the plain rules" (seed: u64) {
  var rng = random.new(seed)
  ward = random_ward(edit rng, max_people: 2)
  var board = Board.new(ward, ward.empty_roster())
  for _ in 0..16 {
    allowed = check_prices(ward, board)
    board.assign(rng.choice(allowed) else return)
  }
}

test "the tables depend on the roster, and not on the way there, even through unsafe ones" (
  seed: u64,
) {
  var rng = random.new(seed)
  ward = random_ward(edit rng)
  var board = Board.new(ward, ward.empty_roster())
  placements = all_placements(board)
  for _ in 0..100 { board.assign(placements[rng.below(placements.size)]) }

  fresh = Board.new(ward, roster_on(board))
  expect board.score == fresh.score and board.grid == fresh.grid and board.cells == fresh.cells
  expect board.tallies == fresh.tallies and board.surplus == fresh.surplus
  expect board.is_run_full == fresh.is_run_full
}

test "lifting a ban doesn't open what rest forbids" {
  var board = Board.new(ward_of(2, [Person { name: "Ann" }]), [row("L.")])
  early = Placement { person: 0, day: 1, duty: 1 }
  late = Placement { ..early, duty: 2 }
  for placement in [early, late] { board.ban(placement) }
  expect board.price(0, 1, off, 2) == forbidden

  for placement in [early, late] { board.lift_ban(placement) }
  expect board.price(0, 1, off, 1) == forbidden and board.price(0, 1, off, 2) == 0
}
