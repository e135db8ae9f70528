import ./helpers { placements_of, roster_on }
import ./safety
import ./samples { random_ward, row, ward_of }
import ./score
import ./ward { Person, Roster, Ward, Wish, off }

// The score after these changes, by the plain check and count, if they're allowed.
fn score_after(ward: Ward, roster: Roster, changes: [Placement], banned: [Placement]) -> Int? {
  var changed = copy roster
  for change in changes {
    if banned.has(change) { return none }
    changed[change.person][change.day] = change.duty
  }

  if changed == roster or not safety.breaches(ward, changed).is_empty() { return none }
  score.count(ward, changed).points()
}

// The plain version tries every change of duty, and every pair of people on every day.
fn best_score_after_move(ward: Ward, board: Board, banned: [Placement]) -> Int? {
  var moves = List<List<Placement>>()
  for day in List.filled_by(ward.days, at => u32(at)) {
    current = List.filled_by(board.people, at => Placement {
      person: u32(at),
      day,
      duty: board.duty(u32(at), day),
    })

    for at, first in current {
      for duty in 0..board.duties { moves.push([Placement { ..first, duty: u32(duty) }]) }
      for second in current[..at] {
        moves.push([
          Placement { ..first, duty: second.duty },
          Placement { ..second, duty: first.duty },
        ])
      }
    }
  }

  roster = roster_on(board)
  moves.filter_map(changes => score_after(ward, roster, changes, banned)).min()
}

test "the best move is as good as the best that trying them all finds" (seed: u64) {
  var rng = random.new(seed)
  ward = random_ward(edit rng, max_people: 5, max_days: 4)
  var market = Market.new(Board.new(ward, ward.empty_roster()), rng), banned = List<Placement>()
  for _ in 0..16 {
    expected = best_score_after_move(ward, market.board, banned)
    move = market.best_move() else {
      expect expected is none
      return
    }

    expect expected == market.board.score + move.price
    expect expected == score_after(ward, roster_on(market.board), placements_of(move), banned)
    for placement in placements_of(move) {
      reversal = Placement { ..placement, duty: market.board.duty(placement.person, placement.day) }
      market.assign(placement)
      market.ban(reversal)
      banned.push(reversal)
    }

    while banned.size > 5 { market.lift_ban(banned.remove(0)) }
  }
}

test "two people swap when neither could move alone" {
  day_off = Wish { request: :have(off, [0]), weight: 10 }
  staff = ["Ann", "Bo", "Cy", "Di"].map(name => Person {
    name,
    wishes: if name == "Bo" { [day_off] } else { [] },
  })

  board = Board.new(ward_of(1, staff, needed: 1), [row("E"), row("L"), row("N"), row(".")])
  var market = Market.new(board, random.new(1))
  move = market.best_move() else panic("there are moves")
  expect move.price == -10
  expect placements_of(move).map(each => (Int(each.person), Int(each.duty))).sorted()
    == [(1, 0), (3, 2)]
}
