import ./board { Board }
import ./helpers { placements_of }
import ./lane_board { max_cost }
import ./market { Market }
import ./samples { random_ward, ward_of }
import ./ward { Person, Request, Ward, Wish, off }

// Makes the same moves, bans and clearings in both markets, which have to agree on every move.
fn compare(ward: Ward, seed: u64, moves: Int) {
  var rng = random.new(seed), start = ward.empty_roster(), banned = List<Placement>()
  board = LaneBoard.new<128>(ward, start) else panic("this ward fits the lanes")
  var fast = LaneMarket.new(board, rng), plain = Market.new(Board.new(ward, start), rng)
  for _ in 0..moves {
    found = plain.best_move()
    expect fast.best_move() == found
    move = found else return

    var changes = placements_of(move)
    while rng.chance(0.3) {
      changes.push(Placement {
        person: u32(rng.below(ward.staff.size)),
        day: u32(rng.below(ward.days)),
        duty: off,
      })
    }

    for change in changes {
      reversal = Placement { ..change, duty: plain.duty(change.person, change.day) }
      fast.assign(change)
      plain.assign(change)
      fast.ban(reversal)
      plain.ban(reversal)
      banned.push(reversal)
    }

    expect fast.score() == plain.score()
    while banned.size > 5 {
      fast.lift_ban(banned[0])
      plain.lift_ban(banned.remove(0))
    }
  }
}

test "it chooses the very moves that the plain market does" (seed: u64) {
  var rng = random.new(seed)
  (people, days) = [(4, 8), (4, 8), (70, 4), (3, 70)][rng.below(4)]
  compare(random_ward(edit rng, people, days, max_weight: 500), seed, 100)
}

test "it agrees with the plain market where pages share a bit for being stale" {
  wishes = [Wish { request: :total(none, 20, 30), weight: 2000 }]
  compare(
    ward_of(66 * lanes, [Person { name: "Ann", wishes }, Person { name: "Bo" }], needed: 1),
    1,
    300,
  )
}

test "it agrees with the plain market at the highest and lowest prices" (seed: u64) {
  var rng = random.new(seed)
  staff = List.filled_by(1 + rng.below(5), at => {
    (nights, shifts) = (rng.below(3), rng.below(3))
    requests = [
      Request.total(3, nights, nights),
      :total(none, shifts, shifts),
      :avoid(u32(rng.below(4)), [0, 1]),
    ]
    Person { name: "P{at}", wishes: requests.map(request => Wish { request, weight: max_cost }) }
  })

  compare(ward_of(2, staff, needed: rng.below(3)), seed, 40)
}

test "the nth set bit has n below it" (mask: u32) {
  var below = 0
  for at in 0..32 {
    if (mask >> at) & 1 == 0 { continue }
    expect nth_set_bit(mask, below) == at
    below += 1
  }
}
