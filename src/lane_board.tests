import random
import ./board { Board }
import ./samples { random_ward, row, ward_of }
import ./ward { Request, RestRules, Wish }

fn board_of(ward: Ward, roster: Roster) -> LaneBoard<32> {
  LaneBoard.new<32>(ward, roster) else panic("this ward fits the lanes")
}

fn expect_same(fast: LaneBoard<32>, plain: Board, person: u32) {
  expect fast.score == plain.score
  expect fast.repriced.items[..fast.repriced.size].map(each => Placement {
    person: each.person,
    day: each.day,
    duty: each.duty,
  }) == plain.repriced

  var tallies = List<(u32, u32)>()
  for tally in plain.repriced_tallies { tallies.push_unique(tally) }
  expect fast.repriced_tallies.map(each => (u32(each.0), u32(each.1))) == tallies

  for day in 0..plain.days {
    from = plain.duty(person, u32(day))
    expect fast.duty(person, day) == from
    for to in 0..plain.duties {
      price: Int = fast.price(person, day, from, to)
      expect plain.price(person, u32(day), from, u32(to))
        == if price == forbidden { board.forbidden } else { price }
      covers = fast.covers[day / lanes]
      expect covers.joining[to][day % lanes] == plain.joining_price(u32(day), u32(to))
      expect covers.leaving[to][day % lanes] == plain.leaving_price(u32(day), u32(to))
    }
  }
}

test "it keeps the plain board's prices and changes, even through unsafe rosters" (seed: u64) {
  var rng = random.new(seed)
  ward = random_ward(
    edit rng,
    max_people: 3,
    max_days: if rng.chance(0.5) { 8 } else { 70 },
    max_weight: 400,
  )
  var fast = board_of(ward, ward.empty_roster()), plain = Board.new(ward, ward.empty_roster())
  var bans = List<Placement>()
  for _ in 0..60 {
    person = u32(rng.below(plain.people))
    placement = Placement {
      person,
      day: u32(rng.below(plain.days)),
      duty: u32(rng.below(plain.duties)),
    }

    match rng.below(8) {
      0 => {
        fast.ban(placement)
        plain.ban(placement)
        bans.push(placement)
      }
      1 => if bans.pop() is some(ban) {
        fast.lift_ban(ban)
        plain.lift_ban(ban)
      }
      2 => {
        fast.forget_changes()
        plain.forget_changes()
      }
      else => {
        fast.assign(person, placement.day, placement.duty)
        plain.assign(placement)
      }
    }

    expect_same(fast, plain, person)
  }
}

test "a run may go out of sight, and begin in the roster before" {
  ann = Person { name: "Ann", previous: row("E".repeat(each(0, 10, 26, 70))) }
  ward = ward_of(80, [ann], rest: RestRules { minutes: 0, max_run: each(5, run_reach - 1) })
  var fast = board_of(ward, ward.empty_roster()), plain = Board.new(ward, ward.empty_roster())
  for step in 0..160 {
    placement = Placement { person: 0, day: u32(step * 7 % 80), duty: u32(Int(step < 80)) }
    fast.assign(0, placement.day, placement.duty)
    plain.assign(placement)
    if step % 10 == 0 { expect_same(fast, plain, 0) }
  }

  expect_same(fast, plain, 0)
}

test "a placement can be banned more times than a byte can count" {
  var fast = board_of(ward_of(1, [Person { name: "Ann" }]), [row(".")])
  early = Placement { person: 0, day: 0, duty: 1 }
  for _ in 0..300 { fast.ban(early) }
  for _ in 0..300 {
    expect fast.price(0, 0, 0, 1) == forbidden
    fast.lift_ban(early)
  }

  expect fast.price(0, 0, 0, 1) == 0
}

test "wishes fit the lanes until their weights add up to too much" {
  request = each(Request.have(off, [0]), :avoid(1, [0]), :total(none, 1, 1), :total(2, 0, 0))
  excess = each(0, 1)
  wishes = [Wish { request, weight: max_cost - 5 }, Wish { request, weight: 5 + excess }]
  ward = ward_of(1, [Person { name: "Ann", wishes }])
  expect (LaneBoard.new<32>(ward, ward.empty_roster()) is none) == (excess > 0)
}
