import ./samples { ann, bo, early, eleven_hours, late, night, row, ward_of }
import ./ward { Leave, RestRules }

test "a dropped shift is one change and a swap is two, and each adds its cost" {
  ward = ward_of(2, [ann, bo], needed: 1)
  mend = Mend { published: [row("EN"), row("L.")], first_day: 0, change_cost: 7 }
  roster: Roster = [row("L."), row("E.")]
  expect mend.changes(ward, roster) == [
    Change { person: 0, day: 0, from: early, to: late },
    Change { person: 0, day: 1, from: night, to: off },
    Change { person: 1, day: 0, from: late, to: early },
  ]

  expect mend.points(ward, roster) == 4000 + 3 * 7
  expect mend.points(ward, mend.published) == 3000
}

fn start_from(letters: Str, person: Person = ann, rest: RestRules = eleven_hours) -> List<Duty> {
  mend = Mend { published: [row(letters)], first_day: 0, change_cost: 50 }
  mend.start(ward_of(letters.size, [person], rest: rest))[0]
}

test "a shift is dropped if it falls in leave, or runs into it" {
  expect start_from("ENNN", Person { ..ann, leave: [Leave { first: 2, last: 2 }] }) == row("E..N")
}

test "of two shifts that clash, the later is dropped, and then counts against no other" {
  expect start_from("LEE") == row("L.E")
  expect start_from("NLE") == row("N.E")
  expect start_from("NE", Person { ..ann, leave: [Leave { first: 0, last: 0 }] }) == row(".E")
}

test "a run is counted from the previous days, and begins again after a dropped shift" {
  two = RestRules { ..eleven_hours, max_run: 2 }
  expect start_from("EEEEEEE", Person { ..ann, previous: row("E") }, two) == row("E.EE.EE")
}

test "the past is left as it is, and counts against the days after it" {
  ward = ward_of(4, [ann])
  mend = Mend { published: [row("ENEE")], first_day: 2, change_cost: 50 }
  expect mend.past(ward) == [row("EN..")]
  expect mend.start(ward) == [row("EN.E")]
}
