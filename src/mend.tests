import ./samples { early, late, night, row, ward_of }
import ./ward { Person, off }

const ann = Person { name: "Ann" }
const bo = Person { name: "Bo" }

test "a dropped shift is one change and a swap is two, and each adds its cost" {
  ward = ward_of(2, [ann, bo], needed: 1)
  mend = Mend { published: [row("EN"), row("L.")], first_day: 0, change_cost: 7 }
  roster: Roster = [row("L."), row("E.")]
  expect mend.changes(ward, roster) == [
    Change { person: 0, day: 0, from: early, to: late },
    Change { person: 0, day: 1, from: night, to: off },
    Change { person: 1, day: 0, from: late, to: early },
  ]

  expect mend.points(ward, roster) == 4000 + 3 * 7
  expect mend.points(ward, mend.published) == 3000
}
