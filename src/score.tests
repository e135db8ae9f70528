import ./samples { early, late, night, row, three_shifts, ward_of }
import ./ward { Person }

fn missed(request: Request, letters: Str) -> Int { count_misses(request, row(letters)) }

test "a wish for or against a duty is missed once for each day" {
  expect missed(:have(off, [0, 1, 2]), "E.NN") == 2
  expect missed(:have(early, [0]), "E.NN") == 0
  expect missed(:avoid(night, [0, 1, 2, 3]), "E.NN") == 2
  expect missed(:avoid(off, [1]), "E.NN") == 1
}

test "a total is missed by its distance from the range" {
  expect missed(:total(none, 3, 3), "E.NN") == 0
  expect missed(:total(none, 0, 1), "E.NN") == 2
  expect missed(:total(night, 5, 9), "E.NN") == 3
  expect missed(:total(late, 0, 0), "E.NN") == 0
}

test "the score adds up shortages, wishes and spare shifts" {
  wish = Wish { request: :have(off, [0, 1]), weight: 7 }
  staff = [Person { name: "Ann" }, Person { name: "Bo", wishes: [wish] }]
  score = count(ward_of(2, staff, needed: 1), [row("EL"), row("EN")])
  expect score.shortages.map(each => "{three_shifts[each.shift - 1].name}{each.day}").join(" ")
    == "L0 N0 E1"
  expect score.unmet == [UnmetWish { person: 1, wish, misses: 2 }]
  expect score.spare == 1
  expect score.points() == 3000 + 14 + 1
}

test "a ward with no staff is short on every shift" {
  expect count(ward_of(2, [], needed: 2), []).points() == 12_000
}
