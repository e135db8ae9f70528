import sim
import tasks
import ./samples { early, night, ward_of }

const unknown: Duty = night + 1

fn is_refused(build: fn() -> Ward) -> Bool {
  sim.allow_panics(1)
  _ = tasks.isolated(() => build()) catch _ { return true }
  false
}

fn wishing(request: Request) -> Person {
  Person { name: "Ann", wishes: [Wish { request, weight: 1 }] }
}

test "the days before can only have days off and the ward's own shifts" {
  expect ward_of(2, [Person { name: "Ann", previous: [off, night] }]).days == 2
  expect is_refused(() => ward_of(2, [Person { name: "Ann", previous: [unknown] }]))
}

test "an extra rest can only be between the ward's own shifts" {
  wrong = each(off, unknown)
  extra = each(
    ExtraRest { after: wrong, before: early, minutes: 0 },
    ExtraRest { after: early, before: wrong, minutes: 0 },
  )
  expect is_refused(() => ward_of(2, [], rest: RestRules { minutes: 0, extra: [extra] }))
}

test "a wish can only be about the ward's own days and shifts" {
  expect ward_of(2, [wishing(:have(night, [0, 1]))]).days == 2

  request = each(
    Request.have(unknown, [0]),
    :avoid(early, [2]),
    :total(unknown, 0, 1),
    :total(off, 0, 1),
    :total(none, 2, 1),
  )
  expect is_refused(() => ward_of(2, [wishing(request)]))
}

test "a ward's cover can't leave out a day or a shift" {
  cover = each(List<List<Count>>.filled(1, [1, 1, 1]), [[1, 1, 1], [1, 1]])
  expect is_refused(() => Ward { ..ward_of(2, []), cover })
}
