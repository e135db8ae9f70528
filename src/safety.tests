import ./samples { ann, early, eleven_hours, night, row, ward_of }
import ./ward { ExtraRest, Leave }

fn faults(letters: Str, person: Person = ann, rest: RestRules = eleven_hours) -> Text {
  found = breaches(ward_of(letters.size, [person], rest: rest), [row(letters)])
  found.map(breach => "{breach.rule.name} {breach.day}").join(", ")
}

test "no minute of a shift may fall in leave" {
  away = Person { ..ann, leave: [Leave { first: 1, last: 2 }] }
  expect faults("L..E", away) == ""
  expect faults(".EE.", away) == "leave 1, leave 2"
  expect faults("N...", away) == "leave 0"
  expect faults("N", away) == "leave 0"
}

test "a shift that ends at midnight stays out of the next day's leave" {
  away = Person { ..ann, leave: [Leave { first: 1, last: 1 }] }
  expect not falls_in_leave(away, 0, Shift { name: "L", start: 14 * 60, minutes: 10 * 60 })
  expect falls_in_leave(away, 0, Shift { name: "L", start: 14 * 60, minutes: 10 * 60 + 1 })
}

test "rest is counted to the minute" {
  expect faults("EELLNN.E") == ""
  expect faults("LE.NL") == "rest 1, rest 4"
  expect faults("LE", rest: RestRules { minutes: 9 * 60 }) == ""
  expect faults("LE", rest: RestRules { minutes: 9 * 60 + 1 }) == "rest 1"
}

test "shifts can't overlap, even if no rest is owed" {
  expect faults("NE", rest: RestRules { minutes: 0 }) == "rest 1"
}

test "an extra rest reaches across days off, up to a week" {
  week = RestRules {
    ..eleven_hours,
    extra: [ExtraRest { after: night, before: early, minutes: 7 * 24 * 60 }],
  }

  expect faults("N.......E", rest: week) == "rest 8"
  expect faults("N.L......E", rest: week) == ""
}

test "a run of days has a limit" {
  three = RestRules { ..eleven_hours, max_run: 3 }
  expect faults("EEE.LLN", rest: three) == ""
  expect faults("EELLL", rest: three) == "run 3, run 4"
}

test "the roster before counts toward rest and runs" {
  tired = Person { ..ann, previous: row(".EN") }
  expect faults("E", tired) == "rest 0"
  expect faults("NN", tired, RestRules { ..eleven_hours, max_run: 3 }) == "run 1"
}
