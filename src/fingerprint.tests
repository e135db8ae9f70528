import ./samples { random_ward, row, ward_of }
import ./ward { Person }

test "different rosters have different fingerprints" {
  keys = Keys.new(ward_of(2, [Person { name: "Ann" }, Person { name: "Bo" }]))
  var fingerprints = Set<u64>()
  rows = "ELN.".bytes.flat_map(a => "ELN.".bytes.map(b => row([a, b].utf8_lossy())))
  for ann in rows {
    for bo in rows { fingerprints.add(keys.fingerprint([ann, bo])) }
  }

  expect fingerprints.size == 256
}

test "listed keys and keys that are drawn again are the same plain series" (seed: u64) {
  var rng = random.new(seed), series = random.new(0)
  ward = random_ward(edit rng)
  keys = Keys.new(ward, max_listed: each(0, max_listed_keys))
  for person in 0..ward.staff.size {
    for day in 0..ward.days {
      plain = List<u64>.filled_by(ward.shifts.size + 1, duty => if duty == off {
        0
      } else {
        series.next()
      })

      for from, from_key in plain {
        for to, to_key in plain {
          placement = Placement { person: u32(person), day: u32(day), duty: u32(to) }
          expect keys.change(placement, u32(from)) == from_key ^ to_key
        }
      }
    }
  }
}
