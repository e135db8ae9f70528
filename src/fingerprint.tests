import ./samples { row, ward_of }
import ./ward { Person }

test "different rosters have different fingerprints" {
  keys = Keys.new(ward_of(2, [Person { name: "Ann" }, Person { name: "Bo" }]))
  var fingerprints = Set<u64>()
  rows = "ELN.".bytes.flat_map(a => "ELN.".bytes.map(b => row([a, b].utf8_lossy())))
  for ann in rows {
    for bo in rows { fingerprints.add(keys.fingerprint([ann, bo])) }
  }

  expect fingerprints.size == 256
}
