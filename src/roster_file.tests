import ./samples { row, ward_of }
import ./ward { Leave }

fn three_days() -> Ward {
  ward_of(3, [Person { name: "Zoë", leave: [Leave { first: 2, last: 5 }] }, Person { name: "Bo" }])
}

test "the grid shows days off and leave" {
  expect format(three_days(), [row("E.."), row("LNN")]) == """
    #   1  2  3
    #   mo tu we
    Zoë E  .  -
    Bo  L  N  N

    """
}

type Letter = u8 where it < 4

test "a grid reads back as the same roster" (cells: [[Letter; 3]; 2]) {
  roster = cells.map(letters => row(letters.map(letter => "ELN."[Int(letter)]).utf8_lossy()))
  expect parse(three_days(), format(three_days(), roster)) == roster
}

test "rows may come in any order, and the rest of a report is left out" {
  expect parse(three_days(), "Bo off L L\n\nZoë E . -\nScore: 3\nanything")
    == [row("E.."), row(".LL")]
}

fn complaint(text: Str) -> Text {
  _ = parse(three_days(), text) catch e { return "{e.line else 0}: {e.message}" }
  "none"
}

test complaint {
  "Bo . . ."           => "0: 'Zoë' has no row"
  "Bo . ."             => "1: expected 3 days for 'Bo', not 2"
  "Bo . . X"           => "1: no shift is called 'X'"
  "Cy . . ."           => "1: nobody on the staff is called 'Cy'"
  "Bo . . .\nBo . . ." => "2: 'Bo' already has a row"
}
