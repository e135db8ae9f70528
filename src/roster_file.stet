// A roster as a grid, with a line for each person and a word for each day.
import unicode
import ./ward { Duty, Person, Roster, Ward }
import ./words { BadFile, bad, duty_named }

// A report's grid ends at the line that begins with this, so a whole report can be read back.
pub const end_mark = "Score:"

pub fn parse(ward: Ward, text: Str) -> Roster {
  var rows = Map<Text, List<Duty>>(), has_ended = false
  names = Set.of(ward.staff.map(person => person.name))
  words.each_statement(text, statement => {
    name = statement[0]
    has_ended = has_ended or name == end_mark
    if has_ended { return }
    if not names.has(name) { fail bad("nobody on the staff is called '{name}'") }
    if rows.has(name) { fail bad("'{name}' already has a row") }
    if statement.size - 1 != ward.days {
      fail bad(
        "expected {ward.days.with_noun("day", "days")} for '{name}', not {statement.size - 1}"
      )
    }

    var row = List<Duty>()
    for word in statement[1..] { row.push(duty_named(word, ward.shifts)) }
    rows[name] = row
  })

  var roster = Roster()
  for person in ward.staff {
    roster.push(rows.get(person.name)
      else fail BadFile { line: none, message: "'{person.name}' has no row" })
  }

  roster
}

pub fn format(ward: Ward, roster: Roster) -> Text {
  require ward.fits(roster)

  var grid: List<List<Text>> = [["#"], ["#"]]
  for day in 0..ward.days {
    grid[0].push("{day + 1}")
    grid[1].push(ward.weekday(day).name.first_bytes(2))
  }

  for at, person in ward.staff {
    var line: List<Text> = [person.name]
    for day, duty in roster[at] { line.push(symbol(ward, person, day, duty)) }
    grid.push(line)
  }

  align(grid)
}

fn symbol(ward: Ward, person: Person, day: Int, duty: Duty) -> Text {
  if ward.shift(duty) is some(shift) { return shift.name }
  if person.leave.any(leave => leave.first <= day <= leave.last) { "-" } else { "." }
}

// The columns are one space apart, so that four weeks fit across a terminal.
fn align(grid: [List<Text>]) -> Text {
  var widths = List.filled(grid[0].size, 0)
  for line in grid {
    for column, cell in line {
      widths[column] = max(widths[column], unicode.display_width(cell))
    }
  }

  var text = ""
  for line in grid {
    for column, cell in line {
      text.add(
        if column == line.size - 1 { "{cell}\n" } else { unicode.pad_end(cell, widths[column] + 1) }
      )
    }
  }

  text
}
