// A roster as a grid, with a line for each person and a word for each day.
import unicode
import ./safety { avoids_leave }
import ./ward { Duty, Person, Roster, Ward, off }
import ./words { BadFile, Source, bad, duty_named, unknown_person }

// A report's grid ends at the line that begins with this, so a whole report can be read back.
pub const end_mark = "Score:"

const weekday_width = 2

// Each of the staff's rows, in order, or none for someone who isn't in the file.
pub type Rows = List<List<Duty>?>

// A starting roster has a row for everyone.
pub fn parse(ward: Ward, text: Str) -> Roster {
  var roster = Roster()
  for at, row in parse_rows(ward, text) {
    roster.push(row else fail BadFile { line: none, message: "'{ward.staff[at].name}' has no row" })
  }

  roster
}

// A published one may lack some, since people may have joined.
pub fn parse_published(ward: Ward, text: Str) -> Rows {
  rows = parse_rows(ward, text)
  if not ward.staff.is_empty() and rows.all(row => row is none) {
    fail BadFile { line: none, message: "it has no rows, so there's no roster to mend" }
  }

  rows
}

// Each name on the staff has the position of its row.
type Positions = Map<Text, Size>

fn parse_rows(ward: Ward, text: Str) -> Rows {
  var rows = Rows.filled(ward.staff.size, none), positions = Positions()
  for at, person in ward.staff { positions[person.name] = at }

  source = Source(text)
  statements = source.statements()
  end = statements.find_where(each => each.first_word() == end_mark) else statements.size
  words.read_each(statements[..end], row => add_row(edit rows, ward, positions, row.words()))
  words.read_each(statements[end..], note => check_is_no_row(ward, positions, note.words()))
  rows
}

fn add_row(edit rows: Rows, ward: Ward, positions: Positions, line: [Str]) {
  (name, cells) = (line[0], line[1..])
  at = positions.get(name) else fail unknown_person(name)
  if rows[at] is not none { fail bad("'{name}' already has a row") }
  if cells.size != ward.days {
    fail bad("expected {ward.days.with_noun("day", "days")} for '{name}', not {cells.size}")
  }

  rows[at] = parse_row(ward, ward.staff[at], cells)
}

// What's below the grid is passed over, so a row that was added there would be lost.
fn check_is_no_row(ward: Ward, positions: Positions, line: [Str]) {
  (name, cells) = (line[0], line[1..])
  has_only_duties = cells.all(word => words.is_duty(word, ward.shifts))
  if not cells.is_empty() and has_only_duties and positions.has(name) {
    fail bad("'{name}' has a row here, but rows go above '{end_mark}'")
  }
}

fn parse_row(ward: Ward, person: Person, cells: [Str]) -> List<Duty> {
  // Any shift on a day that's marked with - would break leave, so no safe roster has one.
  claim if succeeds {
    every day, cell in cells {
      if cell == "-" {
        every shift in ward.shifts { not avoids_leave(person, day, shift) }
      }
    }
  }

  var row = List<Duty>()
  row.reserve(cells.size)
  for day, cell in cells {
    if cell == "-" and not person.is_on_leave(day) {
      fail bad(
        "'{person.name}' has '-' on day {day + 1}, but no leave then: add a leave line to the ward, or else write '.'"
      )
    }

    row.push(duty_named(cell, ward.shifts))
  }

  row
}

// The columns are one space apart, so that four weeks fit across a terminal.
pub fn format(ward: Ward, roster: Roster) -> Text {
  require ward.fits(roster)

  numbers = List.filled_by(ward.days, day => "{day + 1}")
  shift_widths = ward.shifts.map(shift => unicode.display_width(shift.name))
  var widths = numbers.map(number => max(number.size, weekday_width))
  for row in roster {
    for day, duty in row {
      if duty != off { widths[day] = max(widths[day], shift_widths[duty - 1]) }
    }
  }

  var name_width = 1
  for person in ward.staff {
    name_width = max(name_width, unicode.display_width(person.name))
  }

  var grid = Grid {}
  grid.add("#", 1, name_width)
  for day, number in numbers { grid.add(number, number.size, widths[day]) }
  grid.end_line()

  grid.add("#", 1, name_width)
  for day, width in widths {
    grid.add(ward.weekday(day).name.first_bytes(weekday_width), weekday_width, width)
  }

  grid.end_line()

  for at, person in ward.staff {
    grid.add(person.name, unicode.display_width(person.name), name_width)
    for day, duty in roster[at] {
      if ward.shift(duty) is some(shift) {
        grid.add(shift.name, shift_widths[duty - 1], widths[day])
      } else {
        grid.add(if person.is_on_leave(day) { "-" } else { "." }, 1, widths[day])
      }
    }

    grid.end_line()
  }

  grid.text
}

// A cell's padding is only written when another follows it, so no line ends in spaces.
type Grid { text: Text = "", padding: Int = 0 }

fn Grid.add(edit self, cell: Str, cell_width: Int, column_width: Int) {
  for _ in 0..@padding { @text.push(' ') }
  @text.add(cell)
  @padding = column_width - cell_width + 1
}

fn Grid.end_line(edit self) {
  @text.push('\n')
  @padding = 0
}
