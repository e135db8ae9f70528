import random
import ./remainder
import ./report
import ./samples { random_mend, random_ward, row, ward_of }
import ./search
import ./ward { Count, Leave, Person }
import ./ward_file

fn three_days() -> Ward {
  ward_of(3, [Person { name: "Zoë", leave: [Leave { first: 2, last: 5 }] }, Person { name: "Bo" }])
}

test "the grid shows days off and leave" {
  expect format(three_days(), [row("E.."), row("LNN")]) == """
    #   1  2  3
    #   mo tu we
    Zoë E  .  -
    Bo  L  N  N

    """
}

// The plain version makes every cell, and then pads each to the widest in its column.
fn plain_format(ward: Ward, roster: Roster) -> Text {
  var grid: List<List<Text>> = [["#"], ["#"]]
  for day in 0..ward.days {
    grid[0].push("{day + 1}")
    grid[1].push(ward.weekday(day).name.first_bytes(2))
  }

  for at, person in ward.staff {
    var line: List<Text> = [person.name]
    for day, duty in roster[at] {
      is_leave = person.leave.any(leave => leave.first <= day <= leave.last)
      line.push(ward.shift(duty)?.name else if is_leave { "-" } else { "." })
    }

    grid.push(line)
  }

  var widths = List.filled(grid[0].size, 0)
  for line in grid {
    for column, cell in line {
      widths[column] = max(widths[column], unicode.display_width(cell))
    }
  }

  var text = ""
  for line in grid {
    for column, cell in line {
      text.add(
        if column == line.size - 1 { "{cell}\n" } else { unicode.pad_end(cell, widths[column] + 1) }
      )
    }
  }

  text
}

test "names of any width line up as they do in the plain version" (seed: u64) {
  var rng = random.new(seed)
  var ward = random_ward(edit rng, max_days: 120)
  names = ["A", "Zoë", "夜勤", "\u{301}", "Long-name", "👍🏽"]
  for edit shift in ward.shifts { shift.name = names[rng.below(names.size)] }
  for edit person in ward.staff { person.name = names[rng.below(names.size)] }
  roster = ward.staff.map(_ => List.filled_by(ward.days, _ => u32(rng.below(ward.shifts.size + 1))))
  expect format(ward, roster) == plain_format(ward, roster)
}

type Letter = u8 where it < 4

test "a grid reads back as the same roster" (cells: [[Letter; 3]; 2]) {
  roster = cells.map(letters => row(letters.map(letter => "ELN."[Int(letter)]).utf8_lossy()))
  expect parse(three_days(), format(three_days(), roster)) == roster
}

test "rows may come in any order, and the rest of a report is left out" {
  expect parse(three_days(), "Bo off L L\n\nZoë E . -\nScore: 3\nanything")
    == [row("E.."), row(".LL")]
}

test "a comment may touch a row, even that of someone who's called staff" {
  expect parse(ward_of(2, [Person { name: "staff" }]), "staff E L#swapped") == [row("EL")]
}

test "a published roster may lack some rows, but not all of them or part of one" {
  expect parse_published(three_days(), "Bo E L N") == [none, row("ELN")]
  expect parse_published(three_days(), "Bo . . .") == [none, row("...")]
  expect parse_published(three_days(), "") fails BadFile { line: none, .. }
  expect parse_published(three_days(), "Bo") fails BadFile { line: 1, .. }
}

fn complaint_about(ward: Ward, text: Str) -> Text {
  _ = parse(ward, text) catch e { return "{e.line else 0}: {e.message}" }
  "none"
}

fn complaint(text: Str) -> Text { complaint_about(three_days(), text) }

test complaint {
  "Bo . . ."           => "0: 'Zoë' has no row"
  "Bo . ."             => "1: expected 3 days for 'Bo', not 2"
  "Bo . . X"           => "1: no shift is called 'X'"
  "Cy . . ."           => "1: nobody on the staff is called 'Cy'"
  "Bo . . .\nBo . . ." => "2: 'Bo' already has a row"
}

test "any report is read back as a start for its own ward" (seed: u64) {
  var rng = random.new(seed)
  ward = random_ward(edit rng)
  start = ward.empty_roster()
  outcome = search.improve(ward, start, rng.below(50), seed)
  expect parse(ward, report.in_full(ward, start, outcome)) == outcome.roster
}

test "a mend's report is read back too, and has a line for each change" (seed: u64) {
  var rng = random.new(seed)
  ward = random_ward(edit rng)
  mend = random_mend(edit rng, ward)
  start = mend.start(ward)
  outcome = remainder.improve(ward, mend, start, rng.below(50), seed)
  text = report.in_full(ward, start, outcome, mend)
  expect parse(ward, text) == outcome.roster
  expect parse_published(ward, text) == outcome.roster.map(duties => some(duties))
  expect text.lines().count(line => line.contains(", day "))
    == mend.changes(ward, outcome.roster).size
}

test "a roster is refused at its first - that isn't leave, and at no other day off" (seed: u64) {
  var rng = random.new(seed)
  ward = random_ward(edit rng)
  var staff = copy ward.staff, text = "", mistakes = List<Text>()
  rng.shuffle(edit staff)
  for line, person in staff {
    leave_days = person.leave.flat_map(
      leave => List.filled_by(leave.last - leave.first + 1, at => leave.first + at)
    )
    text.add(person.name)
    for day in 0..ward.days {
      is_marked = rng.chance(if leave_days.has(day) { 0.5 } else { 0.1 })
      text.add(if is_marked { " -" } else if rng.chance(0.5) { " ." } else { " off" })
      if is_marked and not leave_days.has(day) {
        mistakes.push("{line + 1}: '{person.name}' has '-' on day {day + 1},")
      }
    }

    text.add("\n")
  }

  expect complaint_about(ward, text).starts_with(mistakes.first() else "none")
}

test "no row is passed over, wherever it's put below a report's grid, but any other line is" (
  seed: u64,
) {
  var rng = random.new(seed)
  ward = random_ward(edit rng)
  start = ward.empty_roster()
  whole = report.in_full(ward, start, search.improve(ward, start, 0, seed))

  name = ward.staff[rng.below(ward.staff.size)].name
  duties = ward.shifts.map(shift => shift.name) + [".", "-", "off"]
  var added = [name] + List.filled_by(rng.below(ward.days + 2), _ => duties[rng.below(duties.size)])
  has_other_word = rng.chance(0.3)
  if has_other_word { added[rng.below(added.size)] = "sick" }

  var lines = whole.lines().map(line => "{line}")
  score_at = lines.find_where(line => line.starts_with("Score:")) else panic("it has a score")
  at = score_at + 1 + rng.below(lines.size - score_at)
  lines.insert(
    at,
    "{["", "  "][rng.below(2)]}{added.join(" ")}{["", "#new", " # new"][rng.below(3)]}",
  )
  text = lines.join("\n")
  if has_other_word or added.size == 1 {
    expect parse(ward, text) == start
  } else {
    expect complaint_about(ward, text).starts_with("{at + 1}: '{name}' has a row here")
    expect parse_published(ward, text) fails BadFile { .. }
  }
}

test "a report reads back even if its own words are the names of the staff and the shifts" (
  seed: u64,
) {
  var rng = random.new(seed)
  plain = random_ward(edit rng)
  mend = random_mend(edit rng, plain)
  start = mend.start(plain)
  outcome = remainder.improve(plain, mend, start, 0, seed)
  findings = report.in_full(plain, start, outcome, mend)

  // Each word becomes a name wherever a ward's file would allow that.
  var shifts = copy plain.shifts, staff = copy plain.staff
  for word in findings.words() {
    _ = {
      named = ward_file.parse("days 1 from mon\nrest 0h\nshift {word} 08:00-16:00\nstaff {word}")
      if not shifts.any(shift => shift.name == word) { shifts.extend(named.shifts) }
      if not staff.any(person => person.name == word) { staff.extend(named.staff) }
    } catch _ {}
  }

  cover = List.filled(plain.days, List<Count>.filled(shifts.size, 0))
  rows = parse_published(Ward { ..plain, shifts, cover, staff }, findings)
  expect rows.filter_map(each => each) == start
}
