// Reads files that have one statement on each line, and the values in their words.
import ./ward { Count, Duty, Shift, minutes_per_day, off }

// Something is wrong with the line that's being read.
pub data BadLine { message: Text }

// Something is wrong with a file. It has no line if the file leaves something out.
pub data BadFile { line: Int?, message: Text }

pub fn bad(take message: Text) -> BadLine { BadLine { message } }

pub fn unknown_person(name: Str) -> BadLine { bad("nobody on the staff is called '{name}'") }

// Text that's pasted in from other programs can end its lines with these. CR LF has to come first.
const other_line_ends: List<Text> = [
  "\r\n",
  "\r",
  "\u{b}",
  "\u{c}",
  "\u{85}",
  "\u{2028}",
  "\u{2029}",
]

// A file's text, with every line ending in a plain LF.
pub type Source { text: Text }

pub fn Source.new(text: Str) -> Source {
  var plain: Text = text.trim_prefix("\u{feff}")
  for line_end in other_line_ends {
    if plain.contains(line_end) { plain = plain.replace(line_end, "\n") }
  }

  Source { text: plain }
}

// There's a statement on each line that has a word before any #, which starts a comment.
pub fn Source.statements(self) -> List<Statement> {
  var statements = List<Statement>()
  for index, line in @text.lines() {
    (text, comment) = line.cut('#')
    statement = Statement { line_number: index + 1, text, has_comment: comment is not none }
    if statement.first_word() is not none { statements.push(statement) }
  }

  statements
}

pub type Statement { line_number: Int, text: Str, has_comment: Bool }

pub fn Statement.words(self) -> List<Str> { @text.words().list() }

pub fn Statement.first_word(self) -> Str? { @text.words().first() }

// Says whether a comment follows the last word with no space between them.
pub fn Statement.touches_comment(self) -> Bool { @has_comment and @text.trim_end() == @text }

// Stops at the first statement that's refused, and says which line that's on.
pub fn read_each(statements: [Statement], read_statement: fn(Statement) fails BadLine) {
  for statement in statements {
    read_statement(statement) catch e {
      fail BadFile { line: statement.line_number, message: e.message }
    }
  }
}

pub fn number(word: Str, low: Int, high: Int, what: Str) -> Int {
  claim if succeeds { low <= result <= high }

  if word.parse_digits(10) is some(n) and low <= n <= high { return n }
  fail bad("expected {what} from {low} to {high}, not '{word}'")
}

// Reads "3-7", or "3" as a range of one.
pub fn range(word: Str, low: Count, high: Count, what: Str) -> (Count, Count) {
  (from, to) = word.cut('-')
  first = number(from, low, high, what)
  last = number(to else from, low, high, what)
  if last < first { fail bad("'{word}' runs backward") }
  (first, last)
}

// Reads "07:30" as minutes after midnight. "24:00" is the midnight that ends the day.
pub fn time_of_day(word: Str) -> Int {
  claim if succeeds { 0 <= result <= minutes_per_day }

  if word == "24:00" { return minutes_per_day }
  (hours, some(minutes)) = word.cut(':') else fail bad("expected a time like 07:30, not '{word}'")
  if minutes.size != 2 { fail bad("expected a time like 07:30, not '{word}'") }
  60 * number(hours, 0, 23, "an hour") + number(minutes, 0, 59, "minutes")
}

// Reads "11h" or "10h30" as minutes.
pub fn duration(word: Str, max_hours: Count) -> Int {
  claim if succeeds { 0 <= result <= 60 * max_hours }

  (hours, some(minutes)) =
    word.cut('h') else fail bad("expected hours like 11h or 10h30, not '{word}'")
  extra = if minutes.is_empty() { 0 } else { number(minutes, 0, 59, "minutes") }
  total = 60 * number(hours, 0, max_hours, "hours") + extra
  if total > 60 * max_hours { fail bad("'{word}' is more than {max_hours}h") }
  total
}

pub fn shift_named(word: Str, shifts: [Shift]) -> Duty {
  claim if succeeds {
    off < result <= shifts.size and shifts[result - 1].name == word
  }

  at = shifts.find_where(shift => shift.name == word) else fail bad("no shift is called '{word}'")
  u32(at + 1)
}

pub fn duty_named(word: Str, shifts: [Shift]) -> Duty {
  if is_day_off(word) { off } else { shift_named(word, shifts) }
}

pub fn is_duty(word: Str, shifts: [Shift]) -> Bool {
  is_day_off(word) or shifts.any(shift => shift.name == word)
}

// A report shows a day off as . and a day of leave as -.
fn is_day_off(word: Str) -> Bool { word is "off" | "." | "-" }
