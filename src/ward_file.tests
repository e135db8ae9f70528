import random
import ./samples { clock, early, late, night, random_ward, row, three_shifts }
import ./ward { off }

const opening = """
  days 9 from fri
  shift E 07:00-15:00  # early
  shift L 14:00-22:00
  shift N 21:30-07:30
  rest 10h30
  staff Ann Bo
  """

fn with_lines(lines: Str) -> Ward { parse("{opening}\n{lines}") }

fn complaint(text: Str) -> Text {
  _ = parse(text) catch e { return "{e.line else 0}: {e.message}" }
  "none"
}

test "shifts and rest rules are read" {
  ward = with_lines("rest 46h from N to E,L\nmax-run 5\nprevious Bo E . N")
  expect ward.days == 9 and ward.weekday(3) == :mon
  expect ward.shifts == three_shifts
  expect ward.rest.minutes == 630 and ward.rest.max_run == 5
  expect ward.rest.extra == [
    ExtraRest { after: night, before: early, minutes: 46 * 60 },
    ExtraRest { after: night, before: late, minutes: 46 * 60 },
  ]
  expect ward.staff[1].previous == row("E.N")
}

test "a shift may end at midnight, or last a whole day" {
  ward = with_lines("shift T 16:00-24:00\nshift C 08:00-08:00")
  expect ward.shifts[3].minutes == 8 * 60 and ward.shifts[4].minutes == 24 * 60
}

// In minutes after the day's first midnight, so 24:00 is 1,440.
type WrittenTime = Int where 0 <= it <= 24 * 60

test "a shift starts when it's said to, and ends when the clock next shows its end" (
  start: WrittenTime,
  end: WrittenTime,
) {
  times = [start, end].map(time => "{time / 60}:{(time % 60).zero_pad(2)}").join("-")
  ward = with_lines("shift X {times}") catch _ {
    expect start == 24 * 60  // It wouldn't start on the day that it belongs to.
    return
  }

  shift = ward.shifts[3]
  expect shift.start == start
  expect clock(start + shift.minutes) == clock(end)
}

test "a later cover line replaces an earlier one on its own days" {
  cover = with_lines("cover 3 E,L\ncover 1 E on sat,5-6").cover
  expect cover.map(needs => needs[0]) == [3, 1, 3, 3, 1, 1, 3, 3, 1]
  expect cover.all(needs => needs[1..] == [3, 0])
}

test "only another exception ever replaces an exception's cover" (seed: u64) {
  var rng = random.new(seed), text = copy opening
  var general = [0; 3], exceptions = Map<(Int, Int), Int>()  // by day and shift
  for line in 7..13 {
    (needed, day, is_general) = (rng.below(3), rng.below(9), rng.chance(0.5))
    shifts = List.filled_by(1 + rng.below(2), _ => rng.below(3))
    text.add("\ncover {needed} {shifts.map(at => three_shifts[at].name).join(",")}")
    if not is_general {
      text.add(" on {day + 1}")
      for at in shifts { exceptions[(day, at)] = needed }
    } else if exceptions.any((key, _) => shifts.has(key.1)) {
      expect complaint(text).starts_with("{line}: this would replace")
      return
    } else {
      for at in shifts { general[at] = needed }
    }

    for checked, needs in parse(text).cover {
      for at, count in needs {
        expect count == (exceptions.get((checked, at)) else general[at])
      }
    }
  }
}

test "a general cover line can't follow an exception, even one about every day or none" {
  text = "days 2 from mon\nshift D 08:00-16:00\ncover 1 D on {each("1-2", "sun")}\ncover 1 D"
  expect complaint(text).starts_with("4: this would replace")
}

test "a shift that's named after the cover lines needs nobody" {
  expect with_lines("cover 2 N\nshift D 09:00-17:00").cover == List.filled(9, [0, 0, 2, 0])
}

test "leave can reach past the last day" {
  ward = with_lines("leave Ann,Bo 8-20\nleave Bo sun")
  expect ward.staff[0].leave == [Leave { first: 7, last: 19 }]
  expect ward.staff[1].leave.map(leave => leave.first) == [7, 2, 9]
}

test "leave can start at a time of day, even on the day after the last" {
  ward = with_lines("leave Ann,Bo 8-20 from 7:30\nleave Bo 10 from 23:59")
  sick = Leave { first: 7, last: 19, from: 450 }
  expect ward.staff[0].leave == [sick]
  expect ward.staff[1].leave == [sick, Leave { first: 9, last: 9, from: 1439 }]
}

test "each kind of wish is read" {
  ward = with_lines("""
    wish Ann off on 9,sat,1-2 weight 30
    wish Ann not N
    wish Ann,Bo total 4-5
    wish Ann total 2 N weight 3
    """)
  expect ward.staff[0].wishes == [
    Wish { request: :have(off, [0, 1, 8]), weight: 30 },
    Wish { request: :avoid(night, [0, 1, 2, 3, 4, 5, 6, 7, 8]), weight: 10 },
    Wish { request: :total(none, 4, 5), weight: 10 },
    Wish { request: :total(night, 2, 2), weight: 3 },
  ]
  expect ward.staff[1].wishes.size == 1
}

fn hours(minutes: Int) -> Text { "{minutes / 60}h{minutes % 60}" }
fn word_for(ward: Ward, duty: Duty) -> Text { ward.shift(duty)?.name else "off" }

fn wish_words(ward: Ward, request: Request) -> Text {
  match request {
    :have(duty, days) => "{word_for(ward, duty)} on {days.map(day => "{day + 1}").join(",")}"
    :avoid(duty, days) => "not {wish_words(ward, :have(duty, days))}"
    :total(none, low, high) => "total {low}-{high}"
    :total(some(shift), low, high) => "total {low}-{high} {word_for(ward, shift)}"
  }
}

// Writes a ward out as README.md describes.
fn file_for(ward: Ward) -> Text {
  var lines: List<Text> = ["days {ward.days} from {ward.first_weekday.name}"]
  for at, shift in ward.shifts {
    lines.push("shift {shift.name} {clock(shift.start)}-{clock(shift.start + shift.minutes)}")
    for day, needs in ward.cover { lines.push("cover {needs[at]} {shift.name} on {day + 1}") }
  }

  lines.push("rest {hours(ward.rest.minutes)}")
  for extra in ward.rest.extra {
    (after, before) = (word_for(ward, extra.after), word_for(ward, extra.before))
    lines.push("rest {hours(extra.minutes)} from {after} to {before}")
  }

  if ward.rest.max_run is some(days) { lines.push("max-run {days}") }
  for person in ward.staff {
    name = person.name
    lines.push("staff {name}")
    for leave in person.leave {
      time = if leave.from == 0 { "" } else { " from {clock(leave.from)}" }
      lines.push("leave {name} {leave.first + 1}-{leave.last + 1}{time}")
    }

    for wish in person.wishes {
      lines.push("wish {name} {wish_words(ward, wish.request)} weight {wish.weight}")
    }

    if not person.previous.is_empty() {
      lines.push("previous {name} {person.previous.map(duty => word_for(ward, duty)).join(" ")}")
    }
  }

  lines.join("\n")
}

// A file has no way to write a wish about no days.
fn writable_ward(edit rng: random.Rng) -> Ward {
  var ward = random_ward(edit rng, max_days: 20)
  for edit person in ward.staff {
    person.wishes.retain(wish => wish.request is not :have(_, []) | :avoid(_, []))
  }

  ward
}

test "no leave, rest, cover or wish is lost or changed on the way in" (
  seed: u64,
  first_weekday: Weekday,
) {
  var rng = random.new(seed)
  var ward = Ward { ..writable_ward(edit rng), first_weekday }
  ward.rest.minutes += rng.below(60)
  for edit shift in ward.shifts { shift.start += rng.below(60) }

  expect parse(file_for(ward)) == ward
}

// These are all of Unicode's mandatory line breaks.
const line_breaks: List<Text> = [
  "\n",
  "\r\n",
  "\r",
  "\u{b}",
  "\u{c}",
  "\u{85}",
  "\u{2028}",
  "\u{2029}",
]

test "each line counts as one, however it ends and whatever comment it has" (seed: u64) {
  var rng = random.new(seed), text = ""
  plain = file_for(writable_ward(edit rng))
  for line in plain.lines() {
    bare = if line.starts_with("staff ") { " #" } else { "#" }  // It mustn't touch a name there.
    comment = ["", bare, " # leave P0 1"][rng.below(3)]
    text.add("{line}{comment}{line_breaks[rng.below(line_breaks.size)]}")
  }

  expect parse(text) == parse(plain)
  expect complaint("{text}holiday").starts_with("{plain.lines().size + 1}: ")
}

test "byte-order marks at the start are passed over, but a line with a no-break space isn't" {
  expect parse("{"\u{feff}".repeat(each(1, 2))}{opening}\n \t") == parse(opening)
  expect complaint("{opening}\n\u{a0}").starts_with("7: expected days, shift,")
}

test "the staff are the whole words before a comment, or else their line is refused" (seed: u64) {
  var rng = random.new(seed)
  written = List.filled_by(1 + rng.below(4), at => {
    ["P{at}", "{at}ë", "P{at}#", "P{at}#1", "#", "#P{at}"][rng.below(if at == 0 { 4 } else { 6 })]
  })

  text = "days 1 from mon\nrest 0h\nstaff {written.join([" ", "\t", "  "][rng.below(3)])}"
  meant = written[..written.find_where(word => word.starts_with("#")) else written.size]
  if meant.any(name => name.has('#')) {
    expect complaint(text).starts_with("3: a name can't have a '#'")
  } else {
    expect parse(text).staff.map(person => person.name) == meant
  }
}

test "a weekday stands for just the days that fall on it" (first: Weekday, named: Weekday) {
  ward = parse(
    "days 15 from {first.name}\nrest 0h\nstaff Ann\nleave Ann {named.name}\nwish Ann off on {named.name}"
  )
  days = List<Day>.filled_by(16, day => day).filter(day => ward.weekday(day) == named)
  expect ward.staff[0].leave == days.map(day => Leave { first: day, last: day })
  expect ward.staff[0].wishes[0].request == :have(off, days.filter(day => day < 15))
}

fn complaint_at(line: Str) -> Text { complaint("{opening}\n{line}").trim_prefix("7: ") }

test complaint_at {
  "shift D 0900-1700"            => "expected a time like 07:30, not '0900'"
  "shift D 09:00"                => "expected shift NAME HH:MM-HH:MM"
  "rest 46 from N to E"          => "expected hours like 11h or 10h30, not '46'"
  "max-run 5\nmax-run 6"         => "8: max-run is already given"
  "previous Cy N"                => "nobody on the staff is called 'Cy'"
  "previous Bo N\nprevious Bo E" => "8: the previous days of 'Bo' are already given"
  "wish Cy off"                  => "nobody on the staff is called 'Cy'"
  "leave Cy 3"                   => "nobody on the staff is called 'Cy'"
  "leave Ann 5-3"                => "'5-3' runs backward"
  "leave Ann 11"                 => "leave from day 11 is beyond this roster"
  "leave Ann 3 4"                => "expected leave NAMES DAYS [from HH:MM]"
  "leave Ann 3 from"             => "expected leave NAMES DAYS [from HH:MM]"
  "leave Ann 3,4 from 07:30"     => "leave with 'from' needs one day's number or one range, not '3,4'"
  "leave Ann sat from 00:00"     => "leave with 'from' needs one day's number or one range, not 'sat'"
  "leave Ann 11 from 07:30"      => "leave from day 11 is beyond this roster"
  "leave Ann 3 from 24:00"       => "expected a time from 00:00 to 23:59, not '24:00'"
  "leave Ann 3 from 07:60"       => "expected minutes from 0 to 59, not '60'"
  "leave Ann 11,x"               => "leave from day 11 is beyond this roster"
  "leave Cy 3,x from 7"          => "leave with 'from' needs one day's number or one range, not '3,x'"
  "leave Cy x from 7"            => "expected a time like 07:30, not '7'"
  "staff Ann Cy#1"               => "a name can't have a '#': to start a comment, put a space before it"
  "staff#"                       => "expected staff NAME..."
  "leave Ann 3 from 7"           => "expected a time like 07:30, not '7'"
  "cover 1 X"                    => "no shift is called 'X'"
  "cover 1 E on 10"              => "expected a day from 1 to 9, not '10'"
  "wish Ann E weight 0"          => "expected a weight from 1 to 1000000, not '0'"
  "rest 8h"                      => "the rest between any two shifts is already given"
  "rest 168h01 from N to E"      => "'168h01' is more than 168h"
  "shift E 08:00-12:00"          => "there's already a shift called 'E'"
  "shift off 08:00-12:00"        => "a shift can't be called 'off'"
  "shift D 8:5-12:00"            => "expected a time like 07:30, not '8:5'"
  "staff Ann"                    => "'Ann' is already on the staff"
  "staff Cy, Di"                 => "a name can't have a comma, a colon or a control character"
  "days 7 from mon"              => "the days are already given"
  "wish Ann E at 3"              => "expected {usage("wish")}"
  "holiday Ann 3"                => "expected days, shift, cover, rest, max-run, staff, leave, previous or wish"
}

test "the days and the rest have to be given" {
  expect complaint("") == "0: it needs a line like: days 28 from mon"
  expect complaint("days 1 from mon") == "0: it needs a line like: rest 11h"
  expect complaint("days 1 from may") == "1: expected a weekday from mon to sun, not 'may'"
  expect complaint("staff Ann\nleave Ann 1") == "2: the days line has to come before this"
}
