// roster WARD [--start FILE | --mend FILE [--from DAY] [--change-cost N] [--keep NAMES]...]
//   [--moves N] [--seed N]
import cli
import io
import system
import ./mend { Mend }
import ./remainder
import ./report
import ./roster_file
import ./safety
import ./search
import ./ward { Roster, Ward, max_weight, off }
import ./ward_file
import ./words { BadFile, unknown_person }

// What's printed is the report on the roster that the search returned, for the ward and the start
// or the mend that were read.
claim before io.write_stdout(text) {
  (any search.improve(ward, start, _, _, _) returned outcome {
    text == report.in_full(ward, start, outcome)
      and (any ward_file.parse(_) returned parsed { parsed == ward })
      and any starting_roster(_, _) returned given { given == start }
  })
    or any remainder.improve(ward, mend, start, _, _) returned outcome {
      text == report.in_full(ward, start, outcome, mend)
        and (any ward_file.parse(_) returned parsed { parsed == ward })
        and (any read_mend(_, _, _) returned given { given == mend })
        and start == mend.start(ward)
    }
}

claim never uses Stdout except [io.write_stdout, cli.read, cli.report]

// Improves a ward's shift roster, and prints it with its shortages and unmet wishes.
data Options {
  ward: cli.File,
  start: cli.File?,  // the roster to start from, or an earlier report; without it, everyone is off
  mend: cli.File?,  // the published roster, to be mended with few changes
  from: Int?,  // the first day that a mend may change, or else day 1
  change_cost: Int?,  // what each change adds to a mend's score, from 1 to a million, or else 50
  keep: List<Text>,  // the people whom a mend leaves alone, as in Jun,Ada
  moves: Size = 1_000_000,  // the most moves to try; 0 only scores the starting roster
  seed: u64 = 1,  // another seed takes the search another way
}

Options is cli.Cli {
  ward as "WARD",
  start as "--start FILE",
  mend as "--mend FILE",
  from as "--from DAY",
  keep as "--keep NAMES"
}

fn Options.first_day_number(self) -> Int { @from else 1 }
fn Options.cost_of_change(self) -> Int { @change_cost else 50 }

spec fn Options.are_in_range(self, ward: Ward) -> Bool {
  1 <= @first_day_number() <= ward.days and 1 <= @cost_of_change() <= max_weight
}

fn Options.kept_names(self) -> Set<Text> {
  var names = Set<Text>()
  for list in @keep {
    for name in list.split(',') { names.add(name) }
  }

  names
}

// A run ends early with an exit code, and a line for each thing that's wrong.
data Refusal { exit_code: u8, lines: List<Text> }

fn complain(line: Str) { Log.line("roster: {system.unquoted_line(line)}") }

// Options are checked in two rounds, each as early as it can be. The first needs no file, and is
// before any is read.
fn check_options_alone(options: Options) {
  var lines = List<Text>()
  if options.mend is none {
    if options.from is not none { lines.push("--from needs --mend") }
    if options.change_cost is not none { lines.push("--change-cost needs --mend") }
    if not options.keep.is_empty() { lines.push("--keep needs --mend") }
  } else if options.start is not none {
    lines.push("--mend can't be used with --start")
  }

  if options.kept_names().has("") { lines.push("--keep has an empty name") }
  if not lines.is_empty() { fail Refusal { exit_code: 2, lines } }
}

// The second round needs the ward's days and staff, and is before any roster is read. It has the
// cost too, so that all the wrong values are named together.
fn check_option_values(ward: Ward, options: Options) {
  claim if succeeds { options.are_in_range(ward) }

  var lines = List<Text>()
  if not 1 <= options.first_day_number() <= ward.days {
    lines.push("--from has to be a day from 1 to {ward.days}")
  }

  if not 1 <= options.cost_of_change() <= max_weight {
    lines.push("--change-cost has to be from 1 to {max_weight}")
  }

  for name in options.kept_names() {
    if not ward.staff.any(person => person.name == name) {
      lines.push("--keep: {unknown_person(name).message}")
    }
  }

  if not lines.is_empty() { fail Refusal { exit_code: 2, lines } }
}

fn read_with<T: Owned>(file: cli.File, parse: fn(Str) -> T fails BadFile) -> T {
  text = io.read_text(file.path()) catch e { fail Refusal { exit_code: 2, lines: [e.unquoted()] } }
  parse(text) catch e {
    place = if e.line is some(line) { "{file}:{line}" } else { "{file}" }
    fail Refusal { exit_code: 2, lines: ["{place}: {e.message}"] }
  }
}

fn starting_roster(ward: Ward, file: cli.File?) -> Roster {
  claim if succeeds and file is not none {
    any roster_file.parse(_, _) returned parsed { parsed == result }
  }

  named = file else return ward.empty_roster()
  roster = read_with(named, text => roster_file.parse(ward, text))
  check_safety(ward, named, roster)
  roster
}

fn fill_missing_rows(ward: Ward, file: cli.File, rows: roster_file.Rows) -> Roster {
  require rows.size == ward.staff.size

  // Each person's row is the one that was read, or else they had none and have been named.
  claim result.size == rows.size and every at, row in rows {
    if row is some(given) { result[at] == given }
  }

  claim every at, row in rows {
    if row is none { warn_of_no_row(_, ward.staff[at].name) called }
  }

  for at, row in rows {
    if row is none { warn_of_no_row(file, ward.staff[at].name) }
  }

  rows.map(row => row else List.filled(ward.days, off))
}

fn warn_of_no_row(file: cli.File, name: Str) {
  complain("{file}: '{name}' has no row, so counts as published off")
}

fn read_mend(ward: Ward, file: cli.File, options: Options) -> Mend {
  proved require options.are_in_range(ward)
  claim if succeeds {
    result.first_day + 1 == (options.from else 1)
      and result.change_cost == (options.change_cost else 50)
      and any fill_missing_rows(_, _, rows) returned filled {
        filled == result.published
          and any roster_file.parse_published(_, _) returned parsed { parsed == rows }
      }
  }

  // Everyone who's named is kept, and nobody else is.
  claim if succeeds {
    every at, person in ward.staff { result.kept.has(at) == options.kept_names().has(person.name) }
  }

  rows = read_with(file, text => roster_file.parse_published(ward, text))
  Mend {
    published: fill_missing_rows(ward, file, rows),
    first_day: options.first_day_number() - 1,
    change_cost: options.cost_of_change(),
    kept: rows_of(ward, options.kept_names()),
  }
}

fn rows_of(ward: Ward, names: Set<Text>) -> Set<Size> {
  claim every at, person in ward.staff { result.has(at) == names.has(person.name) }

  var rows = Set<Size>()
  for at, person in ward.staff {
    invariant every other, member in ward.staff {
      rows.has(other) == (other < at and names.has(member.name))
    }

    if names.has(person.name) { rows.add(at) }
  }

  rows
}

fn check_safety(ward: Ward, file: cli.File, roster: Roster) {
  lines = safety.breaches(ward, roster).map(breach => {
    name = ward.staff[breach.person].name
    "{file}: {name}'s shift on {report.day_name(ward, breach.day)} {breach.rule.complaint}"
  })

  if not lines.is_empty() { fail Refusal { exit_code: 1, lines } }
}

fn run(options: Options) {
  // A starting roster or a mend that was asked for is used, and a run that succeeds has printed one
  // report.
  claim before starting_roster(_, file) {
    (file is none) == (options.start is none) and options.mend is none
  }

  claim before read_mend(_, _, given) {
    options.start is none
      and given.from == options.from
      and given.change_cost == options.change_cost
      and given.keep == options.keep
  }

  claim io.write_stdout.calls.size <= 1
  claim if succeeds { io.write_stdout returned _ }

  check_options_alone(options)
  ward = read_with(options.ward, text => ward_file.parse(text))
  output = if options.mend is some(file) {
    check_option_values(ward, options)
    mend = read_mend(ward, file, options)
    check_safety(ward, file, mend.past(ward))
    start = mend.start(ward)
    outcome = remainder.improve(ward, mend, start, options.moves, options.seed)
    report.in_full(ward, start, outcome, mend)
  } else {
    start = starting_roster(ward, options.start)
    report.in_full(ward, start, search.improve(ward, start, options.moves, options.seed))
  }

  io.write_stdout(output) catch e {
    fail Refusal { exit_code: 3, lines: ["the output is incomplete: {e.text()}"] }
  }
}

fn main() -> u8 {
  options = cli.read<Options>("roster") catch e { return cli.report(e) }
  run(options) catch refusal {
    for line in refusal.lines { complain(line) }
    return refusal.exit_code
  }

  0
}
