// roster WARD [--start FILE] [--moves N] [--seed N]
import cli
import io
import system
import ./report
import ./roster_file
import ./safety
import ./search
import ./ward { Roster, Ward }
import ./ward_file
import ./words { BadFile }

// What's printed is the report on the roster that the search returned, for the ward and the start
// that were read.
claim before io.write_stdout(text) {
  any search.improve(ward, start, _, _) returned outcome {
    text == report.in_full(ward, start, outcome)
      and (any ward_file.parse(_) returned parsed { parsed == ward })
      and any starting_roster(_, _) returned given { given == start }
  }
}

claim never uses Stdout except [io.write_stdout, cli.read, cli.report]

// Improves a ward's shift roster, and prints it with its shortages and unmet wishes.
data Options {
  ward: cli.File,
  start: cli.File?,  // the roster to start from, or an earlier report; without it, everyone is off
  moves: Size = 1_000_000,  // the most moves to try; 0 only scores the starting roster
  seed: u64 = 1,  // another seed takes the search another way
}

Options is cli.Cli { ward as "WARD", start as "--start FILE" }

// A run ends early with an exit code, and a line for each thing that's wrong.
data Refusal { exit_code: u8, lines: List<Text> }

fn read_with<T: Owned>(file: cli.File, parse: fn(Str) -> T fails BadFile) -> T {
  text = io.read_text(file.path()) catch e { fail Refusal { exit_code: 2, lines: [e.unquoted()] } }
  parse(text) catch e {
    place = if e.line is some(line) { "{file}:{line}" } else { "{file}" }
    fail Refusal { exit_code: 2, lines: ["{place}: {e.message}"] }
  }
}

fn starting_roster(ward: Ward, file: cli.File?) -> Roster {
  claim if succeeds and file is not none {
    any roster_file.parse(_, _) returned parsed { parsed == result }
  }

  named = file else return ward.empty_roster()
  roster = read_with(named, text => roster_file.parse(ward, text))
  lines = safety.breaches(ward, roster).map(breach => {
    name = ward.staff[breach.person].name
    "{named}: {name}'s shift on {report.day_name(ward, breach.day)} {breach.rule.complaint}"
  })

  if not lines.is_empty() { fail Refusal { exit_code: 1, lines } }
  roster
}

fn run(options: Options) {
  // A starting roster that was asked for is used, and a run that succeeds has printed one report.
  claim before starting_roster(_, file) { (file is none) == (options.start is none) }
  claim io.write_stdout.calls.size <= 1
  claim if succeeds { io.write_stdout returned _ }

  ward = read_with(options.ward, text => ward_file.parse(text))
  start = starting_roster(ward, options.start)
  outcome = search.improve(ward, start, options.moves, options.seed)
  io.write_stdout(report.in_full(ward, start, outcome)) catch e {
    fail Refusal { exit_code: 3, lines: ["the output is incomplete: {e.text()}"] }
  }
}

fn main() -> u8 {
  options = cli.read<Options>("roster") catch e { return cli.report(e) }
  run(options) catch refusal {
    for line in refusal.lines { Log.line("roster: {system.unquoted_line(line)}") }
    return refusal.exit_code
  }

  0
}
