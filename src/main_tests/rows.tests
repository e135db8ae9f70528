// Rows that are missing from a roster, or that come below its score.
import random
import server/scenarios { CommandResult, run_command, write_file }
import ../main { with_files }
import ./fixtures { trio_ward, warnings_about, week_with_leave, weeks_report }

const trio_heading = "#   1  2  3  4\n#   mo tu we th\n"

test "a start needs a row for everyone" with scenarios {
  with_files(trio_ward, start: "Ann D . D .\nBob . D . D\n", () => {
    expect run_command("ward --start start")
      == CommandResult { exit_code: 2, stderr: "roster: start: 'Cy' has no row\n" }
  })
}

test "someone who has no row was published off every day" with scenarios {
  ward = """
    days 3 from fri
    shift D 08:00-16:00
    cover 1 D
    rest 11h
    staff Ann Locum Bob
    leave Bob 2

    """
  published = """
    #   1  2  3
    #   fr sa su
    Ann D  D  .
    Bob .  -  D

    Score: 0 = 0 for shortages + 0 for wishes + 0 for spare shifts

    """
  with_files(ward, published: published, () => {
    expect run_command("ward --mend published --from 3") == CommandResult {
      stdout: """
        #     1  2  3
        #     fr sa su
        Ann   D  D  .
        Locum .  .  .
        Bob   .  -  D

        Score: 0 = 0 for shortages + 0 for wishes + 0 for spare shifts + 0 for changes

        Shortages: none

        Unmet wishes: none

        Changes: none

        Starting score: 0
        Moves: 0
        Returns to a recent roster: 0
        Longest ban: 2 moves

        """,
      stderr: warnings_about(["Locum"]),
    }
  })
}

test "someone whose row was cut off is named" with scenarios {
  published = "{trio_heading}Ann D  .  D  .\nBob .  D  .  .\n"
  with_files(trio_ward, published: published, () => {
    expect run_command("ward --mend published --from 3 --moves 0") == CommandResult {
      stdout: """
        #   1  2  3  4
        #   mo tu we th
        Ann D  .  D  .
        Bob .  D  .  .
        Cy  .  .  .  .

        Score: 1000 = 1000 for shortages + 0 for wishes + 0 for spare shifts + 0 for changes

        Shortages:
          day 4 (thu), D: 1 short of the 1 needed

        Unmet wishes: none

        Changes: none

        Starting score: 1000
        Moves: 0
        Returns to a recent roster: 0
        Longest ban: 2 moves

        """,
      stderr: "roster: published: 'Cy' has no row, so counts as published off\n",
    }
  })
}

test "someone who has no row is named even if the past is then refused" with scenarios {
  with_files("{trio_ward}leave Ann 1\n", published: "Ann D . D .\nBob . D . D\n", () => {
    expect run_command("ward --mend published --from 3") == CommandResult {
      exit_code: 1,
      stderr: "{warnings_about(["Cy"])}roster: published: Ann's shift on day 1 (mon) falls in leave\n",
    }
  })
}

const refusal_of_no_rows = CommandResult {
  exit_code: 2,
  stderr: "roster: published: it has no rows, so there's no roster to mend\n",
}

test "a published roster with no rows is refused" with scenarios {
  with_files(trio_ward, published: each("", trio_heading, "Score: 0\n"), () => {
    expect run_command("ward --mend published --from 3 --moves 10") == refusal_of_no_rows
  })
}

test "a ward with no staff needs no rows" with scenarios {
  with_files("days 4 from mon\nrest 11h\n", () => {
    write_file("published", each("", run_command("ward").stdout))
    mended = run_command("ward --mend published")
    expect mended.exit_code == 0 and mended.stderr == ""
  })
}

test "whatever is lost from a published roster, a mend refuses it or names all who lost shifts" (
  seed: u64,
) with scenarios {
  var rng = random.new(seed)
  rows: List<Text> = ["Ann D  .  D  .", "Bob .  D  .  .", "Cy  .  .  .  D"]
  var left = rows.filter(_ => rng.chance(0.7))
  rng.shuffle(edit left)
  whole = "{left.join("\n")}\n\nScore: 0\n"
  text = whole.first_bytes(rng.below(whole.size + 1))

  with_files(trio_ward, published: text, () => {
    keep = ["", "--keep Bob", "--keep Ann,Bob,Cy"][rng.below(3)]
    mended = run_command("ward --mend published --from {1 + rng.below(4)} --moves 0 {keep}")
    if mended.exit_code == 0 {
      lost = rows.filter(row => not mended.stdout.contains(row)).map(row => "{row.cut(' ').0}")
      expect lost.size < rows.size
      expect mended.stderr == warnings_about(lost)
    } else {
      expect mended.exit_code == 2 and mended.stdout == ""
      expect mended.stderr.starts_with("roster: published:")
      expect left.is_empty() or not text.ends_with("\n")
    }
  })
}

fn refusal_of_late_row(file: Str, line: Int, name: Str) -> CommandResult {
  CommandResult {
    exit_code: 2,
    stderr: "roster: {file}:{line}: '{name}' has a row here, but rows go above 'Score:'\n",
  }
}

test "a row that's added to the end of a report is refused" with scenarios {
  report = """
    {trio_heading}Ann D  .  D  .
    Bob .  D  .  .

    Score: 1000 = 1000 for shortages + 0 for wishes + 0 for spare shifts
    Cy . off . D  # new locum

    """
  with_files(trio_ward, () => {
    write_file("report", report)
    options = each("--mend report --from 3 --keep Cy", "--start report")
    expect run_command("ward {options} --moves 10") == refusal_of_late_row("report", 7, "Cy")
  })
}

test "a late row is refused even if it has only leave" with scenarios {
  start = "Bob D - off . D D D  # was - on day 5\nAnn . D D D . - -\nScore: 0\nAnn - - - - - - -\n"
  with_files(week_with_leave("2-4"), start: start, () => {
    expect run_command("ward --start start --moves 0") == refusal_of_late_row("start", 4, "Ann")
  })
}

test "a report with a mend appended is refused at the mend's first row" with scenarios {
  with_files(week_with_leave("2-5"), published: weeks_report, () => {
    write_file("report", weeks_report + run_command("ward --mend published --moves 10").stdout)
    expect run_command("ward {each("--mend", "--start")} report --moves 10")
      == refusal_of_late_row("report", 18, "Ann")
  })
}
