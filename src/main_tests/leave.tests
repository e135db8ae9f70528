// Which shifts leave rules out, and when a roster may show a day as leave.
import random
import server/scenarios { CommandResult, run_command }
import ../main { with_files }
import ../samples { clock }
import ./fixtures { ann_away_roster, ann_away_ward, mixed_ward, week_with_leave, weeks_report }

test "a search, a start and a mend each allow just the shifts that no leave line rules out" (
  seed: u64,
) with scenarios {
  var rng = random.new(seed)
  start = rng.below(1440)
  end = start + 1 + rng.below(1440)
  var lines: List<Text> = [
    "days 6 from mon\nrest 0h\nstaff Ann",
    "shift X {clock(start)}-{clock(end)}",
    "wish Ann X weight {[100, 5000][rng.below(2)]}",  // The heavier one needs the plain board.
  ]

  var cells = List<Text>.filled(6, "X")
  for _ in 0..=rng.below(3) {
    first = rng.below(7)
    last = first + rng.below(2)
    from = [0, end - 1, end, end + 1, start + 1, 1439][rng.below(6)] % 1440
    time = if from == 0 and rng.chance(0.5) { "" } else { "from {clock(from)}" }
    lines.push("leave Ann {first + 1}-{last + 1} {time}")
    for day, edit cell in cells {
      if first <= day <= last { cell = "-" }
      if cell == "X" and day == first - 1 and end > 1440 + from { cell = "." }
    }
  }

  // She's down for one shift, which is past in the mend unless it's on the last day.
  worked = rng.below(6)
  roster = "Ann{" .".repeat(worked)} X{" .".repeat(5 - worked)}"
  with_files(lines.join("\n"), start: roster, published: roster, () => {
    best = "\nAnn {cells.join("  ")}\n"
    expect run_command("ward --moves 10").stdout.contains(best)

    is_allowed = cells[worked] == "X"
    expect run_command("ward --start start --moves 0").exit_code == if is_allowed { 0 } else { 1 }
    mended = run_command("ward --mend published --from {min(worked + 2, 6)} --moves 10")
    if is_allowed or worked == 5 {
      for edit cell in cells[..worked] { cell = cell.replace("X", ".") }
      expect mended.stdout.contains("\nAnn {cells.join("  ")}\n")
    } else {
      expect mended.exit_code == 1
    }
  })
}

test "leave on a weekday rules out the night before, even from the day after the last"
    with scenarios {
  ward = """
    days 3 from fri
    shift N 21:00-07:00
    cover 1 N
    rest 11h
    staff Ann Bob
    leave Ann sat
    leave Bob mon

    """
  with_files(ward, () => {
    expect run_command("ward") == CommandResult {
      stdout: """
        #   1  2  3
        #   fr sa su
        Ann .  -  N
        Bob N  N  .

        Score: 0 = 0 for shortages + 0 for wishes + 0 for spare shifts

        Shortages: none

        Unmet wishes: none

        Starting score: 3000
        Moves: 3
        Returns to a recent roster: 0
        Longest ban: 2 moves

        """,
    }
  })
}

fn sickness_ward(leave: Str) -> Text {
  """
    days 5 from mon
    shift D 08:00-20:00
    shift N 20:00-08:00
    cover 1 D,N
    rest 11h
    staff Ann Bob Cy
    {leave}

    """
}

// Ann has worked the night of day 2, which ends at 08:00.
const sickness_roster = "Ann N N N N N\nBob D D D . .\nCy  . . . D D\n"

test "leave from the end of a night leaves that night as it was worked" with scenarios {
  with_files(sickness_ward("leave Ann 3-4 from 08:00"), published: sickness_roster, () => {
    expect run_command("ward --mend published --from 3 --moves 0") == CommandResult {
      stdout: """
        #   1  2  3  4  5
        #   mo tu we th fr
        Ann N  N  -  -  N
        Bob D  D  D  .  .
        Cy  .  .  .  D  D

        Score: 2100 = 2000 for shortages + 0 for wishes + 0 for spare shifts + 100 for changes

        Shortages:
          day 3 (wed), N: 1 short of the 1 needed
          day 4 (thu), N: 1 short of the 1 needed

        Unmet wishes: none

        Changes:
          Ann, day 3 (wed): N to off
          Ann, day 4 (thu): N to off

        Starting score: 2100
        Moves: 0
        Returns to a recent roster: 0
        Longest ban: 2 moves

        """,
    }
  })
}

test "a past night is refused if it has a minute in any line's leave" with scenarios {
  leave = each(
    "leave Ann 3-4 from 07:59",
    "leave Ann 3-4",
    "leave Ann 3-4 from 08:00\nleave Ann 3",
    "leave Ann 3 from 07:00\nleave Ann 3-4 from 08:00",
  )
  with_files(sickness_ward(leave), published: sickness_roster, () => {
    expect run_command("ward --mend published --from 3") == CommandResult {
      exit_code: 1,
      stderr: "roster: published: Ann's shift on day 2 (tue) falls in leave\n",
    }
  })
}

test "a past night that runs into leave is refused, and no later shift is named" with scenarios {
  with_files(ann_away_ward, published: ann_away_roster, () => {
    expect run_command("ward --mend published --from 5") == CommandResult {
      exit_code: 1,
      stderr: "roster: published: Ann's shift on day 4 (thu) falls in leave\n",
    }
  })
}

test "a day of leave may be written as any day off" with scenarios {
  start = "Bob D - off . D D D  # was - on day 5\nAnn . D D D . - -\nScore: 0\n"
  with_files(week_with_leave("2-4"), start: start, () => {
    expect run_command("ward --start start --moves 0") == CommandResult { stdout: weeks_report }
  })
}

fn refusal_of_dash(file: Str, line: Int, name: Str, day: Int) -> CommandResult {
  CommandResult {
    exit_code: 2,
    stderr: "roster: {file}:{line}: '{name}' has '-' on day {day}, but no leave then: add a leave line to the ward, or else write '.'\n",
  }
}

test "leave that's typed into a starting roster is refused, and not given a shift" with scenarios {
  ward =
    "days 3 from mon\nshift D 08:00-16:00\nrest 11h\ncover 1 D\nstaff Ann Bob\nwish Ann total 3\n"
  with_files(ward, start: "Ann D - D\nBob . . .\n", () => {
    expect run_command("ward --start start{each("", " --moves 0")}")
      == refusal_of_dash("start", 1, "Ann", 2)
  })
}

test "a report is refused once some of its leave has been canceled" with scenarios {
  with_files(week_with_leave("2-3"), start: weeks_report, () => {
    expect run_command("ward --start start --moves 0") == refusal_of_dash("start", 4, "Bob", 4)
  })
}

test "a - that isn't leave is refused before leave and rest are checked" with scenarios {
  with_files(week_with_leave("2-4"), start: "Ann N D . . . - -\nBob . - - - . . -\n", () => {
    expect run_command("ward --start start") == refusal_of_dash("start", 2, "Bob", 7)
  })
}

test "a published roster is refused for a - that isn't leave, past or not" with scenarios {
  with_files(mixed_ward, published: "Ann D - D .\n", () => {
    expect run_command("ward --mend published --from {each(1, 4)}")
      == refusal_of_dash("published", 1, "Ann", 2)
  })
}
