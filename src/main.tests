// These tests run the real main on a simulated machine.
import random
import server/scenarios { CommandResult, run_command, write_file }
import ./samples { clock }

const mixed_ward = """
  days 4 from fri
  shift D 07:00-19:30
  shift N 19:00-07:30
  cover 1 D,N
  cover 2 D on mon
  rest 11h
  rest 24h from N to D
  max-run 3
  staff Ann Bo Cy
  previous Bo . N
  leave Cy 3-4
  wish Ann off on sat,sun weight 25
  wish Ann not off on 4
  wish Bo not N on 1-2
  wish Cy D on 1 weight 3
  wish Cy total 2-3
  wish Bo total 1 N

  """

const mixed_start = "Ann D D D .\nBo N N . N\nCy . D . .\n"

// Puts each text that's given in a file, which has its parameter's name.
fn with_files(ward: Str, start: Str? = none, published: Str? = none, scene: fn()) {
  scenarios.run(main, autostart: false, files: [("ward", ward)], () => {
    if start is some(text) { write_file("start", text) }
    if published is some(text) { write_file("published", text) }
    scene()
  })
}

test "a report has the roster, its score, each shortage and each unmet wish" with scenarios {
  with_files(mixed_ward, start: mixed_start, () => {
    expect run_command("ward --start start --moves 0") == CommandResult {
      stdout: """
        #   1  2  3  4
        #   fr sa su mo
        Ann D  D  D  .
        Bo  N  N  .  N
        Cy  .  D  -  -

        Score: 3114 = 3000 for shortages + 113 for wishes + 1 for spare shifts

        Shortages:
          day 3 (sun), N: 1 short of the 1 needed
          day 4 (mon), D: 2 short of the 2 needed

        Unmet wishes:
          Ann wanted to be off on days 2, 3 (+50)
          Ann wanted to work on day 4 (+10)
          Bo wanted not to work N on days 1, 2 (+20)
          Bo wanted 1 N shift, and has 3 (+20)
          Cy wanted to work D on day 1 (+3)
          Cy wanted 2 to 3 shifts, and has 1 (+10)

        Starting score: 3114
        Moves: 0
        Returns to a recent roster: 0
        Longest ban: 2 moves

        """,
    }
  })
}

test "without a start everyone begins off, and a perfect roster has nothing to list"
    with scenarios {
  ward = "days 1 from mon\nshift D 09:00-17:00\ncover 1 D\nrest 11h\nstaff Ann\n"
  with_files(ward, () => {
    expect run_command("ward") == CommandResult {
      stdout: """
        #   1
        #   mo
        Ann D

        Score: 0 = 0 for shortages + 0 for wishes + 0 for spare shifts

        Shortages: none

        Unmet wishes: none

        Starting score: 1000
        Moves: 1
        Returns to a recent roster: 0
        Longest ban: 2 moves

        """,
    }
  })
}

// The part of a report that's about its roster.
fn findings(output: Str) -> Str { output.cut_text("Starting score").0 }

test "the search improves a roster, and its report scores the same when it's read back"
    with scenarios {
  with_files(mixed_ward, start: mixed_start, () => {
    first = run_command("ward --start start --moves 300")
    expect first.stdout.contains("Score: 2030 ")  // Trying every roster finds none that's better.
    expect first.stdout.contains("Starting score: 3114\n")
    expect run_command("ward --start start --moves 300") == first

    write_file("report", first.stdout)
    again = run_command("ward --start report --moves 0")
    expect findings(again.stdout) == findings(first.stdout)
  })
}

test "a starting roster that breaks leave or rest is refused" with scenarios {
  with_files(mixed_ward, start: "Ann D D D D\nBo D . . .\nCy . N . .\n", () => {
    expect run_command("ward --start start") == CommandResult {
      exit_code: 1,
      stderr: """
        roster: start: Ann's shift on day 4 (mon) makes too many days in a row
        roster: start: Bo's shift on day 1 (fri) comes too soon after an earlier shift
        roster: start: Cy's shift on day 2 (sat) falls in leave

        """,
    }
  })
}

test "a file that's missing or wrong is named" with scenarios {
  with_files(mixed_ward, start: "Ann . . . .\n", () => {
    expect run_command("x")
      == CommandResult { exit_code: 2, stderr: "roster: x: no such file or folder\n" }
    expect run_command("ward --start ward") == CommandResult {
      exit_code: 2,
      stderr: "roster: ward:1: nobody on the staff is called 'days'\n",
    }

    expect run_command("ward --start start")
      == CommandResult { exit_code: 2, stderr: "roster: start: 'Bo' has no row\n" }
  })
}

test "a shift from 24:00 isn't put a day early, and so into leave" with scenarios {
  ward = "days 2 from mon\nshift N 24:00-08:00\ncover 1 N on 1\nrest 11h\nstaff Ann\nleave Ann 2\n"
  with_files(ward, () => {
    expect run_command("ward --moves 10") == CommandResult {
      exit_code: 2,
      stderr: "roster: ward:2: a shift can't start at 24:00: write 00:00, and count it on the next day\n",
    }
  })
}

test "leave isn't lost in a comment that ends with a lone CR" with scenarios {
  ward = "days 1 from mon\nshift D 09:00-17:00\ncover 1 D\nrest 11h\nstaff Ann # new\rleave Ann 1\n"
  with_files(ward, () => {
    expect run_command("ward --moves 10").stdout.contains("\nAnn -\n")
  })
}

test "leave that's typed into a starting roster is refused, and not given a shift" with scenarios {
  ward =
    "days 3 from mon\nshift D 08:00-16:00\nrest 11h\ncover 1 D\nstaff Ann Bob\nwish Ann total 3\n"
  with_files(ward, start: "Ann D - D\nBob . . .\n", () => {
    expect run_command("ward --start start{each("", " --moves 0")}")
      == refusal_of_dash("start", 1, "Ann", 2)
  })
}

// Its `previous` line has a - on days that aren't leave.
fn week_with_leave(bobs_days: Str) -> Text {
  """
    days 7 from mon
    shift D 08:00-16:00
    shift N 21:00-07:00
    rest 11h
    cover 1 D
    staff Ann Bob
    previous Bob D - -
    leave Ann sat,sun
    leave Bob {bobs_days}

    """
}

const weeks_report = """
  #   1  2  3  4  5  6  7
  #   mo tu we th fr sa su
  Ann .  D  D  D  .  -  -
  Bob D  -  -  -  D  D  D

  Score: 0 = 0 for shortages + 0 for wishes + 0 for spare shifts

  Shortages: none

  Unmet wishes: none

  Starting score: 0
  Moves: 0
  Returns to a recent roster: 0
  Longest ban: 2 moves

  """

fn refusal_of_dash(file: Str, line: Int, name: Str, day: Int) -> CommandResult {
  CommandResult {
    exit_code: 2,
    stderr: "roster: {file}:{line}: '{name}' has '-' on day {day}, but no leave then: add a leave line to the ward, or else write '.'\n",
  }
}

const roster_with_leave = "Bob D - off . D D D  # was - on day 5\nAnn . D D D . - -\nScore: 0\n"

test "a day of leave may be written as any day off" with scenarios {
  with_files(week_with_leave("2-4"), start: roster_with_leave, () => {
    expect run_command("ward --start start --moves 0") == CommandResult { stdout: weeks_report }
  })
}

test "a late row is refused even if it has only leave" with scenarios {
  with_files(week_with_leave("2-4"), start: "{roster_with_leave}Ann - - - - - - -\n", () => {
    expect run_command("ward --start start --moves 0") == refusal_of_late_row("start", 4, "Ann")
  })
}

test "a report is refused once some of its leave has been canceled" with scenarios {
  with_files(week_with_leave("2-3"), start: weeks_report, () => {
    expect run_command("ward --start start --moves 0") == refusal_of_dash("start", 4, "Bob", 4)
  })
}

test "a - that isn't leave is refused before leave and rest are checked" with scenarios {
  with_files(week_with_leave("2-4"), start: "Ann N D . . . - -\nBob . - - - . . -\n", () => {
    expect run_command("ward --start start") == refusal_of_dash("start", 2, "Bob", 7)
  })
}

const on_call_ward = """
  days 28 from mon
  shift C 08:00-08:00
  rest 48h
  cover 1 C
  staff Ann Bob Cy
  leave Bob 2
  wish Ann off on 8
  wish Ann C on 9 weight 25
  wish Bob C on 20 weight 25
  wish Cy off on 1 weight 5
  wish Cy C on 16 weight 25
  wish Cy off on 19 weight 25

  """

const on_call_report = """
  #   1  2  3  4  5  6  7  8  9  10 11 12 13 14 15 16 17 18 19 20 21 22 23 24 25 26 27 28
  #   mo tu we th fr sa su mo tu we th fr sa su mo tu we th fr sa su mo tu we th fr sa su
  Ann C  .  .  C  .  .  C  .  .  C  .  .  C  .  .  C  .  .  C  .  .  C  .  .  C  .  .  C
  Bob .  -  C  .  .  C  .  .  C  .  .  C  .  .  C  .  .  C  .  .  C  .  .  C  .  .  C  .
  Cy  .  C  .  .  C  .  .  C  .  .  C  .  .  C  .  .  C  .  .  C  .  .  C  .  .  C  .  .

  Score: 75 = 0 for shortages + 75 for wishes + 0 for spare shifts

  Shortages: none

  Unmet wishes:
    Ann wanted to work C on day 9 (+25)
    Bob wanted to work C on day 20 (+25)
    Cy wanted to work C on day 16 (+25)

  Starting score: 75
  Moves: 0
  Returns to a recent roster: 0
  Longest ban: 2 moves

  """

test "taking turns covers an on-call rota" with scenarios {
  start = """
    Ann C . . C . . C . . C . . C . . C . . C . . C . . C . . C
    Bob . . C . . C . . C . . C . . C . . C . . C . . C . . C .
    Cy . C . . C . . C . . C . . C . . C . . C . . C . . C . .
    """
  with_files(on_call_ward, start: start, () => {
    expect run_command("ward --start start --moves 0") == CommandResult { stdout: on_call_report }
  })
}

const long_rest_ward = """
  days 8 from mon
  shift D 08:00-16:00
  rest 144h
  cover 1 D
  staff Ann
  wish Ann D on 3,7

  """

const long_rest_report = """
  #   1  2  3  4  5  6  7  8
  #   mo tu we th fr sa su mo
  Ann D  .  .  .  .  .  .  D

  Score: 6020 = 6000 for shortages + 20 for wishes + 0 for spare shifts

  Shortages:
    day 2 (tue), D: 1 short of the 1 needed
    day 3 (wed), D: 1 short of the 1 needed
    day 4 (thu), D: 1 short of the 1 needed
    day 5 (fri), D: 1 short of the 1 needed
    day 6 (sat), D: 1 short of the 1 needed
    day 7 (sun), D: 1 short of the 1 needed

  Unmet wishes:
    Ann wanted to work D on days 3, 7 (+20)

  Starting score: 6020
  Moves: 0
  Returns to a recent roster: 0
  Longest ban: 2 moves

  """

test "two shifts fit in eight days with six days of rest" with scenarios {
  with_files(long_rest_ward, start: "Ann D . . . . . . D\n", () => {
    expect run_command("ward --start start --moves 0") == CommandResult { stdout: long_rest_report }
  })
}

const ann_away_ward = """
  days 5 from mon
  shift D 08:00-20:00
  shift N 20:00-08:00
  cover 1 D,N
  rest 11h
  staff Ann Bob Cy
  leave Ann 5
  wish Bob off on 4 weight 20

  """

const ann_away_roster = "Cy  . . D D D\nAnn D D . N N\nBob N N N . .\n"

test "a mend starts by dropping the shifts that can no longer be worked" with scenarios {
  with_files(ann_away_ward, published: ann_away_roster, () => {
    expect run_command("ward --mend published --from 3 --moves 0") == CommandResult {
      stdout: """
        #   1  2  3  4  5
        #   mo tu we th fr
        Ann D  D  .  .  -
        Bob N  N  N  .  .
        Cy  .  .  D  D  D

        Score: 2100 = 2000 for shortages + 0 for wishes + 0 for spare shifts + 100 for changes

        Shortages:
          day 4 (thu), N: 1 short of the 1 needed
          day 5 (fri), N: 1 short of the 1 needed

        Unmet wishes: none

        Changes:
          Ann, day 4 (thu): N to off
          Ann, day 5 (fri): N to off

        Starting score: 2100
        Moves: 0
        Returns to a recent roster: 0
        Longest ban: 2 moves

        """,
    }
  })
}

test "a mend covers the dropped shifts, and lists each change" with scenarios {
  with_files(ann_away_ward, published: ann_away_roster, () => {
    expect run_command("ward --mend published --from 3 --moves 2") == CommandResult {
      stdout: """
        #   1  2  3  4  5
        #   mo tu we th fr
        Ann D  D  .  .  -
        Bob N  N  N  N  N
        Cy  .  .  D  D  D

        Score: 220 = 0 for shortages + 20 for wishes + 0 for spare shifts + 200 for changes

        Shortages: none

        Unmet wishes:
          Bob wanted to be off on day 4 (+20)

        Changes:
          Ann, day 4 (thu): N to off
          Ann, day 5 (fri): N to off
          Bob, day 4 (thu): off to N
          Bob, day 5 (fri): off to N

        Starting score: 2100
        Moves: 2
        Returns to a recent roster: 0
        Longest ban: 2 moves

        """,
    }
  })
}

test "the past stays, whatever wishes or cover would gain" with scenarios {
  ward = """
    days 4 from sat
    shift D 08:00-16:00
    cover 1 D
    rest 11h
    staff Ann Bob
    wish Ann off on 1 weight 5000
    wish Bob off on 3 weight 120
    wish Ann off on 4 weight 90

    """
  with_files(ward, published: "Ann D . . D\nBob . . D .\n", () => {
    expect run_command("ward --mend published --from 3 --moves 1") == CommandResult {
      stdout: """
        #   1  2  3  4
        #   sa su mo tu
        Ann D  .  D  D
        Bob .  .  .  .

        Score: 6190 = 1000 for shortages + 5090 for wishes + 0 for spare shifts + 100 for changes

        Shortages:
          day 2 (sun), D: 1 short of the 1 needed

        Unmet wishes:
          Ann wanted to be off on day 1 (+5000)
          Ann wanted to be off on day 4 (+90)

        Changes:
          Ann, day 3 (mon): off to D
          Bob, day 3 (mon): D to off

        Starting score: 6210
        Moves: 1
        Returns to a recent roster: 0
        Longest ban: 2 moves

        """,
    }
  })
}

test "shifts that break rest or max-run are dropped in order, at the cost that's given"
    with scenarios {
  ward = """
    days 7 from mon
    shift E 07:00-15:00
    shift L 14:00-22:00
    cover 1 E
    rest 11h
    max-run 2
    staff Ann Bob
    previous Ann E
    wish Ann total 6

    """
  with_files(ward, published: "Ann E E E E E E E\nBob . L E E . . .\n", () => {
    expect run_command("ward --mend published --change-cost 7 --moves 0") == CommandResult {
      stdout: """
        #   1  2  3  4  5  6  7
        #   mo tu we th fr sa su
        Ann E  .  E  E  .  E  E
        Bob .  L  .  E  .  .  .

        Score: 2033 = 2000 for shortages + 10 for wishes + 2 for spare shifts + 21 for changes

        Shortages:
          day 2 (tue), E: 1 short of the 1 needed
          day 5 (fri), E: 1 short of the 1 needed

        Unmet wishes:
          Ann wanted 6 shifts, and has 5 (+10)

        Changes:
          Ann, day 2 (tue): E to off
          Ann, day 5 (fri): E to off
          Bob, day 3 (wed): E to off

        Starting score: 2033
        Moves: 0
        Returns to a recent roster: 0
        Longest ban: 2 moves

        """,
    }
  })
}

test "someone who has no row was published off every day" with scenarios {
  ward = """
    days 3 from fri
    shift D 08:00-16:00
    cover 1 D
    rest 11h
    staff Ann Locum Bob
    leave Bob 2

    """
  published = """
    #   1  2  3
    #   fr sa su
    Ann D  D  .
    Bob .  -  D

    Score: 0 = 0 for shortages + 0 for wishes + 0 for spare shifts

    """
  with_files(ward, published: published, () => {
    expect run_command("ward --mend published --from 3") == CommandResult {
      stdout: """
        #     1  2  3
        #     fr sa su
        Ann   D  D  .
        Locum .  .  .
        Bob   .  -  D

        Score: 0 = 0 for shortages + 0 for wishes + 0 for spare shifts + 0 for changes

        Shortages: none

        Unmet wishes: none

        Changes: none

        Starting score: 0
        Moves: 0
        Returns to a recent roster: 0
        Longest ban: 2 moves

        """,
      stderr: warnings_about(["Locum"]),
    }
  })
}

test "a mend's report is accepted as a start, and needs no more mending" with scenarios {
  with_files(ann_away_ward, published: ann_away_roster, () => {
    write_file("report", run_command("ward --mend published --from 3 --moves 50").stdout)
    expect run_command("ward --start report --moves 0").stdout.contains("\nScore: 20 = ")
    again = run_command("ward --mend report --moves 50").stdout
    expect again.contains("\nScore: 20 = ") and again.contains("\nChanges: none\n")
  })
}

test "a past night that runs into leave is refused, and no later shift is named" with scenarios {
  with_files(ann_away_ward, published: ann_away_roster, () => {
    expect run_command("ward --mend published --from 5") == CommandResult {
      exit_code: 1,
      stderr: "roster: published: Ann's shift on day 4 (thu) falls in leave\n",
    }
  })
}

test "a past that breaks rest or max-run is refused" with scenarios {
  ward = mixed_ward.replace("max-run 3", "max-run 2")
  with_files(ward, published: "Ann D D D D\nBo D . . .\n", () => {
    expect run_command("ward --mend published --from 4") == CommandResult {
      exit_code: 1,
      stderr: """
        roster: published: 'Cy' has no row, so counts as published off
        roster: published: Ann's shift on day 3 (sun) makes too many days in a row
        roster: published: Bo's shift on day 1 (fri) comes too soon after an earlier shift

        """,
    }
  })
}

test "a published roster is refused for a - that isn't leave, past or not" with scenarios {
  with_files(mixed_ward, published: "Ann D - D .\n", () => {
    expect run_command("ward --mend published --from {each(1, 4)}")
      == refusal_of_dash("published", 1, "Ann", 2)
  })
}

test "a mend's options are named if they're misused or out of range" with scenarios {
  with_files(ann_away_ward, published: ann_away_roster, () => {
    (bad_day, bad_cost) =
      ("--from has to be a day from 1 to 5", "--change-cost has to be from 1 to 1000000")
    (options, complaints) = each(
      ("--mend published --start start", "--mend can't be used with --start"),
      ("--start start --from 3", "--from needs --mend"),
      ("--from 1 --change-cost 50", "--from needs --mend\nroster: --change-cost needs --mend"),
      ("--mend published --from 6", bad_day),
      ("--mend published --from -1", bad_day),
      ("--mend published --change-cost 1000001", bad_cost),
      ("--mend published --from 0 --change-cost 0", "{bad_day}\nroster: {bad_cost}"),
    )
    expect run_command("ward {options}")
      == CommandResult { exit_code: 2, stderr: "roster: {complaints}\n" }
  })
}

test "a change may cost from 1 to a million" with scenarios {
  with_files(ann_away_ward, published: ann_away_roster, () => {
    // At 1, it pays to make a fifth change for Bob's wish. At a million, no shortage is worth one.
    (cost, points) = each((1, 5), (1_000_000, 2_000_000))
    report = run_command("ward --mend published --from 4 --change-cost {cost} --moves 50").stdout
    expect report.contains(" + {points} for changes\n")
  })
}

const stand_in_ward = """
  days 4 from mon
  shift D 08:00-20:00
  cover 1 D
  rest 11h
  staff Ann Bob Cy Dee
  leave Ann 3
  wish Cy off on 3 weight 20
  wish Dee off on 3 weight 30

  """

// Ann can't work on day 3, and Bob would be the first choice to stand in.
const stand_in_roster = "Ann D . D .\nBob . D . .\nCy  . . . D\nDee . . . .\n"

test "if the first choice is kept, the next best stands in" with scenarios {
  with_files(stand_in_ward, published: stand_in_roster, () => {
    expect run_command("ward --mend published --from 2 --moves 1").stdout
      .contains("\n  Bob, day 3 ")
    expect run_command("ward --mend published --from 2 --keep Bob --moves 1") == CommandResult {
      stdout: """
        #   1  2  3  4
        #   mo tu we th
        Ann D  .  -  .
        Bob .  D  .  .
        Cy  .  .  D  D
        Dee .  .  .  .

        Score: 120 = 0 for shortages + 20 for wishes + 0 for spare shifts + 100 for changes

        Shortages: none

        Unmet wishes:
          Cy wanted to be off on day 3 (+20)

        Changes:
          Ann, day 3 (wed): D to off
          Cy, day 3 (wed): off to D

        Starting score: 1050
        Moves: 1
        Returns to a recent roster: 0
        Longest ban: 2 moves

        """,
    }
  })
}

test "several people may be kept at once" with scenarios {
  with_files(stand_in_ward, published: stand_in_roster, () => {
    expect run_command("ward --mend published --from 2 --keep Cy,Bob --moves 1") == CommandResult {
      stdout: """
        #   1  2  3  4
        #   mo tu we th
        Ann D  .  -  .
        Bob .  D  .  .
        Cy  .  .  .  D
        Dee .  .  D  .

        Score: 130 = 0 for shortages + 30 for wishes + 0 for spare shifts + 100 for changes

        Shortages: none

        Unmet wishes:
          Dee wanted to be off on day 3 (+30)

        Changes:
          Ann, day 3 (wed): D to off
          Dee, day 3 (wed): off to D

        Starting score: 1050
        Moves: 1
        Returns to a recent roster: 0
        Longest ban: 2 moves

        """,
    }
  })
}

test "kept names add up and count once, even if that leaves a shortage" with scenarios {
  with_files(stand_in_ward, published: stand_in_roster, () => {
    expect run_command("ward --mend published --from 2 --keep Bob --keep Dee,Cy,Dee --moves 1")
      == CommandResult {
        stdout: """
          #   1  2  3  4
          #   mo tu we th
          Ann D  .  -  .
          Bob .  D  .  .
          Cy  .  .  .  D
          Dee .  .  .  .

          Score: 1050 = 1000 for shortages + 0 for wishes + 0 for spare shifts + 50 for changes

          Shortages:
            day 3 (wed), D: 1 short of the 1 needed

          Unmet wishes: none

          Changes:
            Ann, day 3 (wed): D to off

          Starting score: 1050
          Moves: 1
          Returns to a recent roster: 0
          Longest ban: 2 moves

          """,
      }
  })
}

test "a kept person's shifts give cover, and stay whatever their wishes weigh" with scenarios {
  ward = """
    days 4 from mon
    shift D 08:00-20:00
    cover 1 D
    rest 11h
    staff Ann Bob
    wish Ann off on 2 weight 80
    wish Bob off on 2,4 weight 1000000

    """
  with_files(ward, published: "Ann D D D .\nBob . D . D\n", () => {
    expect run_command("ward --mend published --keep Bob --moves 1") == CommandResult {
      stdout: """
        #   1  2  3  4
        #   mo tu we th
        Ann D  .  D  .
        Bob .  D  .  D

        Score: 2000050 = 0 for shortages + 2000000 for wishes + 0 for spare shifts + 50 for changes

        Shortages: none

        Unmet wishes:
          Bob wanted to be off on days 2, 4 (+2000000)

        Changes:
          Ann, day 2 (tue): D to off

        Starting score: 2000081
        Moves: 1
        Returns to a recent roster: 0
        Longest ban: 2 moves

        """,
    }
  })
}

test "someone who's kept and has no row stays off" with scenarios {
  ward = """
    days 4 from mon
    shift D 08:00-20:00
    cover 1 D
    rest 11h
    staff Ann Bob Locum
    leave Ann 4
    wish Bob total 2 weight 60

    """
  with_files(ward, published: "Ann D . . D\nBob . D D .\n", () => {
    expect run_command("ward --mend published --from 3 --keep Locum --moves 1") == CommandResult {
      stdout: """
        #     1  2  3  4
        #     mo tu we th
        Ann   D  .  .  -
        Bob   .  D  D  D
        Locum .  .  .  .

        Score: 160 = 0 for shortages + 60 for wishes + 0 for spare shifts + 100 for changes

        Shortages: none

        Unmet wishes:
          Bob wanted 2 shifts, and has 3 (+60)

        Changes:
          Ann, day 4 (thu): D to off
          Bob, day 4 (thu): off to D

        Starting score: 1050
        Moves: 1
        Returns to a recent roster: 0
        Longest ban: 2 moves

        """,
      stderr: warnings_about(["Locum"]),
    }
  })
}

test "if everyone is kept, the start comes back with no search" with scenarios {
  with_files(stand_in_ward, published: stand_in_roster, () => {
    start = run_command("ward --mend published --moves 0")
    expect start.stdout.contains("\nScore: 1050 = ")
    expect run_command("ward --mend published --keep Ann,Bob,Cy,Dee") == start
  })
}

test "a kept person still loses a shift that falls in leave, and only that" with scenarios {
  with_files(ann_away_ward, published: ann_away_roster, () => {
    report =
      run_command("ward --mend published --from 3 --change-cost 1 --keep Ann --moves 50").stdout
    expect report.contains("\nAnn D  D  .  .  -\n")
    expect report.contains("\n  Ann, day 4 (thu): N to off\n  Ann, day 5 (fri): N to off\n")
  })
}

test "--keep is refused without --mend, or with a name that's empty or unknown" with scenarios {
  with_files(stand_in_ward, published: stand_in_roster, () => {
    (empty, unknown) = ("--keep has an empty name", "--keep: nobody on the staff is called")
    (options, complaints) = each(
      ("ward --keep Bob", "--keep needs --mend"),
      ("missing --start start --keep Bob", "--keep needs --mend"),
      ("ward --mend published --keep=", empty),
      ("ward --mend published --keep Bob,", empty),
      ("missing --mend published --keep Bob,,Cy --keep ,", empty),
      ("ward --mend published --keep Bob,Zoe", "{unknown} 'Zoe'"),
      ("ward --mend missing --keep Zoe,bob --keep Zoe", "{unknown} 'Zoe'\nroster: {unknown} 'bob'"),
    )
    expect run_command(options) == CommandResult { exit_code: 2, stderr: "roster: {complaints}\n" }
  })
}

test "a past that breaks only max-run is refused, even for someone who's kept" with scenarios {
  ward = """
    days 4 from mon
    shift D 08:00-20:00
    cover 1 D
    rest 11h
    max-run 2
    staff Ann Bob

    """
  with_files(ward, published: "Ann D D D .\nBob . . . D\n", () => {
    expect run_command("ward --mend published --from 4{each("", " --keep Ann")}") == CommandResult {
      exit_code: 1,
      stderr: "roster: published: Ann's shift on day 3 (wed) makes too many days in a row\n",
    }
  })
}

const trio_ward = "days 4 from mon\nshift D 08:00-20:00\ncover 1 D\nrest 11h\nstaff Ann Bob Cy\n"
const trio_heading = "#   1  2  3  4\n#   mo tu we th\n"

const refusal_of_no_rows = CommandResult {
  exit_code: 2,
  stderr: "roster: published: it has no rows, so there's no roster to mend\n",
}

test "a published roster with no rows is refused" with scenarios {
  with_files(trio_ward, published: each("", trio_heading, "Score: 0\n"), () => {
    expect run_command("ward --mend published --from 3 --moves 10") == refusal_of_no_rows
  })
}

test "a ward with no staff needs no rows" with scenarios {
  with_files("days 4 from mon\nrest 11h\n", () => {
    write_file("published", each("", run_command("ward").stdout))
    mended = run_command("ward --mend published")
    expect mended.exit_code == 0 and mended.stderr == ""
  })
}

test "someone whose row was cut off is named" with scenarios {
  published = "{trio_heading}Ann D  .  D  .\nBob .  D  .  .\n"
  with_files(trio_ward, published: published, () => {
    expect run_command("ward --mend published --from 3 --moves 0") == CommandResult {
      stdout: """
        #   1  2  3  4
        #   mo tu we th
        Ann D  .  D  .
        Bob .  D  .  .
        Cy  .  .  .  .

        Score: 1000 = 1000 for shortages + 0 for wishes + 0 for spare shifts + 0 for changes

        Shortages:
          day 4 (thu), D: 1 short of the 1 needed

        Unmet wishes: none

        Changes: none

        Starting score: 1000
        Moves: 0
        Returns to a recent roster: 0
        Longest ban: 2 moves

        """,
      stderr: "roster: published: 'Cy' has no row, so counts as published off\n",
    }
  })
}

fn warnings_about(names: [Text]) -> Text {
  names.map(name => "roster: published: '{name}' has no row, so counts as published off\n").join("")
}

test "whatever is lost from a published roster, a mend refuses it or names all who lost shifts" (
  seed: u64,
) with scenarios {
  var rng = random.new(seed)
  rows: List<Text> = ["Ann D  .  D  .", "Bob .  D  .  .", "Cy  .  .  .  D"]
  var left = rows.filter(_ => rng.chance(0.7))
  rng.shuffle(edit left)
  whole = "{left.join("\n")}\n\nScore: 0\n"
  text = whole.first_bytes(rng.below(whole.size + 1))

  with_files(trio_ward, published: text, () => {
    keep = ["", "--keep Bob", "--keep Ann,Bob,Cy"][rng.below(3)]
    mended = run_command("ward --mend published --from {1 + rng.below(4)} --moves 0 {keep}")
    if mended.exit_code == 0 {
      lost = rows.filter(row => not mended.stdout.contains(row)).map(row => "{row.cut(' ').0}")
      expect lost.size < rows.size
      expect mended.stderr == warnings_about(lost)
    } else {
      expect mended.exit_code == 2 and mended.stdout == ""
      expect mended.stderr.starts_with("roster: published:")
      expect left.is_empty() or not text.ends_with("\n")
    }
  })
}

fn sickness_ward(leave: Str) -> Text {
  """
    days 5 from mon
    shift D 08:00-20:00
    shift N 20:00-08:00
    cover 1 D,N
    rest 11h
    staff Ann Bob Cy
    {leave}

    """
}

// Ann has worked the night of day 2, which ends at 08:00.
const sickness_roster = "Ann N N N N N\nBob D D D . .\nCy  . . . D D\n"

test "leave from the end of a night leaves that night as it was worked" with scenarios {
  with_files(sickness_ward("leave Ann 3-4 from 08:00"), published: sickness_roster, () => {
    expect run_command("ward --mend published --from 3 --moves 0") == CommandResult {
      stdout: """
        #   1  2  3  4  5
        #   mo tu we th fr
        Ann N  N  -  -  N
        Bob D  D  D  .  .
        Cy  .  .  .  D  D

        Score: 2100 = 2000 for shortages + 0 for wishes + 0 for spare shifts + 100 for changes

        Shortages:
          day 3 (wed), N: 1 short of the 1 needed
          day 4 (thu), N: 1 short of the 1 needed

        Unmet wishes: none

        Changes:
          Ann, day 3 (wed): N to off
          Ann, day 4 (thu): N to off

        Starting score: 2100
        Moves: 0
        Returns to a recent roster: 0
        Longest ban: 2 moves

        """,
    }
  })
}

test "a past night is refused if it has a minute in any line's leave" with scenarios {
  leave = each(
    "leave Ann 3-4 from 07:59",
    "leave Ann 3-4",
    "leave Ann 3-4 from 08:00\nleave Ann 3",
    "leave Ann 3 from 07:00\nleave Ann 3-4 from 08:00",
  )
  with_files(sickness_ward(leave), published: sickness_roster, () => {
    expect run_command("ward --mend published --from 3") == CommandResult {
      exit_code: 1,
      stderr: "roster: published: Ann's shift on day 2 (tue) falls in leave\n",
    }
  })
}

test "a search, a start and a mend each allow just the shifts that no leave line rules out" (
  seed: u64,
) with scenarios {
  var rng = random.new(seed)
  start = rng.below(1440)
  end = start + 1 + rng.below(1440)
  var lines: List<Text> = [
    "days 6 from mon\nrest 0h\nstaff Ann",
    "shift X {clock(start)}-{clock(end)}",
    "wish Ann X weight {[100, 5000][rng.below(2)]}",  // The heavier one needs the plain board.
  ]

  var cells = List<Text>.filled(6, "X")
  for _ in 0..=rng.below(3) {
    first = rng.below(7)
    last = first + rng.below(2)
    from = [0, end - 1, end, end + 1, start + 1, 1439][rng.below(6)] % 1440
    time = if from == 0 and rng.chance(0.5) { "" } else { "from {clock(from)}" }
    lines.push("leave Ann {first + 1}-{last + 1} {time}")
    for day, edit cell in cells {
      if first <= day <= last { cell = "-" }
      if cell == "X" and day == first - 1 and end > 1440 + from { cell = "." }
    }
  }

  // She's down for one shift, which is past in the mend unless it's on the last day.
  worked = rng.below(6)
  roster = "Ann{" .".repeat(worked)} X{" .".repeat(5 - worked)}"
  with_files(lines.join("\n"), start: roster, published: roster, () => {
    best = "\nAnn {cells.join("  ")}\n"
    expect run_command("ward --moves 10").stdout.contains(best)

    is_allowed = cells[worked] == "X"
    expect run_command("ward --start start --moves 0").exit_code == if is_allowed { 0 } else { 1 }
    mended = run_command("ward --mend published --from {min(worked + 2, 6)} --moves 10")
    if is_allowed or worked == 5 {
      for edit cell in cells[..worked] { cell = cell.replace("X", ".") }
      expect mended.stdout.contains("\nAnn {cells.join("  ")}\n")
    } else {
      expect mended.exit_code == 1
    }
  })
}

fn refusal_of_late_row(file: Str, line: Int, name: Str) -> CommandResult {
  CommandResult {
    exit_code: 2,
    stderr: "roster: {file}:{line}: '{name}' has a row here, but rows go above 'Score:'\n",
  }
}

test "a row that's added to the end of a report is refused" with scenarios {
  report = """
    {trio_heading}Ann D  .  D  .
    Bob .  D  .  .

    Score: 1000 = 1000 for shortages + 0 for wishes + 0 for spare shifts
    Cy . off . D  # new locum

    """
  with_files(trio_ward, () => {
    write_file("report", report)
    options = each("--mend report --from 3 --keep Cy", "--start report")
    expect run_command("ward {options} --moves 10") == refusal_of_late_row("report", 7, "Cy")
  })
}

test "a report with a mend appended is refused at the mend's first row" with scenarios {
  with_files(week_with_leave("2-5"), published: weeks_report, () => {
    write_file("report", weeks_report + run_command("ward --mend published --moves 10").stdout)
    expect run_command("ward {each("--mend", "--start")} report --moves 10")
      == refusal_of_late_row("report", 18, "Ann")
  })
}

test "a general cover line after an exception is refused" with scenarios {
  ward = """
    days 7 from mon
    shift E 07:00-15:00
    shift L 14:00-22:00
    rest 11h
    cover 2 E on mon
    cover 1 L,E
    staff Ann Bob Cy

    """
  with_files(ward, () => {
    expect run_command("ward --moves 10") == CommandResult {
      exit_code: 2,
      stderr: "roster: ward:6: this would replace the cover for 'E' on certain days: the general line goes first\n",
    }
  })
}

test "a # in a name doesn't lose the rest of the staff" with scenarios {
  with_files(trio_ward.replace("Bob Cy", "Locum#1 Bob"), () => {
    expect run_command("ward --moves 10") == CommandResult {
      exit_code: 2,
      stderr: "roster: ward:5: a name can't have a '#': to start a comment, put a space before it\n",
    }
  })
}

test "cover, comments and notes that only look like those mistakes are accepted" with scenarios {
  ward = """
    days 7 from mon
    shift D 08:00-16:00
    shift N 21:00-07:00
    rest 11h
    cover 1 N on fri
    cover 2 D
    cover 1 D
    cover 0 D on sun
    staff Ann Bob #1 team#2
    previous Bob D - -
    leave Ann 6-7 from 07:00
    leave Bob 2-4#course

    """
  start = """
    Bob D - off . D D .  # was - on day 5
    Ann . D D D N - -
    Score: 0
      Ann wanted to be off on day 2 (+10)
    Bob off sick
    Ann

    """
  with_files(ward, start: start, () => {
    stdout = weeks_report.replace("D  .  -  -\n", "D  N  -  -\n").replace("D  D  D\n", "D  D  .\n")
    expect run_command("ward --start start --moves 0") == CommandResult { stdout }
  })
}
