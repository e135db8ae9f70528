// What a mend drops, changes and leaves in the past.
import server/scenarios { CommandResult, run_command, write_file }
import ../main { with_files }
import ./fixtures { ann_away_roster, ann_away_ward, mixed_ward }

test "a mend starts by dropping the shifts that can no longer be worked" with scenarios {
  with_files(ann_away_ward, published: ann_away_roster, () => {
    expect run_command("ward --mend published --from 3 --moves 0") == CommandResult {
      stdout: """
        #   1  2  3  4  5
        #   mo tu we th fr
        Ann D  D  .  .  -
        Bob N  N  N  .  .
        Cy  .  .  D  D  D

        Score: 2100 = 2000 for shortages + 0 for wishes + 0 for spare shifts + 100 for changes

        Shortages:
          day 4 (thu), N: 1 short of the 1 needed
          day 5 (fri), N: 1 short of the 1 needed

        Unmet wishes: none

        Changes:
          Ann, day 4 (thu): N to off
          Ann, day 5 (fri): N to off

        Starting score: 2100
        Moves: 0
        Returns to a recent roster: 0
        Longest ban: 2 moves

        """,
    }
  })
}

test "shifts that break rest or max-run are dropped in order, at the cost that's given"
    with scenarios {
  ward = """
    days 7 from mon
    shift E 07:00-15:00
    shift L 14:00-22:00
    cover 1 E
    rest 11h
    max-run 2
    staff Ann Bob
    previous Ann E
    wish Ann total 6

    """
  with_files(ward, published: "Ann E E E E E E E\nBob . L E E . . .\n", () => {
    expect run_command("ward --mend published --change-cost 7 --moves 0") == CommandResult {
      stdout: """
        #   1  2  3  4  5  6  7
        #   mo tu we th fr sa su
        Ann E  .  E  E  .  E  E
        Bob .  L  .  E  .  .  .

        Score: 2033 = 2000 for shortages + 10 for wishes + 2 for spare shifts + 21 for changes

        Shortages:
          day 2 (tue), E: 1 short of the 1 needed
          day 5 (fri), E: 1 short of the 1 needed

        Unmet wishes:
          Ann wanted 6 shifts, and has 5 (+10)

        Changes:
          Ann, day 2 (tue): E to off
          Ann, day 5 (fri): E to off
          Bob, day 3 (wed): E to off

        Starting score: 2033
        Moves: 0
        Returns to a recent roster: 0
        Longest ban: 2 moves

        """,
    }
  })
}

test "a mend covers the dropped shifts, and lists each change" with scenarios {
  with_files(ann_away_ward, published: ann_away_roster, () => {
    expect run_command("ward --mend published --from 3 --moves 2") == CommandResult {
      stdout: """
        #   1  2  3  4  5
        #   mo tu we th fr
        Ann D  D  .  .  -
        Bob N  N  N  N  N
        Cy  .  .  D  D  D

        Score: 220 = 0 for shortages + 20 for wishes + 0 for spare shifts + 200 for changes

        Shortages: none

        Unmet wishes:
          Bob wanted to be off on day 4 (+20)

        Changes:
          Ann, day 4 (thu): N to off
          Ann, day 5 (fri): N to off
          Bob, day 4 (thu): off to N
          Bob, day 5 (fri): off to N

        Starting score: 2100
        Moves: 2
        Returns to a recent roster: 0
        Longest ban: 2 moves

        """,
    }
  })
}

test "a change may cost from 1 to a million" with scenarios {
  with_files(ann_away_ward, published: ann_away_roster, () => {
    // At 1, it pays to make a fifth change for Bob's wish. At a million, no shortage is worth one.
    (cost, points) = each((1, 5), (1_000_000, 2_000_000))
    report = run_command("ward --mend published --from 4 --change-cost {cost} --moves 50").stdout
    expect report.contains(" + {points} for changes\n")
  })
}

test "a mend's report is accepted as a start, and needs no more mending" with scenarios {
  with_files(ann_away_ward, published: ann_away_roster, () => {
    write_file("report", run_command("ward --mend published --from 3 --moves 50").stdout)
    expect run_command("ward --start report --moves 0").stdout.contains("\nScore: 20 = ")
    again = run_command("ward --mend report --moves 50").stdout
    expect again.contains("\nScore: 20 = ") and again.contains("\nChanges: none\n")
  })
}

test "the past stays, whatever wishes or cover would gain" with scenarios {
  ward = """
    days 4 from sat
    shift D 08:00-16:00
    cover 1 D
    rest 11h
    staff Ann Bob
    wish Ann off on 1 weight 5000
    wish Bob off on 3 weight 120
    wish Ann off on 4 weight 90

    """
  with_files(ward, published: "Ann D . . D\nBob . . D .\n", () => {
    expect run_command("ward --mend published --from 3 --moves 1") == CommandResult {
      stdout: """
        #   1  2  3  4
        #   sa su mo tu
        Ann D  .  D  D
        Bob .  .  .  .

        Score: 6190 = 1000 for shortages + 5090 for wishes + 0 for spare shifts + 100 for changes

        Shortages:
          day 2 (sun), D: 1 short of the 1 needed

        Unmet wishes:
          Ann wanted to be off on day 1 (+5000)
          Ann wanted to be off on day 4 (+90)

        Changes:
          Ann, day 3 (mon): off to D
          Bob, day 3 (mon): D to off

        Starting score: 6210
        Moves: 1
        Returns to a recent roster: 0
        Longest ban: 2 moves

        """,
    }
  })
}

test "a past that breaks rest or max-run is refused" with scenarios {
  ward = mixed_ward.replace("max-run 3", "max-run 2")
  with_files(ward, published: "Ann D D D D\nBo D . . .\n", () => {
    expect run_command("ward --mend published --from 4") == CommandResult {
      exit_code: 1,
      stderr: """
        roster: published: 'Cy' has no row, so counts as published off
        roster: published: Ann's shift on day 3 (sun) makes too many days in a row
        roster: published: Bo's shift on day 1 (fri) comes too soon after an earlier shift

        """,
    }
  })
}

test "a past that breaks only max-run is refused, even for someone who's kept" with scenarios {
  ward = """
    days 4 from mon
    shift D 08:00-20:00
    cover 1 D
    rest 11h
    max-run 2
    staff Ann Bob

    """
  with_files(ward, published: "Ann D D D .\nBob . . . D\n", () => {
    expect run_command("ward --mend published --from 4{each("", " --keep Ann")}") == CommandResult {
      exit_code: 1,
      stderr: "roster: published: Ann's shift on day 3 (wed) makes too many days in a row\n",
    }
  })
}
