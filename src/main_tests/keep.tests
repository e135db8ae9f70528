// People whom a mend leaves alone.
import server/scenarios { CommandResult, run_command }
import ../main { with_files }
import ./fixtures { ann_away_roster, ann_away_ward, stand_in_roster, stand_in_ward, warnings_about }

test "if the first choice is kept, the next best stands in" with scenarios {
  with_files(stand_in_ward, published: stand_in_roster, () => {
    expect run_command("ward --mend published --from 2 --moves 1").stdout
      .contains("\n  Bob, day 3 ")
    expect run_command("ward --mend published --from 2 --keep Bob --moves 1") == CommandResult {
      stdout: """
        #   1  2  3  4
        #   mo tu we th
        Ann D  .  -  .
        Bob .  D  .  .
        Cy  .  .  D  D
        Dee .  .  .  .

        Score: 120 = 0 for shortages + 20 for wishes + 0 for spare shifts + 100 for changes

        Shortages: none

        Unmet wishes:
          Cy wanted to be off on day 3 (+20)

        Changes:
          Ann, day 3 (wed): D to off
          Cy, day 3 (wed): off to D

        Starting score: 1050
        Moves: 1
        Returns to a recent roster: 0
        Longest ban: 2 moves

        """,
    }
  })
}

test "several people may be kept at once" with scenarios {
  with_files(stand_in_ward, published: stand_in_roster, () => {
    expect run_command("ward --mend published --from 2 --keep Cy,Bob --moves 1") == CommandResult {
      stdout: """
        #   1  2  3  4
        #   mo tu we th
        Ann D  .  -  .
        Bob .  D  .  .
        Cy  .  .  .  D
        Dee .  .  D  .

        Score: 130 = 0 for shortages + 30 for wishes + 0 for spare shifts + 100 for changes

        Shortages: none

        Unmet wishes:
          Dee wanted to be off on day 3 (+30)

        Changes:
          Ann, day 3 (wed): D to off
          Dee, day 3 (wed): off to D

        Starting score: 1050
        Moves: 1
        Returns to a recent roster: 0
        Longest ban: 2 moves

        """,
    }
  })
}

test "kept names add up and count once, even if that leaves a shortage" with scenarios {
  with_files(stand_in_ward, published: stand_in_roster, () => {
    expect run_command("ward --mend published --from 2 --keep Bob --keep Dee,Cy,Dee --moves 1")
      == CommandResult {
        stdout: """
          #   1  2  3  4
          #   mo tu we th
          Ann D  .  -  .
          Bob .  D  .  .
          Cy  .  .  .  D
          Dee .  .  .  .

          Score: 1050 = 1000 for shortages + 0 for wishes + 0 for spare shifts + 50 for changes

          Shortages:
            day 3 (wed), D: 1 short of the 1 needed

          Unmet wishes: none

          Changes:
            Ann, day 3 (wed): D to off

          Starting score: 1050
          Moves: 1
          Returns to a recent roster: 0
          Longest ban: 2 moves

          """,
      }
  })
}

test "a kept person's shifts give cover, and stay whatever their wishes weigh" with scenarios {
  ward = """
    days 4 from mon
    shift D 08:00-20:00
    cover 1 D
    rest 11h
    staff Ann Bob
    wish Ann off on 2 weight 80
    wish Bob off on 2,4 weight 1000000

    """
  with_files(ward, published: "Ann D D D .\nBob . D . D\n", () => {
    expect run_command("ward --mend published --keep Bob --moves 1") == CommandResult {
      stdout: """
        #   1  2  3  4
        #   mo tu we th
        Ann D  .  D  .
        Bob .  D  .  D

        Score: 2000050 = 0 for shortages + 2000000 for wishes + 0 for spare shifts + 50 for changes

        Shortages: none

        Unmet wishes:
          Bob wanted to be off on days 2, 4 (+2000000)

        Changes:
          Ann, day 2 (tue): D to off

        Starting score: 2000081
        Moves: 1
        Returns to a recent roster: 0
        Longest ban: 2 moves

        """,
    }
  })
}

test "someone who's kept and has no row stays off" with scenarios {
  ward = """
    days 4 from mon
    shift D 08:00-20:00
    cover 1 D
    rest 11h
    staff Ann Bob Locum
    leave Ann 4
    wish Bob total 2 weight 60

    """
  with_files(ward, published: "Ann D . . D\nBob . D D .\n", () => {
    expect run_command("ward --mend published --from 3 --keep Locum --moves 1") == CommandResult {
      stdout: """
        #     1  2  3  4
        #     mo tu we th
        Ann   D  .  .  -
        Bob   .  D  D  D
        Locum .  .  .  .

        Score: 160 = 0 for shortages + 60 for wishes + 0 for spare shifts + 100 for changes

        Shortages: none

        Unmet wishes:
          Bob wanted 2 shifts, and has 3 (+60)

        Changes:
          Ann, day 4 (thu): D to off
          Bob, day 4 (thu): off to D

        Starting score: 1050
        Moves: 1
        Returns to a recent roster: 0
        Longest ban: 2 moves

        """,
      stderr: warnings_about(["Locum"]),
    }
  })
}

test "if everyone is kept, the start comes back with no search" with scenarios {
  with_files(stand_in_ward, published: stand_in_roster, () => {
    start = run_command("ward --mend published --moves 0")
    expect start.stdout.contains("\nScore: 1050 = ")
    expect run_command("ward --mend published --keep Ann,Bob,Cy,Dee") == start
  })
}

test "a kept person still loses a shift that falls in leave, and only that" with scenarios {
  with_files(ann_away_ward, published: ann_away_roster, () => {
    report =
      run_command("ward --mend published --from 3 --change-cost 1 --keep Ann --moves 50").stdout
    expect report.contains("\nAnn D  D  .  .  -\n")
    expect report.contains("\n  Ann, day 4 (thu): N to off\n  Ann, day 5 (fri): N to off\n")
  })
}
