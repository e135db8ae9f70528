// What a search prints, and which starts it takes.
import server/scenarios { CommandResult, run_command, write_file }
import ../main { with_files }
import ./fixtures { mixed_ward }

const mixed_start = "Ann D D D .\nBo N N . N\nCy . D . .\n"

test "a report has the roster, its score, each shortage and each unmet wish" with scenarios {
  with_files(mixed_ward, start: mixed_start, () => {
    expect run_command("ward --start start --moves 0") == CommandResult {
      stdout: """
        #   1  2  3  4
        #   fr sa su mo
        Ann D  D  D  .
        Bo  N  N  .  N
        Cy  .  D  -  -

        Score: 3114 = 3000 for shortages + 113 for wishes + 1 for spare shifts

        Shortages:
          day 3 (sun), N: 1 short of the 1 needed
          day 4 (mon), D: 2 short of the 2 needed

        Unmet wishes:
          Ann wanted to be off on days 2, 3 (+50)
          Ann wanted to work on day 4 (+10)
          Bo wanted not to work N on days 1, 2 (+20)
          Bo wanted 1 N shift, and has 3 (+20)
          Cy wanted to work D on day 1 (+3)
          Cy wanted 2 to 3 shifts, and has 1 (+10)

        Starting score: 3114
        Moves: 0
        Returns to a recent roster: 0
        Longest ban: 2 moves

        """,
    }
  })
}

test "a report fits its columns to long names, and words each kind of wish" with scenarios {
  ward = """
    days 4 from sat
    shift Early 07:00-15:00
    shift L 12:30-20:30
    cover 1 Early,L
    rest 10h30
    staff Ann Bartholomew
    wish Ann not L on sat,1-2 weight 7
    wish Ann not off
    wish Ann total 0-1 Early weight 20
    wish Bartholomew L on mon,tue
    wish Bartholomew total 3-4 weight 30

    """
  with_files(ward, start: "Bartholomew Early Early . .\nAnn L Early Early .\n", () => {
    expect run_command("ward --start start --moves 0") == CommandResult {
      stdout: """
        #           1     2     3     4
        #           sa    su    mo    tu
        Ann         L     Early Early .
        Bartholomew Early Early .     .

        Score: 4088 = 4000 for shortages + 87 for wishes + 1 for spare shifts

        Shortages:
          day 2 (sun), L: 1 short of the 1 needed
          day 3 (mon), L: 1 short of the 1 needed
          day 4 (tue), Early: 1 short of the 1 needed
          day 4 (tue), L: 1 short of the 1 needed

        Unmet wishes:
          Ann wanted not to work L on day 1 (+7)
          Ann wanted to work on day 4 (+10)
          Ann wanted 0 to 1 Early shift, and has 2 (+20)
          Bartholomew wanted to work L on days 3, 4 (+20)
          Bartholomew wanted 3 to 4 shifts, and has 2 (+30)

        Starting score: 4088
        Moves: 0
        Returns to a recent roster: 0
        Longest ban: 2 moves

        """,
    }
  })
}

test "without a start everyone begins off, and a perfect roster has nothing to list"
    with scenarios {
  ward = "days 1 from mon\nshift D 09:00-17:00\ncover 1 D\nrest 11h\nstaff Ann\n"
  with_files(ward, () => {
    expect run_command("ward") == CommandResult {
      stdout: """
        #   1
        #   mo
        Ann D

        Score: 0 = 0 for shortages + 0 for wishes + 0 for spare shifts

        Shortages: none

        Unmet wishes: none

        Starting score: 1000
        Moves: 1
        Returns to a recent roster: 0
        Longest ban: 2 moves

        """,
    }
  })
}

// The part of a report that's about its roster.
fn findings(output: Str) -> Str { output.cut_text("Starting score").0 }

test "the search improves a roster, and its report scores the same when it's read back"
    with scenarios {
  with_files(mixed_ward, start: mixed_start, () => {
    first = run_command("ward --start start --moves 300")
    expect first.stdout.contains("Score: 2030 ")  // Trying every roster finds none that's better.
    expect first.stdout.contains("Starting score: 3114\n")
    expect run_command("ward --start start --moves 300") == first

    write_file("report", first.stdout)
    again = run_command("ward --start report --moves 0")
    expect findings(again.stdout) == findings(first.stdout)
  })
}

test "a starting roster that breaks leave or rest is refused" with scenarios {
  with_files(mixed_ward, start: "Ann D D D D\nBo D . . .\nCy . N . .\n", () => {
    expect run_command("ward --start start") == CommandResult {
      exit_code: 1,
      stderr: """
        roster: start: Ann's shift on day 4 (mon) makes too many days in a row
        roster: start: Bo's shift on day 1 (fri) comes too soon after an earlier shift
        roster: start: Cy's shift on day 2 (sat) falls in leave

        """,
    }
  })
}

test "a longer rest is owed after a previous day too" with scenarios {
  ward = """
    days 3 from mon
    shift E 07:00-15:00
    shift N 21:30-07:30
    cover 1 E
    rest 11h
    rest 46h from N to E
    staff Ann
    previous Ann E N

    """
  with_files(ward, start: "Ann . E E\n", () => {
    expect run_command("ward --start start") == CommandResult {
      exit_code: 1,
      stderr: "roster: start: Ann's shift on day 2 (tue) comes too soon after an earlier shift\n",
    }
  })
}

const on_call_ward = """
  days 28 from mon
  shift C 08:00-08:00
  rest 48h
  cover 1 C
  staff Ann Bob Cy
  leave Bob 2
  wish Ann off on 8
  wish Ann C on 9 weight 25
  wish Bob C on 20 weight 25
  wish Cy off on 1 weight 5
  wish Cy C on 16 weight 25
  wish Cy off on 19 weight 25

  """

const on_call_report = """
  #   1  2  3  4  5  6  7  8  9  10 11 12 13 14 15 16 17 18 19 20 21 22 23 24 25 26 27 28
  #   mo tu we th fr sa su mo tu we th fr sa su mo tu we th fr sa su mo tu we th fr sa su
  Ann C  .  .  C  .  .  C  .  .  C  .  .  C  .  .  C  .  .  C  .  .  C  .  .  C  .  .  C
  Bob .  -  C  .  .  C  .  .  C  .  .  C  .  .  C  .  .  C  .  .  C  .  .  C  .  .  C  .
  Cy  .  C  .  .  C  .  .  C  .  .  C  .  .  C  .  .  C  .  .  C  .  .  C  .  .  C  .  .

  Score: 75 = 0 for shortages + 75 for wishes + 0 for spare shifts

  Shortages: none

  Unmet wishes:
    Ann wanted to work C on day 9 (+25)
    Bob wanted to work C on day 20 (+25)
    Cy wanted to work C on day 16 (+25)

  Starting score: 75
  Moves: 0
  Returns to a recent roster: 0
  Longest ban: 2 moves

  """

test "taking turns covers an on-call rota" with scenarios {
  start = """
    Ann C . . C . . C . . C . . C . . C . . C . . C . . C . . C
    Bob . . C . . C . . C . . C . . C . . C . . C . . C . . C .
    Cy . C . . C . . C . . C . . C . . C . . C . . C . . C . .
    """
  with_files(on_call_ward, start: start, () => {
    expect run_command("ward --start start --moves 0") == CommandResult { stdout: on_call_report }
  })
}

const long_rest_ward = """
  days 8 from mon
  shift D 08:00-16:00
  rest 144h
  cover 1 D
  staff Ann
  wish Ann D on 3,7

  """

const long_rest_report = """
  #   1  2  3  4  5  6  7  8
  #   mo tu we th fr sa su mo
  Ann D  .  .  .  .  .  .  D

  Score: 6020 = 6000 for shortages + 20 for wishes + 0 for spare shifts

  Shortages:
    day 2 (tue), D: 1 short of the 1 needed
    day 3 (wed), D: 1 short of the 1 needed
    day 4 (thu), D: 1 short of the 1 needed
    day 5 (fri), D: 1 short of the 1 needed
    day 6 (sat), D: 1 short of the 1 needed
    day 7 (sun), D: 1 short of the 1 needed

  Unmet wishes:
    Ann wanted to work D on days 3, 7 (+20)

  Starting score: 6020
  Moves: 0
  Returns to a recent roster: 0
  Longest ban: 2 moves

  """

test "two shifts fit in eight days with six days of rest" with scenarios {
  with_files(long_rest_ward, start: "Ann D . . . . . . D\n", () => {
    expect run_command("ward --start start --moves 0") == CommandResult { stdout: long_rest_report }
  })
}
