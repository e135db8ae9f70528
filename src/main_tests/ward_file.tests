// Slips in a ward's file that would lose a shift, leave, cover or people.
import server/scenarios { CommandResult, run_command }
import ../main { with_files }
import ./fixtures { trio_ward, weeks_report }

test "a shift from 24:00 isn't put a day early, and so into leave" with scenarios {
  ward = "days 2 from mon\nshift N 24:00-08:00\ncover 1 N on 1\nrest 11h\nstaff Ann\nleave Ann 2\n"
  with_files(ward, () => {
    expect run_command("ward --moves 10") == CommandResult {
      exit_code: 2,
      stderr: "roster: ward:2: a shift can't start at 24:00: write 00:00, and count it on the next day\n",
    }
  })
}

test "leave isn't lost in a comment that ends with a lone CR" with scenarios {
  ward = "days 1 from mon\nshift D 09:00-17:00\ncover 1 D\nrest 11h\nstaff Ann # new\rleave Ann 1\n"
  with_files(ward, () => {
    expect run_command("ward --moves 10").stdout.contains("\nAnn -\n")
  })
}

test "leave from a time can't be on a weekday" with scenarios {
  with_files("{trio_ward}leave Ann tue from 07:30\n", () => {
    expect run_command("ward") == CommandResult {
      exit_code: 2,
      stderr: "roster: ward:6: leave with 'from' needs one day's number or one range, not 'tue'\n",
    }
  })
}

test "a general cover line after an exception is refused" with scenarios {
  ward = """
    days 7 from mon
    shift E 07:00-15:00
    shift L 14:00-22:00
    rest 11h
    cover 2 E on mon
    cover 1 L,E
    staff Ann Bob Cy

    """
  with_files(ward, () => {
    expect run_command("ward --moves 10") == CommandResult {
      exit_code: 2,
      stderr: "roster: ward:6: this would replace the cover for 'E' on certain days: the general line goes first\n",
    }
  })
}

test "a # in a name doesn't lose the rest of the staff" with scenarios {
  with_files(trio_ward.replace("Bob Cy", "Locum#1 Bob"), () => {
    expect run_command("ward --moves 10") == CommandResult {
      exit_code: 2,
      stderr: "roster: ward:5: a name can't have a '#': to start a comment, put a space before it\n",
    }
  })
}

test "cover, comments and notes that only look like those mistakes are accepted" with scenarios {
  ward = """
    days 7 from mon
    shift D 08:00-16:00
    shift N 21:00-07:00
    rest 11h
    cover 1 N on fri
    cover 2 D
    cover 1 D
    cover 0 D on sun
    staff Ann Bob #1 team#2
    previous Bob D - -
    leave Ann 6-7 from 07:00
    leave Bob 2-4#course

    """
  start = """
    Bob D - off . D D .  # was - on day 5
    Ann . D D D N - -
    Score: 0
      Ann wanted to be off on day 2 (+10)
    Bob off sick
    Ann

    """
  with_files(ward, start: start, () => {
    stdout = weeks_report.replace("D  .  -  -\n", "D  N  -  -\n").replace("D  D  D\n", "D  D  .\n")
    expect run_command("ward --start start --moves 0") == CommandResult { stdout }
  })
}

test "a byte-order mark, CRs, touching comments and a person called staff are all read"
    with scenarios {
  ward = "\u{feff}days 3 from mon\r\nshift N 20:00-08:00#night\r\ncover 1 N\r\nrest 11h\r\n"
    + "staff staff Bob # new\rleave staff 4 from 8:00\r\nleave Bob 2 from 08:00\r\nleave Bob 2-3\r\n"
  with_files(ward, published: "staff . N N#agreed\r\nBob N . -\r\n", () => {
    expect run_command("ward --mend published --moves 0") == CommandResult {
      stdout: """
        #     1  2  3
        #     mo tu we
        staff .  N  N
        Bob   .  -  -

        Score: 1050 = 1000 for shortages + 0 for wishes + 0 for spare shifts + 50 for changes

        Shortages:
          day 1 (mon), N: 1 short of the 1 needed

        Unmet wishes: none

        Changes:
          Bob, day 1 (mon): N to off

        Starting score: 1050
        Moves: 0
        Returns to a recent roster: 0
        Longest ban: 2 moves

        """,
    }
  })
}
