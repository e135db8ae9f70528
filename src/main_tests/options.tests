// Options, and the files that they name, that are refused.
import server/scenarios { CommandResult, run_command }
import ../main { with_files }
import ./fixtures { ann_away_roster, ann_away_ward, mixed_ward, stand_in_roster, stand_in_ward }

test "a file that's missing or wrong is named" with scenarios {
  with_files(mixed_ward, start: "Ann . . . .\n", () => {
    expect run_command("x")
      == CommandResult { exit_code: 2, stderr: "roster: x: no such file or folder\n" }
    expect run_command("ward --start ward") == CommandResult {
      exit_code: 2,
      stderr: "roster: ward:1: nobody on the staff is called 'days'\n",
    }

    expect run_command("ward --start start")
      == CommandResult { exit_code: 2, stderr: "roster: start: 'Bo' has no row\n" }
  })
}

test "a mend's options are named if they're misused or out of range" with scenarios {
  with_files(ann_away_ward, published: ann_away_roster, () => {
    (bad_day, bad_cost) =
      ("--from has to be a day from 1 to 5", "--change-cost has to be from 1 to 1000000")
    (options, complaints) = each(
      ("--mend published --start start", "--mend can't be used with --start"),
      ("--start start --from 3", "--from needs --mend"),
      ("--from 1 --change-cost 50", "--from needs --mend\nroster: --change-cost needs --mend"),
      ("--mend published --from 6", bad_day),
      ("--mend published --from -1", bad_day),
      ("--mend published --change-cost 1000001", bad_cost),
      ("--mend published --from 0 --change-cost 0", "{bad_day}\nroster: {bad_cost}"),
    )
    expect run_command("ward {options}")
      == CommandResult { exit_code: 2, stderr: "roster: {complaints}\n" }
  })
}

test "--keep is refused without --mend, or with a name that's empty or unknown" with scenarios {
  with_files(stand_in_ward, published: stand_in_roster, () => {
    (empty, unknown) = ("--keep has an empty name", "--keep: nobody on the staff is called")
    (options, complaints) = each(
      ("ward --keep Bob", "--keep needs --mend"),
      ("missing --start start --keep Bob", "--keep needs --mend"),
      ("ward --mend published --keep=", empty),
      ("ward --mend published --keep Bob,", empty),
      ("missing --mend published --keep Bob,,Cy --keep ,", empty),
      ("ward --mend published --keep Bob,Zoe", "{unknown} 'Zoe'"),
      ("ward --mend missing --keep Bob,Zoe", "{unknown} 'Zoe'"),
      ("ward --mend missing --keep Zoe,bob --keep Zoe", "{unknown} 'Zoe'\nroster: {unknown} 'bob'"),
    )
    expect run_command(options) == CommandResult { exit_code: 2, stderr: "roster: {complaints}\n" }
  })
}
