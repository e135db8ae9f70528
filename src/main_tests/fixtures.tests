// The wards, rosters and messages that more than one file in this folder uses.

pub const mixed_ward = """
  days 4 from fri
  shift D 07:00-19:30
  shift N 19:00-07:30
  cover 1 D,N
  cover 2 D on mon
  rest 11h
  rest 24h from N to D
  max-run 3
  staff Ann Bo Cy
  previous Bo . N
  leave Cy 3-4
  wish Ann off on sat,sun weight 25
  wish Ann not off on 4
  wish Bo not N on 1-2
  wish Cy D on 1 weight 3
  wish Cy total 2-3
  wish Bo total 1 N

  """

// Its `previous` line has a - on days that aren't leave.
pub fn week_with_leave(bobs_days: Str) -> Text {
  """
    days 7 from mon
    shift D 08:00-16:00
    shift N 21:00-07:00
    rest 11h
    cover 1 D
    staff Ann Bob
    previous Bob D - -
    leave Ann sat,sun
    leave Bob {bobs_days}

    """
}

pub const weeks_report = """
  #   1  2  3  4  5  6  7
  #   mo tu we th fr sa su
  Ann .  D  D  D  .  -  -
  Bob D  -  -  -  D  D  D

  Score: 0 = 0 for shortages + 0 for wishes + 0 for spare shifts

  Shortages: none

  Unmet wishes: none

  Starting score: 0
  Moves: 0
  Returns to a recent roster: 0
  Longest ban: 2 moves

  """

pub const ann_away_ward = """
  days 5 from mon
  shift D 08:00-20:00
  shift N 20:00-08:00
  cover 1 D,N
  rest 11h
  staff Ann Bob Cy
  leave Ann 5
  wish Bob off on 4 weight 20

  """

pub const ann_away_roster = "Cy  . . D D D\nAnn D D . N N\nBob N N N . .\n"

pub const stand_in_ward = """
  days 4 from mon
  shift D 08:00-20:00
  cover 1 D
  rest 11h
  staff Ann Bob Cy Dee
  leave Ann 3
  wish Cy off on 3 weight 20
  wish Dee off on 3 weight 30

  """

// Ann can't work on day 3, and Bob would be the first choice to stand in.
pub const stand_in_roster = "Ann D . D .\nBob . D . .\nCy  . . . D\nDee . . . .\n"

pub const trio_ward =
  "days 4 from mon\nshift D 08:00-20:00\ncover 1 D\nrest 11h\nstaff Ann Bob Cy\n"

pub fn warnings_about(names: [Text]) -> Text {
  names.map(name => "roster: published: '{name}' has no row, so counts as published off\n").join("")
}
