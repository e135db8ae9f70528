// Plain ways to read a board, a move and a person's choices, which several files of tests use.
import ./board { Board }
import ./moves { Move, Placement }
import ./safety
import ./ward { Duty, Person, Roster, Ward }

pub fn roster_on(board: Board) -> Roster {
  List.filled_by(
    board.people,
    person => List.filled_by(board.days, day => board.duty(u32(person), u32(day))),
  )
}

pub fn placements_of(move: Move) -> List<Placement> {
  var placements: List<Placement> = [
    Placement { person: move.person, day: move.day, duty: move.to },
  ]
  if move.partner is some(person) {
    placements.push(Placement { person, day: move.day, duty: move.from })
  }

  placements
}

// Lists every safe row that begins with these days.
pub fn safe_rows(ward: Ward, person: Person, past: [Duty] = []) -> List<List<Duty>> {
  duties = List<Duty>.filled_by(ward.shifts.size + 1, at => u32(at))
  var rows: List<List<Duty>> = [past]
  for _ in past.size..ward.days {
    rows = rows.flat_map(start => duties.map(duty => start + [duty]))
  }

  alone = Ward { ..ward, staff: [person] }
  rows.filter(each => safety.breaches(alone, [each]).is_empty())
}
