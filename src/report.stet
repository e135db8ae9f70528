// What's printed about a roster. Its score is counted here, from the roster that's shown.
import ./roster_file
import ./score { Shortage, UnmetWish }
import ./search { Outcome }
import ./ward { Day, Duty, Roster, Ward, off }

pub fn describe(ward: Ward, roster: Roster) -> Text {
  require ward.fits(roster)

  counted = score.count(ward, roster)
  var text = roster_file.format(ward, roster)
  text.add(
    "\n{roster_file.end_mark} {counted.points()} = {counted.shortage_points()} for shortages"
  )
  text.add(" + {counted.wish_points()} for wishes + {counted.spare_points()} for spare shifts\n")
  text.add(section("Shortages", counted.shortages.map(each => shortage_line(ward, each))))
  text.add(section("Unmet wishes", counted.unmet.map(each => wish_line(ward, roster, each))))
  text
}

pub fn search_summary(ward: Ward, start: Roster, outcome: Outcome) -> Text {
  """

    Starting score: {score.points(ward, start)}
    Moves: {outcome.moves}
    Returns to a recent roster: {outcome.returns}
    Longest ban: {outcome.longest_ban} moves

    """
}

pub fn day_name(ward: Ward, day: Day) -> Text { "day {day + 1} ({ward.weekday(day).name})" }

fn section(title: Str, lines: [Text]) -> Text {
  if lines.is_empty() { "\n{title}: none\n" } else { "\n{title}:\n  {lines.join("\n  ")}\n" }
}

fn shortage_line(ward: Ward, shortage: Shortage) -> Text {
  Shortage { day, shift, needed, missing } = shortage
  "{day_name(ward, day)}, {name_of(ward, shift)}: {missing} short of the {needed} needed"
}

fn wish_line(ward: Ward, roster: Roster, unmet: UnmetWish) -> Text {
  row = roster[unmet.person]
  wanted = match unmet.wish.request {
    :have(duty, days) =>
      phrase(ward, duty, "to be off", "to work") + on(days.filter(day => row[day] != duty))
    :avoid(duty, days) =>
      phrase(ward, duty, "to work", "not to work") + on(days.filter(day => row[day] == duty))
    :total(shift, low, high) => {
      counts = if low == high { "{low}" } else { "{low} to {high}" }
      kind = if shift is some(named) { "{name_of(ward, named)} " } else { "" }
      "{counts} {kind}{if high == 1 { "shift" } else { "shifts" }}, and has {score.total_of(shift, row)}"
    }
  }

  "{ward.staff[unmet.person].name} wanted {wanted} (+{unmet.wish.weight * unmet.misses})"
}

fn phrase(ward: Ward, duty: Duty, about_day_off: Str, about_shift: Str) -> Text {
  if duty == off { about_day_off } else { "{about_shift} {name_of(ward, duty)}" }
}

fn name_of(ward: Ward, shift: Duty) -> Str { ward.shifts[Int(shift) - 1].name }

fn on(days: [Day]) -> Text {
  " on {if days.size == 1 { "day" } else { "days" }} {days.map(day => "{day + 1}").join(", ")}"
}
