// What's printed about a roster. Its score is counted here, from the roster that's shown.
import ./mend { Change, Mend, all_changes }
import ./roster_file
import ./safety { is_safe }
import ./score { Shortage, UnmetWish, all_missing, all_spare, all_wish_points, points_of }
import ./search { Outcome }
import ./ward { Day, Duty, Roster, Ward, off }

pub fn in_full(ward: Ward, start: Roster, outcome: Outcome, mend: Mend? = none) -> Text {
  proved require is_safe(ward, outcome.roster)
  claim result.starts_with(describe(ward, outcome.roster, mend))

  describe(ward, outcome.roster, mend) + search_summary(ward, start, outcome, mend)
}

fn describe(ward: Ward, roster: Roster, mend: Mend?) -> Text {
  require ward.fits(roster)
  proved require is_safe(ward, roster)

  // The roster's grid comes first, and then its true score.
  claim result.starts_with(
    roster_file.format(ward, roster).bytes + true_score_line(ward, roster, mend)
  )

  // There's a line for each shortage and each unmet wish that the count finds.
  claim every listed in score.count(ward, roster).shortages {
    result.contains(shortage_line(ward, listed))
  }

  claim every listed in score.count(ward, roster).unmet {
    result.contains(wish_line(ward, roster, listed))
  }

  // A mend's changes come last.
  claim if mend is some(given) {
    result.ends_with(changes_section(ward, given.changes(ward, roster)))
  }

  counted = score.count(ward, roster)
  change_points = mend.map(given => given.change_points(ward, roster))
  var text = roster_file.format(ward, roster)
  text.add(
    score_line(
      counted.points() + (change_points else 0),
      counted.shortage_points(),
      counted.wish_points(),
      counted.spare_points(),
      change_points,
    )
  )
  prove text == roster_file.format(ward, roster).bytes + true_score_line(ward, roster, mend)
  text.add(section("Shortages", counted.shortages.map(each => shortage_line(ward, each))))
  text.add(section("Unmet wishes", counted.unmet.map(each => wish_line(ward, roster, each))))
  if mend is some(given) { text.add(changes_section(ward, given.changes(ward, roster))) }
  text
}

spec fn score_text(total: Int, shortages: Int, wishes: Int, spare: Int, changes: Int?) -> [u8] {
  opaque
  "\nScore: ".bytes
    + signed_decimal(total)
    + " = ".bytes
    + signed_decimal(shortages)
    + " for shortages + ".bytes
    + signed_decimal(wishes)
    + " for wishes + ".bytes
    + signed_decimal(spare)
    + " for spare shifts".bytes
    + (if changes is some(points) {
      " + ".bytes + signed_decimal(points) + " for changes".bytes
    } else {
      "".bytes
    })
    + "\n".bytes
}

spec fn true_score_line(ward: Ward, roster: Roster, mend: Mend?) -> [u8] {
  score_text(
    if mend is some(given) { given.points_of(ward, roster) } else { points_of(ward, roster) },
    1000 * all_missing(ward, roster),
    all_wish_points(ward, roster),
    all_spare(ward, roster),
    if mend is some(given) {
      given.change_cost * all_changes(given.published, roster)
    } else {
      none
    },
  )
}

fn score_line(total: Int, shortages: Int, wishes: Int, spare: Int, changes: Int?) -> Text {
  claim result == score_text(total, shortages, wishes, spare, changes)

  ending = if changes is some(points) { " + {points} for changes" } else { "" }
  "\n{roster_file.end_mark} {total} = {shortages} for shortages + {wishes} for wishes + {spare} for spare shifts{ending}\n"
}

fn search_summary(ward: Ward, start: Roster, outcome: Outcome, mend: Mend?) -> Text {
  points = if mend is some(given) { given.points(ward, start) } else { score.points(ward, start) }
  """

    Starting score: {points}
    Moves: {outcome.moves}
    Returns to a recent roster: {outcome.returns}
    Longest ban: {outcome.longest_ban} moves

    """
}

pub fn day_name(ward: Ward, day: Day) -> Text { "day {day + 1} ({ward.weekday(day).name})" }

fn section(title: Str, lines: [Text]) -> Text {
  claim every line in lines { result.contains(line) }

  if lines.is_empty() { return "\n{title}: none\n" }
  var text = "\n{title}:\n"
  for line in lines { text.add("  {line}\n") }
  text
}

fn shortage_line(ward: Ward, shortage: Shortage) -> Text {
  Shortage { day, shift, needed, missing } = shortage
  "{day_name(ward, day)}, {name_of(ward, shift)}: {missing} short of the {needed} needed"
}

fn wish_line(ward: Ward, roster: Roster, unmet: UnmetWish) -> Text {
  row = roster[unmet.person]
  wanted = match unmet.wish.request {
    :have(duty, days) =>
      phrase(ward, duty, "to be off", "to work") + on(days.filter(day => row[day] != duty))
    :avoid(duty, days) =>
      phrase(ward, duty, "to work", "not to work") + on(days.filter(day => row[day] == duty))
    :total(shift, low, high) => {
      counts = if low == high { "{low}" } else { "{low} to {high}" }
      kind = if shift is some(named) { "{name_of(ward, named)} " } else { "" }
      "{counts} {kind}{if high == 1 { "shift" } else { "shifts" }}, and has {score.total_of(shift, row)}"
    }
  }

  "{ward.staff[unmet.person].name} wanted {wanted} (+{unmet.wish.weight * unmet.misses})"
}

fn changes_section(ward: Ward, changes: [Change]) -> Text {
  claim every change in changes { result.contains(change_line(ward, change)) }

  section("Changes", changes.map(change => change_line(ward, change)))
}

fn change_line(ward: Ward, change: Change) -> Text {
  Change { person, day, from, to } = change
  "{ward.staff[person].name}, {day_name(ward, day)}: {name_of(ward, from)} to {name_of(ward, to)}"
}

fn phrase(ward: Ward, duty: Duty, about_day_off: Str, about_shift: Str) -> Text {
  if duty == off { about_day_off } else { "{about_shift} {name_of(ward, duty)}" }
}

fn name_of(ward: Ward, duty: Duty) -> Str {
  if duty == off { "off" } else { ward.shifts[Int(duty) - 1].name }
}

fn on(days: [Day]) -> Text {
  " on {if days.size == 1 { "day" } else { "days" }} {days.map(day => "{day + 1}").join(", ")}"
}
