// What the runs and the clashes that both boards start from mean.
part of board_rules

pub spec fn is_final_run(duties: [Duty], run: Int) -> Bool {
  0 <= run <= duties.size
    and (run == duties.size or duties[duties.size - run - 1] == off)
    and every at in duties.size - run..duties.size { duties[at] != off }
}

pub spec fn times_listed(list: [Clash], days_later: Int, duty: Int) -> Int {
  list.count(clash => clash.days_later == days_later and clash.duty == duty)
}

// Each duty has each of its clashes once.
pub spec fn is_clash_table(table: [List<Clash>], ward: Ward) -> Bool {
  table.size == ward.shifts.size + 1 and every duty, list in table {
    (every clash in list {
      clash.duty < table.size and clash.days_later.abs() <= clash_reach
    })
      and every k: Int {
        every other: Int {
          times_listed(list, k, other) == Int(does_clash(ward, duty, k, other))
        }
      }
  }
}

// It has the clashes that come before this one, by earlier shift, later shift and days between.
spec fn lists_clashes_before(
  table: [List<Clash>],
  ward: Ward,
  first: Int,
  second: Int,
  days: Int,
) -> Bool {
  table.size == ward.shifts.size + 1 and every duty, list in table {
    (every clash in list {
      clash.duty < table.size and clash.days_later.abs() <= clash_reach
    })
      and every k: Int {
        every other: Int {
          (past, next, apart) = if k > 0 { (duty, other, k) } else { (other, duty, -k) }
          times_listed(list, k, other) == Int(
            is_too_soon(ward, past, apart, next)
              and (past < first
                or (past == first and (next < second or (next == second and apart < days))))
          )
        }
      }
  }
}
