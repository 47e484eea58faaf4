// Every breach of a limit in the schedule. Trades never have a part in one, so these came in with
// the roster, or came back when a ring was withdrawn.
import ./board { Board }
import ./limits { Breach, LimitNumber, Limits, Load, breaches_of }
import ./schedule { schedule }
import ./shift { Shift }
import ./week { busiest_between, busiest_week, minutes_a_week }

// They're in the order of the doctors. Each pair, run or overfull stretch is listed once.
pub fn all_breaches(board: Board) -> List<Breach> {
  limits = board.roster.limits
  if limits.are_off() { return [] }
  shifts = schedule(board).values().sorted_by(shift => shift.start.instant())
  var breaches = List<Breach>()
  for doctor in board.roster.doctors {
    worked = shifts.filter(shift => shift.doctor == doctor)
    if limits.week_hours is some(hours) { breaches += overfull_stretches(hours, doctor, worked) }
    others = Limits { ..limits, week_hours: none }
    breaches += Set.of(worked.flat_map(shift => breaches_of(others, doctor, worked, shift)))
      .into_list()
  }

  breaches
}

// Overfull weeks that share a shift are one stretch, whose figure is that of the fullest. `worked`
// is earliest first.
fn overfull_stretches(hours: LimitNumber, doctor: Str, worked: [Shift]) -> List<Breach> {
  var stretches = List<Breach>()
  for shift in worked {
    minutes = busiest_week(worked, shift).minutes
    if minutes <= hours * 60 { continue }
    if stretches.last() is some(last)
        and shares_an_overfull_week(hours, worked, last.shifts, shift) {
      edit stretch = stretches[stretches.size - 1]
      stretch.figure = max(stretch.figure, minutes)
      stretch.shifts.push(shift)
    } else {
      stretches.push(Load { doctor, limit: :week_hours(hours), figure: minutes, shifts: [shift] })
    }
  }

  stretches
}

fn shares_an_overfull_week(
  hours: LimitNumber,
  worked: [Shift],
  earlier: [Shift],
  next: Shift,
) -> Bool {
  end = earlier.map(shift => shift.end.instant()).max() else return false
  first = next.start.instant() - minutes_a_week + 1
  first < end and busiest_between(worked, first, end - 1).minutes > hours * 60
}
