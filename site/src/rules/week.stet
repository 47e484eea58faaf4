// How much one doctor works in 168 hours. Such a week may start at any minute, and times are
// instants, so its hours are real ones.
import ./shift { Shift, minutes_a_day }

part week_lemmas

pub const minutes_a_week = 7 * minutes_a_day

pub data Week { start: Int, minutes: Int }

pub fn Week.takes_in(self, shift: Shift) -> Bool { minutes_inside(shift, @start) > 0 }

// The minutes that are worked in the week from `start`. A shift that's partly inside counts in
// part.
pub spec fn minutes_worked(worked: [Shift], start: Int) -> Int {
  worked.sum(shift => part_inside(shift, start))
}

pub spec fn part_inside(shift: Shift, start: Int) -> Int {
  end = start + 168 * 60
  shift.end.instant().clamp(start, end) - shift.start.instant().clamp(start, end)
}

// No week that takes in any of `shift` has more than `most` minutes of work.
pub spec fn is_in_weeks_of_at_most(most: Int, worked: [Shift], shift: Shift) -> Bool {
  every start: Int {
    part_inside(shift, start) == 0 or minutes_worked(worked, start) <= most
  }
}

fn minutes_inside(shift: Shift, start: Int) -> Int {
  claim result == part_inside(shift, start)

  max(0, min(shift.end.instant(), start + minutes_a_week) - max(shift.start.instant(), start))
}

// The week with the most work, of those that take in some of `shift`.
pub fn busiest_week(worked: [Shift], shift: Shift) -> Week {
  claim part_inside(shift, result.start) > 0
  claim result.minutes == minutes_worked(worked, result.start)
  claim is_in_weeks_of_at_most(result.minutes, worked, shift)

  busiest_between(worked, shift.start.instant() - minutes_a_week + 1, shift.end.instant() - 1)
}

// The week with the most work, of those that start from `first` to `last`. As a week slides along,
// its total only peaks where it starts as a shift starts, or ends as one ends.
pub fn busiest_between(worked: [Shift], first: Int, last: Int) -> Week {
  require first <= last
  claim first <= result.start <= last and result.minutes == minutes_worked(worked, result.start)
  claim every start in first..=last { minutes_worked(worked, start) <= result.minutes }

  var best = busier(worked, week_from(worked, first), last)
  for done, shift in worked {
    invariant first <= best.start <= last and best.minutes == minutes_worked(worked, best.start)
    invariant minutes_worked(worked, first) <= best.minutes
      and minutes_worked(worked, last) <= best.minutes
    invariant every start in first..=last {
      not lines_up(worked[..done], start) or minutes_worked(worked, start) <= best.minutes
    }

    (with_start, with_end) = (shift.start.instant(), shift.end.instant() - minutes_a_week)
    if first < with_start < last { best = busier(worked, best, with_start) }
    if first < with_end < last { best = busier(worked, best, with_end) }
  }

  prove every start in first..=last { minutes_worked(worked, start) <= best.minutes } by {
    none_is_busier(worked, first, last, best.minutes, start)
  }

  best
}

fn busier(worked: [Shift], best: Week, start: Int) -> Week {
  other = week_from(worked, start)
  if other.minutes > best.minutes { other } else { best }
}

fn week_from(worked: [Shift], start: Int) -> Week {
  claim result.start == start and result.minutes == minutes_worked(worked, start)

  Week { start, minutes: worked.sum(shift => minutes_inside(shift, start)) }
}
