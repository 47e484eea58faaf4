// Why the busiest week is found by trying just a few of the minutes at which it could start.
part of week

// The week from `start` starts as a shift starts, or ends as one ends.
spec fn lines_up(worked: [Shift], start: Int) -> Bool {
  any shift in worked {
    start == shift.start.instant() or start + 168 * 60 == shift.end.instant()
  }
}

// Anywhere else, sliding it on by a minute adds at least as much as the minute before did.
proof fn never_bends_down(worked: [Shift], start: Int) {
  require not lines_up(worked, start)
  claim 2 * minutes_worked(worked, start)
    <= minutes_worked(worked, start - 1) + minutes_worked(worked, start + 1)

  if worked.size > 0 { never_bends_down(worked[..worked.size - 1], start) }
}

spec fn bounds_the_peaks(worked: [Shift], first: Int, last: Int, most: Int) -> Bool {
  minutes_worked(worked, first) <= most
    and minutes_worked(worked, last) <= most
    and every start in first..=last {
      not lines_up(worked, start) or minutes_worked(worked, start) <= most
    }
}

// So a total that rose above `most` would go on rising, until it met a week that was tried.
proof fn never_rises_above(worked: [Shift], first: Int, last: Int, most: Int, start: Int) {
  require bounds_the_peaks(worked, first, last, most) and first < start <= last
  claim minutes_worked(worked, start) <= max(most, minutes_worked(worked, start - 1))

  if start < last and not lines_up(worked, start) {
    never_bends_down(worked, start)
    never_rises_above(worked, first, last, most, start + 1)
  }
}

proof fn none_is_busier(worked: [Shift], first: Int, last: Int, most: Int, start: Int) {
  require bounds_the_peaks(worked, first, last, most) and first <= start <= last
  claim minutes_worked(worked, start) <= most
  decreases start - first

  if start > first {
    none_is_busier(worked, first, last, most, start - 1)
    never_rises_above(worked, first, last, most, start)
  }
}
