// A run of one doctor's shifts, which only 24 hours or more free of work can end.
import ./shift { Shift, minutes_a_day }

// There are 24 free hours somewhere before `shift` and somewhere after it, with at most `most`
// shifts between.
pub spec fn is_in_run_of_at_most(most: Int, worked: [Shift], shift: Shift) -> Bool {
  any from: Int {
    any to: Int {
      is_between_days_off(worked, shift, from, to) and count_between(worked, from, to) <= most
    }
  }
}

pub spec fn is_between_days_off(worked: [Shift], shift: Shift, from: Int, to: Int) -> Bool {
  lies_between(shift, from, to) and is_day_off(worked, from - 24 * 60) and is_day_off(worked, to)
}

spec fn is_day_off(worked: [Shift], start: Int) -> Bool {
  every shift in worked {
    shift.end.instant() <= start or start + 24 * 60 <= shift.start.instant()
  }
}

pub spec fn count_between(worked: [Shift], from: Int, to: Int) -> Int {
  worked.count(shift => lies_between(shift, from, to))
}

pub spec fn lies_between(shift: Shift, from: Int, to: Int) -> Bool {
  from <= shift.start.instant() and shift.end.instant() <= to
}

// The shifts of the run that `shift` is in.
pub fn run_around(worked: [Shift], shift: Shift) -> List<Shift> {
  claim if worked.has(shift) { result.has(shift) }
  claim every most: Int {
    is_in_run_of_at_most(most, worked, shift) == (result.size <= most)
  }

  var from = shift.start.instant(), to = shift.end.instant()
  while worked.first_where(other => lengthens(other, from, to)) is some(next) {
    invariant lies_between(shift, from, to)
    invariant every before: Int {
      every after: Int {
        if is_between_days_off(worked, shift, before, after) { before <= from and to <= after }
      }
    }

    (from, to) = (min(from, next.start.instant()), max(to, next.end.instant()))
  }

  // No shift lengthens it, so it has a day off at each end.
  prove is_between_days_off(worked, shift, from, to)
  run = worked.filter(other => from <= other.start.instant() and other.end.instant() <= to)
  prove run.size == count_between(worked, from, to)
  run
}

// There are 24 free hours between the end of `shift` and `now`, so its run is over.
pub spec fn has_day_off_after(worked: [Shift], shift: Shift, now: Int) -> Bool {
  any start: Int {
    shift.end.instant() <= start <= now - 24 * 60 and is_day_off(worked, start)
  }
}

// Where the run begins that a shift starting at `now` would be in.
pub fn start_of_run(worked: [Shift], now: Int) -> Int {
  claim every shift in worked {
    has_day_off_after(worked, shift, now) == (shift.end.instant() <= result)
  }

  var from = now
  while worked.first_where(shift => runs_into(shift, from)) is some(earlier) {
    // It never steps back over a day off.
    invariant every start: Int {
      if start + 24 * 60 <= now and is_day_off(worked, start) { start + 24 * 60 <= from }
    }

    from = earlier.start.instant()
  }

  prove is_day_off(worked, from - 24 * 60)
  from
}

fn runs_into(shift: Shift, from: Int) -> Bool {
  shift.start.instant() < from < shift.end.instant() + minutes_a_day
}

// The shift is less than a day away from a run, and reaches beyond it.
fn lengthens(shift: Shift, from: Int, to: Int) -> Bool {
  (start, end) = (shift.start.instant(), shift.end.instant())
  start < to + minutes_a_day and from - minutes_a_day < end and (start < from or to < end)
}

// Days off stay days off when there are fewer shifts.
pub proof fn shorter_run(most: Int, few: [Shift], more: [Shift], shift: Shift) {
  require every other in few { more.has(other) }
  require every from: Int {
    every to: Int {
      count_between(few, from, to) <= count_between(more, from, to)
    }
  }

  claim if is_in_run_of_at_most(most, more, shift) { is_in_run_of_at_most(most, few, shift) }
}
