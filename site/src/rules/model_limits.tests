// A slow model of the duty-hour limits, written from the department's own words. `worked` has one
// doctor's shifts.
import random
import ./limits { Limits, LongShift }
import ./shift { Shift }

const hour = 60
const week = 168 * hour

fn starts(shift: Shift) -> Int { shift.start.wall - shift.start.utc_offset }
fn ends(shift: Shift) -> Int { shift.end.wall - shift.end.utc_offset }

// The minutes worked in each 168 hours that take in some of the shift, counted a minute at a time.
// The first of those weeks takes in just the shift's first minute.
pub fn model_weeks(worked: [Shift], shift: Shift) -> List<Int> {
  first = starts(shift) - week + 1
  var on_duty = List.filled(ends(shift) - 1 + week - first, 0)
  for other in worked {
    for minute in max(starts(other) - first, 0)..min(ends(other) - first, on_duty.size) {
      on_duty[minute] += 1
    }
  }

  var totals: List<Int> = [on_duty[..week].sum()]
  for at in week..on_duty.size {
    totals.push(totals[at - week] + on_duty[at] - on_duty[at - week])
  }

  totals
}

pub fn model_busiest(worked: [Shift], shift: Shift) -> Int {
  model_weeks(worked, shift).max() else panic("some week takes in the shift")
}

// The shifts of each overfull week, joined wherever two such weeks share one.
pub fn model_stretches(hours: Int, worked: [Shift]) -> List<List<Shift>> {
  var stretches = List<List<Shift>>()
  for shift in worked {
    var joined = Set<Shift>()
    overfull = model_weeks(worked, shift).map(total => total > hours * hour)
    for other in worked {
      // These are the weeks that take in some of the other too.
      first = (starts(other) - starts(shift)).clamp(0, overfull.size)
      last = (ends(other) - starts(shift) + week - 1).clamp(0, overfull.size)
      if overfull[first..last].has(true) { joined.add(other) }
    }

    if joined.is_empty() { continue }
    touched = stretches.filter(stretch => stretch.any(other => joined.has(other)))
    stretches.retain(stretch => not touched.has(stretch))
    stretches.push(Set.of(touched.flat_map(stretch => stretch) + joined.keys()).into_list())
  }

  stretches
}

pub fn model_runs(worked: [Shift]) -> List<List<Shift>> {
  var runs = List<List<Shift>>()
  for shift in worked.sorted_by(starts) {
    if runs.last() is some(run) and run.any(other => starts(shift) - ends(other) < 24 * hour) {
      runs[runs.size - 1].push(shift)
    } else {
      runs.push([shift])
    }
  }

  runs
}

pub fn model_run_length(worked: [Shift], shift: Shift) -> Int {
  (model_runs(worked).first_where(run => run.has(shift)) else panic("each shift is in a run")).size
}

// Each long shift, with each that starts too soon after it.
pub fn model_short_rests(rule: LongShift, worked: [Shift]) -> List<List<Shift>> {
  var pairs = List<List<Shift>>()
  for long in worked.filter(shift => ends(shift) - starts(shift) >= rule.hours * hour) {
    for next in worked {
      if 0 <= starts(next) - ends(long) < rule.rest_hours * hour { pairs.push([long, next]) }
    }
  }

  pairs
}

// How many breaches the shift has a part in, counting its overfull weeks as one.
pub fn model_breach_count(limits: Limits, worked: [Shift], shift: Shift) -> Int {
  var count = 0
  if limits.week_hours is some(hours) and worked.sum(it => ends(it) - starts(it)) > hours * hour {
    count += Int(model_busiest(worked, shift) > hours * hour)
  }

  if limits.long_shift is some(rule) {
    count += model_short_rests(rule, worked).count(pair => pair.has(shift))
  }

  if limits.in_a_row is some(most) { count += Int(model_run_length(worked, shift) > most) }
  count
}

// One, two or all three limits, tight enough to matter in a small department.
pub fn some_limits(seed: Int) -> Limits {
  var rng = random.new(seed ^ 168)
  which = 1 + rng.below(7)
  var limits = Limits {}
  if (which & 1) != 0 { limits.week_hours = 24 + 6 * rng.below(7) }
  if (which & 2) != 0 {
    limits.long_shift = LongShift {
      hours: 12 + 4 * rng.below(4),
      rest_hours: 12 + 12 * rng.below(4),
    }
  }

  if (which & 4) != 0 { limits.in_a_row = 1 + rng.below(3) }
  limits
}
