// The department's duty-hour limits, and what it means for one doctor's shifts to break them.
import json { Json }
import ./roster { ShiftId }
import ./run { count_between, is_in_run_of_at_most, run_around, shorter_run }
import ./shift { Shift }
import ./week { busiest_week, is_in_weeks_of_at_most, minutes_worked, part_inside }

part limits_lemmas

// Hours, or a count of shifts.
pub type LimitNumber = Int where 1 <= it <= 168

// After a shift of at least `hours`, its doctor starts no other for `rest_hours`.
pub data LongShift is Json { hours: LimitNumber, rest_hours: LimitNumber }

// A limit that's none is off.
pub data Limits is Json {
  week_hours: LimitNumber? = none,
  long_shift: LongShift? = none,
  in_a_row: LimitNumber? = none,
}

pub fn Limits.are_off(self) -> Bool {
  @week_hours is none and @long_shift is none and @in_a_row is none
}

// `shift` has no part in a breach. `worked` has all of its doctor's shifts, itself included.
pub spec fn is_within(limits: Limits, worked: [Shift], shift: Shift) -> Bool {
  opaque
  (if limits.week_hours is some(hours) { is_in_weeks_of_at_most(hours * 60, worked, shift) })
    and (if limits.long_shift is some(limit) { has_long_rests(limit, worked, shift) })
    and (if limits.in_a_row is some(count) { is_in_run_of_at_most(count, worked, shift) })
}

spec fn has_long_rests(limit: LongShift, worked: [Shift], shift: Shift) -> Bool {
  every other in worked {
    not is_too_soon(limit, shift, other) and not is_too_soon(limit, other, shift)
  }
}

// A shift that starts before the long one has ended is left to the rest rule.
spec fn is_too_soon(limit: LongShift, long: Shift, next: Shift) -> Bool {
  long.end.instant() - long.start.instant() >= limit.hours * 60
    and long.end.instant() <= next.start.instant() < long.end.instant() + limit.rest_hours * 60
}

// If one doctor had both, the earlier would count against the later after a long shift, or in some
// 168 hours.
pub spec fn counts_against(limits: Limits, earlier: Shift, later: Shift) -> Bool {
  (limits.long_shift is some(limit) and is_too_soon(limit, earlier, later))
    or (limits.week_hours is not none and any start: Int {
      part_inside(earlier, start) > 0 and part_inside(later, start) > 0
    })
}

// One limit that's on.
pub type Limit = week_hours(LimitNumber) | long_shift(LongShift) | in_a_row(LimitNumber)

pub fn Limits.that_are_on(self) -> List<Limit> {
  var limits = List<Limit>()
  if @week_hours is some(hours) { limits.push(:week_hours(hours)) }
  if @long_shift is some(limit) { limits.push(:long_shift(limit)) }
  if @in_a_row is some(count) { limits.push(:in_a_row(count)) }
  limits
}

// What some of a doctor's shifts come to under one limit, whether or not they break it. The figure
// is the minutes worked, the minutes of rest or the length of the run. The shifts may still be in
// their old doctors' names.
pub data Load { doctor: Text, limit: Limit, figure: Int, shifts: List<Shift> }

pub fn Load.is_breach(self) -> Bool {
  match @limit {
    :week_hours(hours) => @figure > hours * 60
    :long_shift(limit) => @figure < limit.rest_hours * 60
    :in_a_row(count) => @figure > count
  }
}

pub type Breach = Load where it.is_breach()

// The breaches that `shift` has a part in, with only the worst of its overfull weeks.
pub fn breaches_of(limits: Limits, doctor: Str, worked: [Shift], shift: Shift) -> List<Breach> {
  claim result.is_empty() == is_within(limits, worked, shift)
  claim every breach in result { breach.doctor == doctor }
  claim every breach in result {
    if worked.has(shift) { breach.shifts.has(shift) }
  }

  // The search calls this very often, and `filter_map` with `Breach.of` is slower.
  loads_of(limits, doctor, worked, shift).filter(load => load.is_breach()).map(load => Breach(load))
}

// The shift's busiest week, its rests after long shifts and its run, for the limits that are on.
pub fn loads_of(limits: Limits, doctor: Str, worked: [Shift], shift: Shift) -> List<Load> {
  var loads = List<Load>()
  if limits.week_hours is some(hours) { loads.push(week_load(hours, doctor, worked, shift)) }
  if limits.long_shift is some(limit) { loads += long_rests(limit, doctor, worked, shift) }
  if limits.in_a_row is some(count) {
    shifts = run_around(worked, shift)
    loads.push(Load { doctor, limit: :in_a_row(count), figure: shifts.size, shifts })
  }

  loads
}

fn week_load(hours: LimitNumber, doctor: Str, worked: [Shift], shift: Shift) -> Load {
  week = busiest_week(worked, shift)
  Load {
    doctor,
    limit: :week_hours(hours),
    figure: week.minutes,
    shifts: worked.filter(other => week.takes_in(other)),
  }
}

fn long_rests(limit: LongShift, doctor: Str, worked: [Shift], shift: Shift) -> List<Load> {
  worked.filter_map(
    other => rest_after(limit, doctor, shift, other) else rest_after(limit, doctor, other, shift)
  )
}

// It's none unless the one is long, and the other comes after it.
fn rest_after(limit: LongShift, doctor: Str, long: Shift, next: Shift) -> Load? {
  rest = next.start.instant() - long.end.instant()
  if rest < 0 or long.end.instant() - long.start.instant() < limit.hours * 60 { return none }
  Load { doctor, limit: :long_shift(limit), figure: rest, shifts: [long, next] }
}
