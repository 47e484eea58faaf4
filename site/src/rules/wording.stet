// How shifts, rests and rings are put into words, on the page and in messages.
import time
import zone
import ./checks { Clash }
import ./clearing { Fate }
import ./limits { Breach, Limit, Limits }
import ./ring { Ring, doctor_after }
import ./roster { Refusal, Roster }
import ./shift { Shift, Time, rest_between }
import ./wishes { Arrow }
import ./withdrawal { Warnings }

pub fn day_text(date: time.Date) -> Text { zone.format("%a %-d %b", date.start_of_day()) }

pub fn clock_text(at: Time) -> Text {
  "{at.of_day().hour.zero_pad(2)}:{at.of_day().minute.zero_pad(2)}"
}

// As in "20:00–08:00". A shift of more than a day says how many days later it ends.
pub fn hours_text(shift: Shift) -> Text {
  days_later = time.days_between(shift.start.date(), shift.end.date())
  later = if shift.end.wall - shift.start.wall > 24 * 60 { " +{days_later}d" } else { "" }
  "{clock_text(shift.start)}–{clock_text(shift.end)}{later}"
}

// As in "Sat 16 Jan Night".
pub fn short_text(shift: Shift) -> Text { "{day_text(shift.start.date())} {shift.post}" }

// As in "Sat 16 Jan 20:00 to Sun 17 Jan 08:00", with the second day only if it differs.
pub fn span_text(shift: Shift) -> Text {
  (first, last) = (shift.start.date(), shift.end.date())
  end_day = if last == first { "" } else { "{day_text(last)} " }
  "{day_text(first)} {clock_text(shift.start)} to {end_day}{clock_text(shift.end)}"
}

// How a message names a shift.
pub fn shift_text(shift: Shift) -> Text { "{shift.post}, {span_text(shift)}" }

pub fn offer_text(shift: Shift) -> Text { "{shift.doctor}, {short_text(shift)}" }

pub fn arrow_text(roster: Roster, arrow: Arrow) -> Text {
  (given, wanted) = (roster.shifts[arrow.from], roster.shifts[arrow.to])
  "{given.doctor} would give {short_text(given)} for {wanted.doctor}'s {short_text(wanted)}"
}

pub fn duration_text(minutes: Int) -> Text {
  if minutes % 60 == 0 { "{minutes / 60} h" } else { "{minutes / 60} h {minutes % 60} min" }
}

pub fn list_text(items: [Text]) -> Text {
  last = items.last() else return ""
  if items.size == 1 { last } else { "{items[..items.size - 1].join(", ")} and {last}" }
}

pub fn ring_kind(ring: Ring) -> Text {
  if ring.size() == 2 { "Direct swap" } else { "Ring of {ring.size()}" }
}

pub fn ring_members(roster: Roster, ring: Ring) -> Text {
  list_text(ring.shifts.map(id => roster.shifts[id].doctor))
}

// What's wrong with working both shifts, as in "only 4 h of rest between this and that".
pub fn shortfall_text(a: Shift, b: Shift) -> Text {
  (first, second) = if a.start.instant() <= b.start.instant() { (a, b) } else { (b, a) }
  both = "{short_text(first)} and {short_text(second)}"
  rest = rest_between(a, b)
  if rest < 0 { return "{both} at the same time" }
  if rest == 0 {
    "no rest between {both}"
  } else {
    "only {duration_text(rest)} of rest between {both}"
  }
}

pub fn clash_text(roster: Roster, rings: [Ring], clash: Clash) -> Text {
  doctor =
    doctor_after(roster, rings, clash.received) else panic("a clash is between rostered shifts")
  "{doctor} would have {shortfall_text(roster.shifts[clash.received], roster.shifts[clash.other])}."
}

pub fn limit_text(limit: Limit) -> Text {
  match limit {
    :week_hours(hours) => "{hours} h in seven days"
    :long_shift(long) => "{long.rest_hours} h of rest after a shift of {long.hours} h or more"
    :in_a_row(count) => "{count.with_noun("shift", "shifts")} in a row"
  }
}

// What's wrong, as in "60 h in seven days, from this to that, and the limit is 48 h".
pub fn breach_text(breach: Breach) -> Text {
  shifts = breach.shifts.sorted_by(shift => shift.start.instant())
  (first, last) = (shifts[0], shifts[shifts.size - 1])
  dates = if shifts.size == 1 {
    "with {short_text(first)}"
  } else {
    "from {short_text(first)} to {short_text(last)}"
  }

  match breach.limit {
    :week_hours(hours) =>
      "{duration_text(breach.figure)} in seven days, {dates}, and the limit is {hours} h"
    :long_shift(_) => "{shortfall_text(first, last)}, and the limit is {limit_text(breach.limit)}"
    :in_a_row(_) =>
      "a run of {breach.figure} shifts, {dates}, and the limit is {limit_text(breach.limit)}"
  }
}

pub fn overwork_text(breach: Breach) -> Text { "{breach.doctor} would have {breach_text(breach)}." }

// A stretch on the roster may last many weeks, of which the figure is the fullest.
pub fn listed_breach_text(breach: Breach) -> Text {
  "{breach.doctor} has {if breach.limit is :week_hours(_) { "up to " } else { "" }}{breach_text(breach)}."
}

// What a ring has to keep.
pub fn rules_text(limits: Limits) -> Text {
  if limits.are_off() { "the rest rule" } else { "the rest rule and the limits" }
}

pub fn begun_text(shift: Shift) -> Text {
  "{shift.doctor}'s {short_text(shift)} has already begun."
}

// A sentence for each. If several shifts of a clash or a breach are handed back, it's only told
// once.
pub fn warning_lines(warnings: Warnings) -> List<Text> {
  var lines = List<Text>()
  for at, (returned, other) in warnings.clashes {
    if warnings.clashes[..at].has((other, returned)) { continue }
    lines.push("{returned.doctor} would have {shortfall_text(returned, other)}.")
  }

  lines += Set.of(warnings.breaches.map(breach => overwork_text(breach))).into_list()
  lines + warnings.begun.map(shift => begun_text(shift))
}

// `fates` has one for each shift that had ended by 00:00 on `day`.
pub fn clearing_text(day: time.Date, fates: [Fate]) -> Text {
  going = fates.count(fate => fate is :goes).with_noun("shift", "shifts")
  opening = "{going} that had ended by {midnight_text(day)} will go, with any cards and arrows. Undo brings them back until you leave the page."
  ([opening] + staying_lines(fates)).join("\n\n")
}

pub fn nothing_to_clear_text(day: time.Date, fates: [Fate]) -> Text {
  why = if fates.is_empty() {
    "No shift had ended by {midnight_text(day)}."
  } else {
    staying_lines(fates).join(" ")
  }

  "There's nothing to clear. {why}"
}

fn midnight_text(day: time.Date) -> Text { "00:00 on {day_text(day)} {day.year}" }

fn staying_lines(fates: [Fate]) -> List<Text> {
  Fate.all.filter_map(fate => {
    count = fates.count(other => other == fate)
    if count == 0 { return none }
    "{count.with_noun("old shift stays", "old shifts stay")} {try why_it_stays(fate)}."
  })
}

table why_it_stays(fate: Fate) -> Str? {
  :goes             => none
  :in_accepted_ring => "for an accepted ring, until you write the trades into the roster"
  :in_cancellation  => "for a waiting cancellation, until you dismiss it"
  :still_counts     => "for now, to count toward rest or a limit in new trades"
  :in_confirmation  => "for the figures in a confirmation, until you write the trades into the roster"
}

pub fn refusal_text(refusal: Refusal) -> Text {
  match refusal {
    :blank_name => "Enter a name."
    :name_taken(name) => "{name} is already on the roster."
    :unknown_doctor => "That doctor is no longer on the roster."
    :unknown_shift => "That shift is no longer on the roster."
    :still_has_shifts(count) => "That would leave {count.with_noun("shift", "shifts")} uncovered. Reassign or delete them first."
  }
}
