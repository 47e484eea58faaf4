// A shift as someone enters it, in a form or a spreadsheet, and how that becomes real times.
import locale
import time
import unicode
import ./rules/shift { Shift, Time, minutes_a_day }

// With no `end_date`, the shift ends the next time that the clock shows `to`.
pub data Entry {
  doctor: Text,
  post: Text,
  date: time.Date,
  from: time.TimeOfDay,
  to: time.TimeOfDay,
  end_date: time.Date? = none,
}

pub data EndsTooSoon {}

pub fn Entry.of(shift: Shift) -> Entry {
  is_long = shift.end.wall - shift.start.wall > minutes_a_day
  Entry {
    doctor: shift.doctor,
    post: shift.post,
    date: shift.start.date(),
    from: shift.start.of_day(),
    to: shift.end.of_day(),
    end_date: if is_long { shift.end.date() } else { none },
  }
}

// `zone` is the name of the department's time zone.
pub fn Entry.to_shift(self, zone: Str) -> Shift {
  end_date = @end_date
    else @date.plus_days(if @to <= @from { 1 } else { 0 })
    else fail EndsTooSoon {}
  (start, end) = (time_at(@date, @from, zone), time_at(end_date, @to, zone))
  if end.instant() <= start.instant() { fail EndsTooSoon {} }
  post = unicode.trim(@post)
  Shift { doctor: @doctor, post: if post.is_empty() { "On call" } else { post }, start, end }
}

// The instant at which this day begins.
pub fn midnight_on(date: time.Date, zone: Str) -> Int {
  time_at(date, on_the_hour(0), zone).instant()
}

fn time_at(date: time.Date, of_day: time.TimeOfDay, zone: Str) -> Time {
  as_if_utc = date.at(of_day)
  moment = locale.moment_at(date, of_day, zone: zone) else as_if_utc
  Time { wall: as_if_utc.ms().floor_div(60_000), utc_offset: (as_if_utc - moment).ms() / 60_000 }
}

pub fn on_the_hour(hour: Int) -> time.TimeOfDay {
  time.TimeOfDay.from_ms_since_midnight(hour * 3_600_000)
}
