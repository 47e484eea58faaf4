// Dates and times of day, in the ways that a spreadsheet's cells may have them.
import time
import unicode

const starts_a_half_day = ascii_set("ap")

// How to read a date such as 3/4/2027.
pub type DateOrder = day_first | month_first

// Reads 2027-03-13, 13/3/2027, 13.3.27 and the like.
pub fn parse_date(text: Str, order: DateOrder) -> time.Date? {
  time.Date.parse(text) else local_date(text, order)
}

fn local_date(text: Str, order: DateOrder) -> time.Date? {
  parts = text.replace(".", "/").split('/').list()
  numbers = parts.map(part => part.parse_digits(10))
  [some(first), some(second), some(written_year)] = numbers else return none
  if parts[2].size != 2 and parts[2].size != 4 { return none }
  year = if written_year < 100 { 2000 + written_year } else { written_year }
  if order is :day_first {
    time.Date.of(year, second, first)
  } else {
    time.Date.of(year, first, second)
  }
}

// Reads 8:00, 20:00:00, 8 pm, 8:00 p.m. and the like. No part of the text is passed over, since it
// might have changed the hour.
pub fn parse_time(cell: Str) -> time.TimeOfDay? {
  text = cell.lower_ascii()
  (digits, letters) = text.cut_in(starts_a_half_day)
  (hour, minute) = try hour_and_minute(unicode.trim(digits))
  if letters is none {
    return time.TimeOfDay.of(if (hour, minute) == (24, 0) { 0 } else { hour }, minute, 0)
  }

  if not (1 <= hour <= 12) { return none }
  match (try text.strip_prefix(digits)).char_list().filter(c => c != '.' and not c.is_space()) {
    ['a', 'm'] => time.TimeOfDay.of(hour % 12, minute, 0)
    ['p', 'm'] => time.TimeOfDay.of(hour % 12 + 12, minute, 0)
    else => none
  }
}

fn hour_and_minute(text: Str) -> (Int, Int)? {
  parts = text.split(':').list()
  if parts.size > 3 or parts[0].size > 2 { return none }
  if parts.get(2) is some(seconds) and not (0.0 <= (try seconds.to_float()) < 60.0) { return none }
  (try parts[0].parse_digits(10), try (parts.get(1) else "0").parse_digits(10))
}
