import messages
import ../rules/fixtures { shift_on }
import ./reading { Unreadable, read_rows, reason_against_lines }

with Intl = messages.English {}

test "a date with slashes is read in the chosen order" {
  expect read_rows("2/1/1970,8:00,20:00:00,Ward,Ann") == [shift_on("Ann", 1)]
  expect read_rows("2/1/1970,12 am,12 pm,Ward,Ann", order: :month_first)
    == [shift_on("Ann", 31, from: 0, to: 12)]
}

test "a year with a digit missing is refused" {
  expect read_rows("3/13/227,8,20,Ward,Ann", order: :month_first) fails Unreadable {
    reason: "Row 2: “3/13/227” isn't a date such as 2027-03-13.",
  }

  for date in ["3/13/27", "3/13/2027"] {
    expect "{read_rows("{date},8,20,Ward,Ann", order: :month_first)[0].start.date()}"
      == "2027-03-13"
  }
}

test "a year is read only if it has two or four digits, in either date column" {
  (mark, year) = (each("/", "."), "002027"[each(0..6)..])
  date = "13{mark}3{mark}{year}"
  for dates in ["{date},2027-03-13", "2027-03-13,{date}"] {
    expect (reason_against_lines(["date,end date,start,end,doctor", "{dates},8,20,Ann"]) == "none")
      == (year == "27" or year == "2027")
  }
}

test "an evening with seconds and dots in it isn't read as the morning" {
  expect read_rows("1970-01-01,8:00:00 p.m.,8:00:00 a.m.,Ward,Ann")
    == [shift_on("Ann", 0, from: 20, to: 32)]
}

// The minutes after midnight at which a shift with this start begins, or none if it's refused.
fn start_of(cell: Str) -> Int? {
  shifts = read_rows("1970-01-01,{cell},9:00,Ward,Ann") catch _ { return none }
  shifts[0].start.wall
}

test "every usual spelling of a time is read as that time" {
  (seconds, gap) = (each("", ":00", ":00.000"), each("", " ", "\u{a0}", "\u{202f}"))
  (am, pm) = each(("am", "pm"), ("AM", "PM"), ("a.m.", "p.m."), ("a. m.", "p. m."))
  for hour in 0..24 {
    for minute in [0, 5, 59] {
      (rest, expected) = (":{minute.zero_pad(2)}{seconds}{gap}", hour * 60 + minute)
      expect start_of("{hour}{rest}") == expected
      expect start_of("{hour.zero_pad(2)}{rest}") == expected
      expect start_of("{(hour + 11) % 12 + 1}{rest}{if hour < 12 { am } else { pm }}") == expected
    }
  }
}

test "a time that has more in it than the page understands is refused" {
  clock = each("8", "8:00", "8:00:00", "8:00:00.0", "8:00 pm")
  more = each(" evening", " nachm.", "p", " PM EST", "Z", "+01", "-20:00", ":00:00:00", " (+1)")
  expect start_of("{clock}{more}") is none
}

test "a time with no colon is a whole hour, or is refused" {
  for number in 0..2400 {
    expect start_of("{number}") == if number < 24 { some(number * 60) } else { none }
    expect start_of(number.zero_pad(4)) is none
  }
}
