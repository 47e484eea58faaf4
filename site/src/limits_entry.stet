// The limits as someone types them. A field that's left empty turns its limit off.
import unicode
import ./rules/limits { LimitNumber, Limits, LongShift }

pub data LimitsEntry { week_hours: Text, long_hours: Text, long_rest: Text, in_a_row: Text }

pub data BadLimit { reason: Text }

pub fn LimitsEntry.of(limits: Limits) -> LimitsEntry {
  LimitsEntry {
    week_hours: field_text(limits.week_hours),
    long_hours: field_text(limits.long_shift?.hours),
    long_rest: field_text(limits.long_shift?.rest_hours),
    in_a_row: field_text(limits.in_a_row),
  }
}

fn field_text(field: LimitNumber?) -> Text {
  if field is some(number) { "{number}" } else { "" }
}

pub fn LimitsEntry.to_limits(self) -> Limits {
  week_hours = read_number(@week_hours, "the hours in seven days")
  hours = read_number(@long_hours, "the hours of a long shift")
  long_shift: LongShift? = match (hours, read_number(@long_rest, "the hours of rest after it")) {
    (some(long), some(rest_hours)) => LongShift { hours: long, rest_hours }
    (none, none) => none
    else => fail BadLimit {
      reason: "Enter both the hours of a long shift and the hours of rest after it, or neither.",
    }
  }

  Limits { week_hours, long_shift, in_a_row: read_number(@in_a_row, "the shifts in a row") }
}

fn read_number(typed: Str, name: Str) -> LimitNumber? {
  text = unicode.trim(typed)
  if text.is_empty() { return none }
  if text.parse_digits(10) is some(number) and LimitNumber.of(number) is some(valid) {
    return valid
  }

  fail BadLimit { reason: "Enter a whole number from 1 to 168 for {name}, or leave it empty." }
}

test "limits that are opened in the form and saved as they are stay the same" (limits: Limits) {
  expect LimitsEntry.of(limits).to_limits() == limits
}

test "anything but a whole number from 1 to 168 is refused, in every field" {
  typed = each("0", "169", "59.5", "59,5", "-1", "1e2", "60 h", "6 0", "99999999999999999999")
  good = LimitsEntry { week_hours: " 168 ", long_hours: "1", long_rest: "24", in_a_row: "3" }
  expect good.to_limits() succeeds
  for entry in [
    LimitsEntry { ..good, week_hours: typed },
    LimitsEntry { ..good, long_hours: typed },
    LimitsEntry { ..good, long_rest: typed },
    LimitsEntry { ..good, in_a_row: typed },
  ] {
    expect entry.to_limits() fails BadLimit { .. }
  }
}
