import ./fixtures { shift_on }

test "exactly the required rest is enough, in either order" {
  (monday, tuesday) = (shift_on("Ann", 0), shift_on("Ann", 1))
  expect are_rested(monday, tuesday, 12) and are_rested(tuesday, monday, 12)
  expect not are_rested(monday, tuesday, 13) and not are_rested(tuesday, monday, 13)
}

test "with no rest required, shifts may touch but not overlap" {
  day = shift_on("Ann", 0)
  expect are_rested(day, shift_on("Ann", 0, from: 20, to: 32), 0)
  expect not are_rested(day, shift_on("Ann", 0, from: 19, to: 32), 0)
  expect not are_rested(day, shift_on("Ann", 0, from: 10, to: 11), 0)
}

test "a night that loses an hour to summer time gives an hour less rest" {
  sunday = shift_on("Ann", 1)
  in_summer = Shift {
    ..sunday,
    start: Time { ..sunday.start, utc_offset: 60 },
    end: Time { ..sunday.end, utc_offset: 60 },
  }

  expect rest_between(shift_on("Ann", 0), in_summer) == 11 * 60
}
