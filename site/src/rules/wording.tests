import ./fixtures { shift_on }

test "a shift is named by the day that it starts" {
  night = shift_on("Ann", 2, from: 20, to: 32)
  expect short_text(night) == "Sat 3 Jan Ward"
  expect span_text(night) == "Sat 3 Jan 20:00 to Sun 4 Jan 08:00"
  expect span_text(shift_on("Ann", 2)) == "Sat 3 Jan 08:00 to 20:00"
  expect hours_text(night) == "20:00–08:00"
  expect hours_text(shift_on("Ann", 2, to: 56)) == "08:00–08:00 +2d"
}

test "a shortfall names the earlier shift first" {
  day = shift_on("Ann", 2)
  expect shortfall_text(day, shift_on("Ann", 1, from: 20, to: 28))
    == "only 4 h of rest between Fri 2 Jan Ward and Sat 3 Jan Ward"
  expect shortfall_text(day, shift_on("Ann", 1, from: 20, to: 32))
    == "no rest between Fri 2 Jan Ward and Sat 3 Jan Ward"
  expect shortfall_text(day, shift_on("Ann", 1, from: 20, to: 33))
    == "Fri 2 Jan Ward and Sat 3 Jan Ward at the same time"
  expect duration_text(90) == "1 h 30 min"
}
