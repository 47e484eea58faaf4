import test_tabs { css, open_tab }
import ../page_steps { open_board }
import ../rules/fixtures { days_in_march, in_march, leaning_on_di, three_offers_and, two_offers }
import ../rules/limits { Limits, LongShift }

with test_tabs

test "the rest check gives each doctor's shortest rest round their new shift" {
  tab = open_tab("/")
  expect tab.texts(css(".lane:not(.days)"))
    == ["Chloe Tran 24 h", "Ben Lindqvist 84 h", "Amara Okafor 36 h"]
  expect tab.texts(css(".rest-check p")) == ["Ring of 3, applied together with 1 other"]

  // Farid's Wednesday night would be 12 hours before this one, but the ring of four takes it away.
  tab.click("Ring of 3: Farid Haddad, Amara Okafor and Hugo Moreau")
  expect tab.texts(css(".lane:not(.days)"))
    == ["Farid Haddad 24 h", "Amara Okafor 108 h", "Hugo Moreau 12 h"]

  tab.click("Ring of 3: Chloe Tran, Hugo Moreau and Amara Okafor")
  expect tab.texts(css(".lane.short")) == ["Hugo Moreau 0 h"]
  expect tab.attribute(css(".track .too_close"), "data-tip")
    == "Night, Fri 12 Mar 20:00 to Sat 13 Mar 08:00"
}

test "an overlap, and a doctor with no other shift, get words in place of a figure" {
  clinic = in_march("Ann", 16, post: "Clinic", from: 13, to: 17)
  tab = open_board(two_offers().revised([:add_shift(clinic)]))
  expect tab.texts(css(".lane:not(.days)")) == ["Ann Overlap", "Bo Only shift"]
}

test "a bar is drawn at its shift's time" {
  tab = open_tab("/")

  // The nine days from Tuesday 9 have Amara's new Wednesday from 32 to 44 hours in.
  expect tab.count(css(".days .track span")) == 9
    and tab.texts(css(".days .track span"))[0] == "Tue 9"
  track = tab.bounding_box(css(".lane:last-child .track"))
  bar = tab.bounding_box(css(".lane:last-child .received"))
  hour = track.width / (9.0 * 24.0)
  expect (bar.x - track.x - 32.0 * hour).abs() < 1.0 and (bar.width - 12.0 * hour).abs() < 1.0

  rest = tab.bounding_box(css(".lane:last-child .rest"))
  expect (rest.x - track.x - 21.0 * hour).abs() < 1.0 and (rest.width - 34.0 * hour).abs() < 1.0
}

test "each doctor has a figure for each limit that's on, which is marked if it breaks it" {
  shifts = days_in_march("Ann", [17, 19]) + [
    in_march("Bo", 19, post: "Call", from: 20, to: 44),
    in_march("Cy", 10, post: "Call", to: 32),
    in_march("Cy", 2, post: "Call", to: 32),
  ]
  limits = Limits {
    week_hours: 36,
    long_shift: LongShift { hours: 24, rest_hours: 49 },
    in_a_row: 1,
  }

  tab = open_board(three_offers_and(shifts, limits))
  tab.click("Ring of 3: Ann, Bo and Cy")
  expect tab.texts(css(".figures")) == [
    "In seven days After long shift In a row",
    "36 h Doesn't apply 2 shifts",
    "36 h Doesn't apply 1 shift",
    "36 h 48 h 1 shift",
  ]

  expect tab.texts(css(".figure.over")) == ["2 shifts", "48 h"]
}

test "the figures allow for the other rings that are proposed" {
  tab = open_board(leaning_on_di())
  tab.click("Ring of 3: Ann, Bo and Cy")
  expect tab.texts(css(".figure")) == ["In seven days", "48 h", "12 h", "12 h"]
}

test "with every limit on, the columns are well apart and under their headings at 1280 wide" {
  long_shift = LongShift { hours: 24, rest_hours: 48 }
  tab = open_board(three_offers_and([], Limits { week_hours: 60, long_shift, in_a_row: 4 }))
  tab.resize(1280, 720)
  expect tab.texts(css(".lane:last-child .figures")) == ["12 h Doesn't apply 1 shift"]

  // Each cell's words end at its right edge, and begin with its tick.
  cells = tab.bounding_boxes(css(".lane:last-child :is(.verdict, .figure)"))
  ticks = tab.bounding_boxes(css(".lane:last-child .figure svg"))
  for at, tick in ticks { expect tick.x - (cells[at].x + cells[at].width) >= 24.0 }
  expect ticks.size == 3
  expect tab.bounding_boxes(css(".days :is(.verdict, .figure)")).map(cell => cell.x)
    == cells.map(cell => cell.x)
}
