import test_tabs { css }
import ../page_steps { export_sheet, open_board, open_roster }
import ../rules/fixtures { days_in_march, in_march, three_offers_and }
import ../rules/limits { Limits, LongShift }

with test_tabs

test "the example's roster begins next Monday, and can be paged through" {
  tab = open_roster()
  expect tab.texts(css("main h2")) == ["Mon 8 Mar to Sun 21 Mar 2027"]
  expect tab.count(css(".chart .mark")) == 28 and tab.count(css(".chart .mark.offered")) == 10
  expect tab.texts(css("tbody tr:first-child td:nth-child(7) b")) == ["Day"]
  expect tab.is_visible("Amara Okafor, Sat 13 Mar Day, offered")
  tab.click("Later week")
  expect tab.count(css(".chart .mark")) == 14
}

test "an export begins with the mark that tells Excel how its accents are written" {
  expect export_sheet(open_roster()).starts_with("\u{feff}Date,")
}

test "the roster lists each breach of a limit once" {
  shifts = days_in_march("Cy", [22, 23, 24, 25])
    + [in_march("Bo", 2, post: "Call", to: 32), in_march("Bo", 4)]
  limits = Limits {
    week_hours: 36,
    long_shift: LongShift { hours: 24, rest_hours: 36 },
    in_a_row: 2,
  }

  tab = open_board(three_offers_and(shifts, limits))
  expect tab.count(css(".ring.proposed")) == 1
  tab.click("Roster")
  tab.click("The roster as entered breaks the limits in 3 places")
  expect tab.texts(css(".breaches li")) == [
    "Bo has only 24 h of rest between Tue 2 Mar Call and Thu 4 Mar Day, and the limit is 36 h of rest after a shift of 24 h or more.",
    "Cy has up to 48 h in seven days, from Thu 18 Mar Day to Thu 25 Mar Day, and the limit is 36 h.",
    "Cy has a run of 4 shifts, from Mon 22 Mar Day to Thu 25 Mar Day, and the limit is 2 shifts in a row.",
  ]
}

test "a long shift name is shown whole in a window 1280 wide" {
  post = each("Senior night", "Otorhinolaryngology second on call")
  tab = open_board(three_offers_and([in_march("Ann", 9, post: post)], Limits {}))
  tab.resize(1280, 720)
  tab.click("Roster")
  (mark, name) =
    (tab.bounding_box("Ann, Tue 9 Mar {post}"), tab.bounding_box(css(".mark b", text: post)))
  expect not tab.overflows_horizontally(css(".chart, .mark, .mark b"))
  expect name.width <= mark.width and name.y + name.height <= mark.y + mark.height
}

test "at any width, Add doctors is to the right of Clear old shifts, and not alone on a line" {
  set_time_limit(2m)
  tab = open_roster()
  for width in [320, 390, 500, 576, 700, 800, 1280] {
    tab.resize(width, 800)
    (clear, add) = (tab.bounding_box("Clear old shifts"), tab.bounding_box("Add doctors"))
    expect add.y == clear.y and clear.x + clear.width <= add.x
    expect not tab.overflows_horizontally(css("html, .screen"))
  }
}
