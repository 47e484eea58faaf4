// Opens the page on a board that a test has built, and reads back what the page has saved.
import clock { FakeClock }
import json
import test_tabs { BrowserTab, open_blank_tab }
import ./document { Document }
import ./rules/board { Board }
import ./rules/fixtures { in_march }

// A page with this clock opens at midnight on the day that `shift_on` counts from.
pub fn on_day_0() -> FakeClock { FakeClock { ms: 0 } }

// And with this one, on a day of March 2027.
pub fn clock_at(day: Int, hour: Int, minute: Int) -> FakeClock {
  FakeClock { ms: (in_march("", day, from: hour, to: 24).start.wall + minute) * 60_000 }
}

pub fn open_board(board: Board, zone: Str = "UTC") -> BrowserTab {
  tab = open_blank_tab()
  tab.store(:local, "call-shift-swap-rings", json.encode(Document.empty(zone).with_board(board)))
  tab.visit("/")
  tab
}

pub fn saved_document(tab: BrowserTab) -> Document {
  json.decode<Document>(tab.stored(:local, "call-shift-swap-rings") else panic("nothing is saved"))
}

// Fills in these fields of the limits' form, and saves it.
pub fn set_limits(tab: BrowserTab, fields: [(Str, Str)]) {
  tab.click("Limits")
  for (label, text) in fields { tab.type(label, text) }
  tab.click("Save")
}
