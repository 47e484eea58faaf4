// What the page tests share: ways to open the page, the steps that a person takes on it, and ways
// to read it back. The boards that they start from are in rules/fixtures.tests.
import clock { FakeClock }
import json
import test_tabs { BrowserTab, css, open_blank_tab, open_tab }
import ./document { Document }
import ./rules/board { Board }
import ./rules/fixtures { in_march }

// It's written out, and not taken from desk.stet, since a new key would lose everyone's save.
const storage_key = "call-shift-swap-rings"

// A page with this clock opens at midnight on the day that `shift_on` counts from.
pub fn on_day_0() -> FakeClock { FakeClock { ms: 0 } }

// And with this one, on a day of March 2027.
pub fn clock_at(day: Int, hour: Int, minute: Int) -> FakeClock {
  FakeClock { ms: (in_march("", day, from: hour, to: 24).start.wall + minute) * 60_000 }
}

pub fn open_save(text: Str) -> BrowserTab {
  tab = open_blank_tab()
  tab.store(:local, storage_key, text)
  tab.visit("/")
  tab
}

pub fn open_board(board: Board, zone: Str = "UTC") -> BrowserTab {
  open_save(json.encode(Document.empty(zone).with_board(board)))
}

// A first visit, on a device that's in this time zone.
pub fn open_in_zone(zone: Str) -> BrowserTab {
  tab = open_blank_tab()
  tab.set_time_zone(zone)
  tab.visit("/")
  tab
}

// The example's roster.
pub fn open_roster() -> BrowserTab {
  tab = open_tab("/")
  tab.click("Roster")
  tab
}

pub fn saved_document(tab: BrowserTab) -> Document {
  json.decode<Document>(tab.stored(:local, storage_key) else panic("nothing is saved"))
}

// Saves the document as another tab would.
pub fn save_elsewhere(tab: BrowserTab, document: Document) {
  tab.store(:local, storage_key, json.encode(document))
}

// The title and the text of the question that's open.
pub fn question(tab: BrowserTab) -> List<Text> { tab.texts(css("dialog.confirm :is(h2, p)")) }

pub fn set_rest(tab: BrowserTab, hours: Int) {
  tab.type("Hours of rest between shifts", "{hours}")
  tab.press("enter")
}

// Fills in these fields of the limits' form, and saves it.
pub fn set_limits(tab: BrowserTab, fields: [(Str, Str)]) {
  tab.click("Limits")
  for (label, text) in fields { tab.type(label, text) }
  tab.click("Save")
}

pub fn add_doctors(tab: BrowserTab, names: Str) {
  tab.click("Add doctors")
  tab.type("Names, one on each line", names)
  tab.click("Save")
}

pub fn rename_doctor(tab: BrowserTab, doctor: Str, name: Str) {
  tab.click("Edit {doctor}")
  tab.type("Name", name)
  tab.click("Save")
}

pub fn add_shift(tab: BrowserTab, doctor: Str, day: Str) {
  tab.click("Add a shift for {doctor} on {day}")
  tab.click("Save")
}

// The import form's tick box, which is only ticked at first on the example.
pub const replace_box = "Replace the current roster, offers and rings"

fn open_import(tab: BrowserTab) {
  tab.click("Roster")
  tab.click("Import")
}

// Opens the import form and pastes into it, but doesn't import yet.
pub fn paste_sheet(tab: BrowserTab, text: Str) {
  open_import(tab)
  tab.type("Rows", text)
}

// The same, from a file.
pub fn upload_sheet(tab: BrowserTab, contents: [u8]) {
  tab.add_file("roster.csv", "text/csv", contents)
  open_import(tab)
  tab.type(css("input[type=file]"), "roster.csv")
}

pub fn import_sheet(tab: BrowserTab, text: Str) {
  paste_sheet(tab, text)
  tab.click("Import shifts")
}

pub fn export_sheet(tab: BrowserTab) -> List<u8> {
  tab.click("Roster")
  tab.click("Export")
  (tab.downloads().last() else panic("Export downloads a file")).body
}

pub fn open_clearing(tab: BrowserTab) {
  tab.click("Roster")
  tab.click("Clear old shifts")
}

// Offers the first shift that matches these words.
pub fn offer(tab: BrowserTab, words: Str) {
  tab.type("Offer a shift", words)
  tab.press("enter")
}

pub fn write_in(tab: BrowserTab) {
  tab.click("Messages")
  tab.click("Write into the roster")
  tab.click("Write them in")
}

// The doctors who have a cancellation on the messages screen.
pub fn cancelled_for(tab: BrowserTab) -> List<Text> { tab.texts(css("article.cancellation h3")) }

// The limits that are listed under the top bar.
pub fn limits_shown(tab: BrowserTab) -> List<Text> { tab.texts(css(".limits li")) }
