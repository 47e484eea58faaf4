// What the doctors are told when a ring is withdrawn.
import json
import test_tabs { BrowserTab, css }
import ./document { Document }
import ./page_steps { cancelled_for, clock_at, open_board, rename_doctor, saved_document, write_in }
import ./rules/fixtures { three_traded, with_di }

with test_tabs

const saturday = "Day, Sat 13 Mar 08:00 to 20:00"
const tuesday = "Day, Tue 16 Mar 08:00 to 20:00"
const thursday = "Day, Thu 18 Mar 08:00 to 20:00"

fn open_withdrawn() -> BrowserTab {
  tab = open_board(three_traded())
  tab.click("Withdraw Ann, Bo and Cy")
  tab
}

fn confirmed_for(tab: BrowserTab) -> List<Text> { tab.texts(css("article.confirmation h3")) }

// The lines of a doctor's cancellation that say what they work.
fn duties_of(tab: BrowserTab, doctor: Str) -> List<Text> {
  tab.click("Copy the cancellation for {doctor}")
  (tab.copied() else "").lines().filter(line => line.starts_with("You ")).map(line => Text(line))
}

test "each doctor of a withdrawn ring gets a cancellation, which outlasts a reload" {
  tab = open_withdrawn()
  tab.reload()
  tab.click("Messages")
  expect cancelled_for(tab) == ["Ann", "Bo", "Cy"] and confirmed_for(tab) == []
  expect tab.is_visible("Your swap of {saturday} for {tuesday} is off.")
  expect duties_of(tab, "Ann") == ["You work: {saturday}.", "You don't work: {tuesday}."]
}

test "accepting the ring again takes its cancellations away for good" {
  tab = open_withdrawn()
  tab.click("Accept Ann, Bo and Cy")
  tab.click("Messages")
  expect cancelled_for(tab) == [] and confirmed_for(tab) == ["Ann", "Bo", "Cy"]
  write_in(tab)
  expect saved_document(tab).cancelled == []
}

test "a deleted shift is worked by nobody, and Undo and Redo take the cancellations with them" {
  set_time_limit(2m)
  tab = open_board(three_traded())
  tab.click("Roster")
  tab.click("Ann, Sat 13 Mar Day, given")
  tab.click("Delete")
  tab.click("Change and withdraw")
  tab.click("Messages")
  expect duties_of(tab, "Ann") == ["You don't work: {saturday}.", "You don't work: {tuesday}."]
  expect duties_of(tab, "Cy") == ["You work: {thursday}.", "You don't work: {saturday}."]
  tab.click("Undo")
  expect cancelled_for(tab) == [] and confirmed_for(tab) == ["Ann", "Bo", "Cy"]
  tab.click("Redo")
  expect cancelled_for(tab) == ["Ann", "Bo", "Cy"] and confirmed_for(tab) == []
}

test "a cancellation comes first, allows for a later swap, and stays when that's written in" {
  set_time_limit(2m)
  tab = open_board(with_di(three_traded()))
  tab.click("Withdraw Ann, Bo and Cy")
  tab.click("Accept Ann and Di")
  tab.click("Messages")
  expect tab.texts(css("article h3")) == ["Ann", "Bo", "Cy", "Ann", "Di"]
  expect tab.is_visible("3 cancellations and 2 confirmations")
    and confirmed_for(tab) == ["Ann", "Di"]
  expect tab.is_visible("You now work: Day, Sat 20 Mar 08:00 to 20:00, in place of Di.")
  neither = ["You don't work: {saturday}.", "You don't work: {tuesday}."]
  expect duties_of(tab, "Ann") == neither

  link = tab.attribute("Email the cancellation to Bo", "href") else ""
  expect link.starts_with("mailto:?subject=Your%20shift%20swap%20is%20cancelled&body=Hi%20Bo%2C")
  tab.click("Download all")
  sent = tab.downloads()[0].text().lines().filter(line => line.starts_with("Your shift swap is"))
  expect sent.map(line => line.ends_with("cancelled.")) == [true, true, true, false, false]

  write_in(tab)
  tab.click("Messages")
  expect cancelled_for(tab) == ["Ann", "Bo", "Cy"] and confirmed_for(tab) == []
  expect duties_of(tab, "Ann") == neither
}

test "a withdrawal that's declined cancels nothing" with Clock = clock_at(14, 9, 0) {
  tab = open_withdrawn()
  tab.click("Keep things as they are")
  tab.click("Messages")
  expect confirmed_for(tab) == ["Ann", "Bo", "Cy"]
  write_in(tab)
  tab.click("Earlier week")
  expect tab.is_visible("Cy, Sat 13 Mar Day") and saved_document(tab).cancelled == []
}

test "a save from before there were cancellations still opens" {
  saved = json.encode(Document.empty("UTC").with_board(three_traded()))
  older = saved.replace(`,"cancelled":[]`, "")
  expect older != saved and json.decode<Document>(older) == json.decode<Document>(saved)
}

test "a cancellation follows a rename" {
  set_time_limit(2m)
  tab = open_withdrawn()
  tab.click("Roster")
  rename_doctor(tab, "Ann", " Anna ")
  tab.click("Messages")
  expect cancelled_for(tab) == ["Anna", "Bo", "Cy"] and tab.is_visible("Hi Anna,")
  expect duties_of(tab, "Anna") == ["You work: {saturday}.", "You don't work: {tuesday}."]
  tab.click("Swaps")
  tab.click("Accept Anna, Bo and Cy")
  expect saved_document(tab).cancelled == []
}

test "cancellations wait in sight of the swaps until they're dismissed, singly or all at once" {
  set_time_limit(2m)
  tab = open_withdrawn()
  expect tab.is_visible("3 cancellations are waiting.")
  tab.click("See the cancellations")
  tab.click("Dismiss the cancellation for Bo")
  expect cancelled_for(tab) == ["Ann", "Cy"]
  tab.click("Dismiss all")
  expect tab.is_visible("No messages yet")
  tab.click("Undo")
  tab.reload()
  tab.click("Ann, Sat 13 Mar Day")
  expect tab.is_visible("2 cancellations are waiting.")
  tab.click("Done")
  tab.click("Accept Ann, Bo and Cy")
  expect not tab.is_visible("See the cancellations")
  tab.click("Messages")
  expect cancelled_for(tab) == [] and confirmed_for(tab) == ["Ann", "Bo", "Cy"]
}

test "a message that comes back isn't marked as copied, since it has to be sent again" {
  set_time_limit(2m)
  tab = open_board(three_traded())
  for _ in 0..2 {
    for (copy_button, next_step) in [
      ("Copy for Ann", "Withdraw Ann, Bo and Cy"),
      ("Copy the cancellation for Ann", "Accept Ann, Bo and Cy"),
    ] {
      tab.click("Messages")
      expect tab.texts(copy_button) == ["Copy"]
      tab.click(copy_button)
      tab.click("Swaps")
      tab.click("Messages")
      expect tab.texts(copy_button) == ["Copied"]
      tab.click("Swaps")
      tab.click(next_step)
    }
  }
}
