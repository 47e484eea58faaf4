// What the doctors are told when a ring is withdrawn.
import test_tabs { BrowserTab, css }
import ./rules/fixtures { three_traded }
import ./saved_boards { open_board }

with test_tabs

const saturday = "Day, Sat 13 Mar 08:00 to 20:00"
const tuesday = "Day, Tue 16 Mar 08:00 to 20:00"

fn open_withdrawn() -> BrowserTab {
  tab = open_board(three_traded())
  tab.click("Withdraw Ann, Bo and Cy")
  tab
}

fn cancelled_for(tab: BrowserTab) -> List<Text> { tab.texts(css("article.cancellation h3")) }

fn confirmed_for(tab: BrowserTab) -> List<Text> { tab.texts(css("article.confirmation h3")) }

// The lines of a doctor's cancellation that say what they work.
fn duties_of(tab: BrowserTab, doctor: Str) -> List<Text> {
  tab.click("Copy the cancellation for {doctor}")
  (tab.copied() else "").lines().filter(line => line.starts_with("You ")).map(line => Text(line))
}

test "each doctor of a withdrawn ring gets a cancellation, which outlasts a reload" {
  tab = open_withdrawn()
  tab.reload()
  tab.click("Messages")
  expect cancelled_for(tab) == ["Ann", "Bo", "Cy"] and confirmed_for(tab) == []
  expect tab.is_visible("Your swap of {saturday} for {tuesday} is off.")
  expect duties_of(tab, "Ann") == ["You work: {saturday}.", "You don't work: {tuesday}."]
}
