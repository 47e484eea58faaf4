// Follows README.md's worked example, with the sheet and the message that it shows.
import test_tabs { css, open_tab }
import ./page_steps { export_sheet, import_sheet, offer, write_in }

with test_tabs

const readme: [u8] = embed "../../README.md"

fn block(language: Str) -> Text {
  (_, rest) = readme.utf8_lossy().cut_text("```{language}\n")
  (rest else panic("README.md has such a block")).cut_text("\n```").0
}

test "the worked example runs as shown" {
  set_time_limit(2m)
  tab = open_tab("/")
  import_sheet(tab, block("csv"))
  tab.click("Swaps")
  for words in ["Ann Sat", "Bo", "Cy"] { offer(tab, words) }
  cards = ["Ann, Sat 9 Jun Day", "Bo, Tue 12 Jun Day", "Cy, Thu 14 Jun Day"]
  for at, card in cards {
    tab.click(card)
    tab.click("Would take {cards[(at + 1) % 3]}")
  }

  tab.click("Done")
  expect tab.texts(css("aside h2")) == ["3 of 3 offers can be traded"]
  tab.click("Accept Ann, Bo and Cy")
  tab.click("See the messages")
  tab.click("Copy for Ann")
  expect tab.copied() == block("text")
  write_in(tab)
  expect export_sheet(tab).contains("2040-06-09,08:00,20:00,Day,Cy")
}
