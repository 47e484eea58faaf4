// Opens the page on a board that a test has built, and reads back what the page has saved.
import json
import test_tabs { BrowserTab, open_blank_tab }
import ./document { Document }
import ./rules/board { Board }

pub fn open_board(board: Board) -> BrowserTab {
  tab = open_blank_tab()
  tab.store(:local, "call-shift-swap-rings", json.encode(Document.empty("UTC").with_board(board)))
  tab.visit("/")
  tab
}

pub fn saved_document(tab: BrowserTab) -> Document {
  json.decode<Document>(tab.stored(:local, "call-shift-swap-rings") else panic("nothing is saved"))
}
