// Opens the page on a board that a test has built.
import json
import test_tabs { BrowserTab, open_blank_tab }
import ./document { Document }
import ./rules/board { Board }

pub fn open_board(board: Board) -> BrowserTab {
  tab = open_blank_tab()
  tab.store(:local, "call-shift-swap-rings", json.encode(Document.empty("UTC").with_board(board)))
  tab.visit("/")
  tab
}
