import test_tabs { BrowserTab, css, open_tab }
import ../page_steps { open_board, question, saved_document, write_in }
import ../rules/fixtures { two_traded }

with test_tabs

fn open_messages() -> BrowserTab {
  tab = open_tab("/")
  tab.click("Accept Chloe Tran, Ben Lindqvist and Amara Okafor")
  tab.click("See the messages")
  tab
}

test "there are no messages until a ring is accepted" {
  tab = open_tab("/")
  tab.click("Messages")
  expect tab.is_visible("No messages yet")
}

test "each doctor in an accepted ring gets a message to copy, email or download" {
  tab = open_messages()
  expect tab.texts(css("article h3")) == ["Amara Okafor", "Ben Lindqvist", "Chloe Tran"]
  tab.click("Copy for Amara Okafor")
  expected = """
    Hi Amara Okafor,

    Your shift swap is arranged.

    You give up: Day, Sat 13 Mar 08:00 to 20:00. Ben Lindqvist takes it.
    You now work: Day, Wed 10 Mar 08:00 to 20:00, in place of Chloe Tran.
    Your shortest rest next to it is 36 h, and the rule is at least 11 h.
    This is a ring of 3 with Chloe Tran and Ben Lindqvist, and only works if everyone keeps their part.

    Please reply to confirm.
    """

  expect tab.copied() == expected
  expect tab.texts(css("article button")) == ["Copied", "Copy", "Copy"]
  link = tab.attribute("Email Ben Lindqvist", "href") else ""
  expect link.starts_with("mailto:?subject=Your%20shift%20swap&body=Hi%20Ben%20Lindqvist%2C%0A")
  tab.click("Download all")
  expect tab.downloads()[0].text().starts_with(expected)
}

test "the changes are listed by date, and can be written into the roster" {
  tab = open_messages()
  expect tab.texts(css(".changes tbody tr:has(.doctor)")) == [
    "Wed 10 Mar 08:00 to 20:00 Day Chloe Tran Amara Okafor",
    "Sat 13 Mar 08:00 to 20:00 Day Amara Okafor Ben Lindqvist",
    "Tue 16 Mar 08:00 to 20:00 Day Ben Lindqvist Chloe Tran",
  ]

  write_in(tab)
  expect tab.is_visible("Ben Lindqvist, Sat 13 Mar Day") and tab.count(css(".chart .mark")) == 28
  tab.click("Swaps")
  expect tab.texts(css("aside h2")) == ["4 of 7 offers can be traded"]
}

test "writing the trades in asks first, and the ring stays after Cancel" {
  tab = open_board(two_traded())
  tab.click("Messages")
  tab.click("Write into the roster")
  expect question(tab) == [
    "Write these trades into the roster?",
    "The shifts change hands and leave the canvas. Their messages go too, so send those first.",
  ]

  tab.click("Cancel")
  expect question(tab) == [] and saved_document(tab).board == two_traded()
}
