import test_tabs { css, open_tab }

with test_tabs

test "the example's roster begins next Monday, and can be paged through" {
  tab = open_tab("/")
  expect tab.texts(css("main h2")) == ["Mon 8 Mar to Sun 21 Mar 2027"]
  expect tab.count(css(".chart .mark")) == 28 and tab.count(css(".chart .mark.offered")) == 10
  expect tab.texts(css("tbody tr:first-child td:nth-child(7) b")) == ["Day"]
  expect tab.is_visible("Amara Okafor, Sat 13 Mar Day, offered")
  tab.click("Later week")
  expect tab.count(css(".chart .mark")) == 14
}
