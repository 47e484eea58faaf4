import test_tabs { BoundingBox, css, open_tab }

with test_tabs

fn is_inside(inner: BoundingBox, outer: BoundingBox) -> Bool {
  outer.x <= inner.x
    and inner.x + inner.width <= outer.x + outer.width
    and outer.y <= inner.y
    and inner.y + inner.height <= outer.y + outer.height
}

test "the canvas shows every offer and arrow, and marks those that are proposed" {
  tab = open_tab("/")
  expect tab.count(css(".offer")) == 10 and tab.count(css(".arrow")) == 13
  expect tab.count(css(".arrow.proposed")) == 7
  expect tab.texts(css(".offer.open")) == [
    "Farid Haddad Wed 10 Mar Night 20:00–08:00",
    "Amara Okafor Thu 18 Mar Night 20:00–08:00",
    "Hugo Moreau Sat 20 Mar Night 20:00–08:00",
  ]
}

test "an arrow's head is at the shift that's wanted" {
  tab = open_tab("/")
  head = tab.bounding_box(css(`[aria-label^="Grace Kim would give"] .head`))
  card = tab.bounding_box("Dev Patel, Sat 13 Mar Night")
  expect is_inside(head, BoundingBox {
    x: card.x - 20.0,
    y: card.y - 20.0,
    width: card.width + 40.0,
    height: card.height + 40.0,
  })
}

test "Show all brings back the cards after they're scrolled away" {
  tab = open_tab("/")
  frame = tab.bounding_box("Canvas")
  tab.scroll_by("Canvas", 400.0, 0.0)
  expect not tab.bounding_boxes(css(".offer")).all(card => is_inside(card, frame))
  tab.click("Show all")
  expect tab.bounding_boxes(css(".offer")).all(card => is_inside(card, frame))
}
