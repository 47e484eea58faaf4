import test_tabs { BoundingBox, BrowserTab, css, open_tab, role }
import ../page_steps { open_board }
import ../rules/fixtures { board_of, busy_month, in_march, three_offers, with_february }
import ../rules/roster { ShiftId }

with test_tabs

fn is_inside(inner: BoundingBox, outer: BoundingBox) -> Bool {
  outer.x <= inner.x
    and inner.x + inner.width <= outer.x + outer.width
    and outer.y <= inner.y
    and inner.y + inner.height <= outer.y + outer.height
}

test "the canvas shows every offer and arrow, and marks those that are proposed" {
  tab = open_tab("/")
  expect tab.count(css(".offer")) == 10 and tab.count(css(".arrow")) == 13
  expect tab.count(css(".arrow.proposed")) == 7
  expect tab.texts(css(".offer.open")) == [
    "Farid Haddad Wed 10 Mar Night 20:00–08:00",
    "Amara Okafor Thu 18 Mar Night 20:00–08:00",
    "Hugo Moreau Sat 20 Mar Night 20:00–08:00",
  ]
}

test "an arrow's head is at the shift that's wanted" {
  tab = open_tab("/")
  head = tab.bounding_box(css(`[aria-label^="Grace Kim would give"] .head`))
  card = tab.bounding_box("Dev Patel, Sat 13 Mar Night")
  expect is_inside(head, BoundingBox {
    x: card.x - 20.0,
    y: card.y - 20.0,
    width: card.width + 40.0,
    height: card.height + 40.0,
  })
}

test "Show all brings back the cards after they're scrolled away" {
  tab = open_tab("/")
  frame = tab.bounding_box("Canvas")
  tab.scroll_by("Canvas", 400.0, 0.0)
  expect not tab.bounding_boxes(css(".offer")).all(card => is_inside(card, frame))
  tab.click("Show all")
  expect tab.bounding_boxes(css(".offer")).all(card => is_inside(card, frame))
}

const farids = "Farid Haddad, Wed 10 Mar Night"
const amaras = "Amara Okafor, Thu 18 Mar Night"

fn handle_of(card: Str) -> Text { css("[aria-label='{card}'] + .handle") }

fn start_drag(tab: BrowserTab, target: Str, to: Str) {
  tab.hover(target)
  tab.pointer_down()
  tab.point_at(to, 40.0, 20.0)
}

test "dragging from a handle draws an arrow, which closes a ring" {
  tab = open_tab("/")
  tab.drag(handle_of(farids), amaras)
  expect tab.is_visible(
    role(:img, "Farid Haddad would give Wed 10 Mar Night for Amara Okafor's Thu 18 Mar Night")
  )
  expect tab.texts(css("aside h2")) == ["10 of 10 offers can be traded"]

  // Drawing it again changes nothing, so one Undo takes it away.
  tab.drag(handle_of(farids), amaras)
  tab.press("ctrl+z")
  expect tab.count(css(".arrow")) == 13
}

test "an arrow to one's own shift, or to nowhere, isn't drawn" {
  tab = open_tab("/")
  tab.drag(handle_of(amaras), "Amara Okafor, Sat 13 Mar Day")
  expect tab.has_text(css(".toast"), "Both of those shifts are Amara Okafor's.")
  start_drag(tab, handle_of(amaras), "Canvas")
  tab.pointer_up()
  expect tab.count(css(".arrow")) == 13 and tab.is_disabled("Undo")
}

const farids_night = "Farid Haddad, Wed 17 Mar Night"

fn open_zoomed_in() -> BrowserTab {
  tab = open_tab("/")
  tab.resize(1280, 800)
  for _ in 0..3 { tab.click("Zoom in") }
  tab
}

// Drags from the card's handle, and lets go at this point of the window.
fn drag_arrow(tab: BrowserTab, card: Str, x: F64, y: F64, by_finger: Bool = false) {
  if by_finger {
    tab.finger_down(handle_of(card), 10.0, 10.0)
    tab.finger_move(css("html"), x, y)
    tab.finger_up()
  } else {
    tab.hover(handle_of(card))
    tab.pointer_down()
    tab.point_at(css("html"), x, y)
    tab.pointer_up()
  }
}

test "letting go over the side panel draws nothing, and on the part of a card that shows, an arrow" {
  set_time_limit(2m)
  (tab, by_finger) = (open_zoomed_in(), each(false, true))
  drag_arrow(tab, farids_night, 1160.0, 330.0, by_finger: by_finger)
  expect tab.count(css(".arrow")) == 13 and tab.is_disabled("Undo")

  bens = tab.bounding_box("Ben Lindqvist, Tue 16 Mar Day")
  drag_arrow(tab, farids_night, bens.x + 100.0, bens.y + 10.0, by_finger: by_finger)
  expect tab.count(css(".arrow")) == 14
  expect tab.is_visible(
    role(:img, "Farid Haddad would give Wed 17 Mar Night for Ben Lindqvist's Tue 16 Mar Day")
  )
}

const anns = "Ann, Sat 13 Mar Day"
const bos = "Bo, Tue 16 Mar Day"

// Bo's card is drawn over Ann's, where they meet.
fn open_two_cards() -> BrowserTab {
  tab = open_board(board_of([in_march("Ann", 13), in_march("Bo", 16)], [(1, 1), (2, 2)]))
  tab.resize(1280, 800)
  tab
}

fn middle_of(box: BoundingBox) -> (F64, F64) { (box.x + box.width / 2.0, box.y + box.height / 2.0) }

fn put_card(tab: BrowserTab, card: Str, x: F64, y: F64) {
  tab.hover(card)
  tab.pointer_down()
  tab.point_at(css("html"), x, y)
  tab.pointer_up()
}

// Whether letting go there draws an arrow, which is then undone.
fn draws(tab: BrowserTab, card: Str, x: F64, y: F64, by_finger: Bool = false) -> Bool {
  drag_arrow(tab, card, x, y, by_finger: by_finger)
  is_drawn = tab.count(css(".arrow")) > 0
  if is_drawn { tab.press("ctrl+z") }
  is_drawn
}

// The left edge is the window's, which a test's pointer can't cross.
test "at each edge of the canvas, an arrow needs both the card and the pointer to be inside" {
  set_time_limit(3m)
  (across, down) = each((1.0, 0.0), (0.0, 1.0), (0.0, -1.0))
  tab = open_two_cards()
  (frame, card) = (tab.bounding_box("Canvas"), tab.bounding_box(bos))
  (x, y) = (
    middle_of(frame).0 + across * frame.width / 2.0 + down * 300.0,
    middle_of(frame).1 + down * frame.height / 2.0,
  )

  // Both distances are outward from the edge, to the card's near side and to the pointer.
  for gap in [-20.0, 2.0] {
    put_card(tab, bos, x + across * (gap + card.width / 2.0), y + down * (gap + card.height / 2.0))
    for (beyond, by_finger) in [(-2.0, false), (-2.0, true), (2.0, false), (15.0, true)] {
      expect draws(tab, anns, x + across * beyond, y + down * beyond, by_finger: by_finger)
        == (gap < 0.0 and beyond < 0.0)
    }

    tab.press("ctrl+z")
  }
}

test "an arrow goes to the card that's seen under the pointer, or else just beside it" {
  set_time_limit(2m)
  tab = open_two_cards()
  card = tab.bounding_box(anns)
  (x, y) = middle_of(card)
  expect draws(tab, bos, card.x - 3.0, y) and not draws(tab, bos, card.x - 20.0, y)

  // Bo's own card now covers all but the left end of Ann's.
  put_card(tab, bos, x + 30.0, y)
  expect draws(tab, bos, card.x + 27.0, y) and not draws(tab, bos, x, y)
}

test "a card that's scrolled under a phone's top bar gets no arrow" {
  set_time_limit(2m)
  tab = open_two_cards()
  tab.resize(390, 500)
  bar_end = tab.bounding_box(css("main")).y
  tab.scroll_by(css(".legend"), 0.0, middle_of(tab.bounding_box(bos)).1 - bar_end)
  x = middle_of(tab.bounding_box(bos)).0
  expect draws(tab, anns, x, bar_end + 10.0, by_finger: true)
  expect not draws(tab, anns, x, bar_end - 10.0, by_finger: true)
}

test "a card that's panned out of sight during a drag gets no arrow" {
  set_time_limit(2m)
  tab = open_two_cards()
  start_drag(tab, handle_of(bos), anns)
  expect tab.count(css(".offer.target")) == 1
  for _ in 0..15 { tab.press_in("Canvas", "right") }
  expect not tab.bounding_box(anns).overlaps(tab.bounding_box("Canvas"))
  tab.pointer_up()
  expect tab.count(css(".arrow")) == 0
}

test "Escape abandons an arrow or a move" {
  tab = open_tab("/")
  before = tab.bounding_box(farids)
  for target in [handle_of(farids), farids] {
    start_drag(tab, target, amaras)
    tab.press("escape")
    tab.pointer_up()
  }

  expect tab.bounding_box(farids) == before and tab.is_disabled("Undo")
}

test "a card stays where it's dropped, and an interrupted touch puts it back" {
  tab = open_tab("/")
  before = tab.bounding_box(farids)
  tab.finger_down(farids, 30.0, 20.0)
  tab.finger_move("Canvas", 100.0, 50.0)
  expect tab.bounding_box(farids) != before
  tab.cancel_touch()
  expect tab.bounding_box(farids) == before

  tab.point_at(farids, 30.0, 20.0)
  tab.pointer_down()
  tab.point_at("Canvas", 100.0, 50.0)
  tab.pointer_up()
  (after, frame) = (tab.bounding_box(farids), tab.bounding_box("Canvas"))
  expect (after.x - frame.x - 70.0).abs() < 2.0 and (after.y - frame.y - 30.0).abs() < 2.0
}

test "erasing an accepted ring's arrow asks first" {
  tab = open_tab("/")
  tab.click("Accept all 2")
  tab.click(css(`[aria-label^="Grace Kim would give"]`))
  tab.click("Erase this arrow")
  expect tab.has_text(role(:dialog), "Withdraw 1 accepted ring?")
  tab.click("Change and withdraw")
  expect tab.count(css(".arrow")) == 12 and tab.count(css(".arrow.accepted")) == 3
}

test "the keyboard moves a card, and takes it off the canvas with its arrows" {
  tab = open_tab("/")
  before = tab.bounding_box(farids)
  tab.press_in(farids, "right")
  expect tab.bounding_box(farids).x > before.x + 10.0
  tab.press("enter")
  tab.press("delete")
  expect tab.count(css(".offer")) == 9 and tab.count(css(".arrow")) == 12
}

test "Tidy leaves every card in view and uncovered, and can be undone" {
  tab = open_tab("/")
  before = tab.bounding_boxes(css(".offer"))
  tab.click("Tidy")
  (cards, frame) = (tab.bounding_boxes(css(".offer")), tab.bounding_box("Canvas"))
  expect cards != before
  for at, card in cards {
    expect is_inside(card, frame) and cards[..at].all(other => not other.overlaps(card))
  }

  tab.click("Undo")
  expect tab.bounding_boxes(css(".offer")) == before
}

test "the switch leaves just the arrows of proposed and accepted rings, and of what's selected" {
  set_time_limit(2m)
  tab = open_tab("/")
  tab.click("Accept Chloe Tran, Ben Lindqvist and Amara Okafor")
  tab.click("Only ring arrows")
  expect tab.count(css(".arrow")) == 7 and tab.count(css(".offer")) == 10
  expect tab.count(css(".arrow.accepted")) == 3 and tab.count(css(".arrow.proposed")) == 4

  // Hugo's card has two arrows from it and two to it. One of them stays once it's picked.
  tab.click("Hugo Moreau, Sat 20 Mar Night")
  expect tab.count(css(".arrow")) == 11
  tab.click(css(`[aria-label^="Amara Okafor would give Thu 18"] .head`))
  expect tab.count(css(".arrow")) == 8 and tab.is_visible("Erase this arrow")

  // This ring has one arrow of an accepted ring, and two of its own.
  tab.click("Ring of 3: Chloe Tran, Hugo Moreau and Amara Okafor")
  tab.hover("Undo")
  expect tab.count(css(".arrow")) == 9 and tab.count(css(".arrow.lit")) == 3
  tab.press("escape")
  expect tab.count(css(".arrow")) == 7
  tab.click("Only ring arrows")
  expect tab.count(css(".arrow")) == 13
}

const anns_old = "Ann, Mon 1 Feb Day"
const for_bos = "Ann would give Mon 1 Feb Day for Bo's Tue 16 Mar Day"
const for_cys = "Ann would give Mon 1 Feb Day for Cy's Thu 18 Mar Day"

fn open_with_only_rings() -> BrowserTab {
  tab = open_board(with_february(three_offers()).revised([:offer(ShiftId(4))]))
  tab.click("Only ring arrows")
  tab
}

test "with the switch on, an arrow that's just drawn stays in sight until something else is selected" {
  set_time_limit(2m)
  tab = open_with_only_rings()
  tab.drag(handle_of(anns_old), "Bo, Tue 16 Mar Day")
  expect tab.is_visible(role(:img, for_bos)) and tab.count(css(".arrow")) == 4

  // Neither the arrow itself nor nothing is something else.
  tab.click(css(".arrow.fresh .head"))
  expect tab.is_visible("Erase this arrow")
  tab.press("escape")
  expect tab.is_visible(role(:img, for_bos))
  tab.click("Cy, Thu 18 Mar Day")
  expect not tab.is_visible(role(:img, for_bos))
  tab.press("escape")
  expect tab.count(css(".arrow")) == 3
}

test "only the last arrow to be drawn is spared, by a tick or a drag, and it isn't dimmed" {
  set_time_limit(2m)
  tab = open_with_only_rings()
  tab.click(anns_old)
  tab.click("Would take Cy, Thu 18 Mar Day")
  tab.click("Done")
  expect tab.is_visible(role(:img, for_cys))
  tab.drag(handle_of(anns_old), "Bo, Tue 16 Mar Day")
  expect tab.is_visible(role(:img, for_bos)) and not tab.is_visible(role(:img, for_cys))

  tab.click("Undo")
  tab.click("Ring of 3: Ann, Bo and Cy")
  tab.drag(handle_of(anns_old), "Bo, Tue 16 Mar Day")
  expect tab.count(css(".arrow.lit")) == 3 and tab.count(css(".arrow:not(.dimmed)")) == 4
}

test "turning the switch on hides an arrow that was drawn while it was off" {
  set_time_limit(2m)
  tab = open_with_only_rings()
  tab.click("Only ring arrows")
  tab.drag(handle_of(anns_old), "Bo, Tue 16 Mar Day")
  expect tab.count(css(".arrow")) == 4
  tab.click("Only ring arrows")
  expect tab.count(css(".arrow")) == 3
}

test "with 24 offers, no arrow is cut off after Tidy or Show all" {
  set_time_limit(2m)
  tab = open_board(busy_month(each(1, 2), 6))
  tab.resize(1280, 720)
  for button in ["Tidy", "Show all"] {
    tab.scroll_by("Canvas", 0.0, 200.0)
    tab.click(button)
    frame = tab.bounding_box("Canvas")
    expect tab.bounding_boxes(css(".arrow .line, .offer")).all(box => is_inside(box, frame))
  }
}
