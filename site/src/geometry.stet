// The shapes on the canvas: an arrow's curve, and the view that shows them all.
import extra/gestures { Placement }
import ./layout { Place, card_height, card_width, whole }

pub data Point { x: F64, y: F64 }

pub fn Point.of(place: Place) -> Point { Point { x: F64(place.x), y: F64(place.y) } }

pub fn Point.to_place(self) -> Place { Place { x: whole(@x), y: whole(@y) } }

fn Point.toward(self, other: Point, share: F64) -> Point {
  Point { x: @x + (other.x - @x) * share, y: @y + (other.y - @y) * share }
}

fn is_on_card(point: Point, middle: Point, margin: F64 = 0.0) -> Bool {
  (point.x - middle.x).abs() < F64(card_width) / 2.0 + margin
    and (point.y - middle.y).abs() < F64(card_height) / 2.0 + margin
}

// A quadratic Bézier curve.
pub data Curve { start: Point, control: Point, end: Point }

// It bows to its left, so that the two arrows of a direct swap don't cover each other.
fn Curve.bowed(start: Point, end: Point) -> Curve {
  middle = start.toward(end, 0.5)
  control = Point { x: middle.x + (end.y - start.y) * 0.16, y: middle.y - (end.x - start.x) * 0.16 }
  Curve { start, control, end }
}

fn Curve.blend(self, first: F64, second: F64) -> Point {
  @start.toward(@control, first).toward(@control.toward(@end, first), second)
}

pub fn Curve.at(self, share: F64) -> Point { @blend(share, share) }

fn Curve.part(self, from: F64, to: F64) -> Curve {
  Curve { start: @at(from), control: @blend(from, to), end: @at(to) }
}

// The direction at its end, in degrees.
pub fn Curve.heading(self) -> F64 {
  (@end.y - @control.y).atan2(@end.x - @control.x).to_degrees()
}

// Runs from the edge of one card to just short of the other, to leave room for the arrow's head.
pub fn between_cards(from: Point, to: Point) -> Curve {
  curve = Curve.bowed(from, to)
  var last = 1.0
  while last > 0.51 and is_on_card(curve.at(last), to, margin: 11.0) { last -= 0.002 }
  curve.part(curve.leaves_card(), last)
}

pub fn from_card(from: Point, tip: Point) -> Curve {
  curve = Curve.bowed(from, tip)
  curve.part(curve.leaves_card(), 1.0)
}

// How far along it the curve comes out from under the card that it starts in.
fn Curve.leaves_card(self) -> F64 {
  var share = 0.0
  while share < 0.49 and is_on_card(@at(share), @start, margin: 2.0) { share += 0.002 }
  share
}

// Centers the cards and the arrows between them in a frame, and shrinks them if they don't fit.
pub fn fit(places: [Place], arrows: [(Place, Place)], width: F64, height: F64) -> Placement {
  var corners = List<Place>()
  for place in places {
    corners += corners_round(place, card_width + 70, card_height + 60)
  }

  // A long arrow bows out beyond the cards.
  for (from, to) in arrows {
    curve = Curve.bowed(Point.of(from), Point.of(to))
    for step in 1..16 {
      corners += corners_round(curve.at(F64(step) / 16.0).to_place(), 40, 40)
    }
  }

  if corners.is_empty() { return fit([Place { x: 0, y: 0 }], [], width, height) }
  (xs, ys) = (corners.map(corner => corner.x), corners.map(corner => corner.y))
  (left, right) = (xs.min() else 0, xs.max() else 0)
  (top, bottom) = (ys.min() else 0, ys.max() else 0)
  scale = min(width / F64(right - left), height / F64(bottom - top)).clamp(0.1, 1.1)
  Placement {
    x: (width - F64(left + right) * scale) / 2.0,
    y: (height - F64(top + bottom) * scale) / 2.0,
    scale,
  }
}

fn corners_round(middle: Place, width: Int, height: Int) -> List<Place> {
  [
    Place { x: middle.x - width / 2, y: middle.y - height / 2 },
    Place { x: middle.x + width / 2, y: middle.y + height / 2 },
  ]
}

test "an arrow runs between the cards' edges, and its opposite bows the other way" {
  (left, right) = (Point { x: 0.0, y: 0.0 }, Point { x: 400.0, y: 0.0 })
  (there, back) = (between_cards(left, right), between_cards(right, left))
  expect 88.0 <= there.start.x < 90.0 and 301.0 < there.end.x <= 303.0
  expect there.at(0.5).y < -20.0 and back.at(0.5).y > 20.0
  expect 0.0 < there.heading() < 20.0
}

test "cards that are too wide for the frame are shrunk and centered" {
  places = [Place { x: 100, y: 50 }, Place { x: 858, y: 50 }]
  expect fit(places, [], 500.0, 400.0) == Placement { x: 10.5, y: 175.0, scale: 0.5 }
}

test "an arrow that bows above the cards is brought into the frame" {
  (left, right) = (Place { x: 0, y: 0 }, Place { x: 3000, y: 0 })
  placement = fit([left, right], [(left, right)], 3000.0, 200.0)
  top = between_cards(Point.of(left), Point.of(right)).at(0.5).y * placement.scale + placement.y
  expect 5.0 < top < 20.0
}
