// Where the cards go on the canvas.
import json { Json }

pub const card_width = 172
pub const card_height = 70

// The middle of a card.
pub data Place is Json { x: Int, y: Int }

// A place near the other cards, with room round it for arrows.
pub fn free_place(taken: [Place]) -> Place {
  if taken.is_empty() { return Place { x: 0, y: 0 } }
  middle = Place { x: taken.sum(it => it.x) / taken.size, y: taken.sum(it => it.y) / taken.size }
  var reach = 1
  loop {
    free = lattice(middle, reach).filter(place => taken.all(other => has_room(place, other)))
    nearest = free.min_by(place => (place.x - middle.x).pow(2) + 3 * (place.y - middle.y).pow(2))
    if nearest is some(place) { return place }
    reach += 1
  }
}

// The places within `reach` steps of the middle.
fn lattice(middle: Place, reach: Int) -> List<Place> {
  side = 2 * reach + 1
  List.filled_by(side * side, at => Place {
    x: middle.x + (at % side - reach) * 140,
    y: middle.y + (at / side - reach) * 80,
  })
}

fn has_room(a: Place, b: Place) -> Bool {
  (a.x - b.x).abs() >= card_width + 90 or (a.y - b.y).abs() >= card_height + 80
}

// Lays each group out clockwise round an oval of its own, and the ovals in rows. The places come
// back in the order of the groups.
pub fn in_ovals(group_sizes: [Int]) -> List<Place> {
  area = group_sizes.sum(size => footprint(size).0 * footprint(size).1)
  row_width = whole(F64(area * 3).sqrt())
  var places = List<Place>(), left = 0, top = 0, row_height = 0
  for size in group_sizes {
    (width, height) = footprint(size)
    if left > 0 and left + width > row_width { (left, top, row_height) = (0, top + row_height, 0) }
    places.append(oval(size, Place { x: left + width / 2, y: top + height / 2 }))
    left += width
    row_height = max(row_height, height)
  }

  places
}

// How far a group's cards are from its middle, across and down.
fn radii(size: Int) -> (Int, Int) {
  match size {
    1 => (0, 0)
    2 => (0, 90)
    3 => (150, 110)
    4 => (150, 140)
    else => (43 * size, 32 * size)
  }
}

fn footprint(size: Int) -> (Int, Int) {
  (across, down) = radii(size)
  (2 * across + card_width + 40, 2 * down + card_height + 30)
}

fn oval(size: Int, middle: Place) -> List<Place> {
  (across, down) = radii(size)
  List.filled_by(size, at => {
    angle = (360.0 * F64(at) / F64(size)).to_radians()
    Place {
      x: middle.x + whole(F64(across) * angle.sin()),
      y: middle.y - whole(F64(down) * angle.cos()),
    }
  })
}

pub fn whole(pixels: F64) -> Int { pixels.round().to_int_clamped(-1_000_000, 1_000_000) }

test "cards that are laid out in ovals never cover one another" (sizes: List<u8>) {
  groups = sizes[..min(sizes.size, 12)].map(size => 1 + Int(size) % 5)
  places = in_ovals(groups)
  expect places.size == groups.sum()
  for at, place in places {
    expect places[..at].all(
      other => (other.x - place.x).abs() > card_width or (other.y - place.y).abs() > card_height
    )
  }
}

test "new cards never cover one another" {
  var places = List<Place>()
  for _ in 0..40 {
    place = free_place(places)
    expect places.all(
      other => (other.x - place.x).abs() > card_width or (other.y - place.y).abs() > card_height
    )
    places.push(place)
  }
}
