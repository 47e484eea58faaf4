// Where the cards go on the canvas.
import json { Json }

pub const card_width = 172
pub const card_height = 70

// The middle of a card.
pub data Place is Json { x: Int, y: Int }

// A place near the other cards, with room round it for arrows.
pub fn free_place(taken: [Place]) -> Place {
  if taken.is_empty() { return Place { x: 0, y: 0 } }
  middle = Place { x: taken.sum(it => it.x) / taken.size, y: taken.sum(it => it.y) / taken.size }
  var reach = 1
  loop {
    free = lattice(middle, reach).filter(place => taken.all(other => has_room(place, other)))
    nearest = free.min_by(place => (place.x - middle.x).pow(2) + 3 * (place.y - middle.y).pow(2))
    if nearest is some(place) { return place }
    reach += 1
  }
}

// The places within `reach` steps of the middle.
fn lattice(middle: Place, reach: Int) -> List<Place> {
  side = 2 * reach + 1
  List.filled_by(side * side, at => Place {
    x: middle.x + (at % side - reach) * 140,
    y: middle.y + (at / side - reach) * 80,
  })
}

fn has_room(a: Place, b: Place) -> Bool {
  (a.x - b.x).abs() >= card_width + 90 or (a.y - b.y).abs() >= card_height + 80
}

test "new cards never cover one another" {
  var places = List<Place>()
  for _ in 0..40 {
    place = free_place(places)
    expect places.all(
      other => (other.x - place.x).abs() > card_width or (other.y - place.y).abs() > card_height
    )
    places.push(place)
  }
}
