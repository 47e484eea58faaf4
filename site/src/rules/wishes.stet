// What the doctors have said: which shifts they'd give up, and which they'd take in return.
import json { Json }
import ./roster { ShiftId }

// The owner of `from` would give it up in return for `to`.
pub data Arrow is Json { from: ShiftId, to: ShiftId }

pub type Wishes {
  pub readonly offers: Set<ShiftId> = Set(),
  pub readonly arrows: Set<Arrow> = Set(),
}
  claim every arrow in @arrows { @offers.has(arrow.from) and @offers.has(arrow.to) }

pub Wishes is Json

pub fn Wishes.new() -> Wishes { Wishes {} }

pub fn Wishes.offer(edit self, id: ShiftId) { @offers.add(id) }

pub fn Wishes.take_back(edit self, id: ShiftId) {
  @erase_around(id)
  @offers.swap_remove(id)
}

pub fn Wishes.take_back_all(edit self, ids: Set<ShiftId>) {
  claim every id: ShiftId {
    @offers.has(id) == ((old @offers).has(id) and not ids.has(id))
  }

  claim every arrow: Arrow {
    @arrows.has(arrow)
      == ((old @arrows).has(arrow) and not ids.has(arrow.from) and not ids.has(arrow.to))
  }

  @arrows.retain(arrow => not ids.has(arrow.from) and not ids.has(arrow.to))
  @offers.retain(id => not ids.has(id))
}

// Does nothing unless both ends are on offer.
pub fn Wishes.draw(edit self, arrow: Arrow) {
  if @offers.has(arrow.from) and @offers.has(arrow.to) { @arrows.add(arrow) }
}

pub fn Wishes.erase(edit self, arrow: Arrow) { @arrows.swap_remove(arrow) }

pub fn Wishes.erase_around(edit self, id: ShiftId) {
  @arrows.retain(arrow => arrow.from != id and arrow.to != id)
}

// The shifts that the owner of this one would take for it.
pub fn Wishes.wanted_for(self, id: ShiftId) -> List<ShiftId> {
  @arrows.keys().filter(arrow => arrow.from == id).map(arrow => arrow.to)
}
