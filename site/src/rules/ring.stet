// A closed ring of trades, and who works what once some rings are applied.
import json { Json }
import ./roster { Roster, ShiftId }
import ./wishes { Arrow }

pub const largest_ring = 5

// The owner of each shift gives it up and receives the next, and the last receives the first. A
// ring of two is a direct swap.
pub data Ring is Json { shifts: List<ShiftId> } where 2 <= shifts.size <= largest_ring

// Begins the ring at its lowest id, as the search does, so that the same trades compare equal.
pub fn Ring.of(shifts: [ShiftId]) -> Ring {
  first = List.filled_by(shifts.size, at => at).min_by(at => Int(shifts[at])) else 0
  Ring { shifts: shifts[first..] + shifts[..first] }
}

pub fn Ring.size(self) -> Size { @shifts.size }

// Tells one ring from another in a list.
pub fn Ring.label(self) -> Text { @shifts.map(id => "{Int(id)}").join("-") }

pub fn Ring.after(self, at: Int) -> Int {
  if at + 1 == @shifts.size { 0 } else { at + 1 }
}

pub fn Ring.before(self, at: Int) -> Int {
  if at == 0 { @shifts.size - 1 } else { at - 1 }
}

// The trade of the doctor at this place in the ring.
pub fn Ring.arrow(self, at: Int) -> Arrow {
  require 0 <= at < @shifts.size
  claim never panics
  claim result == Arrow { from: @shifts[at], to: @shifts[(at + 1) % @shifts.size] }

  Arrow { from: @shifts[at], to: @shifts[@after(at)] }
}

pub fn Ring.arrows(self) -> List<Arrow> { List.filled_by(@shifts.size, at => @arrow(at)) }

pub fn Ring.shares_a_shift(self, other: Ring) -> Bool { @shifts.any(id => other.shifts.has(id)) }

pub fn is_traded(rings: [Ring], id: ShiftId) -> Bool { rings.any(ring => ring.shifts.has(id)) }

// The shift that's given up in return for this one, or the shift itself if it isn't traded.
pub fn given_for(rings: [Ring], id: ShiftId) -> ShiftId {
  claim if is_traded(rings, id) {
    any ring in rings {
      any at in 0..ring.shifts.size { ring.arrow(at) == Arrow { from: result, to: id } }
    }
  } else {
    result == id
  }

  for ring in rings {
    if ring.shifts.find(id) is some(at) { return ring.arrow(ring.before(at)).from }
  }

  id
}

// Who works a shift once all of these rings are applied.
pub fn doctor_after(roster: Roster, rings: [Ring], id: ShiftId) -> Str? {
  roster.owner(given_for(rings, id))
}
