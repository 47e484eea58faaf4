// Everything that's saved, and that Undo brings back.
import json { Json }
import extra/undo
import ./layout { Place, free_place, in_ovals }
import ./rules/board { Board, Change }
import ./rules/cancelled_swaps { Swap, cancelled_after, has_every_swap }
import ./rules/clearing { cleared }
import ./rules/ring { Ring, is_traded, largest_ring }
import ./rules/roster { Roster, ShiftId }
import ./rules/schedule { settled }

pub data Document is Json {
  board: Board,
  // The roster keeps the time zone that it was begun in, even if the laptop travels.
  zone: Text,
  places: Map<ShiftId, Place> = Map(),
  is_example: Bool = false,
  cancelled: List<Swap> = [],
}

pub fn Document.empty(zone: Str) -> Document { Document { board: Board(Roster()), zone } }

// Gives each offer a place on the canvas, and forgets the places of those that have gone. A ring
// that `board` lacks counts as withdrawn.
pub fn Document.with_board(self, board: Board) -> Document {
  claim identical(result.board, board) and has_every_swap(@board, board, result.cancelled)

  var places = @places.filter((id, _) => board.wishes.offers.has(id))
  for id in board.wishes.offers {
    if not places.has(id) { places[id] = free_place(places.values()) }
  }

  // Once someone has changed who's in the department, it's their own roster.
  is_example = @is_example and board.roster.doctors == @board.roster.doctors
  cancelled = cancelled_after(@cancelled, @board, board)
  Document { ..self, board, places, is_example, cancelled }
}

// Fails if the roster refuses one of the changes.
pub fn Document.revised(self, changes: [Change]) -> Document {
  claim if succeeds { has_every_swap(@board, result.board, result.cancelled) }

  board = @board.revised(changes)
  var cancelled = copy @cancelled
  for change in changes {
    for edit swap in cancelled { swap.follow(change) }
  }

  Document { ..self, cancelled }.with_board(board)
}

// Rings that are written into the roster aren't withdrawn.
pub fn Document.written_in(self) -> Document {
  Document { ..@with_board(settled(@board)), cancelled: @cancelled }
}

pub fn Document.without_old_shifts(self, midnight: Int, now: Int) -> Document {
  claim result.board == cleared(@board, @cancelled, midnight, now)
    and result.cancelled == @cancelled
  claim result.board.accepted == @board.accepted

  Document { ..@with_board(cleared(@board, @cancelled, midnight, now)), cancelled: @cancelled }
}

// Draws each of these rings as a ring, and gathers the other offers in small groups.
pub fn Document.arranged(self, rings: [Ring]) -> Document {
  left_over =
    @board.roster.in_order(@board.wishes.offers.keys().filter(id => not is_traded(rings, id)))
  var groups = rings.map(ring => ring.shifts)
  for group in left_over.chunks(largest_ring) { groups.push(copy group) }

  places = in_ovals(groups.map(group => group.size))
  var next = copy self
  for at, id in groups.flat_map(group => group) { next.places[id] = places[at] }
  next
}

// A doctor has one cancellation, for all of their cancelled swaps.
pub fn Document.cancellation_count(self) -> Int {
  Set.of(@cancelled.map(swap => swap.given.doctor)).size
}

pub fn Document.place_of(self, id: ShiftId) -> Place { @places.get(id) else Place { x: 0, y: 0 } }

pub fn empty_history() -> undo.History<Document> {
  // The page promises Undo until it's left, so there's room for as many steps as a list can hold.
  claim result.max_steps >= Size.max_items()

  undo.History<Document>.new(max_steps: Size.largest())
}
