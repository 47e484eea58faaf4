// Everything that's saved, and that Undo brings back.
import json { Json }
import ./rules/board { Board }
import ./rules/roster { Roster, ShiftId }

// The middle of a card on the canvas.
pub data Place is Json { x: Int, y: Int }

pub data Document is Json {
  board: Board,
  // The roster keeps the time zone that it was begun in, even if the laptop travels.
  zone: Text,
  places: Map<ShiftId, Place> = Map(),
  is_example: Bool = false,
}

pub fn Document.empty(zone: Str) -> Document { Document { board: Board(Roster()), zone } }
