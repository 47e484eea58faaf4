// The roster as a wall chart, with a row for each doctor and a column for each day.
import time
import ./board { Board }
import ./ring { is_traded }
import ./roster { ShiftId }
import ./schedule { schedule }
import ./shift { Shift, are_rested }

pub type Standing = kept | offered | given | received

// A traded shift has two marks, one in its old doctor's row and one in the new doctor's.
pub data Mark { key id: ShiftId, shift: Shift, standing: Standing }

// The marks in each cell, earliest first.
pub fn marks_by_cell(board: Board) -> Map<(Text, time.Date), List<Mark>> {
  after = schedule(board)
  var cells = Map<(Text, time.Date), List<Mark>>()
  for id in board.roster.in_order(after.keys()) {
    for mark in marks_for(board, id, after[id]) {
      cells.get_or_insert((mark.shift.doctor, mark.shift.start.date()), []).push(mark)
    }
  }

  cells
}

fn marks_for(board: Board, id: ShiftId, shift: Shift) -> List<Mark> {
  if not is_traded(board.accepted, id) {
    return [
      Mark { id, shift, standing: if board.wishes.offers.has(id) { :offered } else { :kept } },
    ]
  }

  [
    Mark { id, shift: board.roster.shifts[id], standing: :given },
    Mark { id, shift, standing: :received },
  ]
}

// The pairs of one doctor's shifts that break the rest rule. Trades never add one, so these came in
// with the roster, or came back when a ring was withdrawn.
pub fn short_rests(board: Board) -> List<(Shift, Shift)> {
  shifts = schedule(board).values().sorted_by(shift => shift.start.instant())
  var pairs = List<(Shift, Shift)>()
  for at, first in shifts {
    for second in shifts[at + 1..] {
      if are_rested(first, second, board.roster.rest_hours) { break }
      if first.doctor == second.doctor { pairs.push((first, second)) }
    }
  }

  pairs
}
