// Which old shifts are cleared off the roster, and which have to stay for now. Times are instants.
import ./board { Board }
import ./cancellation { names_shift }
import ./cancelled { Swap }
import ./ring { is_traded }
import ./roster { ShiftId }
import ./schedule { schedule }

// An old shift goes, unless one of the page's other rules still needs it.
pub type Fate = goes | in_accepted_ring | in_cancellation

// The fate of each shift that had ended by `midnight`.
pub fn old_shifts(board: Board, cancelled: [Swap], midnight: Int) -> Map<ShiftId, Fate> {
  shifts = schedule(board)
  var fates = Map<ShiftId, Fate>()
  for id, shift in board.roster.shifts {
    if shift.end.instant() > midnight { continue }
    fates[id] = if is_traded(board.accepted, id) {
      :in_accepted_ring
    } else if cancelled.any(swap => names_shift(swap, shifts, id)) {
      :in_cancellation
    } else {
      :goes
    }
  }

  fates
}

pub fn cleared(board: Board, cancelled: [Swap], midnight: Int) -> Board {
  fates = old_shifts(board, cancelled, midnight)
  board.without_shifts(Set.of(fates.keys().filter(id => fates[id] is :goes)))
}
