// Which old shifts are cleared off the roster, and which have to stay for now. Times are instants.
import ./board { Board }
import ./ring { is_traded }
import ./roster { ShiftId }

// An old shift goes, unless one of the page's other rules still needs it.
pub type Fate = goes | in_accepted_ring

// The fate of each shift that had ended by `midnight`.
pub fn old_shifts(board: Board, midnight: Int) -> Map<ShiftId, Fate> {
  var fates = Map<ShiftId, Fate>()
  for id, shift in board.roster.shifts {
    if shift.end.instant() > midnight { continue }
    fates[id] = if is_traded(board.accepted, id) { :in_accepted_ring } else { :goes }
  }

  fates
}

pub fn cleared(board: Board, midnight: Int) -> Board {
  fates = old_shifts(board, midnight)
  board.without_shifts(Set.of(fates.keys().filter(id => fates[id] is :goes)))
}
