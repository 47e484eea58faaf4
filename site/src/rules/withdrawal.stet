// What withdrawing rings does to their doctors. `before` and `after` are either side of one step.
import ./board { Board }
import ./roster { ShiftId }
import ./schedule { schedule }
import ./shift { Shift, are_rested }

spec fn is_handed_back(before: Board, after: Board, id: ShiftId) -> Bool {
  any ring in before.accepted { ring.shifts.has(id) and not after.accepted.has(ring) }
}

// `clashes` has each shift that's handed back with each other that leaves its doctor short of rest.
pub spec fn has_every_clash(before: Board, after: Board, clashes: [(Shift, Shift)]) -> Bool {
  every a, returned in schedule(after) {
    every b, other in schedule(after) {
      if is_handed_back(before, after, a) and a != b and are_clashing(after, returned, other) {
        clashes.has((returned, other))
      }
    }
  }
}

spec fn are_clashing(board: Board, a: Shift, b: Shift) -> Bool {
  a.doctor == b.doctor and not are_rested(a, b, board.roster.rest_hours)
}
