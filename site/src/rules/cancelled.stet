// The swaps that were withdrawn, and that their doctors have yet to be told of.
import json { Json }
import ./board { Board }
import ./roster { Roster }
import ./shift { Shift }
import ./wishes { Arrow }

// One doctor's part in a ring. Both shifts are as the confirmation gave them, in that doctor's
// name.
pub data Swap is Json { arrow: Arrow, given: Shift, received: Shift }
  where given.doctor == received.doctor

// `cancelled` has each doctor's part in each ring that `before` has and `after` lacks.
pub spec fn has_every_swap(before: Board, after: Board, cancelled: [Swap]) -> Bool {
  every ring in before.accepted {
    after.accepted.has(ring) or every arrow in ring.arrows() {
      any swap in cancelled {
        swap.arrow == arrow and is_same_trade(before.roster, arrow, swap)
      }
    }
  }
}

spec fn is_same_trade(roster: Roster, arrow: Arrow, swap: Swap) -> Bool {
  roster.shifts.get(arrow.from) == swap.given
    and roster.shifts.get(arrow.to) is some(shift)
    and Shift { ..shift, doctor: swap.given.doctor } == swap.received
}
