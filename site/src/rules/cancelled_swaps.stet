// The swaps that were withdrawn, and that their doctors have yet to be told of.
import json { Json }
import unicode
import ./board { Board, Change }
import ./names { name_key }
import ./ring { Ring }
import ./roster { Roster }
import ./shift { Shift }
import ./wishes { Arrow }
import ./withdrawal { withdrawn }

// One doctor's part in a ring. Both shifts are as the confirmation gave them, in that doctor's
// name.
pub data Swap is Json { arrow: Arrow, given: Shift, received: Shift }
  where given.doctor == received.doctor

// Adds the swaps that go between `before` and `after`, and drops those that are on again.
pub fn cancelled_after(waiting: [Swap], before: Board, after: Board) -> List<Swap> {
  claim has_every_swap(before, after, result)
  claim every swap in waiting {
    result.has(swap) or is_in(after.roster, after.accepted, swap)
  }

  accepted = swaps_in(after.roster, after.accepted)
  waiting.filter(
    swap => not accepted.any(other => other.given == swap.given and other.received == swap.received)
  ) + swaps_in(before.roster, withdrawn(before, after))
}

// A swap follows its doctor's name, even if they left the roster and come back spelled another way.
pub fn Swap.follow(edit self, change: Change) {
  typed = match change {
    :rename_doctor(from, to) if from == @given.doctor => to
    :add_doctor(name) | :rename_doctor(_, name) if name_key(name) == name_key(@given.doctor) => name
    else => return
  }

  doctor = Text(unicode.trim(typed))
  self = Swap { ..self, given: Shift { ..@given, doctor }, received: Shift { ..@received, doctor } }
}

fn swaps_in(roster: Roster, rings: [Ring]) -> List<Swap> {
  claim every ring in rings { has_ring(roster, ring, result) }
  claim every swap in result { is_in(roster, rings, swap) }

  var swaps = List<Swap>()
  for done, ring in rings {
    invariant every earlier in rings[..done] { has_ring(roster, earlier, swaps) }
    invariant every swap in swaps { is_in(roster, rings, swap) }

    swaps += ring.arrows().map(arrow => swap_of(roster, arrow))
  }

  swaps
}

fn swap_of(roster: Roster, arrow: Arrow) -> Swap {
  given = roster.shifts[arrow.from]
  Swap { arrow, given, received: Shift { ..roster.shifts[arrow.to], doctor: given.doctor } }
}

// `cancelled` has each doctor's part in each ring that `before` has and `after` lacks.
pub spec fn has_every_swap(before: Board, after: Board, cancelled: [Swap]) -> Bool {
  every ring in before.accepted {
    after.accepted.has(ring) or has_ring(before.roster, ring, cancelled)
  }
}

spec fn has_ring(roster: Roster, ring: Ring, swaps: [Swap]) -> Bool {
  every arrow in ring.arrows() {
    any swap in swaps { swap.arrow == arrow and is_same_trade(roster, arrow, swap) }
  }
}

// One of these rings gives the swap's doctor the very same trade.
spec fn is_in(roster: Roster, rings: [Ring], swap: Swap) -> Bool {
  any ring in rings {
    any arrow in ring.arrows() { is_same_trade(roster, arrow, swap) }
  }
}

spec fn is_same_trade(roster: Roster, arrow: Arrow, swap: Swap) -> Bool {
  roster.shifts.get(arrow.from) == swap.given
    and roster.shifts.get(arrow.to) is some(shift)
    and Shift { ..shift, doctor: swap.given.doctor } == swap.received
}
