// What withdrawing rings does to their doctors. `before` and `after` are either side of one step.
import ./board { Board }
import ./checks { breaches_for, is_breach_with, is_within_for }
import ./holdings { Holdings }
import ./limits { Breach }
import ./ring { Ring, is_traded }
import ./roster { ShiftId }
import ./schedule { schedule }
import ./shift { Shift, are_rested }

pub fn withdrawn(before: Board, after: Board) -> List<Ring> {
  before.accepted.filter(ring => not after.accepted.has(ring))
}

// What the person has to be told before a withdrawal. Each clash is a shift that's handed back, and
// another of its doctor's. Each breach has a shift that's handed back in it.
pub data Warnings {
  clashes: List<(Shift, Shift)> = [],
  breaches: List<Breach> = [],
  begun: List<Shift> = [],
}

pub fn Warnings.is_empty(self) -> Bool {
  @clashes.is_empty() and @breaches.is_empty() and @begun.is_empty()
}

pub fn warnings_of(before: Board, after: Board, now: Int) -> Warnings {
  claim has_every_clash(before, after, result.clashes)
  claim has_every_breach(before, after, result.breaches)
  claim every id, shift in before.roster.shifts {
    if is_handed_back(before, after, id) and shift.has_begun(now) { result.begun.has(shift) }
  }

  rings = withdrawn(before, after)
  if rings.is_empty() { return Warnings {} }
  returned = before.roster.shifts.filter((id, _) => is_traded(rings, id))
  Warnings {
    clashes: clashes_of(after, rings),
    breaches: breaches_among(after, rings),
    begun: returned.values().filter(shift => shift.has_begun(now)),
  }
}

fn clashes_of(board: Board, rings: [Ring]) -> List<(Shift, Shift)> {
  claim every a, _ in schedule(board) {
    not is_traded(rings, a) or has_clashes_with(board, a, result)
  }

  shifts = schedule(board)
  var clashes = List<(Shift, Shift)>()
  for a, returned in shifts {
    invariant every done, _ in shifts {
      _rest.has(done) or not is_traded(rings, done) or has_clashes_with(board, done, clashes)
    }

    if not is_traded(rings, a) { continue }
    others = shifts.keys().filter(b => {
      b != a
        and shifts[b].doctor == returned.doctor
        and not are_rested(returned, shifts[b], board.roster.rest_hours)
    })

    clashes += others.map(b => (returned, shifts[b]))
  }

  clashes
}

fn breaches_among(board: Board, rings: [Ring]) -> List<Breach> {
  claim every id, _ in board.roster.shifts {
    not is_traded(rings, id) or is_within_or_told(board, id, result)
  }

  (roster, holdings) = (board.roster, Holdings(board.roster, board.accepted))
  var breaches = List<Breach>()
  for id, _ in roster.shifts {
    if not is_traded(rings, id) { continue }
    found = breaches_for(roster, board.accepted, holdings, id)
    prove found.is_empty() or is_breach_with(roster, board.accepted, id, found[0])
    breaches += copy found
  }

  breaches
}

spec fn is_handed_back(before: Board, after: Board, id: ShiftId) -> Bool {
  any ring in before.accepted { ring.shifts.has(id) and not after.accepted.has(ring) }
}

// `clashes` has each shift that's handed back with each other that leaves its doctor short of rest.
pub spec fn has_every_clash(before: Board, after: Board, clashes: [(Shift, Shift)]) -> Bool {
  every a, _ in schedule(after) {
    not is_handed_back(before, after, a) or has_clashes_with(after, a, clashes)
  }
}

spec fn has_clashes_with(board: Board, a: ShiftId, clashes: [(Shift, Shift)]) -> Bool {
  returned = schedule(board).get(a) else return true
  every b, other in schedule(board) {
    if a != b and are_clashing(board, returned, other) { clashes.has((returned, other)) }
  }
}

spec fn are_clashing(board: Board, a: Shift, b: Shift) -> Bool {
  a.doctor == b.doctor and not are_rested(a, b, board.roster.rest_hours)
}

// Each shift that's handed back either has no part in a breach, or is in one of `breaches`.
pub spec fn has_every_breach(before: Board, after: Board, breaches: [Breach]) -> Bool {
  every id, _ in after.roster.shifts {
    not is_handed_back(before, after, id) or is_within_or_told(after, id, breaches)
  }
}

spec fn is_within_or_told(board: Board, id: ShiftId, breaches: [Breach]) -> Bool {
  is_within_for(board.roster, board.accepted, id)
    or any breach in breaches { is_breach_with(board.roster, board.accepted, id, breach) }
}

// Whoever is short of rest after a withdrawal was so before it, or is in the warnings.
pub proof fn no_clash_goes_untold(
  before: Board,
  after: Board,
  clashes: [(Shift, Shift)],
  a: ShiftId,
  b: ShiftId,
) {
  require has_every_clash(before, after, clashes) and after.roster == before.roster
  require a != b and schedule(after).has(a) and schedule(after).has(b)

  spec first = schedule(after)[a]
  spec second = schedule(after)[b]
  claim if are_clashing(after, first, second) {
    (schedule(before).get(a) == first and schedule(before).get(b) == second)
      or clashes.has((first, second))
      or clashes.has((second, first))
  }

  if are_clashing(after, first, second) {
    prove after.roster.shifts.get(a) == first and after.roster.shifts.get(b) == second
    prove not is_traded(after.accepted, a) and not is_traded(after.accepted, b)
    prove are_clashing(after, second, first)
  }
}
