// What the limits make of trades that the search is trying, on top of the accepted ones. A new
// breach always has a new shift in it, so the accepted rings needn't be looked at again.
import ./board { Board }
import ./holdings { Holdings }
import ./limits { breaches_of }
import ./roster { Roster, ShiftId }

pub type Headroom {
  roster: read Roster,
  holdings: Holdings,
  // Only an open offer can be given up.
  offers: Map<Text, List<ShiftId>>,
  // The search asks the same of a doctor many times over.
  known: Map<(List<ShiftId>, List<ShiftId>), List<ShiftId>?> = Map(),
}

pub fn Headroom.new(board: Board, open: Set<ShiftId>) -> Headroom {
  var offers = Map<Text, List<ShiftId>>()
  for id in open {
    offers.get_or_insert(board.roster.shifts[id].doctor, []).push(id)
  }

  Headroom { roster: board.roster, holdings: Holdings(board.roster, board.accepted), offers }
}

// Say that a doctor gains these shifts, and is rid of their offers that are gone, one at least. If
// that breaks a limit, this gives their other offers in the breach. It's none if it breaks none.
pub fn Headroom.in_the_way(
  edit self,
  doctor: Str,
  gained: [ShiftId],
  is_gone: fn(ShiftId) -> Bool,
) -> List<ShiftId>? {
  if @roster.limits.are_off() { return none }
  question = (gained.sorted_by(id => Int(id)), @offers[doctor].filter(is_gone))
  if not @known.has(question) { @known[question] = @work_out(doctor, question.0, question.1) }
  @known[question]
}

fn Headroom.work_out(self, doctor: Str, gained: [ShiftId], gone: [ShiftId]) -> List<ShiftId>? {
  worked = @roster.look_up(@holdings.of(doctor).filter(id => not gone.has(id)) + gained)
  for id in gained {
    breaches = breaches_of(@roster.limits, doctor, worked, @roster.shifts[id])
    breach = breaches.first() else continue
    return @offers[doctor].filter(
      own => not gone.has(own) and breach.shifts.has(@roster.shifts[own])
    )
  }

  none
}
