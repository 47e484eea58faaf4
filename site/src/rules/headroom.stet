// What the limits make of trades that the search is trying, on top of the accepted ones. A new
// breach always has a new shift in it, so the accepted rings needn't be looked at again.
import ./board { Board }
import ./holdings { Holdings }
import ./limits { breaches_of }
import ./roster { Roster, ShiftId }

// A doctor gains some shifts and is rid of some offers, one at least. Just the `checked` are looked
// at.
data Question { gained: List<ShiftId>, gone: List<ShiftId>, checked: List<ShiftId> }

pub type Headroom {
  roster: read Roster,
  holdings: Holdings,
  // Only an open offer can be given up.
  offers: Map<Text, List<ShiftId>>,
  // The search asks the same of a doctor many times over.
  known: Map<Question, List<ShiftId>?> = Map(),
}

pub fn Headroom.new(board: Board, open: Set<ShiftId>) -> Headroom {
  var offers = Map<Text, List<ShiftId>>()
  for id in open {
    offers.get_or_insert(board.roster.shifts[id].doctor, []).push(id)
  }

  Headroom { roster: board.roster, holdings: Holdings(board.roster, board.accepted), offers }
}

// If a doctor would break a limit by gaining these shifts, even once rid of their offers that are
// gone, this gives their other offers in the breach. It's none if they'd break none.
pub fn Headroom.in_the_way(
  edit self,
  doctor: Str,
  gained: [ShiftId],
  is_gone: fn(ShiftId) -> Bool,
) -> List<ShiftId>? {
  sorted = gained.sorted_by(id => Int(id))
  @answer(doctor, Question {
    gained: sorted,
    gone: @offers[doctor].filter(is_gone),
    checked: sorted,
  })
}

// One more shift, on top of those that are gained, would have no part in a breach.
pub fn Headroom.has_room(
  edit self,
  doctor: Str,
  gained: [ShiftId],
  more: ShiftId,
  is_gone: fn(ShiftId) -> Bool,
) -> Bool {
  if @roster.limits.are_off() { return true }
  all = gained.sorted_by(id => Int(id)) + [more]
  @answer(doctor, Question { gained: all, gone: @offers[doctor].filter(is_gone), checked: [more] })
    is none
}

fn Headroom.answer(edit self, doctor: Str, question: Question) -> List<ShiftId>? {
  if @known.get(question) is some(known) { return known }
  found = @work_out(doctor, question)
  @known[question] = found
  found
}

fn Headroom.work_out(self, doctor: Str, question: Question) -> List<ShiftId>? {
  Question { gained, gone, checked } = question
  worked = @roster.look_up(@holdings.of(doctor).filter(id => not gone.has(id)) + gained)
  for id in checked {
    breaches = breaches_of(@roster.limits, doctor, worked, @roster.shifts[id])
    breach = breaches.first() else continue
    return @offers[doctor].filter(
      own => not gone.has(own) and breach.shifts.has(@roster.shifts[own])
    )
  }

  none
}
