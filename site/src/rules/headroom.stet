// What the limits make of trades that the search is trying, on top of the accepted ones. A new
// breach always has a new shift in it, so the accepted rings needn't be looked at again.
import ./holdings { Holdings }
import ./limits { breaches_of }
import ./roster { Roster, ShiftId }

// A doctor who's over a limit can only get within it by also giving up one of `ways_out`, which are
// their other offers in the breach. There may be none.
pub type Verdict = within_limits | over_limit(ways_out: List<ShiftId>)

// A doctor gains some shifts and is rid of some offers, one at least. Just the `checked` are looked
// at.
data Question { gained: List<ShiftId>, gone: List<ShiftId>, checked: List<ShiftId> }

pub type Headroom {
  roster: read Roster,
  holdings: read Holdings,
  // Only an open offer can be given up.
  offers: Map<Text, List<ShiftId>>,
  // The search asks the same of a doctor many times over.
  known: Map<Question, Verdict> = Map(),
}

// `holdings` has the accepted rings applied.
pub fn Headroom.new(roster: Roster, holdings: Holdings, open: Set<ShiftId>) -> Headroom {
  var offers = Map<Text, List<ShiftId>>()
  for id in open { offers.get_or_insert(roster.shifts[id].doctor, []).push(id) }

  Headroom { roster, holdings, offers }
}

// How a doctor would stand after gaining these shifts, once rid of their offers that are gone.
pub fn Headroom.verdict(
  edit self,
  doctor: Str,
  gained: [ShiftId],
  is_gone: fn(ShiftId) -> Bool,
) -> Verdict {
  sorted = gained.sorted_by(id => Int(id))
  @answer(doctor, Question {
    gained: sorted,
    gone: @offers[doctor].filter(is_gone),
    checked: sorted,
  })
}

// One more shift, on top of those that are gained, would have no part in a breach.
pub fn Headroom.has_room(
  edit self,
  doctor: Str,
  gained: [ShiftId],
  more: ShiftId,
  is_gone: fn(ShiftId) -> Bool,
) -> Bool {
  if @roster.limits.are_off() { return true }  // This only saves time.
  all = gained.sorted_by(id => Int(id)) + [more]
  @answer(doctor, Question { gained: all, gone: @offers[doctor].filter(is_gone), checked: [more] })
    is :within_limits
}

fn Headroom.answer(edit self, doctor: Str, question: Question) -> Verdict {
  if @known.get(question) is some(known) { return known }
  found = @work_out(doctor, question)
  @known[question] = found
  found
}

fn Headroom.work_out(self, doctor: Str, question: Question) -> Verdict {
  Question { gained, gone, checked } = question
  worked = @roster.look_up(@holdings.of(doctor).filter(id => not gone.has(id)) + gained)
  for id in checked {
    breaches = breaches_of(@roster.limits, doctor, worked, @roster.shifts[id])
    breach = breaches.first() else continue
    return :over_limit(
      @offers[doctor].filter(own => not gone.has(own) and breach.shifts.has(@roster.shifts[own]))
    )
  }

  :within_limits
}
