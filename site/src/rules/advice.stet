// Warnings about a single arrow, before any ring has closed.
import ./holdings { Holdings }
import ./limits { Breach, breaches_of }
import ./roster { Roster, ShiftId }
import ./shift { RestHours, Shift, are_rested }
import ./wishes { Arrow }

// One of the doctor's other shifts that's too close to the one they'd take. `shifts` is the
// schedule with the accepted rings applied.
pub fn too_close_shift(
  shifts: Map<ShiftId, Shift>,
  doctor: Str,
  arrow: Arrow,
  hours: RestHours,
) -> Shift? {
  wanted = try shifts.get(arrow.to)
  for id, shift in shifts {
    if id == arrow.from or id == arrow.to or shift.doctor != doctor { continue }
    if not are_rested(shift, wanted, hours) { return shift }
  }

  none
}

// The breaches that the shift they'd take would have a part in. `holdings` has the accepted rings
// applied, and neither of the arrow's shifts is in one.
pub fn over_limits(roster: Roster, holdings: Holdings, arrow: Arrow) -> List<Breach> {
  if roster.limits.are_off() { return [] }  // This only saves time.
  doctor = roster.owner(arrow.from) else return []
  wanted = roster.shifts.get(arrow.to) else return []
  kept = roster.look_up(holdings.of(doctor).filter(id => id != arrow.from))
  breaches_of(roster.limits, doctor, kept + [wanted], wanted)
}
