// Warnings about a single arrow, before any ring has closed.
import ./roster { ShiftId }
import ./shift { RestHours, Shift, are_rested }
import ./wishes { Arrow }

// One of the doctor's other shifts that's too close to the one they'd take. `shifts` is the
// schedule with the accepted rings applied.
pub fn in_the_way(
  shifts: Map<ShiftId, Shift>,
  doctor: Str,
  arrow: Arrow,
  hours: RestHours,
) -> Shift? {
  wanted = try shifts.get(arrow.to)
  for id, shift in shifts {
    if id == arrow.from or id == arrow.to or shift.doctor != doctor { continue }
    if not are_rested(shift, wanted, hours) { return shift }
  }

  none
}
