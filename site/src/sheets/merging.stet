// What an import's shifts would add to a board.
import ../rules/board { Board, Change }
import ../rules/roster { name_key, strict_key }
import ../rules/schedule { schedule }
import ../rules/shift { Shift }

// Adds each doctor who's new, and each shift that the roster doesn't have yet. An export has the
// accepted trades in it, so a shift is known by its new doctor as well as its old one.
pub fn changes_to_add(board: Board, shifts: [Shift]) -> List<Change> {
  var spellings = Map.of(board.roster.doctors, name => (name_key(name), name))
  strict_spellings = Map.of(board.roster.doctors, name => (strict_key(name), name))
  var known = Set.of(board.roster.shifts.values() + schedule(board).values())
  var changes = List<Change>()
  for shift in shifts {
    // An older save may have two doctors with one key, so the closer spellings are tried first.
    if known.has(shift) { continue }
    doctor_key = name_key(shift.doctor)
    if not spellings.has(doctor_key) { changes.push(:add_doctor(shift.doctor)) }
    doctor = strict_spellings.get(strict_key(shift.doctor))
      else spellings.get_or_insert(doctor_key, shift.doctor)
    spelled = Shift { ..shift, doctor }
    if known.add(spelled) { changes.push(:add_shift(spelled)) }
  }

  changes
}

// A shift that an import would add, and the doctor who already works that post at those hours.
pub data Double { added: Shift, holder: Text }

// Each may be a second doctor on call, or a row from before a trade. Only the person can tell.
pub fn doubles(board: Board, shifts: [Shift]) -> List<Double> {
  holders = Map.of(schedule(board).values(), shift => (slot_of(shift), shift.doctor))
  changes_to_add(board, shifts).filter_map(change => {
    :add_shift(added) = change else return none
    Double { added, holder: try holders.get(slot_of(added)) }
  })
}

fn slot_of(shift: Shift) -> (Text, Int, Int) { (shift.post, shift.start.wall, shift.end.wall) }
