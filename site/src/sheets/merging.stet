// What an import's shifts would add to a board.
import ../rules/board { Board, Change }
import ../rules/names { Directory }
import ../rules/schedule { schedule }
import ../rules/shift { Shift }

// Adds each doctor who's new, and each shift that the roster doesn't have yet. An export has the
// accepted trades in it, so a shift is known by its new doctor as well as its old one.
pub fn changes_to_add(board: Board, shifts: [Shift]) -> List<Change> {
  var doctors = Directory(board.roster.doctors)
  var known = Set.of(board.roster.shifts.values() + schedule(board).values())
  var changes = List<Change>()
  for shift in shifts {
    // A row that's there to the letter stays with its doctor, even if another's name is alike.
    if known.has(shift) { continue }
    listed = doctors.find(shift.doctor)
    if listed is none {
      doctors.add(shift.doctor)
      changes.push(:add_doctor(shift.doctor))
    }

    respelled = Shift { ..shift, doctor: listed else shift.doctor }
    if known.add(respelled) { changes.push(:add_shift(respelled)) }
  }

  changes
}

// A shift that an import would add, and the doctor who already works that post at those hours.
pub data Double { added: Shift, holder: Text }

// Each may be a second doctor on call, or a row from before a trade. Only the person can tell.
pub fn doubles(board: Board, shifts: [Shift]) -> List<Double> {
  holders = Map.of(schedule(board).values(), shift => (slot_of(shift), shift.doctor))
  changes_to_add(board, shifts).filter_map(change => {
    :add_shift(added) = change else return none
    Double { added, holder: try holders.get(slot_of(added)) }
  })
}

fn slot_of(shift: Shift) -> (Text, Int, Int) { (shift.post, shift.start.wall, shift.end.wall) }
