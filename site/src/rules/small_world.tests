// Small departments for generated tests, and a slow model of the rules that's written from the
// brief alone. Shifts are crowded into a few days, so that rest is often at stake.
import random
import ./board { Board }
import ./fixtures { board_of, shift_on }
import ./ring { Ring }
import ./roster { ShiftId }
import ./shift { Shift }
import ./wishes { Arrow }

pub fn small_board(seed: Int) -> Board {
  var rng = random.new(seed)
  doctor_count = 3 + rng.below(4)
  day_count = 5 + rng.below(12)
  shifts = List.filled_by(11, at => {
    from = 8 + 12 * rng.below(2)
    shift_on("Doctor {at % doctor_count}", rng.below(day_count), from: from, to: from + 12)
  })

  arrows = List.filled_by(16 + rng.below(24), _ => (1 + rng.below(9), 1 + rng.below(9)))
  board_of(shifts, arrows, rest_hours: if rng.below(4) == 0 { 13 } else { 11 })
}

// Tries every sequence of up to five offers that begins with its lowest id.
pub fn model_rings(board: Board) -> List<Ring> {
  var paths: List<List<ShiftId>> = board.wishes.offers.keys().map(id => [id])
  var rings = List<Ring>()
  for _ in 2..=5 {
    var longer = List<List<ShiftId>>()
    for path in paths {
      for next in board.wishes.offers {
        doctor = board.roster.shifts[next].doctor
        if Int(next) <= Int(path[0]) or path.any(id => board.roster.shifts[id].doctor == doctor) {
          continue
        }

        if not board.wishes.arrows.has(Arrow { from: path[path.size - 1], to: next }) { continue }
        longer.push(path + [next])
        if board.wishes.arrows.has(Arrow { from: next, to: path[0] }) {
          rings.push(Ring { shifts: path + [next] })
        }
      }
    }

    paths = longer
  }

  rings
}

// The shifts after these rings, or none if a shift is used twice or someone isn't rested.
pub fn model_schedule(board: Board, rings: [Ring]) -> Map<ShiftId, Shift>? {
  var shifts = copy board.roster.shifts
  var moved = Set<ShiftId>()
  for ring in rings {
    for at, given in ring.shifts {
      received = ring.shifts[(at + 1) % ring.shifts.size]
      if not moved.add(received) { return none }
      shifts[received].doctor = board.roster.shifts[given].doctor
    }
  }

  for a in moved {
    for b, other in shifts {
      if a == b or shifts[a].doctor != other.doctor { continue }
      (first, second) = if shifts[a].start.wall <= other.start.wall {
        (shifts[a], other)
      } else {
        (other, shifts[a])
      }

      if second.start.wall - first.end.wall < board.roster.rest_hours * 60 { return none }
    }
  }

  shifts
}
