// What each change has to do, part by part. `Board.revise` is proved to do this and nothing else.
import unicode
import ./board { Board, Change }
import ./limits { Limits }
import ./names { name_key }
import ./roster { Roster, ShiftId }
import ./shift { Shift }
import ./wishes { Arrow }

pub spec fn is_allowed(change: Change, roster: Roster) -> Bool {
  match change {
    :add_doctor(name) => is_free_name(name, roster.doctors)
    :rename_doctor(from, to) =>
      roster.doctors.has(from) and is_free_name(to, roster.doctors.filter(other => other != from))
    :remove_doctor(name) => every _, shift in roster.shifts { shift.doctor != name }
    :add_shift(shift) => roster.doctors.has(shift.doctor)
    :replace_shift(id, shift) => roster.shifts.has(id) and roster.doctors.has(shift.doctor)
    else => true
  }
}

spec fn is_free_name(typed: Str, taken: [Text]) -> Bool {
  name = unicode.trim(typed)
  not name.is_empty() and every other in taken { name_key(other) != name_key(name) }
}

pub spec fn rest_hours_after(change: Change, roster: Roster) -> Int {
  if change is :set_rest(hours) { hours } else { roster.rest_hours }
}

pub spec fn limits_after(change: Change, roster: Roster) -> Limits {
  if change is :set_limits(limits) { limits } else { roster.limits }
}

pub spec fn doctors_after(change: Change, roster: Roster) -> [Text] {
  match change {
    :add_doctor(name) => roster.doctors + [unicode.trim(name)]
    :rename_doctor(from, to) =>
      roster.doctors.map(name => if name == from { Text(unicode.trim(to)) } else { name })
    :remove_doctor(gone) => roster.doctors.filter(name => name != gone)
    else => roster.doctors
  }
}

pub spec fn shift_after(change: Change, roster: Roster, id: ShiftId) -> Shift? {
  before = roster.shifts.get(id)
  match change {
    :rename_doctor(from, to) if before is some(shift) and shift.doctor == from => Shift {
      ..shift,
      doctor: unicode.trim(to),
    }
    :add_shift(shift) if before is none and roster.is_next_id(id) => shift
    :replace_shift(replaced, shift) if id == replaced => shift
    :remove_shift(removed) if id == removed => none
    else => before
  }
}

pub spec fn is_offered_after(change: Change, board: Board, id: ShiftId) -> Bool {
  match change {
    :offer(offered) if id == offered => board.roster.shifts.has(id)
    :take_back(gone) | :remove_shift(gone) if id == gone => false
    else => board.wishes.offers.has(id)
  }
}

// An arrow stands for a doctor's agreement, so only drawing it can put it there.
pub spec fn is_drawn_after(change: Change, board: Board, arrow: Arrow) -> Bool {
  was_drawn = board.wishes.arrows.has(arrow)
  match change {
    :draw(drawn) if arrow == drawn => was_drawn or can_draw(board, arrow)
    :erase(erased) => was_drawn and arrow != erased
    :take_back(id) | :remove_shift(id) => was_drawn and not touches(arrow, id)
    :replace_shift(id, shift) if board.roster.shifts.get(id) != shift =>
      was_drawn and not touches(arrow, id)
    else => was_drawn
  }
}

spec fn can_draw(board: Board, arrow: Arrow) -> Bool {
  board.wishes.offers.has(arrow.from)
    and board.wishes.offers.has(arrow.to)
    and board.roster.shifts.get(arrow.from)?.doctor != board.roster.shifts.get(arrow.to)?.doctor
}

spec fn touches(arrow: Arrow, id: ShiftId) -> Bool { arrow.from == id or arrow.to == id }
