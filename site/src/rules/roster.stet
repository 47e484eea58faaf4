// The department's doctors, their shifts as they stand before any trade, and its rules.
import json { Json }
import unicode
import ./limits { Limits }
import ./names { name_key }
import ./shift { RestHours, Shift }

pub type ShiftId = distinct Int

pub type Refusal =
  | blank_name
  | name_taken(Text)
  | unknown_doctor
  | unknown_shift
  | still_has_shifts(Int)

pub type Roster {
  pub readonly doctors: List<Text> = [],
  pub readonly shifts: Map<ShiftId, Shift> = Map(),
  pub readonly rest_hours: RestHours = 11,
  pub readonly limits: Limits = Limits {},
  next_id: Int = 1,
}
  // Every shift is covered, by a doctor who is in the department.
  // allow(slow-guard): A department has dozens of doctors at most.
  claim every _, shift in @shifts { @doctors.has(shift.doctor) }
  claim every id, _ in @shifts { Int(id) < @next_id }

pub Roster is Json

pub fn Roster.new() -> Roster { Roster {} }

fn find_name(doctors: [Text], name: Str) -> Text? {
  key = name_key(name)
  doctors.first_where(doctor => name_key(doctor) == key)
}

pub fn Roster.owner(self, id: ShiftId) -> Str? { (try @shifts.get(id)).doctor }

pub fn Roster.has_begun(self, id: ShiftId, now: Int) -> Bool {
  @shifts.get(id) is some(shift) and shift.has_begun(now)
}

// The doctor's shifts, earliest first.
pub fn Roster.shifts_of(self, doctor: Str) -> List<ShiftId> {
  @in_order(@shifts.keys().filter(id => @shifts[id].doctor == doctor))
}

pub fn Roster.in_order(self, ids: [ShiftId]) -> List<ShiftId> {
  ids.sorted_by(id => (@shifts[id].start.instant(), Int(id)))
}

pub fn Roster.look_up(self, ids: [ShiftId]) -> List<Shift> { ids.map(id => @shifts[id]) }

pub fn Roster.set_rest_hours(edit self, hours: RestHours) { @rest_hours = hours }

pub fn Roster.set_limits(edit self, limits: Limits) { @limits = limits }

// Returns the name as it's kept, without the spaces round it.
pub fn Roster.add_doctor(edit self, typed: Str) -> Text {
  name = Text(unicode.trim(typed))
  if name.is_empty() { fail Refusal.blank_name }
  if find_name(@doctors, name) is some(other) { fail Refusal.name_taken(other) }
  @doctors.push(name)
  name
}

pub fn Roster.rename_doctor(edit self, doctor: Str, typed: Str) {
  name = Text(unicode.trim(typed))
  if name.is_empty() { fail Refusal.blank_name }
  if not @doctors.has(doctor) { fail Refusal.unknown_doctor }
  colleagues = @doctors.filter(other => other != doctor)
  if find_name(colleagues, name) is some(other) { fail Refusal.name_taken(other) }
  for edit other in @doctors {
    if other == doctor { other = name }
  }

  for _, edit shift in @shifts {
    if shift.doctor == doctor { shift.doctor = name }
  }
}

// A doctor can't leave while that would leave a shift uncovered.
pub fn Roster.remove_doctor(edit self, doctor: Str) {
  count = @shifts.count((_, shift) => shift.doctor == doctor)
  if count > 0 { fail Refusal.still_has_shifts(count) }
  @doctors.retain(other => other != doctor)
}

pub spec fn Roster.is_next_id(self, id: ShiftId) -> Bool { Int(id) == @next_id }

pub fn Roster.add_shift(edit self, shift: Shift) -> ShiftId {
  claim if succeeds { @shifts.get(result) == shift }
  claim every id, other in old @shifts { @shifts.get(id) == other }

  if not @doctors.has(shift.doctor) { fail Refusal.unknown_doctor }
  id = ShiftId(@next_id)
  @next_id += 1
  @shifts[id] = shift
  id
}

pub fn Roster.replace_shift(edit self, id: ShiftId, shift: Shift) {
  if not @shifts.has(id) { fail Refusal.unknown_shift }
  if not @doctors.has(shift.doctor) { fail Refusal.unknown_doctor }
  @shifts[id] = shift
}

pub fn Roster.remove_shift(edit self, id: ShiftId) { @shifts.swap_remove(id) }

pub fn Roster.remove_shifts(edit self, ids: Set<ShiftId>) {
  @shifts.retain((id, _) => not ids.has(id))
}

pub spec fn Roster.is_without(self, before: Roster, ids: Set<ShiftId>) -> Bool {
  @doctors == before.doctors
    and @rest_hours == before.rest_hours
    and @limits == before.limits
    and @shifts.keys() == before.shifts.keys().filter(id => not ids.has(id))
    and every id: ShiftId {
      @shifts.get(id) == if ids.has(id) { none } else { before.shifts.get(id) }
    }
}
