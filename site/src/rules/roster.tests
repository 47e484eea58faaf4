import ./fixtures { shift_on }

test "a doctor who is renamed keeps their shifts" {
  var roster = Roster()
  _ = roster.add_doctor("ann")
  later = roster.add_shift(shift_on("ann", 3))
  earlier = roster.add_shift(shift_on("ann", 1))
  roster.rename_doctor("ann", "Ann")
  expect roster.doctors == ["Ann"]
  expect roster.shifts_of("Ann") == [earlier, later]
}

test "no shift is left without a doctor" {
  var roster = Roster()
  expect roster.add_shift(shift_on("Ann", 0)) fails :unknown_doctor
  _ = roster.add_doctor("Ann")
  id = roster.add_shift(shift_on("Ann", 0))
  expect roster.replace_shift(id, shift_on("Bo", 0)) fails :unknown_doctor
  expect roster.remove_doctor("Ann") fails :still_has_shifts(1)
  roster.remove_shift(id)
  roster.remove_doctor("Ann")
  expect roster.doctors.is_empty()
}
