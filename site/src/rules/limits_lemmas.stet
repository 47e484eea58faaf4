// The steps behind the claim that less work breaks no limit, which keeping and clearing rely on.
part of limits

// Working fewer shifts never breaks a limit.
pub proof fn fewer_are_within(
  limits: Limits,
  shifts: Map<ShiftId, Shift>,
  ids: [ShiftId],
  is_in_few: fn(ShiftId) -> Bool,
  is_in_more: fn(ShiftId) -> Bool,
  shift: Shift,
) {
  require every id in ids { shifts.has(id) and (is_in_more(id) or not is_in_few(id)) }

  spec few = ids.filter(is_in_few).map(id => shifts[id])
  spec more = ids.filter(is_in_more).map(id => shifts[id])
  claim if is_within(limits, more, shift) { is_within(limits, few, shift) }

  prove every other in few { more.has(other) }
  prove every start: Int { minutes_worked(few, start) <= minutes_worked(more, start) } by {
    fewer_minutes(shifts, ids, is_in_few, is_in_more, start)
  }

  if limits.in_a_row is some(count) { shorter_run(count, few, more, shift) }
}

proof fn fewer_minutes(
  shifts: Map<ShiftId, Shift>,
  ids: [ShiftId],
  is_in_few: fn(ShiftId) -> Bool,
  is_in_more: fn(ShiftId) -> Bool,
  start: Int,
) {
  require every id in ids { shifts.has(id) and (is_in_more(id) or not is_in_few(id)) }
  claim minutes_worked(ids.filter(is_in_few).map(id => shifts[id]), start)
    <= minutes_worked(ids.filter(is_in_more).map(id => shifts[id]), start)

  if ids.size > 0 {
    fewer_minutes(shifts, ids[..ids.size - 1], is_in_few, is_in_more, start)
  }
}

// It lets `fewer_are_within` be used on shifts that are picked out in two steps.
pub proof fn filter_twice(ids: [ShiftId], first: fn(ShiftId) -> Bool, second: fn(ShiftId) -> Bool) {
  claim ids.filter(first).filter(second) == ids.filter(id => first(id) and second(id))

  if ids.size > 0 { filter_twice(ids[..ids.size - 1], first, second) }
}
