// The steps behind the claim that no ring is withdrawn needlessly.
part of keeping

spec fn has_no_repeats(rings: [Ring]) -> Bool {
  every later in 0..rings.size {
    every earlier in 0..later { rings[earlier] != rings[later] }
  }
}

spec fn leads_to(roster: Roster, wishes: Wishes, attempt: Attempt, choice: [Ring]) -> Bool {
  is_sound_choice(roster, wishes, choice, attempt.together, attempt.spare)
}

// The attempt has all of `together`, and nothing else but from `spare`.
spec fn narrows(attempt: Attempt, together: [Ring], spare: [Ring]) -> Bool {
  are_among(together, attempt.together)
    and (every ring in attempt.together { together.has(ring) or spare.has(ring) })
    and are_among(attempt.spare, spare)
    and (has_no_repeats(attempt.together) or not has_no_repeats(together))
}

proof fn filter_keeps_apart(rings: [Ring], is_kept: fn(Ring) -> Bool) {
  require are_apart(rings)
  claim are_apart(rings.filter(is_kept))

  if rings.size > 0 { filter_keeps_apart(rings[..rings.size - 1], is_kept) }
}

proof fn apart_rings_differ(rings: [Ring]) {
  require are_apart(rings)
  claim has_no_repeats(rings)
}

proof fn fewer_are_apart(few: [Ring], more: [Ring]) {
  require are_among(few, more) and are_apart(more) and has_no_repeats(few)
  claim are_apart(few)
}

// Adding rings doesn't change who gets a shift that's traded already.
proof fn trade_stands(roster: Roster, wishes: Wishes, few: [Ring], more: [Ring], id: ShiftId) {
  require are_among(few, more) and are_sound(roster, wishes, more) and is_traded(few, id)
  claim given_for(more, id) == given_for(few, id)
}

// So more rings can only mend a clash by trading away the shift that's too close.
proof fn only_a_new_trade_mends(
  roster: Roster,
  wishes: Wishes,
  few: [Ring],
  more: [Ring],
  clash: Clash,
) {
  require are_among(few, more) and are_sound(roster, wishes, more) and is_clash(roster, few, clash)
  claim is_traded(more, clash.other) and not is_traded(few, clash.other)

  trade_stands(roster, wishes, few, more, clash.received)
  if is_traded(few, clash.other) { trade_stands(roster, wishes, few, more, clash.other) }
  prove is_rested_for(roster, more, clash.received)
}

// A shift only goes to another doctor if one of the added rings has it.
proof fn doctor_stands(
  roster: Roster,
  wishes: Wishes,
  few: [Ring],
  more: [Ring],
  spare: [Ring],
  id: ShiftId,
) {
  require is_sound_choice(roster, wishes, more, few, spare)
  require is_traded(few, id) or not is_traded(spare, id)
  claim given_for(more, id) == given_for(few, id)

  if is_traded(few, id) { trade_stands(roster, wishes, few, more, id) }
}

// `received` would have no part in a breach if the `spare` rings only took shifts away.
spec fn could_be_within(roster: Roster, rings: [Ring], spare: [Ring], received: ShiftId) -> Bool {
  taken = roster.shifts.get(received) else return true
  doctor = doctor_after(roster, rings, received) else return true
  is_within(roster.limits, staying_with(roster, rings, spare, doctor), taken)
}

spec fn staying_with(roster: Roster, rings: [Ring], spare: [Ring], doctor: Str) -> [Shift] {
  held_by(roster, rings, doctor).filter(id => not is_traded(spare, id)).map(id => roster.shifts[id])
}

// And that's the best that any of them can do for it.
proof fn spare_rings_do_no_better(
  roster: Roster,
  wishes: Wishes,
  few: [Ring],
  more: [Ring],
  spare: [Ring],
  received: ShiftId,
) {
  require is_sound_choice(roster, wishes, more, few, spare) and is_traded(few, received)
  claim could_be_within(roster, few, spare, received)

  trade_stands(roster, wishes, few, more, received)
  prove is_within_for(roster, more, received)
  if roster.shifts.get(received) is some(taken)
      and doctor_after(roster, few, received) is some(doctor) {
    // The doctor keeps every shift that's in no spare ring, so they work those at least.
    prove every id in roster.shifts.keys() {
      if not is_traded(spare, id) { given_for(more, id) == given_for(few, id) }
    } by {
      doctor_stands(roster, wishes, few, more, spare, id)
    }

    fewer_are_within(
      roster.limits,
      roster.shifts,
      roster.shifts.keys(),
      id => doctor_after(roster, few, id) == doctor and not is_traded(spare, id),
      id => doctor_after(roster, more, id) == doctor,
      taken,
    )
    filter_twice(
      roster.shifts.keys(),
      id => doctor_after(roster, few, id) == doctor,
      id => not is_traded(spare, id),
    )
  }
}

spec fn could_keep_limits(roster: Roster, rings: [Ring], spare: [Ring]) -> Bool {
  every ring in rings {
    every received in ring.shifts { could_be_within(roster, rings, spare, received) }
  }
}

proof fn only_spare_rings_ease(
  roster: Roster,
  wishes: Wishes,
  few: [Ring],
  more: [Ring],
  spare: [Ring],
  overwork: Overwork,
) {
  require is_sound_choice(roster, wishes, more, few, spare) and is_overwork(roster, few, overwork)
  claim could_keep_limits(roster, few, spare) and not spare.is_empty()

  prove every received: ShiftId {
    if is_traded(few, received) { could_be_within(roster, few, spare, received) }
  } by {
    spare_rings_do_no_better(roster, wishes, few, more, spare, received)
  }

  if spare.is_empty() { judged_alike(roster, wishes, more, few, overwork.received) }
}

// The order of rings doesn't matter to whether they're sound.
proof fn sound_in_any_order(roster: Roster, wishes: Wishes, rings: [Ring], reordered: [Ring]) {
  require are_sound(roster, wishes, rings) and are_apart(reordered)
  require are_among(rings, reordered) and are_among(reordered, rings)
  claim are_sound(roster, wishes, reordered)

  prove every received: ShiftId {
    if is_traded(reordered, received) {
      is_rested_for(roster, reordered, received) and is_within_for(roster, reordered, received)
    }
  } by {
    judged_alike(roster, wishes, rings, reordered, received)
  }
}

proof fn judged_alike(
  roster: Roster,
  wishes: Wishes,
  rings: [Ring],
  reordered: [Ring],
  received: ShiftId,
) {
  require are_sound(roster, wishes, rings) and is_traded(reordered, received)
  require are_among(rings, reordered) and are_among(reordered, rings)
  claim is_rested_for(roster, reordered, received) and is_within_for(roster, reordered, received)

  prove every id: ShiftId { given_for(reordered, id) == given_for(rings, id) } by {
    doctor_stands(roster, wishes, reordered, rings, [], id)
  }

  prove is_traded(rings, received)

  same_trades_same_verdict(roster, rings, reordered, received)
}

proof fn same_trades_same_verdict(
  roster: Roster,
  rings: [Ring],
  others: [Ring],
  received: ShiftId,
) {
  require every id: ShiftId { given_for(others, id) == given_for(rings, id) }
  require is_rested_for(roster, rings, received) and is_within_for(roster, rings, received)
  claim is_rested_for(roster, others, received) and is_within_for(roster, others, received)

  if doctor_after(roster, rings, received) is some(doctor) {
    filter_same(
      roster.shifts.keys(),
      id => doctor_after(roster, others, id) == doctor,
      id => doctor_after(roster, rings, id) == doctor,
    )
  }
}
