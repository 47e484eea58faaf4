// The steps behind the claim that no ring is withdrawn needlessly.
part of keeping

proof fn filter_keeps_apart(rings: [Ring], is_kept: fn(Ring) -> Bool) {
  require are_apart(rings)
  claim are_apart(rings.filter(is_kept))

  if rings.size > 0 { filter_keeps_apart(rings[..rings.size - 1], is_kept) }
}

// Adding rings doesn't change who gets a shift that's traded already.
proof fn trade_stands(roster: Roster, wishes: Wishes, few: [Ring], more: [Ring], id: ShiftId) {
  require are_among(few, more) and are_sound(roster, wishes, more) and is_traded(few, id)
  claim given_for(more, id) == given_for(few, id)
}

// So more rings can only mend a clash by trading away the shift that's too close.
proof fn only_a_new_trade_mends(
  roster: Roster,
  wishes: Wishes,
  few: [Ring],
  more: [Ring],
  clash: Clash,
) {
  require are_among(few, more) and are_sound(roster, wishes, more) and is_clash(roster, few, clash)
  claim is_traded(more, clash.other) and not is_traded(few, clash.other)

  trade_stands(roster, wishes, few, more, clash.received)
  if is_traded(few, clash.other) { trade_stands(roster, wishes, few, more, clash.other) }
  prove is_rested_for(roster, more, clash.received)
}
