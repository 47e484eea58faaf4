// The checks that a set of rings has to pass. Each spec function states a rule, and the code that
// follows it is proved to give exactly that answer.
import ./holdings { Holdings, held_by, worked_by }
import ./limits { Breach, breaches_of, is_within }
import ./ring { Ring, doctor_after, is_traded }
import ./roster { Roster, ShiftId }
import ./shift { are_rested }
import ./wishes { Wishes }

// Each doctor is in the ring once, and has drawn an arrow to the shift that they'd receive.
pub spec fn is_agreed(roster: Roster, wishes: Wishes, ring: Ring) -> Bool {
  every at in 0..ring.shifts.size {
    roster.shifts.has(ring.shifts[at])
      and wishes.arrows.has(ring.arrow(at))
      and every earlier in 0..at {
        roster.owner(ring.shifts[earlier]) != roster.owner(ring.shifts[at])
      }
  }
}

pub fn check_agreed(roster: Roster, wishes: Wishes, ring: Ring) -> Bool {
  claim result == is_agreed(roster, wishes, ring)

  for at, id in ring.shifts {
    if not roster.shifts.has(id) or not wishes.arrows.has(ring.arrow(at)) { return false }
    for earlier in 0..at {
      if roster.owner(ring.shifts[earlier]) == roster.owner(id) { return false }
    }
  }

  true
}

// No shift is in two of the rings.
pub spec fn are_apart(rings: [Ring]) -> Bool {
  every later in 0..rings.size {
    every earlier in 0..later {
      every id in rings[later].shifts { not rings[earlier].shifts.has(id) }
    }
  }
}

fn check_apart(rings: [Ring]) -> Bool {
  claim result == are_apart(rings)

  for later in 0..rings.size {
    for earlier in 0..later {
      if rings[later].shares_a_shift(rings[earlier]) { return false }
    }
  }

  true
}

// With all of the rings applied together, each shift that changes hands leaves its new doctor
// enough rest. Two shifts that were already too close, and that no ring moves, aren't held against
// them.
pub spec fn keeps_rest(roster: Roster, rings: [Ring]) -> Bool {
  every ring in rings {
    every received in ring.shifts { is_rested_for(roster, rings, received) }
  }
}

pub spec fn is_rested_for(roster: Roster, rings: [Ring], received: ShiftId) -> Bool {
  taken = roster.shifts.get(received) else return true
  every other, shift in roster.shifts {
    other == received
      or doctor_after(roster, rings, other) != doctor_after(roster, rings, received)
      or are_rested(taken, shift, roster.rest_hours)
  }
}

// A shift that a doctor would receive, and another of theirs that's too close to it.
pub data Clash { received: ShiftId, other: ShiftId }

pub spec fn is_clash(roster: Roster, rings: [Ring], clash: Clash) -> Bool {
  is_traded(rings, clash.received) and is_too_close(roster, rings, clash.received, clash.other)
}

spec fn is_too_close(roster: Roster, rings: [Ring], received: ShiftId, other: ShiftId) -> Bool {
  other != received
    and doctor_after(roster, rings, other) == doctor_after(roster, rings, received)
    and roster.shifts.get(received) is some(taken)
    and roster.shifts.get(other) is some(shift)
    and not are_rested(taken, shift, roster.rest_hours)
}

fn too_close_to(roster: Roster, rings: [Ring], received: ShiftId) -> ShiftId? {
  claim (result is none) == is_rested_for(roster, rings, received)
  claim if result is some(other) { is_too_close(roster, rings, received, other) }

  taken = try roster.shifts.get(received)
  doctor = doctor_after(roster, rings, received)
  for other, shift in roster.shifts {
    if other == received or are_rested(taken, shift, roster.rest_hours) { continue }

    if doctor_after(roster, rings, other) == doctor { return other }
  }

  none
}

// The last ring is looked at first, since that's the one that someone is trying to add.
pub fn find_clash(roster: Roster, rings: [Ring]) -> Clash? {
  claim (result is none) == keeps_rest(roster, rings)
  claim if result is some(clash) { is_clash(roster, rings, clash) }

  for ring in reverse rings {
    for received in ring.shifts {
      if too_close_to(roster, rings, received) is some(other) { return Clash { received, other } }
    }
  }

  none
}

// With all of the rings applied together, no shift that changes hands has a part in a breach for
// its new doctor. A breach in which no such shift has a part isn't held against them.
pub spec fn keeps_limits(roster: Roster, rings: [Ring]) -> Bool {
  every ring in rings {
    every received in ring.shifts { is_within_for(roster, rings, received) }
  }
}

pub spec fn is_within_for(roster: Roster, rings: [Ring], received: ShiftId) -> Bool {
  taken = roster.shifts.get(received) else return true
  doctor = doctor_after(roster, rings, received) else return true
  is_within(roster.limits, worked_by(roster, rings, doctor), taken)
}

// With every limit off, rings are judged as if there were no limits.
pub proof fn limits_that_are_off_block_nothing(roster: Roster, rings: [Ring]) {
  claim if roster.limits.are_off() { keeps_limits(roster, rings) }
}

// The breach has this shift in it, and names whoever works it after these rings.
pub spec fn is_breach_with(roster: Roster, rings: [Ring], id: ShiftId, breach: Breach) -> Bool {
  opaque
  doctor_after(roster, rings, id) == breach.doctor
    and roster.shifts.get(id) is some(shift)
    and breach.shifts.has(shift)
}

// The breaches that a shift has a part in, for whoever works it after these rings.
pub fn breaches_for(
  roster: Roster,
  rings: [Ring],
  holdings: Holdings,
  id: ShiftId,
) -> List<Breach> {
  proved require holdings.is_of(roster, rings)
  claim result.is_empty() == is_within_for(roster, rings, id)
  claim every breach in result { is_breach_with(roster, rings, id, breach) }

  shift = roster.shifts.get(id) else return []
  doctor = doctor_after(roster, rings, id) else return []
  prove held_by(roster, rings, doctor).has(id)
  prove worked_by(roster, rings, doctor).has(shift)
  breaches_of(roster.limits, doctor, holdings.worked(roster, rings, doctor), shift)
}

// A shift that a doctor would receive, and a breach that it would have a part in.
pub data Overwork { received: ShiftId, breach: Breach }

pub spec fn is_overwork(roster: Roster, rings: [Ring], overwork: Overwork) -> Bool {
  is_traded(rings, overwork.received)
    and doctor_after(roster, rings, overwork.received) == overwork.breach.doctor
    and not is_within_for(roster, rings, overwork.received)
}

// As with a clash, the last ring is looked at first.
pub fn find_overwork(roster: Roster, rings: [Ring]) -> Overwork? {
  claim (result is none) == keeps_limits(roster, rings)
  claim if result is some(overwork) { is_overwork(roster, rings, overwork) }

  if roster.limits.are_off() or rings.is_empty() { return none }
  holdings = Holdings(roster, rings)
  for ring in reverse rings {
    for received in ring.shifts {
      breaches = breaches_for(roster, rings, holdings, received)
      if breaches.first() is some(breach) { return Overwork { received, breach } }
    }
  }

  none
}

pub spec fn are_sound(roster: Roster, wishes: Wishes, rings: [Ring]) -> Bool {
  (every ring in rings { is_agreed(roster, wishes, ring) })
    and are_apart(rings)
    and keeps_rest(roster, rings)
    and keeps_limits(roster, rings)
}

// Why some rings can't be accepted together.
pub type Obstacle = not_agreed | shift_used_twice | too_little_rest(Clash) | over_limit(Overwork)

pub spec fn is_obstacle(roster: Roster, wishes: Wishes, rings: [Ring], obstacle: Obstacle) -> Bool {
  match obstacle {
    :not_agreed => any ring in rings { not is_agreed(roster, wishes, ring) }
    :shift_used_twice => not are_apart(rings)
    :too_little_rest(clash) => is_clash(roster, rings, clash)
    :over_limit(overwork) => is_overwork(roster, rings, overwork)
  }
}

pub fn obstacle_to(roster: Roster, wishes: Wishes, rings: [Ring]) -> Obstacle? {
  claim (result is none) == are_sound(roster, wishes, rings)

  // The reason that's given is a true one.
  claim if result is some(obstacle) { is_obstacle(roster, wishes, rings, obstacle) }

  for ring in rings {
    if not check_agreed(roster, wishes, ring) { return :not_agreed }
  }

  if not check_apart(rings) { return :shift_used_twice }
  if find_clash(roster, rings) is some(clash) { return :too_little_rest(clash) }
  :over_limit(try find_overwork(roster, rings))
}

// No shift of these rings has begun. That's only asked of a ring as it's accepted, so it isn't part
// of being sound.
pub spec fn are_to_come(roster: Roster, rings: [Ring], now: Int) -> Bool {
  every ring in rings {
    every id in ring.shifts {
      if roster.shifts.get(id) is some(shift) { now < shift.start.instant() }
    }
  }
}

pub fn check_to_come(roster: Roster, rings: [Ring], now: Int) -> Bool {
  claim result == are_to_come(roster, rings, now)

  not rings.any(ring => ring.shifts.any(id => roster.has_begun(id, now)))
}
