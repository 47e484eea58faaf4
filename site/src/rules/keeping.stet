// Which accepted rings stay when the board changes under them.
import ./checks { Clash, are_apart, are_sound, check_agreed, is_clash, is_rested_for, obstacle_to }
import ./holdings { Holdings }
import ./limits { Load, breaches_of }
import ./ring { Ring, doctor_after, given_for, is_traded }
import ./roster { Roster, ShiftId }
import ./wishes { Wishes }

part keeping_lemmas

pub spec fn are_among(few: [Ring], rings: [Ring]) -> Bool {
  every ring in few { rings.has(ring) }
}

// `choice` has all of `kept` and perhaps more of `rings`, and passes every check.
pub spec fn is_sound_choice(
  roster: Roster,
  wishes: Wishes,
  choice: [Ring],
  kept: [Ring],
  rings: [Ring],
) -> Bool {
  are_among(kept, choice) and are_among(choice, rings) and are_sound(roster, wishes, choice)
}

// None of the other `rings` would work along with `kept`, whether one at a time or several at once.
pub spec fn is_all_that_works(roster: Roster, wishes: Wishes, kept: [Ring], rings: [Ring]) -> Bool {
  every choice: List<Ring> {
    if is_sound_choice(roster, wishes, choice, kept, rings) { are_among(choice, kept) }
  }
}

// The rings that still work together, in the order that they were accepted.
pub fn still_sound(roster: Roster, wishes: Wishes, rings: [Ring]) -> List<Ring> {
  proved require are_apart(rings)
  claim never panics
  claim are_sound(roster, wishes, result)
  claim are_among(result, rings)
  claim if are_sound(roster, wishes, rings) { result == rings }
  claim is_all_that_works(roster, wishes, result, rings)

  // A ring may have been dropped for clashing with one that then had to go too, so each is tried
  // again in its turn. `kept` has the rings that are sure to stay, and for now some that they rely
  // on.
  var kept = without_spoiled(roster, wishes, rings)
  var sure = copy kept
  for at, ring in rings {
    if sure.has(ring) { continue }
    if not kept.has(ring) {
      kept = completed(roster, wishes, copy sure + [copy ring], rings[at + 1..]) else continue
    }

    sure.push(ring)
  }

  rings.filter(ring => kept.has(ring))
}

// Drops rings until the rest pass every check. Dropping one gives its doctors their old shifts
// back, which may spoil another.
fn without_spoiled(roster: Roster, wishes: Wishes, rings: [Ring]) -> List<Ring> {
  claim are_sound(roster, wishes, result)
  claim are_among(result, rings)
  claim if are_sound(roster, wishes, rings) { result == rings }

  var kept: List<Ring> = copy rings
  while obstacle_to(roster, wishes, kept) is some(obstacle) {
    spoiled = match obstacle {
      :not_agreed => kept.find_where(ring => not check_agreed(roster, wishes, ring))
      :too_little_rest(clash) if roster.limits.are_off() =>
        kept.find_where(ring => ring.shifts.has(clash.received))
      :shift_used_twice => some(kept.size - 1)
      // Whether two rings fit within a limit depends on the others, so any that were left here
      // might keep out an earlier one.
      :too_little_rest(_) | :over_limit(_) => return []
    }

    _ = kept.remove(spoiled else panic("an obstacle comes from one of the rings"))
  }

  kept
}

// Adds to `together` whichever of `spare` it relies on to take shifts away. It's none if no choice
// of them would do.
pub fn completed(roster: Roster, wishes: Wishes, together: [Ring], spare: [Ring]) -> List<Ring>? {
  claim if result is some(more) {
    is_sound_choice(roster, wishes, more, together, together + spare)
  }

  claim if result is none {
    every choice: List<Ring> {
      not is_sound_choice(roster, wishes, choice, together, together + spare)
    }
  }

  obstacle = obstacle_to(roster, wishes, together) else return copy together
  left = spare.filter(ring => not together.has(ring))
  match obstacle {
    :too_little_rest(clash) => {
      helper = try left.first_where(ring => ring.shifts.has(clash.other))
      completed(roster, wishes, together + [helper], left)
    }
    // Any of a breach's shifts might be the one to go, so a ring is tried both in and out.
    :over_limit(_) => {
      if not breaches_without(roster, together, left).is_empty() { return none }
      helper = most_needed(roster, together, left) else try left.first()
      completed(roster, wishes, together + [helper], left)
        else completed(roster, wishes, together, left.filter(ring => ring != helper))
    }
    else => none
  }
}

// The breaches that would be left if the `spare` rings took their shifts away and gave none back.
fn breaches_without(roster: Roster, together: [Ring], spare: [Ring]) -> List<Load> {
  holdings = Holdings(roster, together)
  var breaches = List<Load>()
  for ring in reverse together {
    for received in ring.shifts {
      taken = roster.shifts.get(received) else continue
      doctor = doctor_after(roster, together, received) else continue
      stay = roster.look_up(holdings.of(doctor).filter(id => not is_traded(spare, id)))
      breaches += breaches_of(roster.limits, doctor, stay, taken)
    }
  }

  breaches
}

// A ring that eases the breach which fewest can, since that leads soonest to an answer.
fn most_needed(roster: Roster, together: [Ring], spare: [Ring]) -> Ring? {
  helpers = breaches_without(roster, together, [])
    .map(breach => spare.filter(ring => eases(roster, ring, breach)))
  (try helpers.min_by(rings => rings.size)).first()
}

// The ring takes one of the breach's shifts from its doctor.
fn eases(roster: Roster, ring: Ring, breach: Load) -> Bool {
  ring.shifts.any(id => {
    roster.shifts.get(id) is some(shift)
      and shift.doctor == breach.doctor
      and breach.shifts.has(shift)
  })
}
