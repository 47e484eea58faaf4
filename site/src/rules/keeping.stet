// Which accepted rings stay when the board changes under them.
import ./checks { Clash, are_apart, are_sound, check_agreed, is_clash, is_rested_for, obstacle_to }
import ./ring { Ring, given_for, is_traded }
import ./roster { Roster, ShiftId }
import ./wishes { Wishes }

part keeping_lemmas

pub spec fn are_among(few: [Ring], rings: [Ring]) -> Bool {
  every ring in few { rings.has(ring) }
}

// `choice` has all of `kept` and perhaps more of `rings`, and passes every check.
pub spec fn is_sound_choice(
  roster: Roster,
  wishes: Wishes,
  choice: [Ring],
  kept: [Ring],
  rings: [Ring],
) -> Bool {
  are_among(kept, choice) and are_among(choice, rings) and are_sound(roster, wishes, choice)
}

// None of the other `rings` would work along with `kept`, whether one at a time or several at once.
pub spec fn is_all_that_works(roster: Roster, wishes: Wishes, kept: [Ring], rings: [Ring]) -> Bool {
  every choice: List<Ring> {
    if is_sound_choice(roster, wishes, choice, kept, rings) { are_among(choice, kept) }
  }
}

// The rings that still work together, in the order that they were accepted.
pub fn still_sound(roster: Roster, wishes: Wishes, rings: [Ring]) -> List<Ring> {
  proved require are_apart(rings)
  claim never panics
  claim are_sound(roster, wishes, result)
  claim are_among(result, rings)
  claim if are_sound(roster, wishes, rings) { result == rings }
  claim is_all_that_works(roster, wishes, result, rings)

  var kept = without_spoiled(roster, wishes, rings)

  // A ring may have been dropped for clashing with one that then had to go too.
  for at, ring in rings {
    invariant every choice: List<Ring> {
      if is_sound_choice(roster, wishes, choice, kept, rings) {
        every tried in rings[..at] { kept.has(tried) or not choice.has(tried) }
      }
    }

    if kept.has(ring) { continue }
    if with_put_back(roster, wishes, kept, ring, rings) is some(more) { kept = more }
  }

  kept
}

// Drops rings until the rest pass every check. Dropping one gives its doctors their old shifts
// back, which may spoil another.
fn without_spoiled(roster: Roster, wishes: Wishes, rings: [Ring]) -> List<Ring> {
  claim are_sound(roster, wishes, result)
  claim are_among(result, rings)
  claim if are_sound(roster, wishes, rings) { result == rings }

  var kept: List<Ring> = copy rings
  while obstacle_to(roster, wishes, kept) is some(obstacle) {
    spoiled = match obstacle {
      :not_agreed => kept.find_where(ring => not check_agreed(roster, wishes, ring))
      :too_little_rest(clash) => kept.find_where(ring => ring.shifts.has(clash.received))
      :shift_used_twice => some(kept.size - 1)
    }

    _ = kept.remove(spoiled else panic("an obstacle comes from one of the rings"))
  }

  kept
}

// Adds `ring` to `kept`, with whichever of `rings` it relies on to take away a shift that's too
// close. It's none if no choice of them would do.
fn with_put_back(
  roster: Roster,
  wishes: Wishes,
  kept: [Ring],
  ring: Ring,
  rings: [Ring],
) -> List<Ring>? {
  proved require are_apart(rings) and are_among(kept, rings) and rings.has(ring)
  claim if result is some(more) {
    more.has(ring) and is_sound_choice(roster, wishes, more, kept, rings)
  }

  claim if result is none {
    every choice: List<Ring> {
      not (choice.has(ring) and is_sound_choice(roster, wishes, choice, kept, rings))
    }
  }

  var together = rings.filter(other => other == ring or kept.has(other))

  // No shift is in two of them, so that's never the obstacle.
  proof filter_keeps_apart(rings, other => other == ring or kept.has(other))
  while obstacle_to(roster, wishes, together) is some(obstacle) {
    invariant together.has(ring) and are_among(kept, together) and are_among(together, rings)
    invariant are_apart(together)
    invariant every choice: List<Ring> {
      if choice.has(ring) and is_sound_choice(roster, wishes, choice, kept, rings) {
        are_among(together, choice)
      }
    }

    :too_little_rest(clash) = obstacle else return none
    prove every choice: List<Ring> {
      if is_sound_choice(roster, wishes, choice, together, rings) {
        is_traded(choice, clash.other) and not is_traded(together, clash.other)
      }
    } by {
      only_a_new_trade_mends(roster, wishes, together, choice, clash)
    }

    if is_traded(together, clash.other) or not is_traded(rings, clash.other) { return none }
    proof filter_keeps_apart(rings, other => other.shifts.has(clash.other) or together.has(other))
    together = rings.filter(other => other.shifts.has(clash.other) or together.has(other))
  }

  together
}
