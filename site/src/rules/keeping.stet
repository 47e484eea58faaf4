// Which accepted rings stay when the board changes under them.
import ./checks {
  Clash, Obstacle, Overwork, are_apart, are_sound, breaches_for, check_agreed, is_clash,
  is_obstacle, is_overwork, is_rested_for, is_within_for, obstacle_to,
}
import ./holdings { Holdings, held_by }
import ./limits { Breach, breaches_of, fewer_are_within, filter_twice, is_within }
import ./ring { Ring, doctor_after, given_for, is_traded }
import ./roster { Roster, ShiftId }
import ./shift { Shift }
import ./wishes { Wishes }

part keeping_lemmas

pub spec fn are_among(few: [Ring], rings: [Ring]) -> Bool {
  every ring in few { rings.has(ring) }
}

// `choice` has all of `kept` and perhaps more of `rings`, and passes every check.
pub spec fn is_sound_choice(
  roster: Roster,
  wishes: Wishes,
  choice: [Ring],
  kept: [Ring],
  rings: [Ring],
) -> Bool {
  are_among(kept, choice)
    and (every ring in choice { kept.has(ring) or rings.has(ring) })
    and are_sound(roster, wishes, choice)
}

// None of the other `rings` would work along with `kept`, whether one at a time or several at once.
pub spec fn is_all_that_works(roster: Roster, wishes: Wishes, kept: [Ring], rings: [Ring]) -> Bool {
  every choice: List<Ring> {
    if is_sound_choice(roster, wishes, choice, kept, rings) { are_among(choice, kept) }
  }
}

// The rings that still work together, in the order that they were accepted.
pub fn still_sound(roster: Roster, wishes: Wishes, rings: [Ring]) -> List<Ring> {
  proved require are_apart(rings)
  claim never panics
  claim are_sound(roster, wishes, result)
  claim are_among(result, rings)
  claim if are_sound(roster, wishes, rings) { result == rings }
  claim is_all_that_works(roster, wishes, result, rings)

  // A ring may have been dropped for clashing with one that then had to go too, so each is tried
  // again in its turn. `kept` has the rings that are sure to stay, and for now some that they rely
  // on.
  var kept = sure_to_stay(roster, wishes, rings)
  var sure = copy kept
  proof apart_rings_differ(sure)
  for at, ring in rings {
    invariant are_sound(roster, wishes, kept) and are_among(sure, kept) and are_among(kept, rings)
    invariant has_no_repeats(sure)
    invariant if are_sound(roster, wishes, rings) { are_among(rings, sure) }
    invariant every choice: List<Ring> {
      if is_sound_choice(roster, wishes, choice, sure, rings) {
        every tried in rings[..at] { sure.has(tried) or not choice.has(tried) }
      }
    }

    if sure.has(ring) { continue }
    if not kept.has(ring) {
      kept = completed(roster, wishes, copy sure + [copy ring], rings[at + 1..]) else continue
    }

    sure.push(ring)
  }

  proof filter_keeps_apart(rings, ring => kept.has(ring))
  proof sound_in_any_order(roster, wishes, kept, rings.filter(ring => kept.has(ring)))
  rings.filter(ring => kept.has(ring))
}

// Some rings that pass every check together, and that stay whatever becomes of the others. It drops
// rings one at a time, each of which may spoil another by handing its shifts back. But with a limit
// on, it's sure of none as soon as rest or a limit is broken, and leaves every ring to be tried in
// its turn.
fn sure_to_stay(roster: Roster, wishes: Wishes, rings: [Ring]) -> List<Ring> {
  claim are_sound(roster, wishes, result)
  claim are_among(result, rings)
  claim if are_sound(roster, wishes, rings) { result == rings }

  var kept: List<Ring> = copy rings
  while obstacle_to(roster, wishes, kept) is some(obstacle) {
    spoiled = match obstacle {
      :not_agreed => kept.find_where(ring => not check_agreed(roster, wishes, ring))
      :shift_used_twice => some(kept.size - 1)
      // This changes the answer. With the limits off, the later ring of a clash goes, even if an
      // earlier one than either relies on it.
      :too_little_rest(clash) if roster.limits.are_off() =>
        kept.find_where(ring => ring.shifts.has(clash.received))
      // Whether two rings fit within a limit depends on the others, so any that were left here
      // might keep out an earlier one.
      :too_little_rest(_) | :over_limit(_) => return []
    }

    _ = kept.remove(spoiled else panic("an obstacle comes from one of the rings"))
  }

  kept
}

// Adds to `together` whichever of `spare` it relies on to take shifts away. It's none if no choice
// of them would do.
pub fn completed(roster: Roster, wishes: Wishes, together: [Ring], spare: [Ring]) -> List<Ring>? {
  claim if result is some(more) { is_sound_choice(roster, wishes, more, together, spare) }

  claim if result is none and has_no_repeats(together) {
    every choice: List<Ring> { not is_sound_choice(roster, wishes, choice, together, spare) }
  }

  var attempts: List<Attempt> = [Attempt { together, spare }]
  while not attempts.is_empty() {
    invariant every attempt in attempts { narrows(attempt, together, spare) }
    invariant every choice: List<Ring> {
      if has_no_repeats(together) and is_sound_choice(roster, wishes, choice, together, spare) {
        any attempt in attempts { leads_to(roster, wishes, attempt, choice) }
      }
    }

    attempt = attempts.remove(attempts.size - 1)
    obstacle = obstacle_to(roster, wishes, attempt.together) else return attempt.together
    attempts += ways_round(roster, wishes, attempt, obstacle)
  }

  none
}

// Rings that are taken, and others that still may be.
data Attempt { together: List<Ring>, spare: List<Ring> }

// The attempts that might get past the obstacle. Any of a breach's shifts might be the one to go,
// so a ring that could help is tried in, and failing that, out. The one to try first is last.
fn ways_round(
  roster: Roster,
  wishes: Wishes,
  attempt: Attempt,
  obstacle: Obstacle,
) -> List<Attempt> {
  proved require is_obstacle(roster, wishes, attempt.together, obstacle)
  claim every next in result { narrows(next, attempt.together, attempt.spare) }
  claim every choice: List<Ring> {
    if has_no_repeats(attempt.together) and leads_to(roster, wishes, attempt, choice) {
      any next in result { leads_to(roster, wishes, next, choice) }
    }
  }

  together = attempt.together
  left = attempt.spare.filter(ring => not together.has(ring))
  helper = helper_for(roster, wishes, together, left, obstacle) else return []
  spare = left.filter(ring => ring != helper)
  ways: List<Attempt> = [
    Attempt { together, spare },
    Attempt { together: together + [copy helper], spare },
  ]
  prove every choice: List<Ring> {
    if leads_to(roster, wishes, attempt, choice) {
      leads_to(roster, wishes, ways[Int(choice.has(helper))], choice)
    }
  }

  ways
}

// One of `spare` that might help, or none if no choice of them would do.
fn helper_for(
  roster: Roster,
  wishes: Wishes,
  together: [Ring],
  spare: [Ring],
  obstacle: Obstacle,
) -> Ring? {
  proved require is_obstacle(roster, wishes, together, obstacle)
  claim if result is some(helper) { spare.has(helper) }
  claim if result is none and has_no_repeats(together) {
    every choice: List<Ring> { not is_sound_choice(roster, wishes, choice, together, spare) }
  }

  match obstacle {
    :too_little_rest(clash) => {
      prove every choice: List<Ring> {
        if is_sound_choice(roster, wishes, choice, together, spare) {
          is_traded(spare, clash.other)
        }
      } by {
        only_a_new_trade_mends(roster, wishes, together, choice, clash)
      }

      spare.first_where(ring => ring.shifts.has(clash.other))
    }
    :over_limit(overwork) => {
      prove every choice: List<Ring> {
        if is_sound_choice(roster, wishes, choice, together, spare) {
          could_keep_limits(roster, together, spare) and not spare.is_empty()
        }
      } by {
        only_spare_rings_ease(roster, wishes, together, choice, spare, overwork)
      }

      if is_hopeless(roster, together, spare) { return none }
      most_needed(roster, together, spare) else spare.first()
    }
    else => {
      prove every choice: List<Ring> {
        if has_no_repeats(together) and is_sound_choice(roster, wishes, choice, together, spare) {
          are_apart(together)
        }
      } by {
        fewer_are_apart(together, choice)
      }

      none
    }
  }
}

// A limit would be broken even if the `spare` rings took their shifts away and gave none back.
fn is_hopeless(roster: Roster, together: [Ring], spare: [Ring]) -> Bool {
  claim result != could_keep_limits(roster, together, spare)

  holdings = Holdings(roster, together)
  for ring in reverse together {
    for received in ring.shifts {
      if stays_in_a_breach(roster, together, holdings, spare, received) { return true }
    }
  }

  false
}

fn stays_in_a_breach(
  roster: Roster,
  together: [Ring],
  holdings: Holdings,
  spare: [Ring],
  received: ShiftId,
) -> Bool {
  proved require holdings.is_of(roster, together)
  claim result != could_be_within(roster, together, spare, received)

  taken = roster.shifts.get(received) else return false
  doctor = doctor_after(roster, together, received) else return false
  staying = roster.look_up(holdings.of(doctor).filter(id => not is_traded(spare, id)))
  prove identical(staying, staying_with(roster, together, spare, doctor))
  not breaches_of(roster.limits, doctor, staying, taken).is_empty()
}

// A ring that eases the breach which fewest can, since that leads soonest to an answer.
fn most_needed(roster: Roster, together: [Ring], spare: [Ring]) -> Ring? {
  claim if result is some(ring) { spare.has(ring) }

  holdings = Holdings(roster, together)
  helpers = together.reversed()
    .flat_map(ring => ring.shifts)
    .flat_map(received => breaches_for(roster, together, holdings, received))
    .map(breach => spare.filter(ring => eases(roster, ring, breach)))
  (try helpers.min_by(rings => rings.size)).first()
}

// The ring takes one of the breach's shifts from its doctor.
fn eases(roster: Roster, ring: Ring, breach: Breach) -> Bool {
  ring.shifts.any(id => {
    roster.shifts.get(id) is some(shift)
      and shift.doctor == breach.doctor
      and breach.shifts.has(shift)
  })
}
