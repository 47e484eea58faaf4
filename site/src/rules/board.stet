// The roster, the wishes and the accepted rings, as one value that can't break the page's rules.
import json { Json }
import ./checks {
  are_apart, are_sound, are_to_come, check_to_come, is_agreed, keeps_limits, keeps_rest,
  obstacle_to,
}
import ./clearing_lemmas { fewer_shifts_spoil_nothing }
import ./keeping { is_all_that_works, still_sound }
import ./limits { Limits }
import ./revision {
  doctors_after, is_allowed, is_drawn_after, is_offered_after, limits_after, rest_hours_after,
  shift_after,
}
import ./ring { Ring, is_traded }
import ./roster { Roster, ShiftId }
import ./shift { RestHours, Shift }
import ./wishes { Arrow, Wishes }

pub type Board {
  pub readonly roster: Roster,
  pub readonly wishes: Wishes,
  pub readonly accepted: List<Ring>,
}
  // Everyone in a ring gives exactly one shift, and receives one that they agreed to.
  claim every ring in @accepted { is_agreed(@roster, @wishes, ring) }
  // No shift appears in two accepted rings.
  claim are_apart(@accepted)
  // Rest is checked with all accepted rings applied together.
  claim keeps_rest(@roster, @accepted)
  // So are the limits: no shift that changes hands has a part in breaking one.
  claim keeps_limits(@roster, @accepted)
  claim every id in @wishes.offers { @roster.shifts.has(id) }

pub fn Board.new(roster: Roster) -> Board { Board { roster, wishes: Wishes(), accepted: [] } }

pub data AlreadyBegun {}

// Accepts all of the rings or none, since some only work together.
pub fn Board.accept(edit self, rings: [Ring], now: Int) {
  claim succeeds
    == (are_to_come(@roster, rings, now) and are_sound(@roster, @wishes, old @accepted + rings))
  claim @accepted == if succeeds { old @accepted + rings } else { old @accepted }
  claim identical(self, Board { ..old self, accepted: @accepted })

  if not check_to_come(@roster, rings, now) { fail AlreadyBegun {} }
  together = @accepted + rings
  if obstacle_to(@roster, @wishes, together) is some(obstacle) { fail obstacle }
  @accepted = together
}

// The offers that a new ring could still go through.
pub fn Board.open_offers(self, now: Int) -> Set<ShiftId> {
  @wishes.offers.filter(id => not is_traded(@accepted, id) and not @roster.has_begun(id, now))
}

// A ring that relied on this one to take a shift away is withdrawn with it.
pub fn Board.withdraw(edit self, ring: Ring) {
  spec others = (old @accepted).filter(other => other != ring)
  claim every kept in @accepted { kept != ring and (old @accepted).has(kept) }
  claim if are_sound(@roster, @wishes, others) { @accepted == others }
  claim is_all_that_works(@roster, @wishes, @accepted, others)
  claim identical(self, Board { ..old self, accepted: @accepted })

  @accepted = still_sound(@roster, @wishes, @accepted.filter(other => other != ring))
}

pub type Change =
  | set_rest(RestHours)
  | set_limits(Limits)
  | add_doctor(Text)
  | rename_doctor(from: Text, to: Text)
  | remove_doctor(Text)
  | add_shift(Shift)
  | replace_shift(ShiftId, Shift)
  | remove_shift(ShiftId)
  | offer(ShiftId)
  | take_back(ShiftId)
  | draw(Arrow)
  | erase(Arrow)

// Makes the change, and withdraws any accepted ring that it spoils.
pub fn Board.revise(edit self, change: Change) {
  spec before = old self
  claim succeeds == is_allowed(change, before.roster)
  claim if fails { identical(self, old self) }

  // It makes the change that was asked for, and no other.
  claim if succeeds {
    @roster.rest_hours == rest_hours_after(change, before.roster)
  }

  claim if succeeds { @roster.limits == limits_after(change, before.roster) }
  claim if succeeds { @roster.doctors == doctors_after(change, before.roster) }
  claim if succeeds {
    every id: ShiftId {
      @roster.shifts.get(id) == shift_after(change, before.roster, id)
    }
  }

  claim if succeeds {
    every id: ShiftId {
      @wishes.offers.has(id) == is_offered_after(change, before, id)
    }
  }

  claim if succeeds {
    every arrow: Arrow {
      @wishes.arrows.has(arrow) == is_drawn_after(change, before, arrow)
    }
  }

  // A new name never makes one person of two, or two of one.
  claim if change is :rename_doctor(_, _) {
    every a, first in before.roster.shifts {
      every b, second in before.roster.shifts {
        (@roster.owner(a) == @roster.owner(b)) == (first.doctor == second.doctor)
      }
    }
  }

  // Only the rings that it spoils are withdrawn.
  claim every ring in @accepted { (old @accepted).has(ring) }
  claim if are_sound(@roster, @wishes, old @accepted) { @accepted == old @accepted }
  claim is_all_that_works(@roster, @wishes, @accepted, old @accepted)

  // Nobody's agreement carries over to a shift that isn't the one they agreed to.
  claim if succeeds
      and change is :replace_shift(id, shift)
      and (old @roster).shifts.get(id) != shift {
    every arrow in @wishes.arrows { arrow.from != id and arrow.to != id }
  }

  var roster = @roster, wishes = @wishes
  apply(change, edit roster, edit wishes)
  self = Board { accepted: still_sound(roster, wishes, @accepted), roster, wishes }
}

// Makes the changes as one. One at a time, a ring might be withdrawn to make room for
// another that a later change spoils anyway.
pub fn Board.revised(self, changes: [Change]) -> Board {
  claim if succeeds {
    every ring in result.accepted { @accepted.has(ring) }
  }

  claim if succeeds and are_sound(result.roster, result.wishes, @accepted) {
    result.accepted == @accepted
  }

  claim if succeeds {
    is_all_that_works(result.roster, result.wishes, result.accepted, @accepted)
  }

  var next = @without_rings()
  for change in changes { next.revise(change) }
  Board { ..next, accepted: still_sound(next.roster, next.wishes, @accepted) }
}

pub fn Board.without_rings(self) -> Board { Board { ..self, accepted: [] } }

// Takes shifts that are in no accepted ring off the roster and the canvas. That spoils no ring.
pub fn Board.without_shifts(self, ids: Set<ShiftId>) -> Board {
  proved require every id in ids { not is_traded(@accepted, id) }
  claim result.is_without(self, ids)

  var roster = @roster, wishes = @wishes
  roster.remove_shifts(ids)
  wishes.take_back_all(ids)
  prove every ring in @accepted {
    every at in 0..ring.shifts.size {
      not ids.has(ring.arrow(at).from) and not ids.has(ring.arrow(at).to)
    }
  }

  prove every ring in @accepted {
    every at in 0..ring.shifts.size {
      @wishes.arrows.has(ring.arrow(at)) and wishes.arrows.has(ring.arrow(at))
    }
  }

  proof fewer_shifts_spoil_nothing(@roster, roster, @wishes, @accepted, ids)
  Board { roster, wishes, accepted: @accepted }
}

// This is `before` less those shifts, their offers and their arrows, with nothing else changed.
pub spec fn Board.is_without(self, before: Board, ids: Set<ShiftId>) -> Bool {
  @accepted == before.accepted
    and @roster.is_without(before.roster, ids)
    and (every id: ShiftId {
      @wishes.offers.has(id) == (before.wishes.offers.has(id) and not ids.has(id))
    })
    and every arrow: Arrow {
      @wishes.arrows.has(arrow)
        == (before.wishes.arrows.has(arrow) and not ids.has(arrow.from) and not ids.has(arrow.to))
    }
}

fn apply(change: Change, edit roster: Roster, edit wishes: Wishes) {
  match change {
    :set_rest(hours) => roster.set_rest_hours(hours)
    :set_limits(limits) => roster.set_limits(limits)
    :add_doctor(name) => _ = roster.add_doctor(name)
    :rename_doctor(from, to) => roster.rename_doctor(from, to)
    :remove_doctor(name) => roster.remove_doctor(name)
    :add_shift(shift) => _ = roster.add_shift(shift)
    :replace_shift(id, shift) => {
      if roster.shifts.get(id) != shift { wishes.erase_around(id) }
      roster.replace_shift(id, shift)
    }
    :remove_shift(id) => {
      wishes.take_back(id)
      roster.remove_shift(id)
    }
    :offer(id) => if roster.shifts.has(id) { wishes.offer(id) }
    :take_back(id) => wishes.take_back(id)
    :draw(arrow) => if roster.owner(arrow.from) != roster.owner(arrow.to) { wishes.draw(arrow) }
    :erase(arrow) => wishes.erase(arrow)
  }
}

pub data SavedBoard is Json { roster: Roster, wishes: Wishes, accepted: List<Ring> }

// A saved board is checked again as it's read, so one that was edited by hand can't break the
// rules.
pub Board is StandIn {
  fn stand_in(self) -> SavedBoard {
    SavedBoard { roster: @roster, wishes: @wishes, accepted: @accepted }
  }

  fn from_stand_in(take saved: SavedBoard) -> Board? {
    SavedBoard { roster, wishes, accepted } = take saved
    if not wishes.offers.all(id => roster.shifts.has(id)) { return none }
    if obstacle_to(roster, wishes, accepted) is not none { return none }
    Board { roster, wishes, accepted }
  }
}
