// What the page has worked out from the board. It's all derived, so none of it can go stale.
import ./desk
import ./rules/advice { in_the_way }
import ./rules/near_misses { near_misses }
import ./rules/proposal { propose }
import ./rules/ring { Ring, is_traded }
import ./rules/roster { ShiftId }
import ./rules/schedule { schedule }
import ./rules/shift { Shift }
import ./rules/survey { survey_of }
import ./rules/wishes { Arrow }

pub live proposal = propose(desk.board)
pub live survey = survey_of(desk.board, @proposal.rings)
pub live suggestions = near_misses(desk.board, @proposal.rings)

pub live listed = @proposal.rings
  + desk.board.accepted
  + @suggestions.map(miss => miss.ring)
  + @survey.others.map(other => other.ring)

pub live offers = desk.roster.in_order(desk.board.wishes.offers.keys())

live shifts_now = schedule(desk.board)
live accepted_arrows = Set.of(desk.board.accepted.flat_map(ring => ring.arrows()))
live proposed_arrows = Set.of(@proposal.rings.flat_map(ring => ring.arrows()))

// The rings that this one is checked with, itself included.
pub fn applied_with(ring: Ring) -> List<Ring> {
  planned = desk.board.accepted + @proposal.rings
  if @proposal.rings.has(ring) { return planned }
  if @suggestions.any(miss => miss.ring == ring) { return planned + [ring] }
  desk.board.accepted.filter(other => not other.shares_a_shift(ring)) + [ring]
}

pub type Tone = accepted | proposed | open | blocked | spent

pub fn tone_of_offer(id: ShiftId) -> Tone {
  if is_traded(desk.board.accepted, id) { return :accepted }
  if is_traded(@proposal.rings, id) { :proposed } else { :open }
}

pub fn tone_of_arrow(arrow: Arrow) -> Tone {
  if @accepted_arrows.has(arrow) { return :accepted }
  if @proposed_arrows.has(arrow) { return :proposed }
  if is_spent(arrow) { return :spent }
  if in_the_way_of(arrow) is none { :open } else { :blocked }
}

// No new ring can use an arrow that has an accepted shift at either end.
fn is_spent(arrow: Arrow) -> Bool {
  is_traded(desk.board.accepted, arrow.from) or is_traded(desk.board.accepted, arrow.to)
}

pub fn in_the_way_of(arrow: Arrow) -> Shift? {
  if is_spent(arrow) { return none }
  in_the_way(@shifts_now, try desk.roster.owner(arrow.from), arrow, desk.roster.rest_hours)
}
