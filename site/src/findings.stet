// What the page has worked out from the board. It's all derived, so none of it can go stale.
import ./desk
import ./rules/advice { too_close_shift, over_limits }
import ./rules/holdings { Holdings }
import ./rules/limits { Breach }
import ./rules/near_misses { near_misses }
import ./rules/proposal { propose }
import ./rules/ring { Ring, is_traded }
import ./rules/roster { ShiftId }
import ./rules/schedule { schedule }
import ./rules/shift { Shift }
import ./rules/survey { survey_of }
import ./rules/wishes { Arrow }
import ./wall_clock

// The start of the latest offer to have begun. To the searches that's as good as the time, and they
// needn't run again each minute.
live now = @offers
    .map(id => desk.roster.shifts[id].start.instant())
    .last_where(start => start <= wall_clock.minute)
  else Int.min_value()

pub live proposal = propose(desk.board, @now)
pub live survey = survey_of(desk.board, @proposal.rings, @now)
pub live suggestions = near_misses(desk.board, @proposal.rings, @now)

pub live listed = @proposal.rings
  + desk.board.accepted
  + @suggestions.map(miss => miss.ring)
  + @survey.others.map(other => other.ring)

pub live offers = desk.roster.in_order(desk.board.wishes.offers.keys())

live open_offers = desk.board.open_offers(@now)
live shifts_now = schedule(desk.board)
live holdings = Holdings(desk.roster, desk.board.accepted)
live accepted_arrows = Set.of(desk.board.accepted.flat_map(ring => ring.arrows()))
live proposed_arrows = Set.of(@proposal.rings.flat_map(ring => ring.arrows()))

// The rings that this one is checked with, itself included.
pub fn applied_with(ring: Ring) -> List<Ring> {
  planned = desk.board.accepted + @proposal.rings
  if @proposal.rings.has(ring) { return planned }
  if @suggestions.any(miss => miss.ring == ring) { return planned + [ring] }
  desk.board.accepted.filter(other => not other.shares_a_shift(ring)) + [ring]
}

pub fn has_begun(offer: ShiftId) -> Bool { desk.roster.has_begun(offer, @now) }

pub type Tone = accepted | proposed | open | blocked | spent

pub fn tone_of_offer(id: ShiftId) -> Tone {
  if is_traded(desk.board.accepted, id) { return :accepted }
  if is_traded(@proposal.rings, id) { :proposed } else { :open }
}

// The arrow is in an accepted or a proposed ring.
pub fn is_in_a_ring(arrow: Arrow) -> Bool {
  @accepted_arrows.has(arrow) or @proposed_arrows.has(arrow)
}

pub fn tone_of_arrow(arrow: Arrow) -> Tone {
  if @accepted_arrows.has(arrow) { return :accepted }
  if @proposed_arrows.has(arrow) { return :proposed }
  if is_spent(arrow) { return :spent }
  if too_close_by(arrow) is none and breaches_by(arrow).is_empty() { :open } else { :blocked }
}

// No new ring can use an arrow that has an accepted or begun shift at either end.
fn is_spent(arrow: Arrow) -> Bool {
  not @open_offers.has(arrow.from) or not @open_offers.has(arrow.to)
}

pub fn too_close_by(arrow: Arrow) -> Shift? {
  if is_spent(arrow) { return none }
  too_close_shift(@shifts_now, try desk.roster.owner(arrow.from), arrow, desk.roster.rest_hours)
}

pub fn breaches_by(arrow: Arrow) -> List<Breach> {
  if is_spent(arrow) { [] } else { over_limits(desk.roster, @holdings, arrow) }
}
