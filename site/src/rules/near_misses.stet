// Rings that lack just one arrow, so that the chief resident knows whom to ask.
import ./board { Board }
import ./checks { find_clash, find_overwork }
import ./ring { Ring, is_traded, largest_ring }
import ./roster { ShiftId }
import ./wishes { Arrow }

const most_suggested = 3
const most_chains = 200

// If `missing` were drawn, the ring would work alongside the accepted and proposed ones.
pub data NearMiss { ring: Ring, missing: Arrow }

// The largest come first, since one yes then helps the most people. No two share a shift.
pub fn near_misses(board: Board, proposed: [Ring], now: Int) -> List<NearMiss> {
  planned = board.accepted + proposed
  var found = List<NearMiss>()
  for chain in reverse chains_among(
    board,
    board.open_offers(now).filter(id => not is_traded(proposed, id)),
  ) {
    if found.size == most_suggested { break }
    ring = Ring.of(chain)
    missing = Arrow { from: chain[chain.size - 1], to: chain[0] }
    if board.wishes.arrows.has(missing) or found.any(other => other.ring.shares_a_shift(ring)) {
      continue
    }

    together = copy planned + [copy ring]
    if find_clash(board.roster, together) is none
        and find_overwork(board.roster, together) is none {
      found.push(NearMiss { ring, missing })
    }
  }

  found
}

// The paths along arrows that pass through two to five doctors, shortest first.
fn chains_among(board: Board, offers: Set<ShiftId>) -> List<List<ShiftId>> {
  var chains: List<List<ShiftId>> = offers.map(id => [id])
  var at = 0
  while at < chains.size and chains.size < most_chains + offers.size {
    chain = copy chains[at]
    at += 1
    if chain.size == largest_ring { break }
    for next in board.wishes.wanted_for(chain[chain.size - 1]) {
      is_new_doctor = chain.all(id => board.roster.owner(id) != board.roster.owner(next))
      if offers.has(next) and is_new_doctor { chains.push(copy chain + [next]) }
    }
  }

  copy chains[offers.size..]
}
