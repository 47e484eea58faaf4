// The rings that close but weren't proposed, and what stands in the way of each.
import ./board { Board }
import ./checks { Obstacle, obstacle_to }
import ./ring { Ring }
import ./roster { ShiftId }
import ./search { find_rings }

// Nobody reads further down a list than this.
const most_listed = 100

// With no shift that has begun and no obstacle, the ring could be accepted now, in place of some of
// the proposal.
pub data Other { ring: Ring, begun: List<ShiftId>, obstacle: Obstacle? }
pub data Survey { others: List<Other>, is_complete: Bool }

pub fn survey_of(board: Board, proposed: [Ring], now: Int) -> Survey {
  // Rings with an accepted or begun shift are looked for last, so they can't crowd out the rest.
  arrows = board.wishes.arrows.keys()
  open_offers = board.open_offers(now)
  open = arrows.filter(arrow => open_offers.has(arrow.from))
  first = find_rings(board.roster, open, ring_limit: most_listed)
  all = find_rings(board.roster, arrows, ring_limit: most_listed)
  rings = Set.of(first.rings + all.rings).into_list()
  others = rings
    .filter(ring => not proposed.has(ring) and not board.accepted.has(ring))
    .map(ring => Other {
      ring,
      begun: ring.shifts.filter(id => board.roster.has_begun(id, now)),
      obstacle: obstacle_to(board.roster, board.wishes, copy board.accepted + [copy ring]),
    })

  Survey { others: others.sorted_by(other => rank(other)), is_complete: all.is_complete }
}

fn rank(other: Other) -> Int {
  if not other.begun.is_empty() { return 2 }
  match other.obstacle {
    none => 0
    some(:too_little_rest(_)) | some(:over_limit(_)) => 1
    else => 2
  }
}
