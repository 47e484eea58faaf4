// The rings that close but weren't proposed, and what stands in the way of each.
import ./board { Board }
import ./checks { Obstacle, obstacle_to }
import ./ring { Ring, is_traded }
import ./search { find_rings }

// Nobody reads further down a list than this.
const most_listed = 100

// With no obstacle, the ring could be accepted now, in place of some of the proposal.
pub data Other { ring: Ring, obstacle: Obstacle? }
pub data Survey { others: List<Other>, is_complete: Bool }

pub fn survey_of(board: Board, proposed: [Ring]) -> Survey {
  // Rings that use an accepted shift are looked for last, so that they can't crowd out the rest.
  arrows = board.wishes.arrows.keys()
  open = arrows.filter(arrow => not is_traded(board.accepted, arrow.from))
  first = find_rings(board.roster, open, ring_limit: most_listed)
  all = find_rings(board.roster, arrows, ring_limit: most_listed)
  rings = Set.of(first.rings + all.rings).into_list()
  others = rings
    .filter(ring => not proposed.has(ring) and not board.accepted.has(ring))
    .map(ring => Other {
      ring,
      obstacle: obstacle_to(board.roster, board.wishes, copy board.accepted + [copy ring]),
    })

  Survey { others: others.sorted_by(other => rank(other.obstacle)), is_complete: all.is_complete }
}

fn rank(obstacle: Obstacle?) -> Int {
  match obstacle {
    none => 0
    some(:too_little_rest(_)) => 1
    else => 2
  }
}
