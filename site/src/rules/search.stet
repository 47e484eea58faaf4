// Finds the closed rings that some arrows make. It doesn't look at rest.
import ./ring { Ring, largest_ring }
import ./roster { Roster, ShiftId }
import ./wishes { Arrow }

// Forty offers that all point at each other make millions of rings, so the search has to stop
// somewhere for the page to stay quick.
const usual_ring_limit = 3000
const step_limit = 300_000

pub data Found { rings: List<Ring>, is_complete: Bool }

type Search {
  doctors: Map<ShiftId, Text>,
  wanted: Map<ShiftId, List<ShiftId>>,
  ring_limit: Int,
  steps: Int = 0,
  rings: List<Ring> = [],
}

// The smallest rings come first. Each is listed once, beginning at its lowest id.
pub fn find_rings(roster: Roster, arrows: [Arrow], ring_limit: Int = usual_ring_limit) -> Found {
  var search = Search { doctors: Map(), wanted: Map(), ring_limit }
  for arrow in arrows.sorted_by(arrow => (Int(arrow.from), Int(arrow.to))) {
    search.doctors[arrow.from] = roster.shifts[arrow.from].doctor
    search.wanted.get_or_insert(arrow.from, []).push(arrow.to)
  }

  starts = search.wanted.keys()
  ways_back = starts.map(start => distances_to(start, arrows))
  for size in 2..=largest_ring {
    for at, start in starts {
      var path: List<ShiftId> = [start]
      search.extend(edit path, size, ways_back[at])
    }
  }

  Found { is_complete: not search.is_spent(), rings: search.rings }
}

// How many arrows it takes to reach `start` from each shift that could share a ring with it. Lower
// ids are left out, since their rings are found from them.
fn distances_to(start: ShiftId, arrows: [Arrow]) -> Map<ShiftId, Int> {
  var distances = Map<ShiftId, Int>()
  distances[start] = 0
  for distance in 1..largest_ring {
    for arrow in arrows {
      is_new = Int(arrow.from) > Int(start) and not distances.has(arrow.from)
      if is_new and distances.get(arrow.to) == distance - 1 { distances[arrow.from] = distance }
    }
  }

  distances
}

fn Search.is_spent(self) -> Bool { @rings.size >= @ring_limit or @steps >= step_limit }

// Adds every ring of this size that begins with `path`.
fn Search.extend(edit self, edit path: List<ShiftId>, size: Int, way_back: Map<ShiftId, Int>) {
  if path.size == size {
    @rings.push(Ring { shifts: path })
    return
  }

  for next in copy @wanted[path[path.size - 1]] {
    if @is_spent() { return }
    @steps += 1
    distance = way_back.get(next) else continue
    if distance > size - path.size { continue }
    if path.any(id => @doctors[id] == @doctors[next]) { continue }
    path.push(next)
    @extend(edit path, size, way_back)
    path.pop()
  }
}
