// Chooses the rings that trade the most shifts, and that work together with the accepted ones. The
// search only proposes: its answer goes through the same proved check as anything that's accepted.
import ./board { Board }
import ./checks { are_sound, are_to_come, check_to_come, find_clash, obstacle_to }
import ./ring { Ring, is_traded }
import ./roster { ShiftId }
import ./schedule { schedule }
import ./search { find_rings }
import ./shift { are_rested }
import ./wishes { Arrow }

// How many times one ring may be compared with another before the best choice so far has to do.
const usual_work_limit = 150_000

// `is_best` is false if the search stopped before it had tried everything.
pub data Proposal { rings: List<Ring>, is_best: Bool }

// `needs` has the shifts that other rings have to trade away before this one's doctors are rested.
data Candidate { ring: Ring, needs: List<ShiftId> }

type Chooser {
  board: read Board,
  candidates: List<Candidate>,
  work_left: Int,
  best: List<Ring> = [],
}

pub fn propose(board: Board, now: Int, work_limit: Int = usual_work_limit) -> Proposal {
  claim are_sound(board.roster, board.wishes, board.accepted + result.rings)
  claim are_to_come(board.roster, result.rings, now)

  first = choose(board, blockers_by_arrow(board, now), work_limit)
  rings = if first.is_best { first.rings } else { filled_out(board, first.rings, now) }
  if obstacle_to(board.roster, board.wishes, board.accepted + rings) is not none {
    panic("the proposed rings don't work together")
  }

  if not check_to_come(board.roster, rings, now) { panic("a proposed shift has begun") }
  Proposal { rings, is_best: first.is_best }
}

// The best choice that's found among the rings that these arrows make.
fn choose(board: Board, blockers: Map<Arrow, List<ShiftId>>, work_limit: Int) -> Proposal {
  found = find_rings(board.roster, blockers.keys())
  candidates = found.rings.map(ring => Candidate {
    ring,
    needs: ring.arrows().flat_map(arrow => blockers[arrow]),
  })

  var chooser = Chooser { board, candidates, work_left: work_limit }
  chooser.explore([], List.filled_by(found.rings.size, at => at))
  Proposal { rings: chooser.best, is_best: found.is_complete and chooser.work_left > 0 }
}

// Adds to a choice that was cut short, until no ring is found that works beside it. It only follows
// arrows with nothing in their way, so it spends no work on rings that rely on others.
fn filled_out(board: Board, chosen: [Ring], now: Int) -> List<Ring> {
  var planned = copy board, more: List<Ring> = copy chosen
  loop {
    planned.accept(more, now) catch _ { panic("the chosen rings don't work together") }
    clear = blockers_by_arrow(planned, now).filter((_, in_the_way) => in_the_way.is_empty())
    more = choose(planned, clear, usual_work_limit).rings
    if more.is_empty() { return copy planned.accepted[board.accepted.size..] }
  }
}

// The arrows that a new ring could use, each with the other shifts that its doctor would have to be
// rid of. An arrow is left out if one of those can't be traded.
fn blockers_by_arrow(board: Board, now: Int) -> Map<Arrow, List<ShiftId>> {
  shifts = schedule(board)
  open = board.open_offers(now)
  var held = Map<Text, List<ShiftId>>()
  for id, shift in shifts { held.get_or_insert(shift.doctor, []).push(id) }

  var blockers = Map<Arrow, List<ShiftId>>()
  for arrow in board.wishes.arrows {
    if not open.has(arrow.from) or not open.has(arrow.to) { continue }
    in_the_way = held[shifts[arrow.from].doctor].filter(id => {
      id != arrow.from and not are_rested(shifts[id], shifts[arrow.to], board.roster.rest_hours)
    })

    if in_the_way.all(id => open.has(id)) { blockers[arrow] = in_the_way }
  }

  blockers
}

// Tries the ways to add to `chosen` from `open`, all of which fit with what's chosen. Both hold
// positions in `candidates`.
fn Chooser.explore(edit self, chosen: [Int], open: [Int]) {
  traded = @shifts_in(chosen)
  missing = chosen.flat_map(at => @candidates[at].needs).filter(id => not traded.has(id))
  if missing.is_empty() and traded.size > shift_count(@best) {
    @best = chosen.map(at => @candidates[at].ring)
  }

  var left: List<Int> = copy open
  while @work_left > 0 and not left.is_empty() {
    @work_left -= left.size
    reachable = @shifts_in(left)
    if traded.size + reachable.size <= shift_count(@best) { return }
    if not missing.all(id => reachable.has(id)) { return }

    // A shift that's needed, or else one that few rings can help, leads soonest to an answer.
    urgent = copy missing.first() else reachable.keys().min_by(id => reachable[id]) else return
    position = left.find_where(at => @candidates[at].ring.shifts.has(urgent))
    next = left.remove(position else panic("a shift that's reachable is in a ring"))
    @explore(chosen + [next], left.filter(other => @fit_together(next, other)))
  }
}

// How many of these rings each shift is in.
fn Chooser.shifts_in(self, positions: [Int]) -> Map<ShiftId, Int> {
  var counts = Map<ShiftId, Int>()
  for at in positions {
    for id in @candidates[at].ring.shifts { counts.increment(id) }
  }

  counts
}

// They share no shift, and no doctor receives one from each with too little rest between.
fn Chooser.fit_together(self, first: Int, second: Int) -> Bool {
  (a, b, roster) = (@candidates[first].ring, @candidates[second].ring, @board.roster)
  if a.shares_a_shift(b) { return false }
  for i in 0..a.size() {
    for j in 0..b.size() {
      (one, other) = (a.arrow(i), b.arrow(j))
      if roster.owner(one.from) != roster.owner(other.from) { continue }
      if not are_rested(roster.shifts[one.to], roster.shifts[other.to], roster.rest_hours) {
        return false
      }
    }
  }

  true
}

pub fn shift_count(rings: [Ring]) -> Int { rings.sum(ring => ring.size()) }

// The other proposed rings that have to be accepted with this one, because they take away a shift
// that would leave one of its doctors short of rest.
pub fn supports_of(board: Board, proposed: [Ring], ring: Ring) -> List<Ring> {
  var together = board.accepted + [ring]
  while find_clash(board.roster, together) is some(clash) {
    if is_traded(together, clash.other) { break }
    together.push(proposed.first_where(other => other.shifts.has(clash.other)) else break)
  }

  copy together[board.accepted.size + 1..]
}
