// Chooses the rings that trade the most shifts, and that work together with the accepted ones. The
// search only proposes: its answer goes through the same proved check as anything that's accepted.
import ./board { Board }
import ./checks { are_sound, are_to_come, check_to_come, obstacle_to }
import ./headroom { Headroom }
import ./keeping { completed }
import ./ring { Ring }
import ./roster { ShiftId }
import ./schedule { schedule }
import ./search { find_rings }
import ./shift { are_rested }
import ./wishes { Arrow }

// How many times one ring may be compared with another before the best choice so far has to do.
const usual_work_limit = 150_000

// `is_best` is false if the search stopped before it had tried everything.
pub data Proposal { rings: List<Ring>, is_best: Bool }

// `needs` has the shifts that other rings have to trade away before this one's doctors are rested.
data Candidate { ring: Ring, needs: List<ShiftId> }

type Chooser {
  board: read Board,
  candidates: List<Candidate>,
  headroom: Headroom,
  work_left: Int,
  best: List<Ring> = [],
}

pub fn propose(board: Board, now: Int, work_limit: Int = usual_work_limit) -> Proposal {
  claim are_sound(board.roster, board.wishes, board.accepted + result.rings)
  claim are_to_come(board.roster, result.rings, now)

  first = choose(board, blockers_by_arrow(board, now, relies_on_others: true), now, work_limit)
  rings = if first.is_best { first.rings } else { filled_out(board, first.rings, now) }
  if obstacle_to(board.roster, board.wishes, board.accepted + rings) is not none {
    panic("the proposed rings don't work together")
  }

  if not check_to_come(board.roster, rings, now) { panic("a proposed shift has begun") }
  Proposal { rings, is_best: first.is_best }
}

// The best choice that's found among the rings that these arrows make.
fn choose(
  board: Board,
  blockers: Map<Arrow, List<ShiftId>>,
  now: Int,
  work_limit: Int,
) -> Proposal {
  found = find_rings(board.roster, blockers.keys())
  candidates = found.rings.map(ring => Candidate {
    ring,
    needs: ring.arrows().flat_map(arrow => blockers[arrow]),
  })

  headroom = Headroom(board, board.open_offers(now))
  var chooser = Chooser { board, candidates, headroom, work_left: work_limit }
  chooser.explore([], List.filled_by(found.rings.size, at => at))
  Proposal { rings: chooser.best, is_best: found.is_complete and chooser.work_left > 0 }
}

// Adds to a choice that was cut short, until no ring is found that works beside it. It only follows
// arrows with nothing in their way, so it spends no work on rings that rely on others.
fn filled_out(board: Board, chosen: [Ring], now: Int) -> List<Ring> {
  var planned = copy board, more: List<Ring> = copy chosen
  loop {
    planned.accept(more, now) catch _ { panic("the chosen rings don't work together") }
    clear = blockers_by_arrow(planned, now, relies_on_others: false)
    more = choose(planned, clear, now, usual_work_limit).rings
    if more.is_empty() { return copy planned.accepted[board.accepted.size..] }
  }
}

// The arrows that a new ring could use, each with the other shifts that its doctor would have to be
// rid of to be rested. An arrow is left out if no other trades could make it rested and within the
// limits, or if it needs any and mayn't rely on them.
fn blockers_by_arrow(board: Board, now: Int, relies_on_others: Bool) -> Map<Arrow, List<ShiftId>> {
  shifts = schedule(board)
  open = board.open_offers(now)
  var held = Map<Text, List<ShiftId>>()
  for id, shift in shifts { held.get_or_insert(shift.doctor, []).push(id) }

  var blockers = Map<Arrow, List<ShiftId>>(), headroom = Headroom(board, open)
  for arrow in board.wishes.arrows {
    if not open.has(arrow.from) or not open.has(arrow.to) { continue }
    doctor = shifts[arrow.from].doctor
    in_the_way = held[doctor].filter(id => {
      id != arrow.from and not are_rested(shifts[id], shifts[arrow.to], board.roster.rest_hours)
    })

    if not in_the_way.all(id => relies_on_others and open.has(id)) { continue }
    if headroom.has_room(doctor, [], arrow.to, id => relies_on_others or id == arrow.from) {
      blockers[arrow] = in_the_way
    }
  }

  blockers
}

// Tries the ways to add to `chosen` from `open`, all of which fit with what's chosen. Both hold
// positions in `candidates`.
fn Chooser.explore(edit self, chosen: [Int], open: [Int]) {
  traded = @shifts_in(chosen)
  missing = chosen.flat_map(at => @candidates[at].needs).filter(id => not traded.has(id))
  gains = @gains_in(chosen)
  strained = @strained(gains, traded)
  if missing.is_empty() and strained.is_empty() and traded.size > shift_count(@best) {
    @best = chosen.map(at => @candidates[at].ring)
  }

  var left = @with_room(open, gains, traded)
  while @work_left > 0 and not left.is_empty() {
    @work_left -= left.size
    reachable = @shifts_in(left)
    if traded.size + reachable.size <= shift_count(@best) { return }
    if not missing.all(id => reachable.has(id)) { return }
    for doctor, _ in strained {
      stuck = @headroom.in_the_way(doctor, gains[doctor], id => traded.has(id) or reachable.has(id))
      if stuck is not none { return }
    }

    // A shift that's needed, or else one that few rings can help, leads soonest to an answer.
    urgent = copy missing.first()
      else strained.values().flat_map(ids => ids).first_where(id => reachable.has(id))
      else reachable.keys().min_by(id => reachable[id])
      else return
    position = left.find_where(at => @candidates[at].ring.shifts.has(urgent))
    next = left.remove(position else panic("a shift that's reachable is in a ring"))
    @explore(chosen + [next], left.filter(other => @fit_together(next, other)))
  }
}

// The shifts that each doctor would receive from these rings. Only the limits need them.
fn Chooser.gains_in(self, positions: [Int]) -> Map<Text, List<ShiftId>> {
  var gains = Map<Text, List<ShiftId>>()
  if @board.roster.limits.are_off() { return gains }
  for at in positions {
    for arrow in @candidates[at].ring.arrows() {
      gains.get_or_insert(@board.roster.shifts[arrow.from].doctor, []).push(arrow.to)
    }
  }

  gains
}

// The doctors who would be over a limit, each with the offers of which at least one has to go too.
fn Chooser.strained(
  edit self,
  gains: Map<Text, List<ShiftId>>,
  traded: Map<ShiftId, Int>,
) -> Map<Text, List<ShiftId>> {
  var strained = Map<Text, List<ShiftId>>()
  for doctor, gained in gains {
    strained[doctor] = @headroom.in_the_way(doctor, gained, id => traded.has(id)) else continue
  }

  strained
}

// Leaves out the rings that would put a doctor over a limit, whichever of the others came with
// them.
fn Chooser.with_room(
  edit self,
  open: [Int],
  gains: Map<Text, List<ShiftId>>,
  traded: Map<ShiftId, Int>,
) -> List<Int> {
  if @board.roster.limits.are_off() { return copy open }
  reachable = @shifts_in(open)
  var too_much = Set<Arrow>()
  for arrow in Set.of(open.flat_map(at => @candidates[at].ring.arrows())) {
    doctor = @board.roster.shifts[arrow.from].doctor
    gained = gains.get(doctor) else []
    if not @headroom.has_room(doctor, gained, arrow.to, id => traded.has(id) or reachable.has(id)) {
      too_much.add(arrow)
    }
  }

  open.filter(at => not @candidates[at].ring.arrows().any(arrow => too_much.has(arrow)))
}

// How many of these rings each shift is in.
fn Chooser.shifts_in(self, positions: [Int]) -> Map<ShiftId, Int> {
  var counts = Map<ShiftId, Int>()
  for at in positions {
    for id in @candidates[at].ring.shifts { counts.increment(id) }
  }

  counts
}

// They share no shift, and no doctor receives one from each with too little rest between.
fn Chooser.fit_together(self, first: Int, second: Int) -> Bool {
  (a, b, roster) = (@candidates[first].ring, @candidates[second].ring, @board.roster)
  if a.shares_a_shift(b) { return false }
  for i in 0..a.size() {
    for j in 0..b.size() {
      (one, other) = (a.arrow(i), b.arrow(j))
      if roster.owner(one.from) != roster.owner(other.from) { continue }
      if not are_rested(roster.shifts[one.to], roster.shifts[other.to], roster.rest_hours) {
        return false
      }
    }
  }

  true
}

pub fn shift_count(rings: [Ring]) -> Int { rings.sum(ring => ring.size()) }

// The other proposed rings that have to be accepted with this one, because they take away a shift
// that would leave one of its doctors short of rest or over a limit.
pub fn supports_of(board: Board, proposed: [Ring], ring: Ring) -> List<Ring> {
  (roster, wishes, needed) = (board.roster, board.wishes, board.accepted + [ring])
  var together = completed(roster, wishes, needed, proposed) else return []

  // A limit can be met in several ways, so the first that's found may have more rings than it
  // needs.
  for support in copy together[needed.size..] {
    if roster.limits.are_off() or not together.has(support) { continue }
    together =
      completed(roster, wishes, needed, together.filter(other => other != support)) else continue
  }

  copy together[needed.size..]
}
