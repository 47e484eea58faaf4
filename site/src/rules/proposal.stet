// Chooses the rings that trade the most shifts, and that work together with the accepted ones. The
// search only proposes: its answer goes through the same proved check as anything that's accepted.
import ./board { Board }
import ./checks { are_sound, are_to_come, check_to_come, obstacle_to }
import ./headroom { Headroom }
import ./holdings { Holdings }
import ./keeping { completed }
import ./ring { Ring }
import ./roster { Roster, ShiftId }
import ./search { find_rings }
import ./shift { are_rested }
import ./wishes { Arrow }

// How many times one ring may be compared with another before the best choice so far has to do.
const usual_work_limit = 150_000

// `is_best` is false if the search stopped before it had tried everything.
pub data Proposal { rings: List<Ring>, is_best: Bool }

// A ring, and the shifts that are too close to those that its doctors would get. Other rings have
// to trade all of those away.
data Candidate { ring: Ring, too_close: List<ShiftId> }

// What some candidates come to together, and what other rings would have to do for them to work.
data Choice {
  traded: Map<ShiftId, Int>,
  // The shifts that each doctor would receive.
  gains: Map<Text, List<ShiftId>>,
  // For rest, every one of these still has to be traded away.
  too_close: List<ShiftId>,
  // For the limits, each of these doctors still has to trade away at least one of theirs.
  ways_out: Map<Text, List<ShiftId>>,
}

fn Choice.works(self) -> Bool { @too_close.is_empty() and @ways_out.is_empty() }

// Its methods know a candidate by its position in `candidates`.
type Chooser {
  roster: read Roster,
  candidates: List<Candidate>,
  headroom: Headroom,
  work_left: Int,
  best: List<Ring> = [],
}

pub fn propose(board: Board, now: Int, work_limit: Int = usual_work_limit) -> Proposal {
  claim are_sound(board.roster, board.wishes, board.accepted + result.rings)
  claim are_to_come(board.roster, result.rings, now)

  first = choose(board, now, work_limit, may_rely_on_others: true)
  rings = if first.is_best { first.rings } else { filled_out(board, first.rings, now) }
  if obstacle_to(board.roster, board.wishes, board.accepted + rings) is not none {
    panic("the proposed rings don't work together")
  }

  if not check_to_come(board.roster, rings, now) { panic("a proposed shift has begun") }
  Proposal { rings, is_best: first.is_best }
}

// Adds to a choice that was cut short, until no ring is found that works beside it. It spends no
// work on rings that rely on others.
fn filled_out(board: Board, chosen: [Ring], now: Int) -> List<Ring> {
  var planned = copy board, more: List<Ring> = copy chosen
  loop {
    planned.accept(more, now) catch _ { panic("the chosen rings don't work together") }
    more = choose(planned, now, usual_work_limit, may_rely_on_others: false).rings
    if more.is_empty() { return copy planned.accepted[board.accepted.size..] }
  }
}

// The best choice that's found among the rings that the usable arrows make.
fn choose(board: Board, now: Int, work_limit: Int, may_rely_on_others: Bool) -> Proposal {
  (roster, open) = (board.roster, board.open_offers(now))
  holdings = Holdings(roster, board.accepted)
  var headroom = Headroom(roster, holdings, open)
  usable = usable_arrows(board, open, holdings, edit headroom, may_rely_on_others)
  found = find_rings(roster, usable.keys())
  candidates = found.rings.map(ring => Candidate {
    ring,
    too_close: ring.arrows().flat_map(arrow => usable[arrow]),
  })

  var chooser = Chooser { roster, candidates, headroom, work_left: work_limit }
  chooser.explore([], List.filled_by(found.rings.size, at => at))
  Proposal { rings: chooser.best, is_best: found.is_complete and chooser.work_left > 0 }
}

// The arrows that a new ring could use, each with its shifts that are too close. One that leaves
// its doctor short of rest or over a limit is only usable if it may rely on others to mend that,
// and if trading away open offers would do.
fn usable_arrows(
  board: Board,
  open: Set<ShiftId>,
  holdings: Holdings,
  edit headroom: Headroom,
  may_rely_on_others: Bool,
) -> Map<Arrow, List<ShiftId>> {
  var usable = Map<Arrow, List<ShiftId>>()
  for arrow in board.wishes.arrows {
    if not open.has(arrow.from) or not open.has(arrow.to) { continue }
    too_close = all_too_close(board.roster, holdings, arrow)
    if not too_close.all(id => may_rely_on_others and open.has(id)) { continue }
    doctor = board.roster.shifts[arrow.from].doctor
    if headroom.has_room(doctor, [], arrow.to, id => may_rely_on_others or id == arrow.from) {
      usable[arrow] = too_close
    }
  }

  usable
}

// The shifts that the arrow's doctor would keep, and that are too close to the one they'd take.
fn all_too_close(roster: Roster, holdings: Holdings, arrow: Arrow) -> List<ShiftId> {
  wanted = roster.shifts[arrow.to]
  holdings.of(roster.shifts[arrow.from].doctor)
    .filter(id => id != arrow.from and not are_rested(roster.shifts[id], wanted, roster.rest_hours))
}

// Tries the ways to add to `chosen` from `open`, all of which fit with what's chosen.
fn Chooser.explore(edit self, chosen: [Int], open: [Int]) {
  choice = @assess(chosen)
  if choice.works() and choice.traded.size > shift_count(@best) {
    @best = chosen.map(at => @candidates[at].ring)
  }

  var left = @with_room(choice, open)
  while @work_left > 0 and not left.is_empty() {
    @work_left -= left.size
    reachable = @shifts_in(left)
    if not @could_beat_best(choice, reachable) { return }
    urgent = most_urgent(choice, reachable)
    position = left.find_where(at => @candidates[at].ring.shifts.has(urgent))
    next = left.remove(position else panic("a shift that's reachable is in a ring"))
    @explore(chosen + [next], left.filter(other => @fit_together(next, other)))
  }
}

fn Chooser.assess(edit self, chosen: [Int]) -> Choice {
  (traded, gains) = (@shifts_in(chosen), @gains_in(chosen))
  too_close = chosen.flat_map(at => @candidates[at].too_close).filter(id => not traded.has(id))
  var ways_out = Map<Text, List<ShiftId>>()
  for doctor, gained in gains {
    if @headroom.verdict(doctor, gained, id => traded.has(id)) is :over_limit(offers) {
      ways_out[doctor] = offers
    }
  }

  Choice { traded, gains, too_close, ways_out }
}

// The choice might yet work and trade the most, if every `reachable` shift were traded too.
fn Chooser.could_beat_best(edit self, choice: Choice, reachable: Map<ShiftId, Int>) -> Bool {
  Choice { traded, gains, too_close, ways_out } = choice
  if traded.size + reachable.size <= shift_count(@best) { return false }
  if not too_close.all(id => reachable.has(id)) { return false }
  for doctor, _ in ways_out {
    verdict = @headroom.verdict(doctor, gains[doctor], id => traded.has(id) or reachable.has(id))
    if verdict is :over_limit(_) { return false }
  }

  true
}

// The shift to trade next. One that has to go, or else one that few rings can help, leads soonest
// to an answer.
fn most_urgent(choice: Choice, reachable: Map<ShiftId, Int>) -> ShiftId {
  copy choice.too_close.first()
    else choice.ways_out.values().flat_map(ids => ids).first_where(id => reachable.has(id))
    else reachable.keys().min_by(id => reachable[id])
    else panic("some ring is left to try")
}

// Leaves out the rings that would put a doctor over a limit, whichever of the others came with
// them.
fn Chooser.with_room(edit self, choice: Choice, open: [Int]) -> List<Int> {
  if @roster.limits.are_off() { return copy open }  // This only saves time.
  (traded, reachable) = (choice.traded, @shifts_in(open))
  var too_much = Set<Arrow>()
  for arrow in Set.of(open.flat_map(at => @candidates[at].ring.arrows())) {
    doctor = @roster.shifts[arrow.from].doctor
    gained = choice.gains.get(doctor) else []
    if not @headroom.has_room(doctor, gained, arrow.to, id => traded.has(id) or reachable.has(id)) {
      too_much.add(arrow)
    }
  }

  open.filter(at => not @candidates[at].ring.arrows().any(arrow => too_much.has(arrow)))
}

// The shifts that each doctor would receive from these rings. Only the limits need them.
fn Chooser.gains_in(self, positions: [Int]) -> Map<Text, List<ShiftId>> {
  var gains = Map<Text, List<ShiftId>>()
  if @roster.limits.are_off() { return gains }  // This only saves time.
  for at in positions {
    for arrow in @candidates[at].ring.arrows() {
      gains.get_or_insert(@roster.shifts[arrow.from].doctor, []).push(arrow.to)
    }
  }

  gains
}

// How many of these rings each shift is in.
fn Chooser.shifts_in(self, positions: [Int]) -> Map<ShiftId, Int> {
  var counts = Map<ShiftId, Int>()
  for at in positions {
    for id in @candidates[at].ring.shifts { counts.increment(id) }
  }

  counts
}

// They share no shift, and no doctor receives one from each with too little rest between.
fn Chooser.fit_together(self, first: Int, second: Int) -> Bool {
  (a, b, roster) = (@candidates[first].ring, @candidates[second].ring, @roster)
  if a.shares_a_shift(b) { return false }
  for i in 0..a.size() {
    for j in 0..b.size() {
      (one, other) = (a.arrow(i), b.arrow(j))
      if roster.owner(one.from) != roster.owner(other.from) { continue }
      if not are_rested(roster.shifts[one.to], roster.shifts[other.to], roster.rest_hours) {
        return false
      }
    }
  }

  true
}

pub fn shift_count(rings: [Ring]) -> Int { rings.sum(ring => ring.size()) }

// The other proposed rings that have to be accepted with this one, because they take away a shift
// that would leave one of its doctors short of rest or over a limit.
pub fn supports_of(board: Board, proposed: [Ring], ring: Ring) -> List<Ring> {
  (roster, wishes, needed) = (board.roster, board.wishes, board.accepted + [ring])
  var together = completed(roster, wishes, needed, proposed) else return []

  // This only saves time. Just one ring can take away a shift that's too close, so each is needed.
  if roster.limits.are_off() { return copy together[needed.size..] }

  // A limit can be met in several ways, so the first that's found may have more rings than it
  // needs.
  for support in copy together[needed.size..] {
    if not together.has(support) { continue }
    together =
      completed(roster, wishes, needed, together.filter(other => other != support)) else continue
  }

  copy together[needed.size..]
}
