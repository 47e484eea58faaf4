// Small departments for generated tests, and a slow model of the rules that's written from the
// brief alone. Shifts are crowded into a few days, so that rest is often at stake.
import random
import time
import ./board { Board }
import ./fixtures { board_of, long_ago }
import ./model_limits { model_breach_count, some_limits }
import ./proposal { propose }
import ./ring { Ring }
import ./roster { ShiftId }
import ./shift { RestHours, Shift, Time }
import ./wishes { Arrow }

const hour = 60
const day = 24 * hour
const rest_rules: List<RestHours> = [0, 8, 11, 11, 12, 13, 24]

// Minutes on the ward's clock.
data Span { from: Int, to: Int }

// A third of the departments work only days and nights. Two thirds have a clock change, which comes
// just after one of the shifts.
pub fn small_board(seed: Int) -> Board {
  var rng = random.new(seed)
  doctor_count = 3 + rng.below(4)
  day_count = 5 + rng.below(12)
  rest_hours = rest_rules[rng.below(rest_rules.size)]
  spans = if rng.below(3) == 0 {
    days_and_nights(edit rng, day_count)
  } else {
    uneven_spans(edit rng, day_count, rest_hours)
  }

  (change_after, change) = (spans[rng.below(spans.size)].to, (rng.below(3) - 1) * hour)
  shifts = List.filled_by(spans.size, at => {
    Span { from, to } = spans[at]
    Shift {
      doctor: "Doctor {at % doctor_count}",
      post: "Ward {at + 1}",
      start: Time { wall: from, utc_offset: if from > change_after { change } else { 0 } },
      end: Time { wall: to, utc_offset: if to > change_after { change } else { 0 } },
    }
  })

  arrows = List.filled_by(16 + rng.below(24), _ => (1 + rng.below(9), 1 + rng.below(9)))
  board_of(shifts, arrows, rest_hours: rest_hours)
}

pub fn small_limited_board(seed: Int) -> Board {
  var board = small_board(seed)
  board.revise(:set_limits(some_limits(seed)))
  board
}

// A small board with its proposal accepted.
pub fn small_traded_board(seed: Int) -> Board {
  var board = small_board(seed)
  board.accept(propose(board, long_ago).rings, long_ago)
  board
}

fn days_and_nights(edit rng: random.Rng, day_count: Int) -> List<Span> {
  List.filled_by(11, _ => {
    from = rng.below(day_count) * day + (8 + 12 * rng.below(2)) * hour
    Span { from, to: from + 12 * hour }
  })
}

// Shifts of 4 to 32 hours. Some follow another after exactly the rule, or a minute more or less.
fn uneven_spans(edit rng: random.Rng, day_count: Int, rest_hours: Int) -> List<Span> {
  var spans = List<Span>()
  for at in 0..11 {
    from = if at > 0 and rng.below(3) == 0 {
      spans[rng.below(at)].to + rest_hours * hour + rng.below(3) - 1
    } else {
      rng.below(day_count * 24) * hour
    }

    spans.push(Span { from, to: from + (4 + rng.below(29)) * hour })
  }

  spans
}

// Tries every sequence of up to five offers that begins with its lowest id.
pub fn model_rings(board: Board) -> List<Ring> {
  var paths: List<List<ShiftId>> = board.wishes.offers.keys().map(id => [id])
  var rings = List<Ring>()
  for _ in 2..=5 {
    var longer = List<List<ShiftId>>()
    for path in paths {
      for next in board.wishes.offers {
        doctor = board.roster.shifts[next].doctor
        if Int(next) <= Int(path[0]) or path.any(id => board.roster.shifts[id].doctor == doctor) {
          continue
        }

        if not board.wishes.arrows.has(Arrow { from: path[path.size - 1], to: next }) { continue }
        longer.push(path + [next])
        if board.wishes.arrows.has(Arrow { from: next, to: path[0] }) {
          rings.push(Ring { shifts: path + [next] })
        }
      }
    }

    paths = longer
  }

  rings
}

// The shifts after these rings, or none if a shift is used twice, someone isn't rested or a shift
// that moves has a part in a breach.
pub fn model_schedule(board: Board, rings: [Ring]) -> Map<ShiftId, Shift>? {
  var shifts = copy board.roster.shifts
  var moved = Set<ShiftId>()
  for ring in rings {
    for at, given in ring.shifts {
      received = ring.shifts[(at + 1) % ring.shifts.size]
      if not moved.add(received) { return none }
      shifts[received].doctor = board.roster.shifts[given].doctor
    }
  }

  for a in moved {
    for b, other in shifts {
      if a == b or shifts[a].doctor != other.doctor { continue }
      if model_rest(shifts[a], other) < board.roster.rest_hours * 60 { return none }
    }
  }

  for id in moved {
    if model_breach_count(board.roster.limits, model_worked(shifts, shifts[id].doctor), shifts[id])
        > 0 {
      return none
    }
  }

  shifts
}

pub fn model_worked(shifts: Map<ShiftId, Shift>, doctor: Str) -> List<Shift> {
  shifts.values().filter(shift => shift.doctor == doctor)
}

// The most shifts that any choice from `rings` can trade, along with those that are chosen.
pub fn model_most(board: Board, chosen: [Ring], rings: [Ring]) -> Int {
  ring = rings.first() else {
    return if model_schedule(board, chosen) is none {
      -1
    } else {
      chosen.sum(ring => ring.shifts.size)
    }
  }

  without = model_most(board, chosen, rings[1..])
  if chosen.any(other => other.shifts.any(id => ring.shifts.has(id))) { return without }
  max(without, model_most(board, chosen + [ring], rings[1..]))
}

pub fn model_has_begun(board: Board, id: ShiftId, now: Int) -> Bool {
  now >= in_utc(board.roster.shifts[id].start)
}

// The rings that have no shift that has begun.
pub fn model_rings_to_come(board: Board, now: Int) -> List<Ring> {
  model_rings(board).filter(ring => not ring.shifts.any(id => model_has_begun(board, id, now)))
}

// The minute at which one of the first four offers starts, so that several are still to come.
pub fn early_start(board: Board, pick: Int) -> Int {
  starts = board.wishes.offers.keys().map(id => in_utc(board.roster.shifts[id].start))
  starts.sorted()[pick % 4]
}

// The real minutes from the end of the shift that starts first to the start of the other.
pub fn model_rest(a: Shift, b: Shift) -> Int {
  (first, second) = if in_utc(a.start) <= in_utc(b.start) { (a, b) } else { (b, a) }
  in_utc(second.start) - in_utc(first.end)
}

fn in_utc(at: Time) -> Int { at.wall - at.utc_offset }

// A time's date and clock, worked out from its minutes alone.
pub fn model_date(at: Time) -> time.Date { time.Date.from_day_number(at.wall / day) }

pub fn model_clock(at: Time) -> Text {
  "{(at.wall % day / hour).zero_pad(2)}:{(at.wall % hour).zero_pad(2)}"
}

// The other tests would still pass if these cases stopped coming up.
test "generated rings meet the edges of the rest rule" {
  var exact = 0, minute_short = 0, decided_by_clocks = 0, overlaps = 0
  for seed in 0..200 {
    board = small_board(seed)
    rule = board.roster.rest_hours * 60
    for trade in Set.of(model_rings(board).flat_map(ring => ring.arrows())) {
      received = board.roster.shifts[trade.to]
      for id, own in board.roster.shifts {
        if id == trade.from or own.doctor != board.roster.shifts[trade.from].doctor { continue }
        rest = model_rest(own, received)
        by_the_clock = max(own.start.wall - received.end.wall, received.start.wall - own.end.wall)
        if rest == rule { exact += 1 }
        if rest == rule - 1 { minute_short += 1 }
        if (rest < rule) != (by_the_clock < rule) { decided_by_clocks += 1 }
        if rest < 0 and own.end.wall < received.end.wall { overlaps += 1 }
      }
    }
  }

  expect exact >= 20 and minute_short >= 20 and decided_by_clocks >= 5 and overlaps >= 20
}
