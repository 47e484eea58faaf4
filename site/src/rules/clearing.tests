import random
import ./board { Change }
import ./cancellation_message { cancellations }
import ./cancelled_swaps { cancelled_after }
import ./fixtures {
  arrow, board_of, in_february, in_march, limited, long_ago, ring_of, shift_on, three_offers,
  with_february,
}
import ./limits { Limits, LongShift }
import ./model_limits { model_busiest, model_run_length, model_runs }
import ./proposal { propose }
import ./ring { Ring }
import ./schedule { schedule, settled }
import ./shift { Shift, Time }
import ./small_world {
  model_rest, model_rings, model_rings_to_come, model_schedule, model_worked, small_limited_board,
}

const tenth_of_february = in_february("", 10, from: 0).start.instant()
const first_of_march = in_march("", 1, from: 0).start.instant()
const now = first_of_march + 9 * 60

fn ids_left(board: Board) -> List<Int> { board.roster.shifts.keys().map(id => Int(id)) }

test "a shift that ends at midnight goes, and one that ends a minute later stays" {
  var board = with_february(three_offers())
  expect ids_left(cleared(board, [], tenth_of_february, now)) == [1, 2, 3, 7]
  late = Shift { ..board.roster.shifts[ShiftId(6)], end: Time { wall: tenth_of_february + 1 } }
  board.revise(:replace_shift(ShiftId(6), late))
  expect ids_left(cleared(board, [], tenth_of_february, now)) == [1, 2, 3, 6, 7]
}

test "a cleared shift takes its offer and its arrows, and leaves its doctor" {
  var board = with_february(three_offers())
  for change in [Change.offer(ShiftId(4)), :draw(arrow(4, 2)), :draw(arrow(3, 4))] {
    board.revise(change)
  }

  after = cleared(board, [], tenth_of_february, now)
  expect after.wishes == three_offers().wishes and after.roster.doctors.has("Di")
}

test "an accepted ring keeps its old shifts until it's written in" {
  bos = each(in_march("Bo", 16), in_february("Bo", 3))
  var board = board_of([in_february("Ann", 1), bos], [(1, 2), (2, 1)])
  board.accept([ring_of([1, 2])], long_ago)
  expect old_shifts(board, [], tenth_of_february, now)[ShiftId(1)] is :in_accepted_ring
  expect cleared(board, [], tenth_of_february, now) == board
  expect cleared(settled(board), [], tenth_of_february, now).roster.shifts.values()
    == if bos == in_march("Bo", 16) { [in_march("Ann", 16)] } else { [] }
}

test "a cancellation keeps the old shifts that it speaks of, so that it stays true" {
  shifts = [in_february("Ann", 1), in_march("Bo", 16), in_february("Ann", 5)]
  var board = board_of(shifts, [(1, 2), (2, 1)])
  var traded = copy board
  traded.accept([ring_of([1, 2])], long_ago)
  cancelled = cancelled_after([], traded, board)

  // Ann's Monday stays as it was, is entered again, gets new hours, or is Bo's and hers at those.
  longer = in_february("Ann", 1, to: 21)
  edits: List<(List<Change>, List<Int>)> = [
    ([], [1, 2]),
    ([:remove_shift(ShiftId(1)), :add_shift(shifts[0])], [2, 4]),
    ([:replace_shift(ShiftId(1), longer)], [1, 2]),
    ([:replace_shift(ShiftId(1), Shift { ..longer, doctor: "Bo" }), :add_shift(longer)], [1, 2, 4]),
  ]

  for (changes, left) in edits {
    before = board.revised(changes)
    after = cleared(before, cancelled, tenth_of_february, now)
    expect ids_left(after) == left
    expect cancellations(after, cancelled) == cancellations(before, cancelled)
    expect cancellations(after, cancelled)[0].text.contains("You work: Day, Mon 1 Feb")
    expect ids_left(cleared(after, [], tenth_of_february, now)) == [2]
  }
}

// In each case Ann's old shifts are all that keep her from taking Bo's, at 10:00 today.
test "an old shift stays for a rule that's set later, for 168 hours and not a minute more" {
  long = LongShift { hours: 24, rest_hours: 48 }
  cases: List<(Change, List<Shift>)> = [
    (:set_rest(11), [in_february("Ann", 28, from: 16, to: 24)]),
    (:set_rest(168), [in_february("Ann", 22)]),
    (:set_limits(Limits { long_shift: long }), [in_february("Ann", 27, to: 32)]),
    (:set_limits(Limits { week_hours: 20 }), [in_february("Ann", 23)]),
    (:set_limits(Limits { in_a_row: 3 }), [26, 27, 28].map(day => in_february("Ann", day))),
  ]

  for (rule, shifts) in cases {
    offered = [in_march("Ann", 13), in_march("Bo", 1, from: 10, to: 22)]
    board = board_of(offered + shifts, [(1, 2), (2, 1)], rest_hours: 0)
    expect propose(cleared(board, [], first_of_march, now).revised([rule]), now).rings == []
    expect propose(board_of(offered, [(1, 2), (2, 1)]).revised([rule]), now).rings.size == 1

    over = shifts[shifts.size - 1].end.instant() + 168 * 60
    expect old_shifts(board, [], first_of_march, over - 1).values().last() == Fate.still_counts
    expect ids_left(cleared(board, [], first_of_march, over)) == [1, 2]
  }
}

test "a long run stays whole until its doctor has had 24 hours off, and not a minute more" {
  board = board_of(List.filled_by(11, at => in_february("Ann", 18 + at)), [])
  over = in_february("Ann", 28).end.instant() + 24 * 60
  expect cleared(board, [], first_of_march, over - 1) == board
  expect ids_left(cleared(board, [], first_of_march, over)) == [6, 7, 8, 9, 10, 11]
}

test "a run stays whether it's a trade that carries it on, or the trade's withdrawal" {
  doctor = each("Ann", "Bo")
  kept = [in_february("Ann", 28), in_march("Bo", 16)]
    + List.filled_by(10, at => in_february(doctor, 18 + at))
  var board = board_of(kept + [in_february(doctor, 16)], [(1, 2), (2, 1)])
  board.accept([ring_of([1, 2])], long_ago)
  expect cleared(board, [], first_of_march, now).roster.shifts.values() == kept
}

test "a shift stays while it's less than 168 hours from one that its doctor gets, on either side" {
  (before, after) =
    (in_february("Ann", 3, from: 0, to: 8), in_february("Ann", 17, from: 20, to: 24))
  going = [before, after, in_february("Bo", 9)]
  kept = [
    in_march("Ann", 16),
    in_february("Bo", 10),
    Shift { ..before, end: Time { wall: before.end.wall + 1 } },
    Shift { ..after, start: Time { wall: after.start.wall - 1 } },
  ]

  var board = board_of(kept[..] + going, [(1, 2), (2, 1)])
  board.accept([ring_of([1, 2])], long_ago)
  expect cleared(board, [], first_of_march, now).roster.shifts.values() == kept
}

// Whether a shift could count against one that its doctor began at `time`.
fn model_counts(board: Board, id: ShiftId, time: Int) -> Bool {
  shift = board.roster.shifts[id]
  next = Shift { ..shift, post: "Next", start: Time { wall: time }, end: Time { wall: time + 1 } }
  traded = model_schedule(board, board.accepted) else panic("accepted rings are sound")
  worked = model_worked(board.roster.shifts, shift.doctor) + model_worked(traded, shift.doctor)
  model_rest(shift, next) < 168 * 60
    or model_runs(worked + [next]).any(run => run.has(shift) and run.has(next))
}

fn model_left(board: Board, midnight: Int, time: Int) -> Map<ShiftId, Shift> {
  trades = board.accepted
    .flat_map(ring => ring.arrows())
    .map(trade => (board.roster.shifts[trade.from].doctor, board.roster.shifts[trade.to]))
  board.roster.shifts.filter((id, shift) => {
    shift.end.instant() > midnight
      or is_traded(board.accepted, id)
      or model_counts(board, id, time)
      or trades.any(((doctor, got)) => doctor == shift.doctor and model_rest(shift, got) < 168 * 60)
  })
}

test "clearing takes the shifts that the model does, and changes the verdict on no ring" (
  seed: Int,
  day: u8,
  hours_later: u8,
  is_traded_first: Bool,
) {
  set_time_limit(2m)
  var board = small_limited_board(seed)
  if is_traded_first { board.accept(propose(board, long_ago).rings, long_ago) }
  midnight = Int(day % 14) * 24 * 60
  time = midnight + Int(hours_later) * 60
  after = cleared(board, [], midnight, time)
  expect after.accepted == board.accepted
  expect after.roster.shifts == model_left(board, midnight, time)
  for ring in model_rings_to_come(board, time) {
    for rings in [board.accepted + [ring], [ring]] {
      expect (model_schedule(after, rings) is none) == (model_schedule(board, rings) is none)
    }
  }
}

// Three doctors work thirty days, some of them in runs of well over a week. Each has their own
// third of the day, so no trade overlaps. No rule is on, and a few swaps are accepted.
fn month_of_runs(seed: Int) -> Board {
  var rng = random.new(seed), shifts = List<Shift>()
  for at, doctor in ["Ann", "Bo", "Cy"] {
    between_days_off = 2 + rng.below(14)
    for day in 0..30 {
      if rng.below(between_days_off) == 0 { continue }
      shifts.push(shift_on(doctor, day, from: at * 8, to: at * 8 + 4 + rng.below(5)))
    }
  }

  pairs = List.filled_by(24, _ => (1 + rng.below(shifts.size), 1 + rng.below(shifts.size)))
  var board = board_of(shifts, pairs + pairs.map(((a, b)) => (b, a)), rest_hours: 0)
  for ring in model_rings(board).filter(_ => rng.below(12) == 0) {
    board.accept([ring], long_ago) catch _ {}
  }

  board
}

// All that any rest rule or limit could go by, for a shift that changes hands.
data Figures { rests: List<(Shift, Int)>, busiest_week: Int, run: Int }

fn model_figures(board: Board, rings: [Ring], id: ShiftId) -> Figures? {
  shifts = try model_schedule(board, rings)
  (shift, worked) = (shifts[id], model_worked(shifts, shifts[id].doctor))
  Figures {
    rests: worked.map(other => (other, model_rest(other, shift))).filter(rest => rest.1 < 168 * 60),
    busiest_week: model_busiest(worked, shift),
    run: model_run_length(worked, shift),
  }
}

test "clearing changes no figure of a trade that's to come, and no hours of one that's accepted" (
  seed: Int,
  hours: u8,
) {
  set_time_limit(2m)
  board = month_of_runs(seed)
  time = (12 * 24 + Int(hours)) * 60
  midnight = time - time % (24 * 60)
  after = cleared(board, [], midnight, time)
  expect after.roster.shifts == model_left(board, midnight, time)
  for ring in model_rings_to_come(board, time) {
    for rings in [board.accepted + [ring], board.accepted[..board.accepted.size / 2] + [ring]] {
      for id in ring.shifts {
        expect model_figures(after, rings, id) == model_figures(board, rings, id)
      }
    }
  }

  for id in board.accepted.flat_map(ring => ring.shifts) {
    (was, is_now) =
      (model_figures(board, board.accepted, id), model_figures(after, board.accepted, id))
    expect is_now?.rests == was?.rests and is_now?.busiest_week == was?.busiest_week
  }
}
