// The facts that a doctor is told. They're proved to be those of the schedule that was checked.
import ./board { Board }
import ./checks { are_sound, obstacle_to }
import ./holdings { Holdings, worked_by }
import ./ring { Ring }
import ./roster { ShiftId }
import ./schedule { schedule, taken_by_previous }
import ./shift { Shift, rest_between }
import ./timeline { shortest_rest }
import ./week { busiest_week, is_in_weeks_of_at_most }
import ./wishes { Arrow }

// One doctor's part in one ring. `given` and `received` are as the roster has them, before it.
pub data Trade {
  arrow: Arrow,
  given: Shift,
  taker: Text,
  received: Shift,
  shortest_rest: Int?,
  // The most minutes in any week that takes in some of `received`, if there's a limit on those.
  busiest_week: Int?,
  partners: List<Text>,
  depends_on_another: Bool,
}

pub fn trades_of(board: Board, doctor: Str) -> List<Trade> {
  // All that they're told is true.
  claim every trade in result { trade.given.doctor == doctor and is_true(board, trade) }

  // They're told of each shift that they lose, and each that they gain.
  claim every id, before in board.roster.shifts {
    if schedule(board).get(id) is some(after) and after.doctor != before.doctor {
      (before.doctor != doctor or any trade in result { trade.arrow.from == id })
        and (after.doctor != doctor or any trade in result { trade.arrow.to == id })
    }
  }

  var trades = List<Trade>()
  for done, ring in board.accepted {
    invariant every trade in trades { trade.given.doctor == doctor and is_true(board, trade) }
    invariant every earlier in board.accepted[..done] {
      every at in 0..earlier.shifts.size {
        board.roster.owner(earlier.shifts[at]) != doctor
          or any trade in trades { trade.arrow == earlier.arrow(at) }
      }
    }

    at = ring.shifts.find_where(id => board.roster.owner(id) == doctor) else continue
    trades.push(trade_at(board, ring, at))
  }

  trades
}

spec fn is_true(board: Board, trade: Trade) -> Bool {
  is_handover(board, trade)
    and is_shortest_rest(schedule(board), trade)
    and is_busiest_week(board, trade.given.doctor, trade.received, trade.busiest_week)
    and is_dependence(board, trade)
}

spec fn is_handover(board: Board, trade: Trade) -> Bool {
  (before, after) = (board.roster.shifts, schedule(board))
  (doctor, Arrow { from, to }) = (trade.given.doctor, trade.arrow)
  board.wishes.arrows.has(trade.arrow)
    and before.get(from) == trade.given
    and after.get(from)?.doctor == trade.taker
    and trade.taker != doctor
    and before.get(to) == trade.received
    and after.get(to)?.doctor == doctor
    and trade.received.doctor != doctor
}

// It's the rest between the shift that's received and the nearest other that the doctor now works.
spec fn is_shortest_rest(after: Map<ShiftId, Shift>, trade: Trade) -> Bool {
  (every id, shift in after {
    id == trade.arrow.to
      or shift.doctor != trade.given.doctor
      or trade.shortest_rest is some(rest) and rest <= rest_between(shift, trade.received)
  })
    and (trade.shortest_rest is none or any id, shift in after {
      id != trade.arrow.to
        and shift.doctor == trade.given.doctor
        and trade.shortest_rest == rest_between(shift, trade.received)
    })
}

// It's the least limit that the doctor's weeks round this shift would keep.
spec fn is_busiest_week(board: Board, doctor: Str, received: Shift, figure: Int?) -> Bool {
  worked = worked_by(board.roster, board.accepted, doctor)
  minutes = figure else return board.roster.limits.week_hours is none
  board.roster.limits.week_hours is not none
    and is_in_weeks_of_at_most(minutes, worked, received)
    and not is_in_weeks_of_at_most(minutes - 1, worked, received)
}

fn busiest_minutes(board: Board, doctor: Str, received: Shift) -> Int? {
  claim is_busiest_week(board, doctor, received, result)

  if board.roster.limits.week_hours is none { return none }
  worked = Holdings(board.roster, board.accepted).worked(board.roster, board.accepted, doctor)
  busiest_week(worked, received).minutes
}

// A swap depends on another just when its ring wouldn't keep the rules alone.
spec fn is_dependence(board: Board, trade: Trade) -> Bool {
  any ring in board.accepted {
    ring.shifts.has(trade.arrow.from)
      and trade.depends_on_another != are_sound(board.roster, board.wishes, [ring])
  }
}

fn trade_at(board: Board, ring: Ring, at: Int) -> Trade {
  proved require board.accepted.has(ring) and 0 <= at < ring.shifts.size
  claim result.arrow == ring.arrow(at)
  claim is_handover(board, result) and is_shortest_rest(schedule(board), result)
  claim is_busiest_week(board, result.given.doctor, result.received, result.busiest_week)
  claim is_dependence(board, result)

  proof taken_by_previous(board, ring, at)
  proof taken_by_previous(board, ring, ring.after(at))
  (shifts, arrow) = (board.roster.shifts, ring.arrow(at))
  prove shifts.has(arrow.from) and shifts.has(arrow.to)
  prove board.wishes.arrows.has(arrow)
  prove shifts[arrow.to].doctor != shifts[arrow.from].doctor
  prove shifts[ring.shifts[ring.before(at)]].doctor != shifts[arrow.from].doctor
  prove schedule(board).get(arrow.to)?.doctor == shifts[arrow.from].doctor
  prove schedule(board).get(arrow.from)?.doctor == shifts[ring.shifts[ring.before(at)]].doctor
  prove every id, shift in schedule(board) {
    shifts.has(id)
      and rest_between(shift, shifts[arrow.to]) == rest_between(shifts[id], shifts[arrow.to])
  }

  Trade {
    arrow,
    given: shifts[arrow.from],
    taker: shifts[ring.shifts[ring.before(at)]].doctor,
    received: shifts[arrow.to],
    shortest_rest: shortest_rest(board.roster, board.accepted, arrow),
    busiest_week: busiest_minutes(board, shifts[arrow.from].doctor, shifts[arrow.to]),
    partners: ring.shifts.filter(id => id != arrow.from).map(id => shifts[id].doctor),
    depends_on_another: obstacle_to(board.roster, board.wishes, [ring]) is not none,
  }
}
