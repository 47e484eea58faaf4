import ./fixtures { long_ago }
import ./model_limits { model_breach_count }
import ./proposal { propose }
import ./small_world {
  model_rest, model_schedule, model_worked, small_limited_board, small_traded_board,
}

test "an arrow gets a warning just when the model finds a shift too close" (seed: Int) {
  board = small_traded_board(seed)
  after = model_schedule(board, board.accepted) else panic("accepted rings are sound")
  hours = board.roster.rest_hours
  for arrow in board.wishes.arrows {
    doctor = board.roster.shifts[arrow.from].doctor
    too_close = after.filter((id, shift) => {
      id != arrow.from
        and id != arrow.to
        and shift.doctor == doctor
        and model_rest(shift, after[arrow.to]) < hours * 60
    })

    match too_close_shift(after, doctor, arrow, hours) {
      some(shift) => expect too_close.values().has(shift)
      none => expect too_close.is_empty()
    }
  }
}

test "an open arrow gets a warning for each breach that the model finds" (seed: Int) {
  set_time_limit(2m)
  var board = small_limited_board(seed)
  board.accept(propose(board, long_ago).rings, long_ago)
  after = model_schedule(board, board.accepted) else panic("accepted rings are sound")
  (open, holdings) = (board.open_offers(long_ago), Holdings(board.roster, board.accepted))
  for arrow in board.wishes.arrows {
    if not open.has(arrow.from) or not open.has(arrow.to) { continue }
    (given, wanted) = (after[arrow.from], after[arrow.to])
    worked = model_worked(after, given.doctor).filter(shift => shift != given) + [wanted]
    expect over_limits(board.roster, holdings, arrow).size
      == model_breach_count(board.roster.limits, worked, wanted)
  }
}
