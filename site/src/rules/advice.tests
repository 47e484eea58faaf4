import ./small_world { model_rest, model_schedule, small_traded_board }

test "an arrow gets a warning just when the model finds a shift too close" (seed: Int) {
  board = small_traded_board(seed)
  after = model_schedule(board, board.accepted) else panic("accepted rings are sound")
  hours = board.roster.rest_hours
  for arrow in board.wishes.arrows {
    doctor = board.roster.shifts[arrow.from].doctor
    too_close = after.filter((id, shift) => {
      id != arrow.from
        and id != arrow.to
        and shift.doctor == doctor
        and model_rest(shift, after[arrow.to]) < hours * 60
    })

    match in_the_way(after, doctor, arrow, hours) {
      some(shift) => expect too_close.values().has(shift)
      none => expect too_close.is_empty()
    }
  }
}
