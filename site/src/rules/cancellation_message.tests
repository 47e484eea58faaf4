import ./board { Change }
import ./cancelled_swaps { cancelled_after }
import ./fixtures { arrow, board_of, in_march, long_ago, ring_of, three_offers, three_traded }

const saturday = "Day, Sat 13 Mar 08:00 to 20:00"
const tuesday = "Day, Tue 16 Mar 08:00 to 20:00"

test "a doctor has one cancellation for all of their swaps" {
  offered = board_of(
    [
      in_march("Ann", 13),
      in_march("Bo", 16),
      in_march("Ann", 20),
      in_march("Cy", 22, post: "Night", from: 20, to: 32),
    ],
    [(1, 2), (2, 1), (3, 4), (4, 3)],
  )

  var traded = copy offered
  traded.accept([ring_of([1, 2]), ring_of([3, 4])], long_ago)
  messages = cancellations(offered, cancelled_after([], traded, offered))
  expect messages.map(message => message.doctor) == ["Ann", "Bo", "Cy"]
  expect messages[0].text == """
    Hi Ann,

    2 of your shift swaps are cancelled.

    Your swap of {saturday} for {tuesday} is off.
    You work: {saturday}.
    You don't work: {tuesday}.

    Your swap of Day, Sat 20 Mar 08:00 to 20:00 for Night, Mon 22 Mar 20:00 to Tue 23 Mar 08:00 is off.
    You work: Day, Sat 20 Mar 08:00 to 20:00.
    You don't work: Night, Mon 22 Mar 20:00 to Tue 23 Mar 08:00.

    Please reply to say that you've seen this.
    """
}

// What a doctor is told that they work, once these changes have withdrawn the ring.
fn told_after(doctor: Str, changes: [Change]) -> List<Text> {
  var board = three_traded()
  for change in changes { board.revise(change) }
  messages = cancellations(board, cancelled_after([], three_traded(), board))
  message = messages.first_where(it => it.doctor == doctor) else panic("they're in the ring")
  message.text.lines().filter(line => line.starts_with("You ")).map(line => Text(line))
}

test "a shift that has changed is given with its new hours, whoever works it" {
  later = Change.replace_shift(ShiftId(1), in_march("Ann", 13, from: 9, to: 21))
  changed = "Day, Sat 13 Mar 09:00 to 21:00. It has changed from {saturday}."
  expect told_after("Ann", [later]) == ["You work: {changed}", "You don't work: {tuesday}."]
  expect told_after("Cy", [later])[1] == "You don't work: {changed}"
  expect told_after("Ann", [later, :add_shift(in_march("Ann", 13))])[..2]
    == ["You work: {changed}", "You work: {saturday}."]
}

test "a doctor works a shift that's given to them by hand, or deleted and entered again" {
  both = ["You work: {saturday}.", "You work: {tuesday}."]
  expect told_after("Ann", [:replace_shift(ShiftId(2), in_march("Ann", 16))]) == both
  expect told_after("Ann", [:remove_shift(ShiftId(2)), :add_shift(in_march("Ann", 16))]) == both
}

test "a doctor who has left the roster is still told" {
  expect told_after("Ann", [:remove_shift(ShiftId(1)), :remove_doctor("Ann")])
    == ["You don't work: {saturday}.", "You don't work: {tuesday}."]
}

// The doctors whose swaps are still off, once these changes are made and this ring is accepted.
fn still_off(changes: [Change], ids: [Int]) -> List<Text> {
  var offered = three_offers()
  waiting = cancelled_after([], three_traded(), offered)
  for change in changes { offered.revise(change) }
  var traded = copy offered
  traded.accept([ring_of(ids)], long_ago)
  cancelled_after(waiting, offered, traded).map(swap => swap.given.doctor)
}

test "a swap drops out for the very same trade in another ring, but not for one with new hours" {
  expect still_off([:draw(arrow(2, 1))], [1, 2]) == ["Bo", "Cy"]
  longer = Change.replace_shift(ShiftId(2), in_march("Bo", 16, to: 21))
  expect still_off([longer, :draw(arrow(1, 2)), :draw(arrow(2, 3))], [1, 2, 3]) == ["Ann", "Bo"]
}
