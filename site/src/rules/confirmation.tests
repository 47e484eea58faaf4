import ./fixtures { board_of, ring_of, shift_on }

test "a doctor in two rings gets one message, whose rests allow for both" {
  var board = board_of(
    [
      shift_on("Ann", 0), shift_on("Bo", 5), shift_on("Ann", 2), shift_on("Cy", 7),
      shift_on("Di", 9), shift_on("Ed", 9),
    ],
    [(1, 2), (2, 1), (3, 4), (4, 5), (5, 3)],
  )

  expect confirmations(board).is_empty()
  board.accept([ring_of([1, 2]), ring_of([3, 4, 5])])
  messages = confirmations(board)
  expect messages.map(message => message.doctor) == ["Ann", "Bo", "Cy", "Di"]
  expect messages[1].text.contains("You have no other shift on this roster.")
  expect messages[0].text == """
    Hi Ann,

    Your 2 shift swaps are arranged.

    You give up: Ward, Thu 1 Jan 08:00 to 20:00. Bo takes it.
    You now work: Ward, Tue 6 Jan 08:00 to 20:00, in place of Bo.
    Your shortest rest next to it is 36 h, and the rule is at least 11 h.
    This is a direct swap with Bo, and only works if everyone keeps their part.

    You give up: Ward, Sat 3 Jan 08:00 to 20:00. Di takes it.
    You now work: Ward, Thu 8 Jan 08:00 to 20:00, in place of Cy.
    Your shortest rest next to it is 36 h, and the rule is at least 11 h.
    This is a ring of 3 with Cy and Di, and only works if everyone keeps their part.

    Please reply to confirm.
    """
}
