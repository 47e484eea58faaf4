import ./fixtures {
  board_of, busy_month, days_in_march, leaning_on_di, limited, long_ago, ring_of, shift_on,
  three_offers_and,
}
import ./limits { Limits }
import ./model_limits { model_busiest, some_limits }
import ./proposal { propose }
import ./shift { Shift, Time }
import ./roster { ShiftId }
import ./small_world {
  model_clock, model_date, model_rest, model_schedule, model_worked, small_traded_board,
}

test "a doctor in two rings gets one message, whose rests allow for both" {
  var board = board_of(
    [
      shift_on("Ann", 0), shift_on("Bo", 5), shift_on("Ann", 2), shift_on("Cy", 7),
      shift_on("Di", 9), shift_on("Ed", 9),
    ],
    [(1, 2), (2, 1), (3, 4), (4, 5), (5, 3)],
  )

  expect confirmations(board).is_empty()
  board.accept([ring_of([1, 2]), ring_of([3, 4, 5])], long_ago)
  messages = confirmations(board)
  expect messages.map(message => message.doctor) == ["Ann", "Bo", "Cy", "Di"]
  expect messages[1].text.contains("You have no other shift on this roster.")
  expect messages[0].text == """
    Hi Ann,

    Your 2 shift swaps are arranged.

    You give up: Ward, Thu 1 Jan 08:00 to 20:00. Bo takes it.
    You now work: Ward, Tue 6 Jan 08:00 to 20:00, in place of Bo.
    Your shortest rest next to it is 36 h, and the rule is at least 11 h.
    This is a direct swap with Bo, and only works if everyone keeps their part.

    You give up: Ward, Sat 3 Jan 08:00 to 20:00. Di takes it.
    You now work: Ward, Thu 8 Jan 08:00 to 20:00, in place of Cy.
    Your shortest rest next to it is 36 h, and the rule is at least 11 h.
    This is a ring of 3 with Cy and Di, and only works if everyone keeps their part.

    Please reply to confirm.
    """
}

// Generated shifts are early in 1970, which began on a Thursday.
fn model_day(at: Time) -> Text {
  day = model_date(at).day_number()
  weekday = ["Thu", "Fri", "Sat", "Sun", "Mon", "Tue", "Wed"][day % 7]
  if day < 31 { "{weekday} {day + 1} Jan" } else { "{weekday} {day - 30} Feb" }
}

fn model_name(shift: Shift) -> Text {
  (first, last) = (model_day(shift.start), model_day(shift.end))
  end = if last == first { model_clock(shift.end) } else { "{last} {model_clock(shift.end)}" }
  "{shift.post}, {first} {model_clock(shift.start)} to {end}"
}

fn model_rest_line(after: Map<ShiftId, Shift>, id: ShiftId, rule: Int) -> Text {
  others = after.filter((other, shift) => other != id and shift.doctor == after[id].doctor).values()
  rest = others.map(shift => model_rest(shift, after[id])).min()
    else return "You have no other shift on this roster."
  minutes = if rest % 60 == 0 { "" } else { " {rest % 60} min" }
  "Your shortest rest next to it is {rest / 60} h{minutes}, and the rule is at least {rule} h."
}

test "a message says just how the model's schedule differs for that doctor" (seed: Int) {
  board = small_traded_board(seed)
  after = model_schedule(board, board.accepted) else panic("accepted rings are sound")
  var expected = Map<Text, List<Text>>()
  for id, was in board.roster.shifts {
    (name, now) = (model_name(was), after[id].doctor)
    if now == was.doctor { continue }
    expected.get_or_insert(was.doctor, []).push("You give up: {name}. {now} takes it.")
    expected.get_or_insert(now, []).push(
      "You now work: {name}, in place of {was.doctor}.\n{model_rest_line(after, id, board.roster.rest_hours)}"
    )
  }

  messages = confirmations(board)
  expect messages.map(message => message.doctor).sorted() == expected.keys().sorted()
  for message in messages {
    facts = expected[message.doctor]
    expect message.text.starts_with("Hi {message.doctor},\n")
    expect facts.all(fact => message.text.contains("\n{fact}\n"))
    expect message.text.lines()
        .count(line => line.starts_with("You give up") or line.starts_with("You now work"))
      == facts.size
  }
}

test "a message tells of each ring once, and names just the other doctors in it" (seed: Int) {
  board = small_traded_board(seed)
  rings = board.accepted.map(ring => ring.shifts.map(id => board.roster.shifts[id].doctor))
  for message in confirmations(board) {
    own = rings.filter(doctors => doctors.has(message.doctor))
    lines = message.text.lines().filter(line => line.starts_with("This is"))
    expect lines.size == own.size
    for at, doctors in own {
      kind = if doctors.size == 2 { "a direct swap" } else { "a ring of {doctors.size}" }
      expect lines[at].starts_with("This is {kind} with ")
      for other in board.roster.doctors {
        expect lines[at].count(other) == Int(other != message.doctor and doctors.has(other))
      }
    }
  }
}

const depends = "This swap depends on another, since it wouldn't keep the department's rules alone."

test "with a seven-day limit, a message gives the busiest week that has the new shift, and no other" {
  days = days_in_march("Ann", [17, 19, 21, 22]) + days_in_march("Cy", [22, 23, 24, 25])
  var board = three_offers_and(days, Limits { week_hours: 60 })
  board.accept([ring_of([1, 2, 3])], long_ago)
  messages = confirmations(board)
  expect messages[0].text.contains(
    "\nYour busiest seven days with it come to 60 h, and the limit is 60 h.\n"
  )
  expect messages[2].text.contains("come to 12 h,")
  expect not confirmations(limited(board, Limits { in_a_row: 9 }))[0].text.contains("seven days")
}

test "everyone in a ring that relies on another is told so, and nobody in the other" {
  var board = leaning_on_di()
  board.accept([ring_of([1, 2, 3]), ring_of([4, 5])], long_ago)
  expect confirmations(board).map(message => (message.doctor, message.text.count(depends)))
    == [("Ann", 1), ("Bo", 1), ("Cy", 1), ("Di", 0)]
}

test "with or without limits, the weeks and the dependence that are told are the model's" (
  seed: Int,
) {
  set_time_limit(2m)
  var board = limited(busy_month(seed, 4), each(Limits {}, some_limits(seed)))
  board.accept(propose(board, long_ago).rings, long_ago)
  after = model_schedule(board, board.accepted) else panic("accepted rings are sound")
  for message in confirmations(board) {
    own = board.accepted.filter(ring => ring.shifts.any(id => after[id].doctor == message.doctor))
    for at, ring in own {
      paragraph = message.text.split_text("\n\n").list()[2 + at]
      expect paragraph.contains(depends) == (model_schedule(board, [copy ring]) is none)
      received = ring.shifts.map(id => after[id]).filter(shift => shift.doctor == message.doctor)[0]
      minutes = model_busiest(model_worked(after, message.doctor), received)
      expect paragraph.contains("come to {duration_text(minutes)},")
        == (board.roster.limits.week_hours is not none)
    }
  }
}
