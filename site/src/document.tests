import ./rules/cancellation_message { cancellations }
import ./rules/fixtures {
  board_of, in_march, leaning_on_di, limited, long_ago, ring_of, shift_on, three_traded, with_di,
}
import ./rules/limits { Limits, LongShift }
import ./rules/model_limits { some_limits }
import ./rules/shift { Shift }
import ./rules/small_world { model_rings, model_schedule, small_traded_board }
import ./rules/wording { shift_text }

test "a doctor who left and comes back in other capitals still has their cancellation" {
  left = Document.empty("UTC")
    .with_board(three_traded())
    .revised([:remove_shift(ShiftId(1)), :remove_doctor("Ann")])
  back = left.revised([:add_doctor("ANN"), :add_shift(in_march("ANN", 13))])
  message = cancellations(back.board, back.cancelled)[2]
  expect message.doctor == "ANN" and message.text.contains("You work: Day, Sat 13 Mar")
}

const before_limits: [u8] = embed "golden/before_limits.json"

test "a save from before there were limits opens with them off, and nothing lost" {
  var board = with_di(three_traded())
  traded = Document.empty("UTC").with_board(board)
  board.withdraw(ring_of([1, 2, 3]))
  board.accept([ring_of([1, 4])], long_ago)
  opened = json.decode<Document>(before_limits.utf8_lossy())
  expect opened == traded.with_board(board) and opened.board.roster.limits.are_off()
}

const with_limits: [u8] = embed "golden/with_limits.json"

test "a save that was made with every limit on opens with them, and nothing lost" {
  long_shift = LongShift { hours: 12, rest_hours: 12 }
  var board = limited(leaning_on_di(), Limits { week_hours: 48, long_shift, in_a_row: 3 })
  board.accept([ring_of([1, 2, 3]), ring_of([4, 5])], long_ago)
  traded = Document.empty("UTC").with_board(board)
  board.withdraw(ring_of([1, 2, 3]))
  expect json.decode<Document>(with_limits.utf8_lossy()) == traded.with_board(board)
}

// The first row leaves Ann room for only one of her two new shifts, and the second spoils Bo's.
test "an import withdraws no ring for the sake of one that a later row spoils" {
  shifts = [in_march("Ann", 2), in_march("Bo", 16), in_march("Ann", 4), in_march("Cy", 18)]
  var board = limited(board_of(shifts, [(1, 2), (2, 1), (3, 4), (4, 3)]), Limits { week_hours: 24 })
  board.accept([ring_of([1, 2]), ring_of([3, 4])], long_ago)
  rows = [Change.add_shift(in_march("Ann", 20)), :add_shift(in_march("Bo", 2, post: "Clinic"))]
  next = Document.empty("UTC").with_board(board).revised(rows)
  expect next.board.accepted == [ring_of([3, 4])]
  expect next.cancelled.map(swap => swap.given.doctor) == ["Ann", "Bo"]
}

type Step =
  | accept(u8)
  | withdraw(u8)
  | erase(u8)
  | move(u8)
  | reassign(u8)
  | delete(u8)
  | set_rest(u8)
  | set_limits(u8)
  | rename(u8)
  | write_in
  | clear(u8)

fn after_step(document: Document, step: Step, count: Int) -> Document {
  var board = copy document.board
  (rings, ids, doctors) =
    (model_rings(board), board.roster.shifts.keys(), copy board.roster.doctors)
  if rings.is_empty() { return copy document }
  change: Change = match step {
    :accept(pick) => {
      board.accept([rings[pick % rings.size]], long_ago) catch _ {}
      return document.with_board(board)
    }
    :withdraw(pick) => {
      board.withdraw(copy board.accepted.get(pick % 2) else rings[0])
      return document.with_board(board)
    }
    :write_in => return document.written_in()
    :clear(day) => {
      midnight = Int(day % 16) * 24 * 60
      next = document.without_old_shifts(midnight, midnight + 168 * 60)
      expect cancellations(next.board, next.cancelled) == cancellations(board, document.cancelled)
      return next
    }
    :erase(pick) => :erase(rings[pick % rings.size].arrow(0))
    :move(pick) => {
      id = ids[pick % ids.size]
      :replace_shift(id, Shift {
        ..shift_on(board.roster.shifts[id].doctor, pick % 16),
        post: "Moved {count}",
      })
    }
    :reassign(pick) => {
      id = ids[pick % ids.size]
      :replace_shift(id, Shift { ..board.roster.shifts[id], doctor: doctors[pick % doctors.size] })
    }
    :delete(pick) => :remove_shift(ids[pick % ids.size])
    :set_rest(hours) => :set_rest(hours % 60)
    :set_limits(seed) => :set_limits(some_limits(seed))
    :rename(pick) => :rename_doctor(doctors[pick % doctors.size], "Renamed {count}")
  }

  document.revised([change])
}

// A trade as its doctor knows it. The doctor is a place on the roster, which a rename keeps.
data Promise { doctor: Int, given: Text, received: Text }

fn model_promises(board: Board, rings: [Ring]) -> List<Promise> {
  var promises = List<Promise>()
  for ring in rings {
    for at, id in ring.shifts {
      (given, received) =
        (board.roster.shifts[id], board.roster.shifts[ring.shifts[(at + 1) % ring.size()]])
      doctor = board.roster.doctors.find(given.doctor) else panic("every shift is covered")
      promises.push(Promise { doctor, given: shift_text(given), received: shift_text(received) })
    }
  }

  promises
}

fn expect_told(document: Document, broken: [Promise]) {
  board = document.board
  shifts = model_schedule(board, board.accepted) else panic("accepted rings are sound")
  messages = cancellations(board, document.cancelled)
  expect messages.size == Set.of(broken.map(promise => promise.doctor)).size
  for message in messages {
    (lines, own) =
      (message.text.lines(), broken.filter(it => board.roster.doctors[it.doctor] == message.doctor))
    expect lines.filter(line => line.starts_with("Your swap of")).map(line => Text(line))
      == own.map(promise => "Your swap of {promise.given} for {promise.received} is off.")

    worked = shifts.values()
      .filter(shift => shift.doctor == message.doctor)
      .map(shift => shift_text(shift))
    duties = lines.filter(line => line.starts_with("You "))
    expect duties.size == 2 * own.size
    for line in duties {
      expect line.starts_with("You work") == worked.any(shift => line.contains(": {shift}."))
    }
  }
}

test "after any steps, each swap that's off is cancelled, in words that agree with the schedule" (
  seed: Int,
  steps: List<Step>,
) {
  set_time_limit(2m)
  var document = Document.empty("UTC").with_board(small_traded_board(seed))
  var broken = List<Promise>()
  for count, step in steps {
    next = after_step(document, step, count)
    lost = document.board.accepted.filter(ring => not next.board.accepted.has(ring))
    if step is not :write_in { broken += model_promises(document.board, lost) }
    kept = model_promises(next.board, next.board.accepted)
    broken.retain(promise => not kept.has(promise))
    expect_told(next, broken)
    document = next
  }

  expect json.decode<Document>(json.encode(document)) == document
}

test "Undo goes back through every step of a very long session, and Redo forward again" {
  empty = Document.empty("UTC")
  var history = empty_history(), document = copy empty
  for step in 0..20_000 {
    history.record(document)
    document.places[ShiftId(1)] = Place { x: step, y: 0 }
  }

  for step in reverse 0..20_000 {
    expect document.place_of(ShiftId(1)).x == step and history.undo(edit document)
  }

  expect document == empty
  while history.redo(edit document) {}
  expect document.place_of(ShiftId(1)).x == 19_999
}
