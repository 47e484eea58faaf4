// Short ways to build what the rules' tests need.
import random
import ./board { Board, Change }
import ./limits { Limits }
import ./ring { Ring }
import ./roster { Roster, ShiftId }
import ./shift { RestHours, Shift, Time }
import ./wishes { Arrow, Wishes }

// A time at which no shift on day 0 or later has begun.
pub const long_ago = -24 * 60

// A shift on a day counted from 0, between two hours of that day. An hour past 24 is in the next.
pub fn shift_on(doctor: Str, day: Int, from: Int = 8, to: Int = 20) -> Shift {
  Shift {
    doctor,
    post: "Ward",
    start: Time { wall: (day * 24 + from) * 60 },
    end: Time { wall: (day * 24 + to) * 60 },
  }
}

// The shifts get the ids 1, 2, 3 and so on.
pub fn roster_of(shifts: [Shift], rest_hours: RestHours = 11) -> Roster {
  var roster = Roster()
  roster.set_rest_hours(rest_hours)
  for shift in shifts {
    if not roster.doctors.has(shift.doctor) { _ = roster.add_doctor(shift.doctor) }
    _ = roster.add_shift(shift)
  }

  roster
}

pub fn ring_of(ids: [Int]) -> Ring { Ring { shifts: ids.map(id => ShiftId(id)) } }

pub fn arrow(from: Int, to: Int) -> Arrow { Arrow { from: ShiftId(from), to: ShiftId(to) } }

// The offers and arrows that these rings need, and no others.
pub fn wishes_for(rings: [Ring]) -> Wishes {
  var wishes = Wishes()
  for ring in rings {
    for id in ring.shifts { wishes.offer(id) }
    for trade in ring.arrows() { wishes.draw(trade) }
  }

  wishes
}

// A board on which these arrows are drawn, and the shifts at their ends are on offer.
pub fn board_of(shifts: [Shift], arrows: [(Int, Int)], rest_hours: RestHours = 11) -> Board {
  var board = Board(roster_of(shifts, rest_hours: rest_hours))
  for (from, to) in arrows {
    board.revise(:offer(ShiftId(from)))
    board.revise(:offer(ShiftId(to)))
    board.revise(:draw(arrow(from, to)))
  }

  board
}

// A shift on a day of March 2027, on the first of which a page test begins.
pub fn in_march(doctor: Str, day: Int, post: Str = "Day", from: Int = 8, to: Int = 20) -> Shift {
  Shift { ..shift_on(doctor, 20_877 + day, from: from, to: to), post }
}

// Ann and Bo would swap her Saturday 13 March and his Tuesday 16.
pub fn two_offers() -> Board {
  board_of([in_march("Ann", 13), in_march("Bo", 16)], [(1, 2), (2, 1)])
}

pub fn two_traded() -> Board {
  var board = two_offers()
  board.accept([ring_of([1, 2])], long_ago)
  board
}

// Its ring gives Ann Tuesday 16 March, Bo Thursday 18 and Cy Saturday 13.
pub fn three_offers() -> Board {
  board_of([in_march("Ann", 13), in_march("Bo", 16), in_march("Cy", 18)], [(1, 2), (2, 3), (3, 1)])
}

pub fn three_traded() -> Board {
  var board = three_offers()
  board.accept([ring_of([1, 2, 3])], long_ago)
  board
}

// Di offers Saturday 20 March, and she and Ann would swap.
pub fn with_di(take board: Board) -> Board {
  for change in [
    Change.add_doctor("Di"),
    :add_shift(in_march("Di", 20)),
    :offer(ShiftId(4)),
    :draw(arrow(1, 4)),
    :draw(arrow(4, 1)),
  ] {
    board.revise(change)
  }

  board
}

pub fn limited(take board: Board, limits: Limits) -> Board {
  board.revise(:set_limits(limits))
  board
}

// The three offers, where someone also works these shifts, whose ids begin at 4.
pub fn three_offers_and(shifts: [Shift], limits: Limits) -> Board {
  var board = limited(three_offers(), limits)
  for shift in shifts { board.revise(:add_shift(shift)) }
  board
}

pub fn days_in_march(doctor: Str, days: [Int]) -> List<Shift> {
  days.map(day => in_march(doctor, day))
}

// A shift on a day of February 2027, which has 28.
pub fn in_february(doctor: Str, day: Int, post: Str = "Day", from: Int = 8, to: Int = 20) -> Shift {
  in_march(doctor, day - 28, post: post, from: from, to: to)
}

// Adds four old shifts to the three offers, with the ids 4 to 7. Bo's ends at midnight.
pub fn with_february(take board: Board) -> Board {
  board.revise(:add_doctor("Di"))
  for shift in [
    in_february("Ann", 1),
    in_february("Di", 3),
    in_february("Bo", 9, post: "Late", from: 16, to: 24),
    in_february("Cy", 9, post: "Night", from: 20, to: 32),
  ] {
    board.revise(:add_shift(shift))
  }

  board
}

// The ring would give Ann 60 hours in seven days, but for her swap of Friday 19 for Di's
// Tuesday 30.
pub fn leaning_on_di() -> Board {
  shifts = [
    in_march("Ann", 13), in_march("Bo", 16), in_march("Cy", 18), in_march("Ann", 19),
    in_march("Di", 30),
  ] + days_in_march("Ann", [17, 21, 22])
  limited(board_of(shifts, [(1, 2), (2, 3), (3, 1), (4, 5), (5, 4)]), Limits { week_hours: 48 })
}

// Eight doctors share a month's days and nights, and offer 24 of them.
pub fn busy_month(seed: Int, arrows_each: Int) -> Board {
  var rng = random.new(seed), shifts = List<Shift>()
  for at in 0..56 {
    free = List
      .filled_by(8, number => "Doctor {number}")
      .filter(doctor => shifts.last()?.doctor != doctor)
    shifts.push(in_march(free[rng.below(free.size)], 2, from: 8 + at * 12, to: 20 + at * 12))
  }

  rng.shuffle(edit shifts)
  board_of(
    shifts,
    List.filled_by(24 * arrows_each, at => (1 + at / arrows_each, 1 + rng.below(24))),
  )
}

// Ann can only take Bo's day 5 because she trades away the night after it, for Cy's day 9.
pub fn leaning_on_cy() -> Board {
  night = shift_on("Ann", 5, from: 20, to: 32)
  board_of(
    [shift_on("Ann", 0), shift_on("Bo", 5), night, shift_on("Cy", 9)],
    [(1, 2), (2, 1), (3, 4), (4, 3)],
  )
}

// The ring of three is accepted, and gives Ann just the 60 hours in seven days that are allowed.
pub fn accepted_at_60() -> Board {
  var board = three_offers_and(days_in_march("Ann", [17, 19, 21, 22]), Limits { week_hours: 60 })
  board.accept([ring_of([1, 2, 3])], long_ago)
  board
}
