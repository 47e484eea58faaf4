// What a ring does to the schedule of each doctor in it.
import ./limits { Load, loads_of }
import ./ring { Ring, doctor_after, is_traded }
import ./roster { Roster, ShiftId }
import ./shift { Shift, are_rested, minutes_a_day, rest_between }
import ./wishes { Arrow }

pub type BarKind = kept | given | received | too_close

pub data Bar { key id: ShiftId, shift: Shift, kind: BarKind }

// `shortest_rest` is the gap in minutes between the shift that's received and the doctor's nearest
// other, and is none if they have no other. `loads` has the worst figure under each limit that's
// on, and none where no long shift comes into it.
pub data Lane {
  key doctor: Text,
  received: Shift,
  bars: List<Bar>,
  shortest_rest: Int?,
  loads: List<Load?>,
}

// It runs from the day before the ring's first shift to the day after its last. Days count from
// 1970.
pub data Timeline { first_day: Int, day_count: Int, lanes: List<Lane> }

// `applied` has the ring, and any others that are to be taken together with it.
pub fn timeline_of(roster: Roster, applied: [Ring], ring: Ring) -> Timeline {
  shifts = ring.shifts.map(id => roster.shifts[id])
  first_day = (shifts.map(shift => shift.start.wall).min() else 0).floor_div(minutes_a_day) - 1
  last_day = (shifts.map(shift => shift.end.wall).max() else 0).floor_div(minutes_a_day) + 1
  lanes = ring.arrows().map(trade => lane_of(roster, applied, trade))
  Timeline { first_day, day_count: last_day - first_day + 1, lanes }
}

fn lane_of(roster: Roster, applied: [Ring], trade: Arrow) -> Lane {
  (given, received) = (roster.shifts[trade.from], roster.shifts[trade.to])
  var bars: List<Bar> = [Bar { id: trade.from, shift: given, kind: :given }]
  others = roster.in_order(also_worked(roster, applied, trade))
  for id in others {
    is_rested = are_rested(roster.shifts[id], received, roster.rest_hours)
    bars.push(Bar {
      id,
      shift: roster.shifts[id],
      kind: if is_rested { :kept } else { :too_close },
    })
  }

  bars.push(Bar { id: trade.to, shift: received, kind: :received })
  loads = loads_of(roster.limits, given.doctor, roster.look_up(others + [trade.to]), received)
  Lane {
    doctor: given.doctor,
    received,
    bars,
    shortest_rest: shortest_rest(roster, applied, trade),
    // Only rests come several to a limit, and of those the shortest is the worst.
    loads: roster.limits.that_are_on()
      .map(limit => loads.filter(load => load.limit == limit).min_by(load => load.figure)),
  }
}

// The shifts that the trade's doctor ends up with, apart from the one that it gives them.
fn also_worked(roster: Roster, applied: [Ring], trade: Arrow) -> List<ShiftId> {
  doctor = roster.shifts[trade.from].doctor
  roster.shifts.keys().filter(id => id != trade.to and doctor_after(roster, applied, id) == doctor)
}

pub fn shortest_rest(roster: Roster, applied: [Ring], trade: Arrow) -> Int? {
  require roster.shifts.has(trade.from) and roster.shifts.has(trade.to)
  spec doctor = roster.shifts[trade.from].doctor
  claim every id, shift in roster.shifts {
    if id != trade.to and doctor_after(roster, applied, id) == doctor {
      result is some(rest) and rest <= rest_between(shift, roster.shifts[trade.to])
    }
  }

  claim result is none or any id, shift in roster.shifts {
    id != trade.to
      and doctor_after(roster, applied, id) == doctor
      and result == rest_between(shift, roster.shifts[trade.to])
  }

  also_worked(roster, applied, trade)
    .map(id => rest_between(roster.shifts[id], roster.shifts[trade.to]))
    .min()
}

// How far across the timeline a time on the ward's clock is, from 0 to 100.
pub fn Timeline.percent_at(self, wall: Int) -> F64 {
  F64(wall - @first_day * minutes_a_day) * 100.0 / F64(@day_count * minutes_a_day)
}

pub fn Timeline.shows(self, shift: Shift) -> Bool {
  @percent_at(shift.end.wall) > 0.0 and @percent_at(shift.start.wall) < 100.0
}
