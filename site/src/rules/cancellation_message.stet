// The message that tells a doctor which of their swaps are off. It's written afresh from the
// schedule, so that it can't fall behind.
import ./board { Board }
import ./cancelled_swaps { Swap }
import ./roster { ShiftId }
import ./schedule { schedule }
import ./shift { Shift }
import ./wording { shift_text }

pub data Cancellation { key doctor: Text, text: Text }

// They're in the roster's order, and end with any doctors who have left it.
pub fn cancellations(board: Board, cancelled: [Swap]) -> List<Cancellation> {
  // Just those who have cancelled swaps get a message, and it's written from all of their own.
  claim every swap in cancelled {
    any message in result { message.doctor == swap.given.doctor }
  }

  claim result.all_distinct(message => message.doctor)
  claim every message in result {
    not swaps_for(message.doctor, cancelled).is_empty()
      and message.text
        == message_text(message.doctor, swaps_for(message.doctor, cancelled), schedule(board))
  }

  shifts = schedule(board)
  Set.of(board.roster.doctors + cancelled.map(swap => swap.given.doctor))
    .keys()
    .filter(doctor => not swaps_for(doctor, cancelled).is_empty())
    .map(doctor => Cancellation {
      doctor,
      text: message_text(doctor, swaps_for(doctor, cancelled), shifts),
    })
}

fn swaps_for(doctor: Str, cancelled: [Swap]) -> List<Swap> {
  cancelled.filter(swap => swap.given.doctor == doctor)
}

// A shift in the doctor's name, and whether the schedule has them working it.
data Duty { shift: Shift, is_worked: Bool }

// What has become of a shift that a doctor was `told` of. It goes by the post and the hours, since
// a shift may have been deleted and entered again, or be one of two that are alike.
fn duties_for(shifts: Map<ShiftId, Shift>, id: ShiftId, told: Shift) -> List<Duty> {
  claim every duty in result {
    duty.shift.doctor == told.doctor
      and duty.is_worked == any _, shift in shifts { shift == duty.shift }
  }

  // It begins with the shift as it now is, and never hides that they work it as they were told.
  claim result.first()?.shift == Shift { ..(shifts.get(id) else told), doctor: told.doctor }
  claim every _, shift in shifts {
    shift != told or any duty in result { duty.shift == told }
  }

  current = as_it_is_now(shifts, id, told)
  var duties: List<Duty> = [Duty { shift: current, is_worked: is_in(shifts, current) }]
  if current != told and is_in(shifts, told) { duties.push(Duty { shift: told, is_worked: true }) }
  duties
}

fn as_it_is_now(shifts: Map<ShiftId, Shift>, id: ShiftId, told: Shift) -> Shift {
  Shift { ..(shifts.get(id) else told), doctor: told.doctor }
}

fn is_in(shifts: Map<ShiftId, Shift>, wanted: Shift) -> Bool {
  shifts.any((_, shift) => shift == wanted)
}

// What's said of this swap goes by the shift with this id. That's one of its own two, or one that
// its doctor works in the place of either.
pub fn names_shift(swap: Swap, shifts: Map<ShiftId, Shift>, id: ShiftId) -> Bool {
  is_read_for(shifts, swap.arrow.from, swap.given, id)
    or is_read_for(shifts, swap.arrow.to, swap.received, id)
}

fn is_read_for(shifts: Map<ShiftId, Shift>, id: ShiftId, told: Shift, other: ShiftId) -> Bool {
  shift = shifts.get(other) else return false
  other == id or shift == told or shift == as_it_is_now(shifts, id, told)
}

fn message_text(doctor: Str, swaps: [Swap], shifts: Map<ShiftId, Shift>) -> Text {
  opening = if swaps.size == 1 {
    "Your shift swap is"
  } else {
    "{swaps.size} of your shift swaps are"
  }

  paragraphs = ["Hi {doctor},", "{opening} cancelled."]
    + swaps.map(swap => swap_text(swap, shifts))
    + ["Please reply to say that you've seen this."]
  paragraphs.join("\n\n")
}

fn swap_text(swap: Swap, shifts: Map<ShiftId, Shift>) -> Text {
  """
    Your swap of {shift_text(swap.given)} for {shift_text(swap.received)} is off.
    {duties_text(shifts, swap.arrow.from, swap.given)}
    {duties_text(shifts, swap.arrow.to, swap.received)}
    """
}

fn duties_text(shifts: Map<ShiftId, Shift>, id: ShiftId, told: Shift) -> Text {
  lines = duties_for(shifts, id, told).map(duty => {
    verdict = if duty.is_worked { "You work" } else { "You don't work" }
    change = if duty.shift == told { "" } else { " It has changed from {shift_text(told)}." }
    "{verdict}: {shift_text(duty.shift)}.{change}"
  })

  lines.join("\n")
}

// On both boards, the swap's doctor is told the same of each of its two shifts.
pub spec fn is_told_alike(swap: Swap, before: Board, after: Board) -> Bool {
  (was, now) = (schedule(before), schedule(after))
  duties_for(now, swap.arrow.from, swap.given) == duties_for(was, swap.arrow.from, swap.given)
    and duties_for(now, swap.arrow.to, swap.received)
      == duties_for(was, swap.arrow.to, swap.received)
}

// Taking away shifts that a swap doesn't name changes nothing that's said of it.
pub proof fn only_named_shifts_matter(swap: Swap, before: Board, after: Board) {
  require every id, shift in schedule(after) { schedule(before).get(id) == shift }
  require every id, _ in schedule(before) {
    schedule(after).has(id) or not names_shift(swap, schedule(before), id)
  }

  claim is_told_alike(swap, before, after)

  same_duties(schedule(before), schedule(after), swap.arrow.from, swap.given)
  same_duties(schedule(before), schedule(after), swap.arrow.to, swap.received)
}

proof fn same_duties(
  before: Map<ShiftId, Shift>,
  after: Map<ShiftId, Shift>,
  id: ShiftId,
  told: Shift,
) {
  require every other, shift in after { before.get(other) == shift }
  require every other, _ in before { after.has(other) or not is_read_for(before, id, told, other) }
  claim duties_for(after, id, told) == duties_for(before, id, told)
}
