// The open document, which is saved in the browser at every change, and the ways to change it.
import locale
import storage
import time
import widgets/toasts
import ./consent { Consent }
import ./document { Document, empty_history }
import ./entry { midnight_on }
import ./example { example }
import ./layout { Place }
import ./rules/board { AlreadyBegun, Board, Change }
import ./rules/cancelled_swaps { has_every_swap }
import ./rules/clearing { old_shifts }
import ./rules/ring { Ring }
import ./rules/roster { Refusal, ShiftId }
import ./rules/shift { Shift }
import ./rules/withdrawal { has_every_breach, has_every_clash }
import ./rules/wording { nothing_to_clear_text, refusal_text }
import ./screen { Screen }
import ./sheets/merging { changes_to_add }
import ./wall_clock

var first_document = example(today(), local_zone())
var history = empty_history()

// Undo would erase another tab's work, so its steps are forgotten when that tab saves.
live store =
  storage.slot("call-shift-swap-rings", @first_document, on.outside_change: @history.clear())

pub live document = @store.value
pub live board = @document.board
pub live roster = @board.roster
pub live cancellation_count = @document.cancellation_count()
pub live is_unreadable = @store.is_unreadable
pub live can_undo = @history.can_undo()
pub live can_redo = @history.can_redo()

pub fn today() -> time.Date { locale.local_date(Clock.now()) else time.date(Clock.now()) }

// It differs from `today` when the laptop has traveled.
pub fn today_on_roster() -> time.Date {
  locale.local_date(Clock.now(), zone: @document.zone) else time.date(Clock.now())
}

fn local_zone() -> Text { locale.zone_name() else "UTC" }

// `seen` is the document that `next` was worked out from, and that any question was about.
fn save(seen: Document, next: Document, given: Consent = Consent()) -> ignorable Bool {
  // The doctors in an accepted ring may have been told already, so none is dropped without consent.
  proved require every ring in seen.board.accepted {
    next.board.accepted.has(ring) or given.rings.has(ring)
  }

  // No withdrawal leaves a doctor short of rest, unless the person was warned and said yes.
  proved require given.ends_round or has_every_clash(seen.board, next.board, given.clashes)

  // Nor does one hand a shift back into a breach of a limit.
  proved require given.ends_round or has_every_breach(seen.board, next.board, given.breaches)

  // Every doctor whose swap is withdrawn gets a cancellation.
  proved require given.ends_round or has_every_swap(seen.board, next.board, next.cancelled)

  if @document != seen {
    toasts.show("Another tab changed the board meanwhile, so nothing was done.", kind: :warning)
    return false
  }

  if next == @document { return true }
  @history.record(@document)
  @store.set(next)
  true
}

pub fn step_back() {
  var earlier = copy @document
  if @history.undo(edit earlier) { @store.set(earlier) }
}

pub fn step_forward() {
  var later = copy @document
  if @history.redo(edit later) { @store.set(later) }
}

// Why a step can't be taken, in words for the person.
pub data Refused { reason: Text }

fn refused(refusal: Refusal) -> Refused { Refused { reason: refusal_text(refusal) } }

// Makes the changes as one step, and fails if the roster refuses one. It returns false if they'd
// spoil an accepted ring and the person would rather keep that.
pub fn revise(changes: [Change]) -> Bool {
  seen = copy @document
  next = seen.revised(changes) catch refusal { fail refused(refusal) }
  given = await consent.to_edit(seen.board, next.board, wall_clock.read_now()) else return false
  save(seen, next, given: given)
}

// For a change that has no form in which to show a refusal.
pub action make(change: Change) {
  queue if running

  _ = await revise([change]) catch problem { toasts.show(problem.reason, kind: :error) }
}

pub fn start_empty() { replace_with(emptied(local_zone()), :roster) }

pub fn load_example() { replace_with(example(today(), local_zone()), :swaps) }

action replace_with(next: Document, first_screen: Screen) {
  skip if running

  if await ask_and_replace(next) { screen.show(first_screen) }
}

fn ask_and_replace(next: Document) -> Bool {
  seen = copy @document
  given = await consent.to_replace(seen) else return false
  save(seen, next, given: given)
}

// The rest rule and the limits are the department's, so they outlast a roster.
fn emptied(zone: Str) -> Document {
  var next = Document.empty(zone)
  for change in [Change.set_rest(@roster.rest_hours), :set_limits(@roster.limits)] {
    next.board.revise(change) catch _ { panic("any rule is allowed") }
  }

  next
}

pub fn import_shifts(shifts: [Shift], replaces: Bool) -> Bool {
  if not replaces { return await revise(changes_to_add(@board, shifts)) }
  var next = emptied(@document.zone)
  for change in changes_to_add(next.board, shifts) {
    next.board.revise(change) catch refusal { fail refused(refusal) }
  }

  await ask_and_replace(next)
}

// Clears the shifts that had ended by 00:00 on `day`. It returns false if the person backs out.
pub fn clear_old_shifts(day: time.Date) -> Bool {
  seen = copy @document
  (midnight, now) = (midnight_on(day, seen.zone), wall_clock.read_now())
  fates = old_shifts(seen.board, seen.cancelled, midnight, now).values()
  if not fates.has(:goes) { fail Refused { reason: nothing_to_clear_text(day, fates) } }

  given = await consent.to_clear(day, fates) else return false
  save(seen, seen.without_old_shifts(midnight, now), given: given)
}

pub fn move_card(id: ShiftId, place: Place) {
  if not @board.wishes.offers.has(id) { return }
  seen = copy @document
  var next = copy seen
  next.places[id] = place
  save(seen, next)
}

pub fn arrange(proposed: [Ring]) {
  seen = copy @document
  save(seen, seen.arranged(seen.board.accepted + copy proposed))
}

pub fn accept(rings: [Ring]) {
  // It goes by the clock, and not by what the page last drew.
  claim before Board.accept(_, _, now) { wall_clock.read_now() returned now }

  seen = copy @document
  var next = copy seen.board
  next.accept(rings, wall_clock.read_now()) catch problem {
    reason = match problem {
      AlreadyBegun(_) => "One of those shifts has begun, so it can't be traded."
      else => "The board has changed, and those rings no longer work."
    }

    toasts.show(reason, kind: :error)
    return
  }

  save(seen, seen.with_board(next))
}

pub action withdraw(ring: Ring) {
  skip if running

  seen = copy @document
  var next = copy seen.board
  next.withdraw(ring)
  given = await consent.to_withdraw(ring, seen.board, next, wall_clock.read_now()) else return
  save(seen, seen.with_board(next), given: given)
}

// Forgets these doctors' cancellations.
pub fn dismiss(doctors: [Text]) {
  seen = copy @document
  var next = copy seen
  next.cancelled.retain(swap => not doctors.has(swap.given.doctor))
  save(seen, next)
}

// Ends a round of trading.
pub action settle() {
  skip if running

  seen = copy @document
  given = await consent.to_write_in(seen.board.accepted) else return
  if save(seen, seen.written_in(), given: given) { screen.show(:roster) }
}
