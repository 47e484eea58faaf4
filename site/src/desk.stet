// The open document, which is saved in the browser at every change, and the ways to change it.
import locale
import storage
import time
import widgets/dialog
import widgets/toasts
import ./consent { Consent, Reason, ask, by_withdrawing }
import ./document { Document, empty_history }
import ./entry { midnight_on }
import ./example { example }
import ./layout { Place }
import ./rules/board { AlreadyBegun, Board, Change }
import ./rules/cancelled { has_every_swap }
import ./rules/clearing { old_shifts }
import ./rules/ring { Ring }
import ./rules/roster { ShiftId }
import ./rules/shift { Shift }
import ./rules/withdrawal { Warnings, has_every_breach, has_every_clash, warnings_of, withdrawn }
import ./rules/wording { clearing_text, nothing_to_clear_text, refusal_text }
import ./screen { Screen }
import ./sheets/merging { changes_to_add }
import ./wall_clock

var first_document = example(today(), local_zone())
var history = empty_history()

// Undo would erase another tab's work, so its steps are forgotten when that tab saves.
live store =
  storage.slot("call-shift-swap-rings", @first_document, on.outside_change: @history.clear())

pub live document = @store.value
pub live board = @document.board
pub live roster = @board.roster
pub live cancellation_count = Set.of(@document.cancelled.map(swap => swap.given.doctor)).size
pub live is_unreadable = @store.is_unreadable
pub live can_undo = @history.can_undo()
pub live can_redo = @history.can_redo()

pub fn today() -> time.Date { locale.local_date(Clock.now()) else time.date(Clock.now()) }

// It differs from `today` when the laptop has traveled.
pub fn today_on_roster() -> time.Date {
  locale.local_date(Clock.now(), zone: @document.zone) else time.date(Clock.now())
}

fn local_zone() -> Text { locale.zone_name() else "UTC" }

// `seen` is the document that `next` was worked out from, and that any question was about.
fn save(seen: Document, next: Document, consent: Consent = Consent()) -> ignorable Bool {
  // The doctors in an accepted ring may have been told already, so none is dropped without consent.
  proved require every ring in seen.board.accepted {
    next.board.accepted.has(ring) or consent.rings.has(ring)
  }

  // No withdrawal leaves a doctor short of rest, unless the person was warned and said yes.
  proved require consent.ends_round or has_every_clash(seen.board, next.board, consent.clashes)

  // Nor does one hand a shift back into a breach of a limit.
  proved require consent.ends_round or has_every_breach(seen.board, next.board, consent.breaches)

  // Every doctor whose swap is withdrawn gets a cancellation.
  proved require consent.ends_round or has_every_swap(seen.board, next.board, next.cancelled)

  if @document != seen {
    toasts.show("Another tab changed the board meanwhile, so nothing was done.", kind: :warning)
    return false
  }

  if next == @document { return true }
  @history.record(@document)
  @store.set(next)
  true
}

// Asks about each accepted ring that `next` lacks, unless there's consent to drop it already, and
// about any harm that withdrawing them would do.
fn ask_and_save(
  take seen: Document,
  take next: Document,
  reason: Reason,
  take so_far: Consent = Consent(),
  always_asks: Bool = false,
) -> Bool {
  proved require if reason is :spoiled {
    has_every_swap(seen.board, next.board, next.cancelled)
  } else {
    so_far.rings.is_empty()
  }

  lost = withdrawn(seen.board, next.board).filter(ring => not so_far.rings.has(ring))
  warnings = if reason is :spoiled {
    warnings_of(seen.board, next.board, wall_clock.read_now())
  } else {
    Warnings {}
  }

  if lost.is_empty() and warnings.is_empty() and not always_asks {
    return save(seen, next, consent: so_far)
  }

  consent = await ask(so_far, lost, seen.board.roster, next.board.roster.limits, reason, warnings)
    else return false
  save(seen, next, consent: consent)
}

pub fn step_back() {
  var earlier = copy @document
  if @history.undo(edit earlier) { @store.set(earlier) }
}

pub fn step_forward() {
  var later = copy @document
  if @history.redo(edit later) { @store.set(later) }
}

// Makes the changes as one step, and fails if the roster refuses one. It returns false if they'd
// spoil an accepted ring and the person would rather keep that.
pub fn revise(changes: [Change]) -> Bool {
  seen = copy @document
  await ask_and_save(seen, seen.revised(changes), :spoiled)
}

// For a change that has no form in which to show a refusal.
pub action make(change: Change) {
  queue if running

  _ = await revise([change]) catch refusal { toasts.show(refusal_text(refusal), kind: :error) }
}

pub fn start_empty() { replace_with(emptied(local_zone()), :roster) }

pub fn load_example() { replace_with(example(today(), local_zone()), :swaps) }

action replace_with(next: Document, first_screen: Screen) {
  skip if running

  if await ask_and_replace(next) { screen.show(first_screen) }
}

fn ask_and_replace(next: Document) -> Bool {
  has_work = not @document.is_example and not @roster.doctors.is_empty()
  await ask_and_save(
    @document,
    next,
    :replaced(@cancellation_count),
    always_asks: has_work or @cancellation_count > 0,
  )
}

// The rest rule and the limits are the department's, so they outlast a roster.
fn emptied(zone: Str) -> Document {
  var next = Document.empty(zone)
  for change in [Change.set_rest(@roster.rest_hours), :set_limits(@roster.limits)] {
    next.board.revise(change) catch _ { panic("any rule is allowed") }
  }

  next
}

pub fn import_shifts(shifts: [Shift], replaces: Bool) -> Bool {
  if not replaces { return await revise(changes_to_add(@board, shifts)) }
  var next = emptied(@document.zone)
  for change in changes_to_add(next.board, shifts) { next.board.revise(change) }
  await ask_and_replace(next)
}

pub data NotCleared { reason: Text }

// Returns false if the person backs out.
pub fn clear_old_shifts(chosen: time.Date?) -> Bool {
  day = chosen else fail NotCleared { reason: "Choose a day." }
  if day > today_on_roster() {
    fail NotCleared {
      reason: "Choose today or an earlier day. Only shifts that are over can be cleared.",
    }
  }

  seen = copy @document
  (midnight, now) = (midnight_on(day, seen.zone), wall_clock.read_now())
  fates = old_shifts(seen.board, seen.cancelled, midnight, now).values()
  count = fates.count(fate => fate is :goes)
  if count == 0 {
    fail NotCleared { reason: nothing_to_clear_text(day, fates) }
  }

  is_sure = await dialog.confirm(
    "Clear {count.with_noun("shift", "shifts")}?",
    detail: clearing_text(day, fates),
    accept: "Clear",
    decline: "Keep things as they are",
    is_destructive: true,
  )

  is_sure and save(seen, seen.without_old_shifts(midnight, now))
}

pub fn move_card(id: ShiftId, place: Place) {
  if not @board.wishes.offers.has(id) { return }
  seen = copy @document
  var next = copy seen
  next.places[id] = place
  save(seen, next)
}

pub fn arrange(proposed: [Ring]) {
  seen = copy @document
  save(seen, seen.arranged(seen.board.accepted + copy proposed))
}

pub fn accept(rings: [Ring]) {
  // It goes by the clock, and not by what the page last drew.
  claim before Board.accept(_, _, now) { wall_clock.read_now() returned now }

  seen = copy @document
  var next = copy seen.board
  next.accept(rings, wall_clock.read_now()) catch problem {
    reason = match problem {
      AlreadyBegun(_) => "One of those shifts has begun, so it can't be traded."
      else => "The board has changed, and those rings no longer work."
    }

    toasts.show(reason, kind: :error)
    return
  }

  save(seen, seen.with_board(next))
}

pub action withdraw(ring: Ring) {
  skip if running

  seen = copy @document
  var next = copy seen.board
  next.withdraw(ring)
  _ = await ask_and_save(seen, seen.with_board(next), :spoiled, so_far: by_withdrawing(ring))
}

// Forgets these doctors' cancellations.
pub fn dismiss(doctors: [Text]) {
  seen = copy @document
  var next = copy seen
  next.cancelled.retain(swap => not doctors.has(swap.given.doctor))
  save(seen, next)
}

// Ends a round of trading.
pub action settle() {
  skip if running

  if await ask_and_save(@document, @document.written_in(), :settled) { screen.show(:roster) }
}
