// The open document, which is saved in the browser at every change, and the ways to change it.
import locale
import storage
import time
import extra/undo
import widgets/dialog
import widgets/toasts
import ./document { Document }
import ./example { example }
import ./layout { Place }
import ./rules/board { Board, Change }
import ./rules/ring { Ring }
import ./rules/roster { ShiftId }
import ./rules/schedule { settled }
import ./rules/shift { Shift }
import ./rules/wording { refusal_text, ring_members }
import ./screen { Screen }
import ./sheet { changes_to_add }

var first_document = example(today(), local_zone())
var history = undo.History<Document>.new(max_steps: 200)

// Undo would erase another tab's work, so its steps are forgotten when that tab saves.
live store =
  storage.slot("call-shift-swap-rings", @first_document, on.outside_change: @history.clear())

pub live document = @store.value
pub live board = @document.board
pub live roster = @board.roster
pub live is_unreadable = @store.is_unreadable
pub live can_undo = @history.can_undo()
pub live can_redo = @history.can_redo()

pub fn today() -> time.Date { locale.local_date(Clock.now()) else time.date(Clock.now()) }

fn local_zone() -> Text { locale.zone_name() else "UTC" }

fn save(next: Document) {
  if next == @document { return }
  @history.record(@document)
  @store.set(next)
}

pub fn step_back() {
  var earlier = copy @document
  if @history.undo(edit earlier) { @store.set(earlier) }
}

pub fn step_forward() {
  var later = copy @document
  if @history.redo(edit later) { @store.set(later) }
}

// Makes the changes as one step, and fails if the roster refuses one. It returns false if they'd
// spoil an accepted ring and the person would rather keep that.
pub fn revise(changes: [Change]) -> Bool {
  var next = @board
  for change in changes { next.revise(change) }
  await adopt(next, lost: @board.accepted.filter(ring => not next.accepted.has(ring)))
}

// For a change that has no form in which to show a refusal.
pub action make(change: Change) {
  queue if running

  _ = await revise([change]) catch refusal { toasts.show(refusal_text(refusal), kind: :error) }
}

pub fn start_empty() { replace_with(Document.empty(local_zone()), :roster) }

pub fn load_example() { replace_with(example(today(), local_zone()), :swaps) }

action replace_with(next: Document, first_screen: Screen) {
  skip if running

  has_work = not @document.is_example and not @roster.doctors.is_empty()
  if has_work {
    is_sure = await dialog.confirm(
      "Replace your roster?",
      detail: "Its offers, arrows and accepted rings go too. Undo brings them back until you leave the page.",
      accept: "Replace it",
      is_destructive: true,
    )

    if not is_sure { return }
  }

  save(next)
  screen.show(first_screen)
}

pub fn import_shifts(shifts: [Shift], replaces: Bool) -> Bool {
  if not replaces { return await revise(changes_to_add(@board, shifts)) }
  var next = Document.empty(@document.zone)
  next.board.revise(:set_rest(@roster.rest_hours))
  for change in changes_to_add(next.board, shifts) { next.board.revise(change) }
  save(next)
  true
}

pub fn move_card(id: ShiftId, place: Place) {
  if not @board.wishes.offers.has(id) { return }
  var next = copy @document
  next.places[id] = place
  save(next)
}

pub fn arrange(proposed: [Ring]) { save(@document.arranged(@board.accepted + copy proposed)) }

pub fn accept(rings: [Ring]) {
  var next = copy @board
  next.accept(rings) catch _ {
    toasts.show("The board has changed, and those rings no longer work.", kind: :error)
    return
  }

  save(@document.with_board(next))
}

pub action withdraw(ring: Ring) {
  skip if running

  var next = copy @board
  next.withdraw(ring)
  _ = await adopt(
    next,
    lost: @board.accepted.filter(other => other != ring and not next.accepted.has(other)),
  )
}

// Ends a round of trading.
pub action settle() {
  skip if running

  is_sure = await dialog.confirm(
    "Write these trades into the roster?",
    detail: "The shifts change hands and leave the canvas. Their messages go too, so send those first.",
    accept: "Write them in",
  )

  if not is_sure { return }
  save(@document.with_board(settled(@board)))
  screen.show(:roster)
}

// The doctors in an accepted ring may have been told already, so none is dropped without asking.
fn adopt(take next: Board, take lost: List<Ring> = []) -> Bool {
  if not lost.is_empty() {
    asked_about = copy @board
    names = lost.map(ring => ring_members(@roster, ring)).join("; ")
    is_agreed = await dialog.confirm(
      "Withdraw {lost.size.with_noun("accepted ring", "accepted rings")}?",
      detail: "After this change, these trades would no longer be agreed or keep the rest rule: {names}.",
      accept: "Change and withdraw",
      decline: "Keep things as they are",
      is_destructive: true,
    )

    if not is_agreed { return false }
    if @board != asked_about {
      toasts.show("Another tab changed the board meanwhile, so nothing was done.", kind: :warning)
      return false
    }
  }

  save(@document.with_board(next))
  true
}
