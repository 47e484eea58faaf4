// The page's questions. Each kind of step has a function here, which asks if it has to, and gives
// the consent that `desk.save` needs. It gives none if the person says no.
import time
import widgets/dialog
import ./document { Document }
import ./rules/board { Board }
import ./rules/clearing { Fate }
import ./rules/limits { Breach }
import ./rules/ring { Ring }
import ./rules/roster { Roster }
import ./rules/shift { Shift }
import ./rules/withdrawal { Warnings, has_every_breach, has_every_clash, warnings_of, withdrawn }
import ./rules/wording { clearing_text, ring_members, rules_text, warning_lines }

// Other files can't build one, so they only get it from the functions here.
pub type Consent {
  // The accepted rings that the person has agreed to lose.
  pub readonly rings: List<Ring>,
  // The pairs of shifts that they were warned of.
  pub readonly clashes: List<(Shift, Shift)> = [],
  // And the breaches of a limit.
  pub readonly breaches: List<Breach> = [],
  // The rings are written into the roster or replaced with it, so they aren't withdrawn.
  pub readonly ends_round: Bool = false,
}

// This is enough for a step that drops no ring.
pub fn Consent.new() -> Consent {
  claim result.rings.is_empty()

  Consent { rings: [] }
}

// An edit asks if it spoils any rings.
pub fn to_edit(before: Board, after: Board, now: Int) -> Consent? {
  claim if result is some(consent) { consent.is_for_withdrawal(before, after, now) }
  claim if result is some(consent) { dialog.confirm returned true or consent == Consent() }

  (spoiled, warnings) = (withdrawn(before, after), warnings_of(before, after, now))
  if not spoiled.is_empty() and not await agrees_to_spoil(spoiled, warnings, before, after) {
    return none
  }

  Consent { rings: spoiled, clashes: warnings.clashes, breaches: warnings.breaches }
}

// Whoever presses a ring's Withdraw needn't be asked about that ring. So it only asks if others go
// too, or if there's something to warn of.
pub fn to_withdraw(ring: Ring, before: Board, after: Board, now: Int) -> Consent? {
  claim if result is some(consent) { consent.is_for_withdrawal(before, after, now) }
  claim if result is some(consent) { dialog.confirm returned true or consent.is_just_for(ring) }

  (rings, warnings) = (withdrawn(before, after), warnings_of(before, after, now))
  spoiled = rings.filter(other => other != ring)
  is_sure = if spoiled.is_empty() {
    warnings.is_empty() or await agrees_despite(warnings)
  } else {
    await agrees_to_spoil(spoiled, warnings, before, after)
  }

  if not is_sure { return none }
  Consent { rings, clashes: warnings.clashes, breaches: warnings.breaches }
}

// It covers the rings that go and all of the warnings about them, and nothing more.
spec fn Consent.is_for_withdrawal(self, before: Board, after: Board, now: Int) -> Bool {
  @rings == withdrawn(before, after)
    and @clashes == warnings_of(before, after, now).clashes
    and @breaches == warnings_of(before, after, now).breaches
    and has_every_clash(before, after, @clashes)
    and has_every_breach(before, after, @breaches)
    and not @ends_round
}

spec fn Consent.is_just_for(self, ring: Ring) -> Bool {
  (every other in @rings { other == ring }) and @clashes.is_empty() and @breaches.is_empty()
}

fn agrees_to_spoil(spoiled: [Ring], warnings: Warnings, before: Board, after: Board) -> Bool {
  why = "After this change, these trades would no longer be agreed or keep {rules_text(after.roster.limits)}: {members_of(before.roster, spoiled)}."
  await confirm_loss(
    "Withdraw {count_of(spoiled)}?",
    ([why] + warning_lines(warnings)).join("\n\n"),
    "Change and withdraw",
  )
}

fn agrees_despite(warnings: Warnings) -> Bool {
  await confirm_loss("Withdraw this ring?", warning_lines(warnings).join("\n\n"), "Withdraw anyway")
}

// It asks unless the roster is empty or the example, and has no accepted ring or cancellation.
pub fn to_replace(document: Document) -> Consent? {
  claim if result is some(consent) {
    consent == Consent()
      or (dialog.confirm returned true
        and consent == Consent { rings: document.board.accepted, ends_round: true })
  }

  (roster, rings) = (document.board.roster, document.board.accepted)
  cancellations = document.cancellation_count()
  is_their_own = not document.is_example and not roster.doctors.is_empty()
  if not is_their_own and rings.is_empty() and cancellations == 0 { return Consent() }
  with_rings = if rings.is_empty() {
    ""
  } else {
    ", with {count_of(rings)}: {members_of(roster, rings)}"
  }

  waiting = if cancellations == 0 {
    ""
  } else {
    " It also clears {cancellations.with_noun("waiting cancellation", "waiting cancellations")}."
  }

  is_sure = await dialog.confirm(
    "Replace your roster?",
    detail: "Its offers and arrows go too{with_rings}.{waiting} Undo brings them back until you leave the page.",
    accept: "Replace it",
    is_destructive: true,
  )

  if is_sure { Consent { rings, ends_round: true } } else { none }
}

pub fn to_write_in(rings: [Ring]) -> Consent? {
  claim if result is some(consent) {
    dialog.confirm returned true and consent == Consent { rings, ends_round: true }
  }

  is_sure = await dialog.confirm(
    "Write these trades into the roster?",
    detail: "The shifts change hands and leave the canvas. Their messages go too, so send those first.",
    accept: "Write them in",
  )

  if is_sure { Consent { rings, ends_round: true } } else { none }
}

// `fates` has one for each shift that had ended by 00:00 on `day`. Clearing drops no ring.
pub fn to_clear(day: time.Date, fates: [Fate]) -> Consent? {
  claim if result is some(consent) { dialog.confirm returned true and consent == Consent() }

  going = fates.count(fate => fate is :goes).with_noun("shift", "shifts")
  if await confirm_loss("Clear {going}?", clearing_text(day, fates), "Clear") {
    Consent()
  } else {
    none
  }
}

fn confirm_loss(title: Str, detail: Str, accept: Str) -> Bool {
  await dialog.confirm(
    title,
    detail: detail,
    accept: accept,
    decline: "Keep things as they are",
    is_destructive: true,
  )
}

fn count_of(rings: [Ring]) -> Text { rings.size.with_noun("accepted ring", "accepted rings") }

fn members_of(roster: Roster, rings: [Ring]) -> Text {
  rings.map(ring => ring_members(roster, ring)).join("; ")
}
