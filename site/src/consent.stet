// The accepted rings that the person has agreed to lose, and the questions that ask them.
import widgets/dialog
import ./rules/limits { Limits, Load }
import ./rules/ring { Ring }
import ./rules/roster { Roster }
import ./rules/shift { Shift }
import ./rules/withdrawal { Warnings }
import ./rules/wording { ring_members, rules_text, warning_lines }

// Other files can't build one, so they only get it from the functions here.
pub type Consent {
  pub readonly rings: List<Ring>,
  // The pairs of shifts that the person was warned of.
  pub readonly clashes: List<(Shift, Shift)> = [],
  // And the breaches of a limit.
  pub readonly breaches: List<Load> = [],
  // The rings are written into the roster or replaced with it, so they aren't withdrawn.
  pub readonly ends_round: Bool = false,
}

pub fn Consent.new() -> Consent {
  claim result.rings.is_empty()

  Consent { rings: [] }
}

// Someone who withdraws a ring needn't be asked about that one.
pub fn by_withdrawing(ring: Ring) -> Consent {
  claim result.rings == [ring]

  Consent { rings: [ring] }
}

pub type Reason = spoiled | replaced(cancellations: Int) | settled

// Adds `rings` and the warnings to the consent so far, if the person says yes. `limits` are those
// that would then be on.
pub fn ask(
  so_far: Consent,
  rings: [Ring],
  roster: Roster,
  limits: Limits,
  reason: Reason,
  warnings: Warnings,
) -> Consent? {
  claim if result is some(consent) {
    dialog.confirm returned true
      and consent.rings == so_far.rings + rings
      and consent.clashes == warnings.clashes
      and consent.breaches == warnings.breaches
      and consent.ends_round == (reason is not :spoiled)
  }

  if not await says_yes(rings, roster, limits, reason, warning_lines(warnings)) { return none }
  Consent {
    rings: so_far.rings + rings,
    clashes: warnings.clashes,
    breaches: warnings.breaches,
    ends_round: reason is not :spoiled,
  }
}

fn says_yes(
  rings: [Ring],
  roster: Roster,
  limits: Limits,
  reason: Reason,
  warnings: [Text],
) -> Bool {
  count = rings.size.with_noun("accepted ring", "accepted rings")
  names = rings.map(ring => ring_members(roster, ring)).join("; ")
  match reason {
    // The only ring to go is the one whose button was pressed.
    :spoiled if rings.is_empty() => await dialog.confirm(
      "Withdraw this ring?",
      detail: warnings.join("\n\n"),
      accept: "Withdraw anyway",
      decline: "Keep things as they are",
      is_destructive: true,
    )
    :spoiled => {
      why = "After this change, these trades would no longer be agreed or keep {rules_text(limits)}: {names}."
      await dialog.confirm(
        "Withdraw {count}?",
        detail: ([why] + warnings).join("\n\n"),
        accept: "Change and withdraw",
        decline: "Keep things as they are",
        is_destructive: true,
      )
    }
    :replaced(cancellations) => {
      with_rings = if rings.is_empty() { "" } else { ", with {count}: {names}" }
      waiting = if cancellations == 0 {
        ""
      } else {
        " It also clears {cancellations.with_noun("waiting cancellation", "waiting cancellations")}."
      }

      await dialog.confirm(
        "Replace your roster?",
        detail: "Its offers and arrows go too{with_rings}.{waiting} Undo brings them back until you leave the page.",
        accept: "Replace it",
        is_destructive: true,
      )
    }
    :settled => await dialog.confirm(
      "Write these trades into the roster?",
      detail: "The shifts change hands and leave the canvas. Their messages go too, so send those first.",
      accept: "Write them in",
    )
  }
}
