// The accepted rings that the person has agreed to lose, and the questions that ask them.
import widgets/dialog
import ./rules/ring { Ring }
import ./rules/roster { Roster }
import ./rules/shift { Shift }
import ./rules/wording { ring_members }

// Other files can't build one, so they only get it from the functions here.
pub type Consent {
  pub readonly rings: List<Ring>,
  // The pairs of shifts that the person was warned of.
  pub readonly clashes: List<(Shift, Shift)> = [],
  // The rings are written into the roster or replaced with it, so they aren't withdrawn.
  pub readonly ends_round: Bool = false,
}

pub fn Consent.new() -> Consent {
  claim result.rings.is_empty()

  Consent { rings: [] }
}

// Someone who withdraws a ring needn't be asked about that one.
pub fn by_withdrawing(ring: Ring) -> Consent {
  claim result.rings == [ring]

  Consent { rings: [ring] }
}

pub type Reason = spoiled | replaced | settled

// Adds `rings` to the consent so far, if the person says yes.
pub fn ask(so_far: Consent, rings: [Ring], roster: Roster, reason: Reason) -> Consent? {
  claim if result is some(consent) {
    dialog.confirm returned true and consent.rings == so_far.rings + rings
  }

  if not await says_yes(rings, roster, reason) { return none }
  Consent { rings: so_far.rings + rings, ends_round: reason is not :spoiled }
}

fn says_yes(rings: [Ring], roster: Roster, reason: Reason) -> Bool {
  count = rings.size.with_noun("accepted ring", "accepted rings")
  names = rings.map(ring => ring_members(roster, ring)).join("; ")
  match reason {
    :spoiled => await dialog.confirm(
      "Withdraw {count}?",
      detail: "After this change, these trades would no longer be agreed or keep the rest rule: {names}.",
      accept: "Change and withdraw",
      decline: "Keep things as they are",
      is_destructive: true,
    )
    :replaced => {
      with_rings = if rings.is_empty() { "" } else { ", with {count}: {names}" }
      await dialog.confirm(
        "Replace your roster?",
        detail: "Its offers and arrows go too{with_rings}. Undo brings them back until you leave the page.",
        accept: "Replace it",
        is_destructive: true,
      )
    }
    :settled => await dialog.confirm(
      "Write these trades into the roster?",
      detail: "The shifts change hands and leave the canvas. Their messages go too, so send those first.",
      accept: "Write them in",
    )
  }
}
