// The rings that the page has found: proposed, accepted and the rest.
import icons { Icon }
import ../desk
import ../findings
import ../rules/near_misses { NearMiss }
import ../rules/proposal { shift_count, supports_of }
import ../rules/ring { Ring }
import ../rules/survey { Other }
import ../rules/wording {
  begun_text, clash_text, overwork_text, ring_members, rules_text, short_text,
}
import ../screen
import ./ring_card { RingCard }
import ../selection

const others_at_first = 5

pub view RingPanel() {
  <Headline/>
  <Proposed/>
  <Accepted/>
  <Suggestions/>
  <Others/>
}

view Headline() {
  live offer_count = findings.offers.size
  live accepted = shift_count(desk.board.accepted)
  live proposed = shift_count(findings.proposal.rings)
  live within_limits = if desk.roster.limits.are_off() { "" } else { " and within the limits" }
  live and_limits = if desk.roster.limits.are_off() { "" } else { " and the limits" }

  <hgroup role="status">
    if @offer_count == 0 {
      <h2>"Nothing to trade yet"</h2>
      <p>
        "Offer some shifts, then draw an arrow from each to the ones that its owner would take."
      </p>
    } else if @proposed > 0 {
      <h2>"{@accepted + @proposed} of {@offer_count} offers can be traded"</h2>
      <p>
        "Every trade keeps {desk.roster.rest_hours} h of rest{@and_limits}, with all of these rings applied together."
      </p>
    } else if @accepted > 0 {
      <h2>"{@accepted} of {@offer_count} offers are traded"</h2>
      <p>
        if @accepted == @offer_count {
          "Every offer has found a taker."
        } else {
          "No further ring was found."
        }
      </p>
    } else {
      <h2>
        if findings.proposal.is_best { "No ring works yet" } else { "No ring found yet" }
      </h2>
      <p>
        "Arrows have to lead back to where they began, through two to five doctors who all stay rested{@within_limits}."
      </p>
    }
    if not findings.proposal.is_best {
      <p>
        "There were too many combinations to try them all, so the search stopped early and may have missed some trades."
      </p>
    }
  </hgroup>
}

view Proposed() {
  live rings = findings.proposal.rings

  if @rings.is_empty() { return }
  <section aria-label="Proposed rings">
    <header>
      <h3>"Proposed"</h3>
      if @rings.size > 1 {
        <button class="primary small" on.click={desk.accept(@rings)}>
          "Accept all {@rings.size}"
        </button>
      }
    </header>
    for ring in @rings key ring.label() { <ProposedRing ring={ring}/> }
  </section>
}

view ProposedRing(ring: Ring) {
  live supports = supports_of(desk.board, findings.proposal.rings, ring)
  live together = [ring] + @supports
  live partners = @supports.map(other => ring_members(desk.roster, other)).join("; ")

  <RingCard ring={ring} tone={:proposed}>
    view button() { <AcceptButton rings={@together}/> }
    if not @supports.is_empty() {
      <p class="note">
        "To keep {rules_text(desk.roster.limits)}, it's accepted together with the trade between {@partners}."
      </p>
    }
  </RingCard>
}

view AcceptButton(rings: List<Ring>) {
  <button
    class="small"
    aria-label="Accept {ring_members(desk.roster, rings[0])}"
    on.click={desk.accept(rings)}
  >
    <Icon name={icons.check}/>"Accept"
  </button>
}

view Accepted() {
  if desk.board.accepted.is_empty() { return }
  <section aria-label="Accepted rings">
    <header>
      <h3>"Accepted"</h3>
      <button
        class="small"
        class.primary={findings.proposal.rings.is_empty()}
        on.click={screen.show(:messages)}
      >
        <Icon name={icons.mail}/>"See the messages"
      </button>
    </header>
    for ring in desk.board.accepted key ring.label() {
      <RingCard ring={ring} tone={:accepted}>
        view button() {
          <button
            class="small ghost"
            aria-label="Withdraw {ring_members(desk.roster, ring)}"
            on.click={desk.withdraw(ring)}
          >
            "Withdraw"
          </button>
        }
      </RingCard>
    }
  </section>
}

view Suggestions() {
  if findings.suggestions.is_empty() { return }
  <section aria-label="One arrow away">
    <header><h3>"One arrow away"</h3></header>
    for miss in findings.suggestions key miss.ring.label() { <Suggestion miss={miss}/> }
  </section>
}

view Suggestion(miss: NearMiss) {
  given = desk.roster.shifts.get(miss.missing.from) else return
  wanted = desk.roster.shifts.get(miss.missing.to) else return

  <RingCard ring={miss.ring} tone={:open} is_folded>
    view button() {
      <button
        class="small"
        aria-label="{given.doctor} agrees"
        on.click={selection.draw(miss.missing)}
      >
        "They agree"
      </button>
    }
    <p class="note">
      "Ask " <b>{given.doctor}</b> " to take {short_text(wanted)} for {short_text(given)}."
    </p>
  </RingCard>
}

view Others() {
  var shows_all = false
  live others = findings.survey.others
  live shown_count = if @shows_all { @others.size } else { min(@others.size, others_at_first) }

  if @others.is_empty() and findings.survey.is_complete { return }
  <section aria-label="Other rings">
    <header><h3>"Other rings"</h3></header>
    for other in @others[..@shown_count] key other.ring.label() { <OtherRing other={other}/> }
    if @shown_count < @others.size {
      <button class="ghost small" on.click={@shows_all = true}>
        "Show {@others.size - @shown_count} more"
      </button>
    } else if not findings.survey.is_complete {
      <p class="note">"There are too many rings to list them all."</p>
    }
  </section>
}

view OtherRing(other: Other) {
  live is_blocked =
    not other.begun.is_empty() or other.obstacle is some(:too_little_rest(_)) | some(:over_limit(_))

  <RingCard ring={other.ring} tone={if @is_blocked { :blocked } else { :open }} is_folded>
    view button() {
      if other.begun.is_empty() and other.obstacle is none {
        <AcceptButton rings={[copy other.ring]}/>
      }
    }
    <p class="note" class.blocked={@is_blocked}>{verdict_on(other)}</p>
  </RingCard>
}

fn verdict_on(other: Other) -> Text {
  begun = other.begun.filter_map(id => desk.roster.shifts.get(id))
  if not begun.is_empty() { return begun.map(shift => begun_text(shift)).join(" ") }
  obstacle = other.obstacle else return "It works too, in place of some of the proposal."
  if obstacle is :over_limit(overwork) { return overwork_text(overwork.breach) }
  :too_little_rest(clash) = obstacle else return "One of its shifts is in an accepted ring."
  clash_text(desk.roster, desk.board.accepted + [copy other.ring], clash)
}
