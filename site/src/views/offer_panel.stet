// The selected offer, with a box to tick for each arrow that could leave it.
import icons { Icon }
import ../desk
import ../findings
import ../rules/roster { ShiftId }
import ../rules/wishes { Arrow }
import ../rules/wording { breach_text, offer_text, short_text, shortfall_text, span_text }
import ../selection
import ./doctor { DoctorName }

pub view OfferPanel(id: ShiftId) {
  live choices = findings.offers.filter(other => desk.roster.owner(other) != desk.roster.owner(id))

  shift = desk.roster.shifts.get(id) else return

  <header>
    <hgroup>
      <h2><DoctorName name={shift.doctor}/></h2>
      <p>"Offers {shift.post}, {span_text(shift)}"</p>
    </hgroup>
    <button class="icon ghost" aria-label="Back to the rings" on.click={selection.select(:nothing)}>
      <Icon name={icons.x}/>
    </button>
  </header>
  <fieldset>
    <legend>"Would take instead"</legend>
    for other in @choices key Int(other) { <Choice arrow={Arrow { from: id, to: other }}/> }
    if @choices.is_empty() { <p class="muted">"No colleague has offered a shift yet."</p> }
  </fieldset>
  <footer>
    <button class="ghost danger" on.click={selection.remove()}>"Take off the canvas"</button>
    <button on.click={selection.select(:nothing)}>"Done"</button>
  </footer>
}

view Choice(arrow: Arrow) {
  wanted = desk.roster.shifts.get(arrow.to) else return

  <label>
    <input
      type="checkbox"
      aria-label="Would take {offer_text(wanted)}"
      checked={desk.board.wishes.arrows.has(arrow)}
      on.change={if checked { selection.draw(arrow) } else { desk.make(:erase(arrow)) }}
    />
    <span>
      <b>{short_text(wanted)}</b>
      <small><DoctorName name={wanted.doctor}/></small>
      if findings.has_begun(arrow.to) {
        <small>"It has already begun."</small>
      } else if findings.tone_of_offer(arrow.to) is :accepted
          and findings.tone_of_arrow(arrow) is not :accepted {
        <small>"It's already in an accepted ring."</small>
      } else if findings.too_close_by(arrow) is some(other) {
        <small class="problem">"That would mean {shortfall_text(wanted, other)}."</small>
      }
      for at, breach in findings.breaches_by(arrow) key at {
        <small class="problem">"That would mean {breach_text(breach)}."</small>
      }
    </span>
  </label>
}
