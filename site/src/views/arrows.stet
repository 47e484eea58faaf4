// The arrows on the canvas, including one that's being drawn.
import icons { Icon }
import ../desk
import ../findings
import ../geometry { Curve, between_cards, from_card }
import ../hand
import ../rules/wishes { Arrow }
import ../rules/wording { arrow_text }
import ../selection

pub view Arrows() {
  <svg class="arrows">
    for arrow in selection.shown_arrows key (Int(arrow.from), Int(arrow.to)) {
      <WishArrow arrow={arrow}/>
    }
    for miss in findings.suggestions if miss.ring == selection.lit_ring key miss.ring.label() {
      <g class="missing"><Stroke curve={curve_of(miss.missing)}/></g>
    }
    if hand.grip is :new_arrow(from, tip, target) {
      start = hand.place_of(from)
      curve = if target is some(to) {
        between_cards(start, hand.place_of(to))
      } else {
        from_card(start, tip)
      }
      <g class="arrow drawing"><Stroke curve={curve}/></g>
    }
  </svg>
}

fn curve_of(arrow: Arrow) -> Curve {
  between_cards(hand.place_of(arrow.from), hand.place_of(arrow.to))
}

view WishArrow(arrow: Arrow) {
  // These only change when one of the arrow's own cards moves.
  live from = hand.place_of(arrow.from)
  live to = hand.place_of(arrow.to)
  live curve = between_cards(@from, @to)
  live is_lit = selection.lit_ring is some(ring) and ring.arrows().has(arrow)
  live is_fresh = selection.shows_only_rings and selection.just_drawn == arrow

  <g
    class="arrow {findings.tone_of_arrow(arrow).name}"
    class.lit={@is_lit}
    class.selected={selection.current == :arrow(arrow) or selection.current == :offer(arrow.from)}
    class.fresh={@is_fresh}
    class.dimmed={selection.lit_ring is not none and not @is_lit and not @is_fresh}
    role="img"
    aria-label={arrow_text(desk.roster, arrow)}
    on.pointerdown={hand.grab(event, :arrow(arrow))}
  >
    <Stroke curve={@curve}/>
  </g>
}

view Stroke(curve: Curve) {
  Curve { start, control, end } = curve

  <path class="halo" d="M {start.x} {start.y} Q {control.x} {control.y} {end.x} {end.y}"/>
  <path class="line" d="M {start.x} {start.y} Q {control.x} {control.y} {end.x} {end.y}"/>
  <path
    class="head"
    d="M -4 -6 L 8 0 L -4 6 Z"
    transform="translate({end.x} {end.y}) rotate({curve.heading()})"
  />
}

// The button in the middle of the selected arrow.
pub view EraseButton(arrow: Arrow) {
  live middle = curve_of(arrow).at(0.5)

  <button
    class="plain erase"
    aria-label="Erase this arrow"
    data-tip="Erase this arrow"
    style.left="{@middle.x}px"
    style.top="{@middle.y}px"
    on.pointerdown={event.stop_propagation()}
    on.click={selection.remove()}
  >
    <Icon name={icons.x}/>
  </button>
}
