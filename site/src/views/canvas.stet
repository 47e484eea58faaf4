// The diagram: a card for each offered shift, and an arrow to each shift that its owner would take.
import icons { Icon }
import page
import extra/gestures
import ../camera
import ../desk
import ../findings
import ../geometry { Curve, Point, between_cards }
import ../layout { card_height, card_width }
import ../rules/roster { ShiftId }
import ../rules/wishes { Arrow }
import ../rules/wording { arrow_text, day_text, hours_text, offer_text }
import ../selection
import ./doctor { hue_of }

var pointers = gestures.Pointers.new()

fn place_of(id: ShiftId) -> Point { Point.of(desk.document.place_of(id)) }

pub view Canvas() {
  task measure {
    await page.watch_rect("#canvas", box => if box is some(rect) {
      camera.resize(rect.width, rect.height)
    })
  }

  live view_from = camera.placement

  <div
    id="canvas"
    role="group"
    aria-label="Canvas"
    tabindex="0"
    on.pointerdown={if event.button == 0 { @pointers.press(event) }}
    on.pointermove={if @pointers.move(event) is some(motion) { camera.follow(motion) }}
    on.pointerup={if @pointers.lift(event) { selection.clear() }}
    on.pointercancel={@pointers.cancel(event)}
    on.wheel.prevent={camera.follow(gestures.wheel(event))}
    on.keydown={
      motion = gestures.key(event, 900.0, 500.0) else return
      event.prevent_default()
      if motion.scale == 1.0 {
        camera.follow(motion)
      } else if event.key == "0" {
        camera.show_all()
      } else {
        camera.zoom(motion.scale)
      }
    }
  >
    <div
      class="world"
      style.translate="{@view_from.x}px {@view_from.y}px"
      style.scale={@view_from.scale}
    >
      <svg>
        for arrow in desk.board.wishes.arrows key (Int(arrow.from), Int(arrow.to)) {
          <WishArrow arrow={arrow}/>
        }
      </svg>
      for id in findings.offers key Int(id) { <Card id={id}/> }
    </div>
    if findings.offers.is_empty() {
      <p class="nothing">
        <b>"No shifts are on offer."</b>
        "Offer the ones that people want to give up, and they'll appear here."
      </p>
    }
  </div>
}

view Card(id: ShiftId) {
  live middle = place_of(id)
  live tone = findings.tone_of_offer(id)

  shift = desk.roster.shifts.get(id) else return

  <div
    class="offer {@tone.name}"
    class.dimmed={selection.lit_ring is some(ring) and not ring.shifts.has(id)}
    style.--hue={hue_of(desk.roster.doctors, shift.doctor)}
    style.left="{@middle.x}px"
    style.top="{@middle.y}px"
    style.width="{card_width}px"
    style.height="{card_height}px"
  >
    <button class="plain face" aria-label={offer_text(shift)}>
      <span class="owner">{shift.doctor}</span>
      <b>{day_text(shift.start.date())}</b>
      <small>"{shift.post} {hours_text(shift)}"</small>
    </button>
    if @tone is :accepted { <span class="tick"><Icon name={icons.check}/></span> }
  </div>
}

view WishArrow(arrow: Arrow) {
  live curve = between_cards(place_of(arrow.from), place_of(arrow.to))
  live is_lit = selection.lit_ring is some(ring) and ring.arrows().has(arrow)

  <g
    class="arrow {findings.tone_of_arrow(arrow).name}"
    class.lit={@is_lit}
    class.dimmed={selection.lit_ring is not none and not @is_lit}
    role="img"
    aria-label={arrow_text(desk.roster, arrow)}
  >
    <Stroke curve={@curve}/>
  </g>
}

view Stroke(curve: Curve) {
  Curve { start, control, end } = curve

  <path class="line" d="M {start.x} {start.y} Q {control.x} {control.y} {end.x} {end.y}"/>
  <path
    class="head"
    d="M -4 -6 L 8 0 L -4 6 Z"
    transform="translate({end.x} {end.y}) rotate({curve.heading()})"
  />
}
