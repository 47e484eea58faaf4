// An offered shift on the canvas, with a handle from which to draw an arrow.
import icons { Icon }
import ../camera
import ../desk
import ../findings
import ../hand
import ../layout { Place, card_height, card_width }
import ../rules/roster { ShiftId }
import ../rules/wording { day_text, hours_text, offer_text }
import ../selection
import ./doctor { hue_of }

const nudge = 20

pub view Card(id: ShiftId) {
  live middle = hand.place_of(id)
  live tone = findings.tone_of_offer(id)

  shift = desk.roster.shifts.get(id) else return

  <div
    class="offer {@tone.name}"
    class.distant={camera.is_distant}
    class.dimmed={selection.lit_ring is some(ring) and not ring.shifts.has(id)}
    class.target={
      hand.grip is :new_arrow(from, _, to) and to == id and desk.roster.owner(from) != shift.doctor
    }
    data-shift={Int(id)}
    style.--hue={hue_of(shift.doctor)}
    style.left="{@middle.x}px"
    style.top="{@middle.y}px"
    style.width="{card_width}px"
    style.height="{card_height}px"
  >
    // The canvas sees to the pointer's taps. A click with no count comes from the keyboard.
    <button
      class="plain face"
      aria-label={offer_text(shift)}
      aria-pressed={selection.current == :offer(id)}
      on.pointerdown={hand.grab(event, :card(id, @middle))}
      on.click={if event.click_count == 0 { selection.toggle(:offer(id)) }}
      on.keydown={move_by_key(id, event)}
    >
      <span class="owner">{shift.doctor}</span>
      <b>{day_text(shift.start.date())}</b>
      <small>"{shift.post} {hours_text(shift)}"</small>
    </button>
    <span class="handle" on.pointerdown={hand.grab(event, :new_arrow(id, @middle, none))}>
      <Icon name={icons.plus}/>
    </span>
    if @tone is :accepted { <span class="tick"><Icon name={icons.check}/></span> }
    if findings.has_begun(id) { <span class="begun">"Begun"</span> }
  </div>
}

fn move_by_key(id: ShiftId, event: KeyEvent) {
  (across, down) = match event.key {
    "ArrowLeft" => (-nudge, 0)
    "ArrowRight" => (nudge, 0)
    "ArrowUp" => (0, -nudge)
    "ArrowDown" => (0, nudge)
    else => return
  }

  event.prevent_default()
  place = desk.document.place_of(id)
  hand.move_card(id, Place { x: place.x + across, y: place.y + down })
}
