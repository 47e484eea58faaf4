// One ring in the side panel. Pointing at it lights it up on the canvas.
import icons { Icon }
import ../desk
import ../findings { Tone }
import ../rules/ring { Ring }
import ../rules/wishes { Arrow }
import ../rules/wording { ring_kind, ring_members, short_text }
import ../selection
import ./doctor { DoctorName, hue_of }

// A folded card names its doctors, and only lists their trades while it's selected.
pub view RingCard(
  ring: Ring,
  tone: Tone,
  is_folded: Bool = false,
  button: view(),
  children: view(),
) {
  live is_selected = selection.current == :ring(ring)

  if not ring.shifts.all(id => desk.roster.shifts.has(id)) { return }

  // A card that merely slides under a resting pointer shouldn't light up, so this waits for a move.
  <article
    class="ring {tone.name}"
    class.selected={@is_selected}
    on.pointermove={if not event.touch { selection.hover(:ring(ring)) }}
    on.pointerleave={selection.hover(:nothing)}
  >
    <header>
      <button
        class="plain title"
        aria-label="{ring_kind(ring)}: {ring_members(desk.roster, ring)}"
        aria-pressed={@is_selected}
        on.click={selection.toggle(:ring(ring))}
      >
        <Glyph ring={ring}/>
        {ring_kind(ring)}
      </button>
      button()
    </header>
    if is_folded and not @is_selected {
      <p class="members">{ring_members(desk.roster, ring)}</p>
    } else {
      <ol>
        for at, arrow in ring.arrows() key at { <Trade arrow={arrow}/> }
      </ol>
    }
    children()
  </article>
}

view Trade(arrow: Arrow) {
  (given, received) = (desk.roster.shifts[arrow.from], desk.roster.shifts[arrow.to])

  <li>
    <DoctorName name={given.doctor}/>
    <small>
      <span class="sr-only">"gives "</span>
      {short_text(given)}
      <Icon name={icons.arrow_right}/>
      <span class="sr-only">" and gets "</span>
      <b>{short_text(received)}</b>
    </small>
  </li>
}

// The ring in miniature, with a dot in each doctor's color.
view Glyph(ring: Ring) {
  <svg class="glyph" viewBox="-14 -14 28 28" aria-hidden="true">
    <circle r="10"/>
    for at, id in ring.shifts key at {
      <circle
        class="dot"
        cy="-10"
        r="3.8"
        transform="rotate({360 * at / ring.size()})"
        style.--hue={hue_of(desk.roster.shifts[id].doctor)}
      />
    }
  </svg>
}
