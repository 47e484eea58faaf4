// The main screen, where offers and arrows go in and rings come out.
import icons { Icon }
import ../camera
import ../desk
import ../findings
import ../screen
import ../selection
import ./canvas { Canvas }
import ./offer_panel { OfferPanel }
import ./offer_picker { OfferPicker }
import ./rest_check { NoRestCheck, RestCheck }
import ./ring_panel { RingPanel }

pub view SwapPage() {
  <div class="swap-page">
    <section class="stage" aria-label="Offers">
      <Toolbar/>
      <Canvas/>
      <Legend/>
    </section>
    if (selection.lit_ring else findings.listed.first()) is some(ring) {
      <RestCheck ring={ring}/>
    } else {
      <NoRestCheck/>
    }
    <aside aria-label="Rings" tabindex="-1" on.pointerleave={selection.hover(:nothing)}>
      <Waiting/>
      if selection.current is :offer(id) { <OfferPanel id={id}/> } else { <RingPanel/> }
    </aside>
  </div>
}

view Waiting() {
  if desk.cancellation_count == 0 { return }
  <div class="alert danger waiting-cancellations" role="status">
    <span>
      "{desk.cancellation_count.with_noun("cancellation is", "cancellations are")} waiting."
    </span>
    <button class="small" on.click={screen.show(:messages)}>"See the cancellations"</button>
  </div>
}

fn tidy() {
  desk.arrange(findings.proposal.rings)
  camera.show_all()
}

view Toolbar() {
  <div class="toolbar">
    <OfferPicker/>
    <label class="only-rings end">
      <input
        type="checkbox"
        role="switch"
        checked={selection.shows_only_rings}
        on.change={selection.show_only_rings(checked)}
      />
      "Only ring arrows"
    </label>
    <button class="ghost" disabled={findings.offers.is_empty()} on.click={tidy()}>
      <Icon name={icons.orbit}/>"Tidy"
    </button>
    <button
      class="icon ghost zoom"
      aria-label="Zoom out"
      data-tip="Zoom out"
      on.click={camera.zoom(0.8)}
    >
      <Icon name={icons.zoom_out}/>
    </button>
    <button
      class="icon ghost zoom"
      aria-label="Zoom in"
      data-tip="Zoom in"
      on.click={camera.zoom(1.25)}
    >
      <Icon name={icons.zoom_in}/>
    </button>
    <button
      class="icon ghost"
      aria-label="Show all"
      data-tip="Show all"
      on.click={camera.show_all()}
    >
      <Icon name={icons.maximize}/>
    </button>
  </div>
}

view Legend() {
  <ul class="legend">
    <li class="open">"Would take instead"</li>
    <li class="blocked">
      if desk.roster.limits.are_off() {
        "Too little rest"
      } else {
        "Too little rest, or over a limit"
      }
    </li>
    <li class="proposed">"Proposed"</li>
    <li class="accepted">"Accepted"</li>
    <li class="how">"To draw an arrow, click a card or drag from its +."</li>
  </ul>
}
