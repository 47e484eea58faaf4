// The diagram: a card for each offered shift, and an arrow to each shift that its owner would take.
import page
import extra/gestures
import ../camera
import ../findings
import ../hand
import ../selection
import ./arrows { Arrows, EraseButton }
import ./card { Card }

pub view Canvas() {
  task set_up {
    hand.start_over()
    selection.select(:nothing)
    camera.show_all()
    await page.watch_rect("#canvas", box => if box is some(rect) {
      camera.resize(rect.width, rect.height)
    })
  }

  <div
    id="canvas"
    role="group"
    aria-label="Canvas"
    tabindex="0"
    on.pointerdown={hand.press(event)}
    on.pointermove={hand.move(event)}
    on.pointerup={hand.lift(event)}
    on.pointercancel={hand.cancel(event)}
    on.wheel.prevent={camera.follow(gestures.wheel(event))}
    on.keydown={camera.follow_key(event)}
  >
    <div
      class="world"
      style.translate="{camera.placement.x}px {camera.placement.y}px"
      style.scale={camera.placement.scale}
    >
      <Arrows/>
      for id in findings.offers key Int(id) { <Card id={id}/> }
      if selection.current is :arrow(arrow) { <EraseButton arrow={arrow}/> }
    </div>
    if findings.offers.is_empty() {
      <p class="nothing">
        <b>"No shifts are on offer."</b>
        "Offer the ones that people want to give up, and they'll appear here."
      </p>
    }
  </div>
}
