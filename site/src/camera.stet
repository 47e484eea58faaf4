// Which part of the canvas is in view. It shows every card and arrow until someone pans or zooms.
import extra/gestures { Motion, Placement }
import ./desk
import ./findings
import ./geometry { Point, fit }

const least_scale = 0.1
const most_scale = 2.0

var width = 900.0
var height = 500.0
var chosen: Placement? = none

// Those that are hidden or only suggested count too, so that the view holds still as they come and
// go.
live arrows = (
  desk.board.wishes.arrows.keys() + findings.suggestions.map(miss => miss.missing)
).map(arrow => (desk.document.place_of(arrow.from), desk.document.place_of(arrow.to)))

pub live placement = @chosen else fit(desk.document.places.values(), @arrows, @width, @height)

// From this far out, a card has to say less to be legible.
pub live is_distant = @placement.scale < 0.55

pub fn resize(new_width: F64, new_height: F64) { (@width, @height) = (new_width, new_height) }

pub fn show_all() { @chosen = none }

// Without this, the view would be fitted again as soon as a card was put down.
pub fn hold_still() { @chosen = @placement }

pub fn follow_key(event: KeyEvent) {
  motion = gestures.key(event, @width, @height) else return
  event.prevent_default()
  if event.key == "0" { show_all() } else { follow(motion) }
}

pub fn follow(motion: Motion) {
  var moved = @placement
  moved.follow(motion, min_scale: least_scale, max_scale: most_scale)
  @chosen = moved
}

pub fn zoom(factor: F64) {
  follow(Motion { x: @width / 2.0, y: @height / 2.0, scale: factor })
}

pub fn point_under(x: F64, y: F64) -> Point {
  (across, down) = @placement.point_under(x, y)
  Point { x: across, y: down }
}
