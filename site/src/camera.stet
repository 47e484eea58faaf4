// Which part of the canvas is in view. It shows every card until someone pans or zooms.
import extra/gestures { Motion, Placement }
import ./desk
import ./geometry { Point, fit }

const least_scale = 0.1
const most_scale = 2.0

var width = 900.0
var height = 500.0
var chosen: Placement? = none

pub live placement = @chosen else fit(desk.document.places.values(), @width, @height)

pub fn resize(new_width: F64, new_height: F64) { (@width, @height) = (new_width, new_height) }

pub fn show_all() { @chosen = none }

pub fn follow(motion: Motion) {
  var moved = @placement
  moved.follow(motion, min_scale: least_scale, max_scale: most_scale)
  @chosen = moved
}

pub fn zoom(factor: F64) {
  follow(Motion { x: @width / 2.0, y: @height / 2.0, scale: factor })
}

pub fn point_under(x: F64, y: F64) -> Point {
  (across, down) = @placement.point_under(x, y)
  Point { x: across, y: down }
}
