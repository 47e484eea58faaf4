// What the pointer is doing on the canvas. Nothing is saved until it lets go, so a gesture that's
// interrupted leaves no trace.
import extra/gestures { Motion, Pointers }
import widgets/toasts
import ./camera
import ./desk
import ./findings
import ./geometry { Point, is_on_card }
import ./layout { Place }
import ./rules/roster { ShiftId }
import ./rules/wishes { Arrow }
import ./selection

pub type Grip =
  | canvas
  | card(ShiftId, middle: Point)
  | new_arrow(from: ShiftId, tip: Point)
  | arrow(Arrow)

var pointers = Pointers.new()
pub var grip = Grip.canvas

// The card under the tip of the arrow that's being drawn.
pub live target: ShiftId? = if @grip is :new_arrow(from, tip) {
  findings.offers.last_where(id => id != from and is_on_card(tip, place_of(id), margin: 8.0))
} else {
  none
}

pub fn place_of(id: ShiftId) -> Point {
  if @grip is :card(held, middle) and held == id {
    middle
  } else {
    Point.of(desk.document.place_of(id))
  }
}

// A piece of the diagram hears a press first, and calls this. The canvas then calls `press`.
pub fn grab(event: PointerEvent, piece: Grip) {
  if event.button == 0 and @pointers.count() == 0 { @grip = piece }
}

pub fn press(event: PointerEvent) {
  if event.button != 0 { return }
  @pointers.press(event)

  // A second finger turns whatever was going on into a pinch.
  if @pointers.count() > 1 { drop() }
}

pub fn move(event: PointerEvent) {
  motion = @pointers.move(event) else return
  match @grip {
    :card(id, middle) => @grip = :card(id, dragged(middle, motion))
    :new_arrow(from, _) => @grip = :new_arrow(from, camera.point_under(event.x, event.y))
    else => camera.follow(motion)
  }
}

fn dragged(middle: Point, motion: Motion) -> Point {
  scale = camera.placement.scale
  Point { x: middle.x + motion.dx / scale, y: middle.y + motion.dy / scale }
}

pub fn lift(event: PointerEvent) {
  if @pointers.lift(event) { tap() } else { finish_drag() }
  drop()
}

pub fn cancel(event: PointerEvent) {
  @pointers.cancel(event)
  drop()
}

pub fn drop() { @grip = :canvas }

// A canvas that went away in the middle of a drag never heard the pointer lift.
pub fn start_over() { (@pointers, @grip) = (Pointers.new(), :canvas) }

fn tap() {
  match @grip {
    :canvas => selection.select(:nothing)
    :card(id, _) | :new_arrow(id, _) => selection.toggle(:offer(id))
    :arrow(arrow) => selection.toggle(:arrow(arrow))
  }
}

fn finish_drag() {
  match @grip {
    :card(id, middle) => move_card(id, middle.to_place())
    :new_arrow(from, _) => if @target is some(to) { draw(Arrow { from, to }) }
    else => {}
  }
}

pub fn move_card(id: ShiftId, place: Place) {
  camera.hold_still()
  desk.move_card(id, place)
}

fn draw(arrow: Arrow) {
  doctor = desk.roster.owner(arrow.from) else return
  if desk.roster.owner(arrow.to) == doctor {
    toasts.show("Both of those shifts are {doctor}'s. Draw the arrow to a colleague's.")
  } else {
    selection.draw(arrow)
  }
}
