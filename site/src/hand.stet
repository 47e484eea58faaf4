// What the pointer is doing on the canvas. Nothing is saved until it lets go, so a gesture that's
// interrupted leaves no trace.
import browser
import extra/gestures { Motion, Pointers }
import widgets/toasts
import ./camera
import ./desk
import ./geometry { Point }
import ./layout { Place }
import ./rules/roster { ShiftId }
import ./rules/wishes { Arrow }
import ./selection

pub type Grip =
  | canvas
  | card(ShiftId, middle: Point)
  | new_arrow(from: ShiftId, tip: Point, to: ShiftId?)
  | arrow(Arrow)

var pointers = Pointers.new()
pub var grip = Grip.canvas

pub fn place_of(id: ShiftId) -> Point {
  if @grip is :card(held, middle) and held == id {
    middle
  } else {
    Point.of(desk.document.place_of(id))
  }
}

// A piece of the diagram hears a press first, and calls this. The canvas then calls `press`.
pub fn grab(event: PointerEvent, piece: Grip) {
  if event.button == 0 and @pointers.count() == 0 { @grip = piece }
}

pub fn press(event: PointerEvent) {
  if event.button != 0 { return }
  @pointers.press(event)

  // A second finger turns whatever was going on into a pinch.
  if @pointers.count() > 1 { drop() }
}

pub fn move(event: PointerEvent) {
  motion = @pointers.move(event) else return
  match @grip {
    :card(id, middle) => @grip = :card(id, dragged(middle, motion))
    :new_arrow(from, _, _) =>
      @grip = :new_arrow(from, camera.point_under(event.x, event.y), target(from, event))
    else => camera.follow(motion)
  }
}

fn dragged(middle: Point, motion: Motion) -> Point {
  scale = camera.placement.scale
  Point { x: middle.x + motion.dx / scale, y: middle.y + motion.dy / scale }
}

// The card that shows under the pointer or just beside it, unless it's the arrow's own. Only the
// browser knows what's cut off, scrolled away or covered.
fn target(from: ShiftId, event: PointerEvent) -> ShiftId? {
  (x, y) = (event.client_x, event.client_y)
  if shown_at(x, y, "#canvas") is none { return none }
  reach = 8.0 * camera.placement.scale
  for down in [0.0, -reach, reach] {
    for across in [0.0, -reach, reach] {
      card = shown_at(x + across, y + down, ".offer") else continue
      id = ShiftId(card.get_attribute("data-shift")?.to_int() else panic("a card names its shift"))
      return if id == from { none } else { id }
    }
  }

  none
}

fn shown_at(x: F64, y: F64, selector: Str) -> Element? {
  (try document.element_from_point(x, y)).closest(selector)
}

pub fn lift(event: PointerEvent) {
  if @pointers.lift(event) { tap() } else { finish_drag(event) }
  drop()
}

pub fn cancel(event: PointerEvent) {
  @pointers.cancel(event)
  drop()
}

pub fn drop() { @grip = :canvas }

// A canvas that went away in the middle of a drag never heard the pointer lift.
pub fn start_over() { (@pointers, @grip) = (Pointers.new(), :canvas) }

fn tap() {
  match @grip {
    :canvas => selection.select(:nothing)
    :card(id, _) | :new_arrow(id, _, _) => selection.toggle(:offer(id))
    :arrow(arrow) => selection.toggle(:arrow(arrow))
  }
}

fn finish_drag(event: PointerEvent) {
  match @grip {
    :card(id, middle) => move_card(id, middle.to_place())
    :new_arrow(from, _, _) => if target(from, event) is some(to) { draw(Arrow { from, to }) }
    else => {}
  }
}

pub fn move_card(id: ShiftId, place: Place) {
  camera.hold_still()
  desk.move_card(id, place)
}

fn draw(arrow: Arrow) {
  doctor = desk.roster.owner(arrow.from) else return
  if desk.roster.owner(arrow.to) == doctor {
    toasts.show("Both of those shifts are {doctor}'s. Draw the arrow to a colleague's.")
  } else {
    selection.draw(arrow)
  }
}
