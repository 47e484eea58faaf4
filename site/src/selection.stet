// What's picked out on the swaps screen.
import ./desk
import ./findings
import ./rules/ring { Ring }
import ./rules/roster { ShiftId }
import ./rules/wishes { Arrow }

pub type Selection = nothing | offer(ShiftId) | arrow(Arrow) | ring(Ring)

var chosen = Selection.nothing
var hovered = Selection.nothing

pub live current = if_present(@chosen)

// The ring that the canvas lights up.
pub live lit_ring = ring_in(if_present(@hovered)) else ring_in(@current)

// The switch that clears a crowded canvas.
pub var shows_only_rings = false

// The switch spares this arrow, which would otherwise vanish as if drawing it hadn't worked.
pub var just_drawn: Arrow? = none

pub live shown_arrows =
  desk.board.wishes.arrows.keys().filter(arrow => not @shows_only_rings or stands_out(arrow))

// A selected arrow stays, since it may have been picked from among a card's.
fn stands_out(arrow: Arrow) -> Bool {
  is_selected = match @current {
    :nothing => false
    :offer(id) => arrow.from == id or arrow.to == id
    :arrow(picked) => arrow == picked
    :ring(ring) => ring.arrows().has(arrow)
  }

  is_selected
    or @just_drawn == arrow
    or findings.is_in_a_ring(arrow)
    or (@lit_ring is some(ring) and ring.arrows().has(arrow))
}

pub fn show_only_rings(is_on: Bool) { @shows_only_rings = is_on }

// A change to the board, or Undo, can take away whatever was picked.
fn if_present(selection: Selection) -> Selection {
  is_present = match selection {
    :nothing => true
    :offer(id) => desk.board.wishes.offers.has(id)
    :arrow(arrow) => desk.board.wishes.arrows.has(arrow)
    :ring(ring) => findings.listed.has(ring)
  }

  if is_present { selection } else { :nothing }
}

fn ring_in(selection: Selection) -> Ring? {
  if selection is :ring(ring) { ring } else { none }
}

pub fn select(selection: Selection) {
  (@chosen, @hovered) = (selection, :nothing)
  if @just_drawn is some(arrow) and selection is not :nothing and selection != :arrow(arrow) {
    @just_drawn = none
  }
}

pub fn toggle(selection: Selection) {
  select(if @chosen == selection { :nothing } else { selection })
}

pub fn hover(selection: Selection) { @hovered = selection }

pub fn draw(arrow: Arrow) {
  @just_drawn = if @shows_only_rings { arrow } else { none }
  desk.make(:draw(arrow))
}

// Takes the selected arrow or card off the canvas. The card's shift stays on the roster.
pub fn remove() {
  match @current {
    :offer(id) => desk.make(:take_back(id))
    :arrow(arrow) => desk.make(:erase(arrow))
    else => {}
  }
}
