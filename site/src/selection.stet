// What's picked out on the swaps screen.
import ./findings
import ./rules/ring { Ring }

var chosen: Ring? = none
var hovered: Ring? = none

// A change to the board, or Undo, can take away whatever was picked.
pub live ring = if_listed(@chosen)

// The ring that the canvas lights up.
pub live lit_ring = if_listed(@hovered) else @ring

fn if_listed(ring: Ring?) -> Ring? {
  if findings.listed.has(try ring) { ring } else { none }
}

pub fn toggle_ring(ring: Ring) {
  @chosen = if @chosen == ring { none } else { ring }
}

pub fn hover(ring: Ring?) { @hovered = ring }
pub fn clear() { (@chosen, @hovered) = (none, none) }
