// Finds a shift on the roster by typing, and puts it on the canvas.
import text_search
import widgets/combobox
import ../camera
import ../desk
import ../rules/roster { ShiftId }
import ../rules/wording { hours_text, offer_text, short_text }
import ../selection
import ./doctor { DoctorName }

const most_shown = 60

fn unoffered(query: Str) -> List<ShiftId> {
  words = query.words().list()
  matches = desk.roster.shifts.keys().filter(id => {
    text = offer_text(desk.roster.shifts[id])
    not desk.board.wishes.offers.has(id) and words.all(word => text_search.contains(text, word))
  })

  copy desk.roster.in_order(matches)[..min(matches.size, most_shown)]
}

pub view OfferPicker() {
  var query = ""
  live options = unoffered(@query)

  fn offer(id: ShiftId) {
    @query = ""
    desk.make(:offer(id))
    selection.select(:offer(id))
    camera.show_all()
  }

  <combobox.Combobox
    class="offer-picker"
    aria-label="Offer a shift"
    placeholder="Offer a shift: type a name or a day"
    text={@query}
    options={@options}
    mode={:auto_highlight}
    no_options={
      if desk.roster.shifts.is_empty() {
        "The roster has no shifts yet."
      } else {
        "No shift that isn't on offer matches."
      }
    }
    on.input={@query = value}
    on.pick={offer(value)}
  >
    view row(id) {
      if desk.roster.shifts.get(id) is some(shift) {
        <span>
          <DoctorName name={shift.doctor}/>" "
          <small class="muted">"{short_text(shift)} {hours_text(shift)}"</small>
        </span>
      }
    }
  </combobox.Combobox>
}
