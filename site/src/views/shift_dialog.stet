// The dialog that adds a shift, or changes, offers or deletes one.
import time
import ../desk { Refused }
import ../entry { Entry, on_the_hour }
import ../rules/board { Change }
import ../rules/ring { doctor_after, is_traded }
import ../rules/roster { ShiftId }
import ../rules/shift { Shift }
import ../rules/wording { duration_text, span_text }
import ./form_dialog { FormDialog }

pub type ShiftForm = adding(doctor: Text, date: time.Date) | editing(ShiftId)

// A new shift starts out like the newest on the roster, since most are entered in runs.
fn first_entry(form: ShiftForm) -> Entry? {
  match form {
    :editing(id) => Entry.of(try desk.roster.shifts.get(id))
    :adding(doctor, date) => {
      newest = desk.roster.shifts.keys().max_by(id => Int(id)) else return Entry {
        doctor,
        post: "On call",
        date,
        from: on_the_hour(8),
        to: on_the_hour(20),
      }

      Entry { ..Entry.of(desk.roster.shifts[newest]), doctor, date, end_date: none }
    }
  }
}

pub view ShiftDialog(form: ShiftForm, on.close) {
  var first = first_entry(form)

  entry = @first else return

  <ShiftFields
    id={if form is :editing(id) { some(id) } else { none }}
    first={entry}
    on.close={on.close()}
  />
}

// What the form shows of a shift: the shift itself, and whether it's on offer.
fn as_saved(id: ShiftId?) -> (Shift, Bool)? {
  known = try id
  (try desk.roster.shifts.get(known), desk.board.wishes.offers.has(known))
}

view ShiftFields(id: ShiftId?, first: Entry, on.close) {
  var doctor = first.doctor
  var post = first.post
  var date: time.Date? = first.date
  var from: time.TimeOfDay? = first.from
  var to: time.TimeOfDay? = first.to
  var end_date = first.end_date
  var is_offered = id is some(known) and desk.board.wishes.offers.has(known)
  var refusal = ""  // It stays until the form closes.
  var seen = as_saved(id)

  fn entered() -> Shift? {
    entry = Entry {
      doctor: @doctor,
      post: @post,
      date: try @date,
      from: try @from,
      to: try @to,
      end_date: @end_date,
    }

    entry.to_shift(desk.document.zone) catch _ { return none }
  }

  live shift = entered()

  fn save(changes: [Change]) -> Bool {
    if as_saved(id) != @seen {
      fail Refused {
        reason: "Another tab changed this shift meanwhile. Cancel, and open it again.",
      }
    }

    await desk.revise(changes)
  }

  <FormDialog
    name="shift"
    title={if id is none { "Add a shift" } else { "Edit shift" }}
    refusal={edit @refusal}
    submit={() => @shift is some(shift) and await save(changes_for(id, shift, @is_offered))}
    can_submit={@shift is not none}
    remove_label={if id is none { none } else { some("Delete") }}
    remove={() => id is some(known) and await save([:remove_shift(known)])}
    on.close={on.close()}
  >
    <div class="fields">
      <label>
        "Doctor"
        <select value={edit @doctor}>
          for name in desk.roster.doctors { <option value={name}>{name}</option> }
        </select>
      </label>
      <label>"Shift name" <input autofocus value={edit @post}/></label>
      <label>"Date" <input type="date" value={edit @date}/></label>
      <label>"Starts" <input type="time" value={edit @from}/></label>
      <label>"End date, if over 24 h" <input type="date" value={edit @end_date}/></label>
      <label>"Ends" <input type="time" value={edit @to}/></label>
    </div>
    <Summary id={id} entered={@shift}/>
    if id is not none {
      <label>
        <input type="checkbox" role="switch" checked={edit @is_offered}/>
        "Offer this shift on the canvas"
      </label>
    }
  </FormDialog>
}

view Summary(id: ShiftId?, entered: Shift?) {
  <p class="muted" role="status">
    if entered is some(shift) {
      "{span_text(shift)}, {duration_text(shift.end.instant() - shift.start.instant())}."
      if id is some(known) and desk.roster.shifts.get(known) != shift and has_arrows(known) {
        " Its arrows will be erased, since they were agreed for the shift as it was."
      } else if id is some(known) and new_doctor(known) is some(doctor) {
        " An accepted ring hands it to {doctor}."
      }
    } else {
      "A shift needs a date and two times, and has to end after it starts."
    }
  </p>
}

fn new_doctor(id: ShiftId) -> Text? {
  if not is_traded(desk.board.accepted, id) { return none }
  Text(try doctor_after(desk.roster, desk.board.accepted, id))
}

fn has_arrows(id: ShiftId) -> Bool {
  desk.board.wishes.arrows.any(arrow => arrow.from == id or arrow.to == id)
}

fn changes_for(id: ShiftId?, shift: Shift, is_offered: Bool) -> List<Change> {
  known = id else return [:add_shift(shift)]
  [:replace_shift(known, shift), if is_offered { :offer(known) } else { :take_back(known) }]
}
