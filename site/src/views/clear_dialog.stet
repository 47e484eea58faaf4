// The dialog that asks up to which day old shifts are cleared.
import time
import ../desk { Refused }
import ./form_dialog { FormDialog }

pub view ClearDialog(on.close) {
  var day: time.Date? = desk.today_on_roster()
  var refusal = ""  // It goes when the day is changed, or Continue is pressed.

  fn submit() -> Bool {
    @refusal = ""
    await desk.clear_old_shifts(checked_day(@day))
  }

  <FormDialog
    name="clear"
    title="Clear old shifts"
    refusal={edit @refusal}
    refusal_is_mild
    submit={() => await submit()}
    submit_label="Continue"
    on.close={on.close()}
  >
    <p class="muted">
      "Times are in {desk.document.zone}. You'll see how many shifts will go before any does."
    </p>
    <label>
      "Shifts that had ended by 00:00 on"
      <input type="date" autofocus value={edit @day} on.input={@refusal = ""}/>
    </label>
  </FormDialog>
}

fn checked_day(chosen: time.Date?) -> time.Date {
  day = chosen else fail Refused { reason: "Choose a day." }
  if day > desk.today_on_roster() {
    fail Refused {
      reason: "Choose today or an earlier day. Only shifts that are over can be cleared.",
    }
  }

  day
}
