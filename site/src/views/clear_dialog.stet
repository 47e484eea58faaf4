// The dialog that asks up to which day old shifts are cleared.
import time
import widgets/dialog
import ../desk { NotCleared }

fn checked_day(chosen: time.Date?) -> time.Date {
  day = chosen else fail NotCleared { reason: "Choose a day." }
  if day > desk.today_on_roster() {
    fail NotCleared {
      reason: "Choose today or an earlier day. Only shifts that are over can be cleared.",
    }
  }

  day
}

pub view ClearDialog(on.close) {
  var day: time.Date? = desk.today_on_roster()
  var problem = ""

  fn submit() {
    @problem = ""
    is_done = await desk.clear_old_shifts(checked_day(@day)) catch refusal {
      @problem = refusal.reason
      return
    }

    if is_done { await on.close() }
  }

  <dialog.AlertDialog role="dialog" aria-labelledby="clear-title" on.close={on.close()}>
    <form on.submit={await submit()}>
      <h2 id="clear-title">"Clear old shifts"</h2>
      <p class="muted">
        "Times are in {desk.document.zone}. You'll see how many shifts will go before any does."
      </p>
      <label>
        "Shifts that had ended by 00:00 on"
        <input type="date" autofocus value={edit @day} on.input={@problem = ""}/>
      </label>
      if not @problem.is_empty() { <p class="alert warning" role="alert">{@problem}</p> }
      <footer>
        <button type="button" on.click={on.close()}>"Cancel"</button>
        <button class="primary">"Continue"</button>
      </footer>
    </form>
  </dialog.AlertDialog>
}
