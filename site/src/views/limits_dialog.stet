// The dialog that sets the duty-hour limits, or turns them off.
import widgets/dialog
import ../desk
import ../limits_entry { LimitsEntry }

pub view LimitsDialog(on.close) {
  var seen = desk.roster.limits
  var entry = LimitsEntry.of(desk.roster.limits)
  var problem = ""

  fn submit() {
    if desk.roster.limits != @seen {
      @problem = "Another tab changed the limits meanwhile. Cancel, and open them again."
      return
    }

    limits = @entry.to_limits() catch refusal {
      @problem = refusal.reason
      return
    }

    @problem = ""
    is_done = await desk.revise([:set_limits(limits)]) catch _ { panic("any limits are allowed") }
    if is_done { await on.close() }
  }

  <dialog.AlertDialog role="dialog" aria-labelledby="limits-title" on.close={on.close()}>
    <form on.submit={await submit()}>
      <h2 id="limits-title">"Duty-hour limits"</h2>
      <p class="muted">
        "No trade may have a part in breaking one. Leave a limit empty to turn it off."
      </p>
      <Field label="Hours in seven days" text={edit @entry.week_hours} autofocus>
        "The most in any 168 hours, starting at any minute."
      </Field>
      <div class="fields">
        <Field label="Hours of a long shift" text={edit @entry.long_hours}>
          "This many or more."
        </Field>
        <Field label="Hours of rest after it" text={edit @entry.long_rest}>
          "Before any other starts."
        </Field>
      </div>
      <Field label="Shifts in a row" text={edit @entry.in_a_row}>
        "The most in a run. Only 24 hours free of work ends one."
      </Field>
      if not @problem.is_empty() { <p class="alert danger" role="alert">{@problem}</p> }
      <footer>
        <button type="button" on.click={on.close()}>"Cancel"</button>
        <button class="primary">"Save"</button>
      </footer>
    </form>
  </dialog.AlertDialog>
}

view Field(label: Str, edit text: Text, children: view(), ...input) {
  <label>
    {label}
    <input ... inputmode="numeric" placeholder="Off" aria-label={label} value={edit @text}/>
    <small>children()</small>
  </label>
}
