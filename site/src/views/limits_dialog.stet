// The dialog that sets the duty-hour limits, or turns them off.
import ../desk { Refused }
import ../limits_entry { LimitsEntry }
import ./form_dialog { FormDialog }

pub view LimitsDialog(on.close) {
  var seen = desk.roster.limits
  var entry = LimitsEntry.of(desk.roster.limits)
  var refusal = ""  // It goes when Save is pressed with nothing left to refuse.

  fn submit() -> Bool {
    if desk.roster.limits != @seen {
      fail Refused {
        reason: "Another tab changed the limits meanwhile. Cancel, and open them again.",
      }
    }

    limits = @entry.to_limits() catch bad { fail Refused { reason: bad.reason } }
    @refusal = ""
    await desk.revise([:set_limits(limits)])
  }

  <FormDialog
    name="limits"
    title="Duty-hour limits"
    refusal={edit @refusal}
    submit={() => await submit()}
    on.close={on.close()}
  >
    <p class="muted">
      "No trade may have a part in breaking one. Leave a limit empty to turn it off."
    </p>
    <Field label="Hours in seven days" text={edit @entry.week_hours} autofocus>
      "The most in any 168 hours, starting at any minute."
    </Field>
    <div class="fields">
      <Field label="Hours of a long shift" text={edit @entry.long_hours}>
        "This many or more."
      </Field>
      <Field label="Hours of rest after it" text={edit @entry.long_rest}>
        "Before any other starts."
      </Field>
    </div>
    <Field label="Shifts in a row" text={edit @entry.in_a_row}>
      "The most in a run. Only 24 hours free of work ends one."
    </Field>
  </FormDialog>
}

view Field(label: Str, edit text: Text, children: view(), ...input) {
  <label>
    {label}
    <input ... inputmode="numeric" placeholder="Off" aria-label={label} value={edit @text}/>
    <small>children()</small>
  </label>
}
