// The frame that every form is in. A click beside it doesn't close it, so nothing typed is lost.
import widgets/dialog
import ../desk { Refused }

// `submit` returns false if the person backs out of a question, and the form then stays open. If
// it's refused, the reason is put in `refusal` and shown. The frame never takes that away, since
// each form has its own time to.
pub view FormDialog(
  name: Literal,
  title: Str,
  edit refusal: Text,
  submit: later fn() -> Bool fails Refused,
  submit_label: Str = "Save",
  can_submit: Bool = true,
  // With a label, there's also a button that removes what the form is about.
  remove_label: Str? = none,
  remove: later fn() -> Bool fails Refused = remove_nothing,
  refusal_is_mild: Bool = false,
  on.close,
  children: view(),
  ...dialog.AlertDialog,
) {
  fn attempt(step: fn() -> Bool fails Refused) {
    is_done = await step() catch refused {
      @refusal = refused.reason
      return
    }

    if is_done { await on.close() }
  }

  <dialog.AlertDialog ... role="dialog" aria-labelledby="{name}-title" on.close={on.close()}>
    <form on.submit={await attempt(submit)}>
      <h2 id="{name}-title">{title}</h2>
      children()
      if not @refusal.is_empty() {
        <p class={if refusal_is_mild { "alert warning" } else { "alert danger" }} role="alert">
          {@refusal}
        </p>
      }
      <footer>
        if remove_label is some(label) {
          <button type="button" class="ghost danger away" on.click={await attempt(remove)}>
            {label}
          </button>
        }
        <button type="button" on.click={on.close()}>"Cancel"</button>
        <button class="primary" disabled={not can_submit}>{submit_label}</button>
      </footer>
    </form>
  </dialog.AlertDialog>
}

fn remove_nothing() -> Bool { false }
