// The dialog that adds doctors, or renames or removes one.
import widgets/dialog
import ../desk
import ../rules/board { Change }
import ../rules/wording { refusal_text }

pub type DoctorForm = adding | editing(Text)

pub view DoctorDialog(form: DoctorForm, on.close) {
  var typed: Text = if form is :editing(name) { name } else { "" }
  var problem = ""
  live title = if form is :editing(name) { "Edit {name}" } else { "Add doctors" }

  fn submit(changes: [Change]) {
    is_done = await desk.revise(changes) catch refusal {
      @problem = refusal_text(refusal)
      return
    }

    if is_done { await on.close() }
  }

  <dialog.AlertDialog role="dialog" aria-labelledby="doctor-title" on.close={on.close()}>
    <form on.submit={await submit(changes_for(form, @typed))}>
      <h2 id="doctor-title">{@title}</h2>
      if form is :adding {
        <label>
          "Names, one on each line"
          <textarea autofocus rows="4" value={edit @typed}></textarea>
        </label>
      } else {
        <label>"Name" <input autofocus value={edit @typed}/></label>
      }
      if not @problem.is_empty() { <p class="alert danger" role="alert">{@problem}</p> }
      <footer>
        if form is :editing(name) {
          <button
            type="button"
            class="ghost danger away"
            on.click={await submit([:remove_doctor(name)])}
          >
            "Remove"
          </button>
        }
        <button type="button" on.click={on.close()}>"Cancel"</button>
        <button class="primary" disabled={@typed.is_blank()}>"Save"</button>
      </footer>
    </form>
  </dialog.AlertDialog>
}

fn changes_for(form: DoctorForm, typed: Str) -> List<Change> {
  match form {
    :adding =>
      typed.lines().filter(line => not line.is_blank()).map(line => Change.add_doctor(line))
    :editing(name) => [:rename_doctor(name, typed)]
  }
}
