// The dialog that adds doctors, or renames or removes one.
import ../desk
import ../rules/board { Change }
import ./form_dialog { FormDialog }

pub type DoctorForm = adding | editing(Text)

pub view DoctorDialog(form: DoctorForm, on.close) {
  var typed: Text = if form is :editing(name) { name } else { "" }
  var refusal = ""  // It stays until the form closes.

  <FormDialog
    name="doctor"
    title={if form is :editing(name) { "Edit {name}" } else { "Add doctors" }}
    refusal={edit @refusal}
    submit={() => await desk.revise(changes_for(form, @typed))}
    can_submit={not @typed.is_blank()}
    remove_label={if form is :editing(_) { some("Remove") } else { none }}
    remove={() => form is :editing(name) and await desk.revise([:remove_doctor(name)])}
    on.close={on.close()}
  >
    if form is :adding {
      <label>
        "Names, one on each line"
        <textarea autofocus rows="4" value={edit @typed}></textarea>
      </label>
    } else {
      <label>"Name" <input autofocus value={edit @typed}/></label>
    }
  </FormDialog>
}

fn changes_for(form: DoctorForm, typed: Str) -> List<Change> {
  match form {
    :adding =>
      typed.lines().filter(line => not line.is_blank()).map(line => Change.add_doctor(line))
    :editing(name) => [:rename_doctor(name, typed)]
  }
}
