// The dialog that reads a roster from a spreadsheet.
import locale
import uploads
import ../desk
import ../rules/shift { Shift }
import ../rules/wording { day_text, short_text }
import ../sheets/dates_and_times { DateOrder }
import ../sheets/merging { doubles }
import ../sheets/reading { read_sheet }
import ./form_dialog { FormDialog }

const sample = "Date,Start,End,Shift,Doctor\n2027-03-13,08:00,20:00,Day,Amara Okafor\n2027-03-13,20:00,08:00,Night,Dev Patel"

type Reading = shifts(List<Shift>) | problem(Text)

fn try_reading(text: Str, order: DateOrder) -> Reading {
  :shifts(read_sheet(text, order, desk.document.zone) catch e { return :problem(e.reason) })
}

pub view ImportDialog(on.close) {
  var text = ""
  var order = if locale.is_month_first() { DateOrder.month_first } else { DateOrder.day_first }
  var replaces = desk.document.is_example
  var refusal = ""  // It goes when the rows are changed, or a file is read.
  live reading = try_reading(@text, @order)
  live shifts: List<Shift> = if @reading is :shifts(found) { found } else { [] }

  action open_file(file: File) {
    restart if running

    contents = await Files.read_text(file)
    @refusal = if contents is none {
      "That file isn't UTF-8 text. Copy its cells and paste them here."
    } else {
      ""
    }

    @text = contents else ""
  }

  <FormDialog
    class="roomy"
    name="import"
    title="Import a roster"
    refusal={edit @refusal}
    submit={() => await desk.import_shifts(@shifts, replaces: @replaces)}
    submit_label="Import shifts"
    can_submit={not @shifts.is_empty()}
    on.close={on.close()}
  >
    <p class="muted">
      "Paste cells from a spreadsheet, or open a CSV file. The first row names the columns: Date, Start, End and Doctor, and if you like Shift and End date."
    </p>
    <textarea
      class="cells"
      aria-label="Rows"
      autofocus
      placeholder={sample}
      value={edit @text}
      on.input={@refusal = ""}
    ></textarea>
    <div class="row">
      <uploads.FileButton
        accept=".csv,.tsv,.txt"
        multiple={false}
        on.files={for file in value { open_file(file) }}
      >
        "Open a file"
      </uploads.FileButton>
      <select class="end" aria-label="Order of dates" value={edit @order}>
        <option value="day_first">"3/4/2027 is 3 April"</option>
        <option value="month_first">"3/4/2027 is March 4"</option>
      </select>
    </div>
    <label>
      <input type="checkbox" checked={edit @replaces}/>
      "Replace the current roster, offers and rings"
    </label>
    if @refusal.is_empty() {
      if @reading is :problem(reason) {
        <p class="alert danger" role="alert">{reason}</p>
      } else {
        <Preview shifts={@shifts}/>
        if not @replaces { <Doubles shifts={@shifts}/> }
      }
    }
  </FormDialog>
}

view Preview(shifts: [Shift]) {
  dates = shifts.map(shift => shift.start.date())
  first = dates.min() else return
  last = dates.max() else return

  <p class="alert success" role="status">
    "Found {shifts.size.with_noun("shift", "shifts")}, from {day_text(first)} {first.year} to {day_text(last)} {last.year}."
  </p>
}

view Doubles(shifts: [Shift]) {
  live found = doubles(desk.board, shifts)

  if @found.is_empty() { return }
  <div class="alert warning doubles" role="status">
    <p>
      "This would put a second doctor on {@found.size.with_noun("shift", "shifts")}. If these rows are out of date, as after a trade, take them out first."
    </p>
    <ul>
      for at, double in @found key at {
        <li>
          "{double.added.doctor} would work {short_text(double.added)} as well as {double.holder}."
        </li>
      }
    </ul>
  </div>
}
