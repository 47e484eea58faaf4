// The roster, two weeks at a time, with the accepted trades marked on it.
import browser
import icons { Icon }
import time
import zone
import ../desk
import ../rules/breaches { all_breaches }
import ../rules/chart { Mark, marks_by_cell, short_rests }
import ../rules/wording { day_text, hours_text, listed_breach_text, offer_text, shortfall_text }
import ../sheets/exporting { write_sheet }
import ./clear_dialog { ClearDialog }
import ./doctor { DoctorName, hue_of }
import ./doctor_dialog { DoctorDialog, DoctorForm }
import ./import_dialog { ImportDialog }
import ./shift_dialog { ShiftDialog, ShiftForm }

const days_shown = 14

var today = desk.today()

// Until someone turns the page, the chart begins with the first shift that's still to come.
var chosen_monday: time.Date? = none

live dates = desk.roster.shifts.values().map(shift => shift.start.date())

live first_monday = @chosen_monday
  else (@dates.filter(date => date >= @today).min() else @dates.max() else @today).monday()

live days = List.filled_by(days_shown, at => @first_monday.plus_days(at)).filter_map(day => day)
live cells = marks_by_cell(desk.board)

var shift_form: ShiftForm? = none
var is_importing = false
var is_clearing = false
var doctor_form: DoctorForm? = none

// The chart stays where it is, even if the change would have it begin in another week.
fn open_shift(form: ShiftForm) {
  @chosen_monday = @first_monday
  @shift_form = form
}

fn start_import() { (@is_importing, @chosen_monday) = (true, none) }

fn turn_page(days: Int) { @chosen_monday = @first_monday.plus_days(days) }

pub view RosterPage() {
  task forget_week_of_another_roster {
    restart on desk.document.is_example

    @chosen_monday = none
  }

  <div class="page">
    if desk.roster.doctors.is_empty() {
      <NobodyYet/>
    } else {
      <Toolbar/>
      <ShortRests/>
      <Breaches/>
      <Chart/>
      <Key/>
    }
    if @is_importing { <ImportDialog on.close={@is_importing = false}/> }
    if @is_clearing { <ClearDialog on.close={@is_clearing = false}/> }
    if @shift_form is some(form) { <ShiftDialog form={form} on.close={@shift_form = none}/> }
    if @doctor_form is some(form) {
      <DoctorDialog form={form} on.close={@doctor_form = none}/>
    }
  </div>
}

view NobodyYet() {
  <div class="empty">
    <Icon name={icons.calendar_days}/>
    <h2>"Begin with the roster"</h2>
    <p>"Import it from a spreadsheet, or add your doctors and click a day to give one a shift."</p>
    <div class="row">
      <button on.click={start_import()}>"Import"</button>
      <button class="primary" on.click={@doctor_form = :adding}>"Add doctors"</button>
    </div>
  </div>
}

view Toolbar() {
  last_day = @days.last() else return

  <header class="row">
    <h2>"{day_text(@first_monday)} to {day_text(last_day)} {last_day.year}"</h2>
    <button class="icon ghost" aria-label="Earlier week" on.click={turn_page(-7)}>
      <Icon name={icons.chevron_left}/>
    </button>
    <button class="icon ghost" aria-label="Later week" on.click={turn_page(7)}>
      <Icon name={icons.chevron_right}/>
    </button>
    <div class="row end actions">
      <button class="ghost" on.click={start_import()}>
        <Icon name={icons.clipboard_paste}/>"Import"
      </button>
      <button class="ghost" on.click={download_sheet()}>
        <Icon name={icons.download}/>"Export"
      </button>
      <button class="ghost" on.click={@is_clearing = true}>
        <Icon name={icons.eraser}/>"Clear old shifts"
      </button>
      <button class="primary" on.click={@doctor_form = :adding}>
        <Icon name={icons.user_plus}/>"Add doctors"
      </button>
    </div>
  </header>
}

fn download_sheet() {
  Files.download(File([write_sheet(desk.board)], "roster.csv"))
}

view Key() {
  <ul class="key">
    <li><span class="mark offered"></span>"On offer"</li>
    <li><span class="mark given"></span>"Given away in an accepted ring"</li>
    <li><span class="mark received"></span>"Received"</li>
    <li class="end">"Click a shift to offer or change it, or an empty day to add one."</li>
  </ul>
}

view ShortRests() {
  live pairs = short_rests(desk.board)

  if not @pairs.is_empty() {
    <details class="alert warning short-rests">
      <summary>
        "The roster as entered breaks the {desk.roster.rest_hours} h rest rule in {@pairs.size.with_noun("place", "places")}"
      </summary>
      <ul>
        for at, (first, second) in @pairs key at {
          <li>"{first.doctor} has {shortfall_text(first, second)}."</li>
        }
      </ul>
    </details>
  }
}

view Breaches() {
  live breaches = all_breaches(desk.board)

  if not @breaches.is_empty() {
    <details class="alert warning breaches">
      <summary>
        "The roster as entered breaks the limits in {@breaches.size.with_noun("place", "places")}"
      </summary>
      <ul>
        for at, breach in @breaches key at { <li>{listed_breach_text(breach)}</li> }
      </ul>
    </details>
  }
}

view Chart() {
  <div class="chart">
    <table aria-label="Roster">
      <thead>
        <tr>
          <th scope="col">"Doctor"</th>
          for day in @days key day {
            <th scope="col" class.weekend={day.weekday() > 5}>
              {zone.format("%a %-d", day.start_of_day())}
            </th>
          }
        </tr>
      </thead>
      <tbody>
        for doctor in desk.roster.doctors { <DoctorRow doctor={doctor}/> }
      </tbody>
    </table>
  </div>
}

view DoctorRow(doctor: Str) {
  <tr style.--hue={hue_of(doctor)}>
    <th scope="row">
      <button class="plain" aria-label="Edit {doctor}" on.click={@doctor_form = :editing(doctor)}>
        <DoctorName name={doctor}/>
      </button>
    </th>
    for day in @days key day {
      <td class.weekend={day.weekday() > 5}>
        for mark in @cells.get((doctor, day)) else [] { <ShiftMark mark={mark}/> }
        <button
          class="plain add"
          aria-label="Add a shift for {doctor} on {day_text(day)}"
          on.click={open_shift(:adding(doctor, day))}
        >
          <Icon name={icons.plus}/>
        </button>
      </td>
    }
  </tr>
}

view ShiftMark(mark: Mark) {
  live note = if mark.standing is :kept { "" } else { ", {mark.standing.name}" }

  <button
    class="plain mark {mark.standing.name}"
    aria-label="{offer_text(mark.shift)}{@note}"
    on.click={open_shift(:editing(mark.id))}
  >
    <b>{mark.shift.post}</b>
    <small>{hours_text(mark.shift)}</small>
  </button>
}
