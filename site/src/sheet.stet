// A roster as a spreadsheet has it, with a row for each shift.
import csv
import time
import unicode
import ./entry { Entry }
import ./rules/board { Board, Change }
import ./rules/roster { name_key, strict_key }
import ./rules/schedule { schedule }
import ./rules/shift { Shift }
import ./rules/wording { clock_text }

const needed_columns: List<Text> = ["date", "start", "end", "doctor"]
const optional_columns: List<Text> = ["shift", "end date"]
const starts_a_half_day = ascii_set("ap")

// How to read a date such as 3/4/2027.
pub type DateOrder = day_first | month_first

pub data Unreadable { reason: Text }

// Reads CSV, or cells that were copied from a spreadsheet. One bad row refuses it all, since a
// shift that was left out would go unseen by the rest check.
pub fn read_sheet(text: Str, order: DateOrder, zone: Str) -> List<Shift> {
  // Only the header says what separates the cells, since a name can hold anything.
  separator = csv.guess_separator(text.lines().first_where(line => not line.is_blank()) else "")
  var rows = csv.reader(text, separator)
  if not next_row(edit rows, separator) { return [] }
  header = read_header(rows.row)

  var shifts = List<Shift>()
  while next_row(edit rows, separator, header: header) {
    if rows.row.all(cell => cell.is_blank()) { continue }
    shift = read_row(cells_by_name(header, rows.row), order, zone) catch e {
      fail Unreadable { reason: "Row {rows.row_number}: {e.reason}" }
    }

    shifts.push(shift)
  }

  shifts
}

// Two ditto marks are read as quotes, which make one cell of all that lies between them.
fn next_row(edit rows: csv.Reader, separator: csv.Separator, header: [Text]? = none) -> Bool {
  if not (rows.next() catch e { fail Unreadable { reason: "{e}" } }) { return false }
  is_whole = header is some(names) and rows.row.size >= names.size
  for at, cell in rows.row {
    if holds_rows(cell, separator) or (not is_whole and holds_cells(cell, separator)) {
      swallowed = if has_line_break(cell) { "rows" } else { "columns" }
      fail Unreadable {
        reason: "Row {rows.row_number}: the quote mark (\") in column {at + 1} runs several {swallowed} into one cell. If it's a ditto mark, write out what it stands for.",
      }
    }
  }

  true
}

// A row has at least four cells, so two marks in one column have three separators between them.
fn holds_rows(cell: Str, separator: csv.Separator) -> Bool {
  has_line_break(cell) and cell.bytes.count(byte => byte == separator) >= 3
}

// Marks that are closer together leave a cell that begins and ends at the edges of others.
fn holds_cells(cell: Str, separator: csv.Separator) -> Bool {
  edges: List<u8> = [separator, '\r', '\n']
  not cell.is_empty()
    and edges.has(cell[0])
    and edges.has(cell[cell.size - 1])
    and cell.bytes.count(byte => byte == '\n') <= 1
}

fn has_line_break(cell: Str) -> Bool { cell.has('\n') or cell.has('\r') }

fn read_header(row: [Text]) -> List<Text> {
  header = row.map(name => unicode.trim(name).lower_ascii())
  if needed_columns.first_where(name => not header.has(name)) is some(name) {
    fail Unreadable { reason: "The first row needs a column named “{name}”." }
  }

  for name in needed_columns + optional_columns {
    if header.count(other => other == name) > 1 {
      fail Unreadable {
        reason: "The first row has more than one column named “{name}”. Give each shift a row of its own.",
      }
    }
  }

  header
}

fn cells_by_name(header: [Text], row: [Text]) -> Map<Text, Text> {
  if row.size > header.size and not row[header.size..].all(cell => cell.is_blank()) {
    fail Unreadable {
      reason: "it has more cells than the first row. Put quotes round a name that has a comma.",
    }
  }

  Map.of_pairs(List.filled_by(header.size, column => (header[column], cell_text(row, column))))
}

fn cell_text(row: [Text], column: Int) -> Text {
  csv.unescape_formula(unicode.trim(row.get(column) else ""))
}

fn read_row(cells: Map<Text, Text>, order: DateOrder, zone: Str) -> Shift fails Unreadable {
  if cells["doctor"].is_empty() { fail Unreadable { reason: "nobody covers this shift." } }
  entry = Entry {
    doctor: cells["doctor"],
    post: cells.get("shift") else "",
    date: read_date(cells["date"], order),
    from: read_time(cells["start"]),
    to: read_time(cells["end"]),
    end_date: read_end_date(cells, order),
  }

  if cells["start"].starts_with("24") {
    fail Unreadable { reason: "write a start at 24:00 as 00:00 on the next day." }
  }

  entry.to_shift(zone) catch _ {
    fail Unreadable { reason: "the shift ends before it starts." }
  }
}

fn read_end_date(cells: Map<Text, Text>, order: DateOrder) -> time.Date? {
  text = try cells.get("end date")
  if text.is_empty() { return none }

  // 24:00 is read as midnight, which belongs to the next day.
  read_date(text, order).plus_days(if cells["end"].starts_with("24") { 1 } else { 0 })
}

fn read_date(text: Str, order: DateOrder) -> time.Date {
  time.Date.parse(text)
    else local_date(text, order)
    else fail Unreadable { reason: "“{text}” isn't a date such as 2027-03-13." }
}

fn local_date(text: Str, order: DateOrder) -> time.Date? {
  parts = text.replace(".", "/").split('/').list()
  numbers = parts.map(part => part.parse_digits(10))
  [some(first), some(second), some(written_year)] = numbers else return none
  if parts[2].size != 2 and parts[2].size != 4 { return none }
  year = if written_year < 100 { 2000 + written_year } else { written_year }
  if order is :day_first {
    time.Date.of(year, second, first)
  } else {
    time.Date.of(year, first, second)
  }
}

fn read_time(text: Str) -> time.TimeOfDay {
  clock_time(text.lower_ascii())
    else fail Unreadable { reason: "“{text}” isn't a time such as 20:00." }
}

// Reads 8:00, 20:00:00, 8 pm, 8:00 p.m. and the like. No part of the text is passed over, since it
// might have changed the hour.
fn clock_time(text: Str) -> time.TimeOfDay? {
  (digits, letters) = text.cut_in(starts_a_half_day)
  (hour, minute) = try hour_and_minute(unicode.trim(digits))
  if letters is none {
    return time.TimeOfDay.of(if (hour, minute) == (24, 0) { 0 } else { hour }, minute, 0)
  }

  if not (1 <= hour <= 12) { return none }
  match (try text.strip_prefix(digits)).char_list().filter(c => c != '.' and not c.is_space()) {
    ['a', 'm'] => time.TimeOfDay.of(hour % 12, minute, 0)
    ['p', 'm'] => time.TimeOfDay.of(hour % 12 + 12, minute, 0)
    else => none
  }
}

fn hour_and_minute(text: Str) -> (Int, Int)? {
  parts = text.split(':').list()
  if parts.size > 3 or parts[0].size > 2 { return none }
  if parts.get(2) is some(seconds) and not (0.0 <= (try seconds.to_float()) < 60.0) { return none }
  (try parts[0].parse_digits(10), try (parts.get(1) else "0").parse_digits(10))
}

// Adds each doctor who's new, and each shift that the roster doesn't have yet. An export has the
// accepted trades in it, so a shift is known by its new doctor as well as its old one.
pub fn changes_to_add(board: Board, shifts: [Shift]) -> List<Change> {
  var spellings = Map.of(board.roster.doctors, name => (name_key(name), name))
  strict_spellings = Map.of(board.roster.doctors, name => (strict_key(name), name))
  var known = Set.of(board.roster.shifts.values() + schedule(board).values())
  var changes = List<Change>()
  for shift in shifts {
    // An older save may have two doctors with one key, so the closer spellings are tried first.
    if known.has(shift) { continue }
    doctor_key = name_key(shift.doctor)
    if not spellings.has(doctor_key) { changes.push(:add_doctor(shift.doctor)) }
    doctor = strict_spellings.get(strict_key(shift.doctor))
      else spellings.get_or_insert(doctor_key, shift.doctor)
    spelled = Shift { ..shift, doctor }
    if known.add(spelled) { changes.push(:add_shift(spelled)) }
  }

  changes
}

// A shift that an import would add, and the doctor who already works that post at those hours.
pub data Double { added: Shift, holder: Text }

// Each may be a second doctor on call, or a row from before a trade. Only the person can tell.
pub fn doubles(board: Board, shifts: [Shift]) -> List<Double> {
  holders = Map.of(schedule(board).values(), shift => (slot_of(shift), shift.doctor))
  changes_to_add(board, shifts).filter_map(change => {
    :add_shift(added) = change else return none
    Double { added, holder: try holders.get(slot_of(added)) }
  })
}

fn slot_of(shift: Shift) -> (Text, Int, Int) { (shift.post, shift.start.wall, shift.end.wall) }

// The roster with the accepted rings applied. Excel garbles accents without the byte-order mark.
pub fn write_sheet(board: Board) -> Text {
  var out = csv.Writer.for_people(',')
  out.write_row(["Date", "Start", "End", "Shift", "Doctor", "End date"])
  for row in sheet_rows(board) { out.write_row(row) }
  "\u{feff}{out.take_text()}"
}

fn sheet_rows(board: Board) -> List<List<Text>> {
  // There's a row for each shift of the schedule that was checked, and no other.
  claim is_permutation(result, schedule(board).values().map(row_for))

  schedule(board).values().sorted_by(shift => shift.start.instant()).map(row_for)
}

fn row_for(shift: Shift) -> List<Text> {
  Shift { doctor, post, start, end } = shift
  ["{start.date()}", clock_text(start), clock_text(end), post, doctor, "{end.date()}"]
}
