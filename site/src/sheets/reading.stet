// Reads the shifts out of a spreadsheet, which has a row for each.
import csv
import time
import unicode
import ../entry { Entry }
import ../rules/shift { Shift }
import ./dates_and_times { DateOrder, parse_date, parse_time }

const needed_columns: List<Text> = ["date", "start", "end", "doctor"]
const optional_columns: List<Text> = ["shift", "end date"]

pub data Unreadable { reason: Text }

// Reads CSV, or cells that were copied from a spreadsheet. One bad row refuses it all, since a
// shift that was left out would go unseen by the rest check.
pub fn read_sheet(text: Str, order: DateOrder, zone: Str) -> List<Shift> {
  // Only the header says what separates the cells, since a name can hold anything.
  separator = csv.guess_separator(text.lines().first_where(line => not line.is_blank()) else "")
  var rows = csv.reader(text, separator)
  if not next_row(edit rows, separator) { return [] }
  header = read_header(rows.row)

  var shifts = List<Shift>()
  while next_row(edit rows, separator, header: header) {
    if rows.row.all(cell => cell.is_blank()) { continue }
    shift = read_row(cells_by_name(header, rows.row), order, zone) catch e {
      fail Unreadable { reason: "Row {rows.row_number}: {e.reason}" }
    }

    shifts.push(shift)
  }

  shifts
}

// Two ditto marks are read as quotes, which make one cell of all that lies between them.
fn next_row(edit rows: csv.Reader, separator: csv.Separator, header: [Text]? = none) -> Bool {
  if not (rows.next() catch e { fail Unreadable { reason: "{e}" } }) { return false }
  is_whole = header is some(names) and rows.row.size >= names.size
  for at, cell in rows.row {
    if could_be_ditto_marks_rows_apart(cell, separator)
        or (not is_whole and could_be_ditto_marks_cells_apart(cell, separator)) {
      swallowed = if has_line_break(cell) { "rows" } else { "columns" }
      fail Unreadable {
        reason: "Row {rows.row_number}: the quote mark (\") in column {at + 1} runs several {swallowed} into one cell. If it's a ditto mark, write out what it stands for.",
      }
    }
  }

  true
}

// A row has at least four cells, so two marks in one column have three separators between them.
fn could_be_ditto_marks_rows_apart(cell: Str, separator: csv.Separator) -> Bool {
  has_line_break(cell) and cell.bytes.count(byte => byte == separator) >= 3
}

// Marks that are closer together leave a cell that begins and ends at the edges of others.
fn could_be_ditto_marks_cells_apart(cell: Str, separator: csv.Separator) -> Bool {
  edges: List<u8> = [separator, '\r', '\n']
  not cell.is_empty()
    and edges.has(cell[0])
    and edges.has(cell[cell.size - 1])
    and cell.bytes.count(byte => byte == '\n') <= 1
}

fn has_line_break(cell: Str) -> Bool { cell.has('\n') or cell.has('\r') }

fn read_header(row: [Text]) -> List<Text> {
  header = row.map(name => unicode.trim(name).lower_ascii())
  if needed_columns.first_where(name => not header.has(name)) is some(name) {
    fail Unreadable { reason: "The first row needs a column named “{name}”." }
  }

  for name in needed_columns + optional_columns {
    if header.count(other => other == name) > 1 {
      fail Unreadable {
        reason: "The first row has more than one column named “{name}”. Give each shift a row of its own.",
      }
    }
  }

  header
}

fn cells_by_name(header: [Text], row: [Text]) -> Map<Text, Text> {
  if row.size > header.size and not row[header.size..].all(cell => cell.is_blank()) {
    fail Unreadable {
      reason: "it has more cells than the first row. Put quotes round a name that has a comma.",
    }
  }

  Map.of_pairs(List.filled_by(header.size, column => (header[column], cell_text(row, column))))
}

fn cell_text(row: [Text], column: Int) -> Text {
  csv.unescape_formula(unicode.trim(row.get(column) else ""))
}

fn read_row(cells: Map<Text, Text>, order: DateOrder, zone: Str) -> Shift fails Unreadable {
  if cells["doctor"].is_empty() { fail Unreadable { reason: "nobody covers this shift." } }
  entry = Entry {
    doctor: cells["doctor"],
    post: cells.get("shift") else "",
    date: read_date(cells["date"], order),
    from: read_time(cells["start"]),
    to: read_time(cells["end"]),
    end_date: read_end_date(cells, order),
  }

  if cells["start"].starts_with("24") {
    fail Unreadable { reason: "write a start at 24:00 as 00:00 on the next day." }
  }

  entry.to_shift(zone) catch _ {
    fail Unreadable { reason: "the shift ends before it starts." }
  }
}

fn read_end_date(cells: Map<Text, Text>, order: DateOrder) -> time.Date? {
  text = try cells.get("end date")
  if text.is_empty() { return none }

  // 24:00 is read as midnight, which belongs to the next day.
  read_date(text, order).plus_days(if cells["end"].starts_with("24") { 1 } else { 0 })
}

fn read_date(text: Str, order: DateOrder) -> time.Date {
  parse_date(text, order)
    else fail Unreadable { reason: "“{text}” isn't a date such as 2027-03-13." }
}

fn read_time(text: Str) -> time.TimeOfDay {
  parse_time(text) else fail Unreadable { reason: "“{text}” isn't a time such as 20:00." }
}
