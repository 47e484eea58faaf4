import messages
import ../rules/fixtures { board_of, shift_on }
import ./exporting { write_sheet }

with Intl = messages.English {}

const header_row = "date,start,end,shift,doctor"

pub fn read_rows(rows: Str, order: DateOrder = :day_first) -> List<Shift> {
  read_sheet("{header_row}\n{rows}", order, "UTC")
}

pub fn reason_against_lines(lines: [Text]) -> Text {
  _ = read_sheet(lines.join("\n"), :day_first, "UTC") catch e { return e.reason }
  "none"
}

fn reason_against(rows: Str) -> Text { reason_against_lines([header_row, rows]) }

test "columns are found by name, in cells that were pasted from a spreadsheet" {
  pasted = "Doctor\tShift\t DATE \tStart\tEnd\nAnn\tWard\t1970-01-03\t8 PM\t8:00 am\n\t\t\t\t\n"
  expect read_sheet(pasted, :day_first, "UTC") == [shift_on("Ann", 2, from: 20, to: 32)]
}

test "a shift may last until midnight, or a whole day" {
  expect read_rows("1970-01-01,16:00,24:00,Ward,Ann") == [shift_on("Ann", 0, from: 16, to: 24)]
  expect read_rows("1970-01-01,08:00,08:00,Ward,Ann") == [shift_on("Ann", 0, to: 32)]
}

test "a bad row is named" {
  expect reason_against("1970-01-01,8:00,9:00,Ward,Ann\n31/2/2027,8:00,9:00,Ward,Ann")
    == "Row 3: “31/2/2027” isn't a date such as 2027-03-13."
  expect reason_against("1970-01-01,8:00,25:00,Ward,Ann")
    == "Row 2: “25:00” isn't a time such as 20:00."
  expect reason_against("1970-01-01,8:00,9:00,Ward,") == "Row 2: nobody covers this shift."
  expect read_sheet("date,start,end\n", :day_first, "UTC") fails Unreadable {
    reason: "The first row needs a column named “doctor”.",
  }
}

test "no text makes the reader panic" (text: Text, date: Text, start: Text) {
  _ = reason_against(text)
  _ = reason_against("{date},{start},9:00,Ward,Ann")
}

test "24:00 on an end date is the end of that day" {
  text = "date,start,end,shift,doctor,end date\n1970-01-01,8:00,24:00,Ward,Ann,1970-01-02"
  expect read_sheet(text, :day_first, "UTC") == [shift_on("Ann", 0, to: 48)]
}

test "a cell of several lines is refused just when it has three of the sheet's own separators" {
  (separator, other) = each((",", ";"), (";", ","), ("\t", ","))
  (line_break, count) = (each("\n", "\r\n", "\r"), each(0..5))
  note = "\"a{separator.repeat(count)}{line_break}{other.repeat(3)}b\""
  rows = ["date,start,end,doctor,notes", "1970-01-01,8,20,Ann,\"x\ny\"", "1970-01-02,8,20,Bo,"]
  reason = reason_against_lines([rows.join("\n").replace(",", separator) + note])
  expect if count < 3 { reason == "none" } else { reason.starts_with("Row 3: the quote mark") }
}

test "semicolons in names aren't taken for the separator" {
  shift = Shift { ..shift_on(";\n;\né", 0), post: ";\n;\né" }
  expect read_sheet(write_sheet(board_of([copy shift], [])), :day_first, "UTC") == [shift]
  expect read_sheet(
    "\ndate;start;end;shift;doctor\n1970-01-01;8:00;20:00;Ward;Lee, Ann",
    :day_first,
    "UTC",
  ) == [shift_on("Lee, Ann", 0)]
}

test "a second doctor, or the rest of a name, isn't dropped from a row" {
  two_on_call = "date,start,end,doctor,doctor\n1970-01-01,8,20,Ann,Bo"
  expect read_sheet(two_on_call, :day_first, "UTC") fails Unreadable {
    reason: "The first row has more than one column named “doctor”. Give each shift a row of its own.",
  }

  expect reason_against("1970-01-01,8,20,Ward,Lee, Ann")
    == "Row 2: it has more cells than the first row. Put quotes round a name that has a comma."
}

// Columns in any order, among others that the page has no use for, and with blank lines anywhere.
type Untidy = extra_column(u8) | move_column(u8) | pad_name(u8) | blank_line | blank_cells

// The lines of a sheet with one shift. Each column is given as its name and its cell.
fn untidy_sheet(steps: [Untidy], take columns: List<(Text, Text)>) -> List<Text> {
  var between = List<Text>()
  for step in steps {
    match step {
      :extra_column(at) => columns.insert(at % columns.size, (["Notes", ""][at % 2], "x"))
      :move_column(at) => columns.swap(0, at % columns.size)
      :pad_name(at) => columns[at % columns.size].0 += [" ", "\u{a0}"][at / 16 % 2]
      :blank_line => between.push("")
      :blank_cells => between.push(",,")
    }
  }

  [columns.map(column => column.0).join(",")]
    + between
    + [columns.map(column => column.1).join(",")]
}

const long_shift: List<(Text, Text)> = [
  ("Date", "1970-01-01"), ("Start", "8"), ("End", "20"),
  ("Shift", "Ward"), ("Doctor", "Ann"), ("End date", "1970-01-03"),
]

test "every cell of an untidy sheet counts, or the sheet is refused" (steps: List<Untidy>) {
  lines = untidy_sheet(steps, long_shift)
  for end in ["", ",", ", ,"] {
    expect read_sheet(lines.join("\n") + end, :day_first, "UTC") == [shift_on("Ann", 0, to: 68)]
  }

  // Rows are numbered as a spreadsheet numbers them.
  expect reason_against_lines([lines.join("\n") + ",Bo"]).starts_with("Row {lines.size}: ")
  for column in long_shift {
    expect reason_against_lines(untidy_sheet(steps, long_shift + [copy column]))
      .starts_with("The first row has more than one column named")
  }
}

const rows_with_notes: List<List<Text>> = [
  ["Date", "Start", "End", "Shift", "Doctor", "End date", "Notes", "Bleep"],
  ["1970-01-01", "8", "20", "Ward", "Ann", "1970-01-02", "x", "4411"],
  ["1970-01-03", "8", "20", "Ward", "Bo", "1970-01-04", "", "4412"],
  ["1970-01-05", "8", "20", "Ward", "Cy", "1970-01-06", "z", "4413"],
]

fn who_and_when(shift: Shift) -> (Text, Int, Int) {
  (shift.doctor, shift.start.wall, shift.end.wall)
}

test "wherever two ditto marks stand, each row keeps its doctor and hours, or the sheet is refused" {
  (separator, line_end) = each((",", "\n"), ("\t", "\r\n"), (";", "\n"), ("|", "\n"))
  (width, first_column) = (rows_with_notes[0].size, each(0..8))
  meant = [("Ann", 0), ("Bo", 2), ("Cy", 4)].map(((name, day)) => shift_on(name, day, to: 44))
  var markings: List<List<Int>> = [[]]
  for second in 0..rows_with_notes.size * width {
    for first in 0..second { markings.push([first, second]) }
  }

  for marks in markings {
    var rows = copy rows_with_notes
    for at in marks { rows[at / width][at % width] = "\"" }
    lines = rows.map(row => (row[first_column..] + row[..first_column]).join(separator))
    shifts = read_sheet(lines.join(line_end), :day_first, "UTC") catch _ {
      expect not marks.is_empty()
      continue
    }

    expect shifts.map(who_and_when) == meant.map(who_and_when)
  }
}

test "two ditto marks in one row don't give its shift to the next column" {
  header = "date,start,end,shift,doctor,notes,bleep"
  expect reason_against_lines([header, `1970-01-01,8,20,",Ann,",4411`])
    .starts_with(`Row 2: the quote mark (") in column 4 runs several columns into one cell.`)

  // A row may still leave off its last cells, and have quotes in those that it has.
  for note in ["\"a, b\"", "\"a,\nb\"", "\"\na, b\n\""] {
    expect reason_against_lines([header, "1970-01-01,8,20,Ward,Ann,{note}"]) == "none"
  }
}
