// Writes the schedule as a spreadsheet, with a row for each shift.
import csv
import ../rules/board { Board }
import ../rules/schedule { schedule }
import ../rules/shift { Shift }
import ../rules/wording { clock_text }

// The roster with the accepted rings applied. Excel garbles accents without the byte-order mark.
pub fn write_sheet(board: Board) -> Text {
  var out = csv.Writer.for_people(',')
  out.write_row(["Date", "Start", "End", "Shift", "Doctor", "End date"])
  for row in sheet_rows(board) { out.write_row(row) }
  "\u{feff}{out.take_text()}"
}

fn sheet_rows(board: Board) -> List<List<Text>> {
  // There's a row for each shift of the schedule that was checked, and no other.
  claim is_permutation(result, schedule(board).values().map(row_for))

  schedule(board).values().sorted_by(shift => shift.start.instant()).map(row_for)
}

fn row_for(shift: Shift) -> List<Text> {
  Shift { doctor, post, start, end } = shift
  ["{start.date()}", clock_text(start), clock_text(end), post, doctor, "{end.date()}"]
}
