import messages
import unicode
import ../rules/fixtures { board_of, long_ago, ring_of, shift_on }
import ../rules/small_world { model_clock, model_date, model_schedule, small_traded_board }
import ./reading { Unreadable, read_sheet }

with Intl = messages.English {}

test "an exported roster has the trades, and reads back the same" {
  var board = board_of(
    [shift_on("=Ann, MD", 0, to: 80), shift_on("Bo", 5, from: 20, to: 32)],
    [(1, 2), (2, 1)],
  )
  board.accept([ring_of([1, 2])], long_ago)
  expect read_sheet(write_sheet(board), :day_first, "UTC")
    == [shift_on("Bo", 0, to: 80), shift_on("=Ann, MD", 5, from: 20, to: 32)]
}

test "an export is the model's schedule, earliest first" (seed: Int) {
  board = small_traded_board(seed)
  after = model_schedule(board, board.accepted) else panic("accepted rings are sound")
  rows = after.values().sorted_by(shift => shift.start.wall - shift.start.utc_offset).map(shift => {
    Shift { doctor, post, start, end } = shift
    "{model_date(start)},{model_clock(start)},{model_clock(end)},{post},{doctor},{model_date(end)}"
  })

  expect write_sheet(board).lines()[1..].map(line => Text(line)) == rows
}

// Pieces of a name that mean something to a spreadsheet, or to the reader.
table Piece  | text: Str {
  letter     | "é"
  comma      | ","
  semicolon  | ";"
  tab        | "\t"
  quote      | "\""
  apostrophe | "'"
  equals     | "="
  dash       | "-"
  digit      | "1"
  space      | " "
  new_line   | "\n"
}

test "an export reads back whatever its names are, unless one could be several rows" (
  pieces: List<Piece>,
  text: Text,
) {
  for typed in [pieces.map(piece => Text(piece.text)).join(""), text] {
    name = unicode.trim(typed)
    if name.is_empty() { continue }
    shift = Shift { ..shift_on(name, 0), post: name }
    exported = write_sheet(board_of([copy shift], []))
    if (name.has('\n') or name.has('\r')) and name.split(',').list().size > 3 {
      expect read_sheet(exported, :day_first, "UTC") fails Unreadable { .. }
    } else {
      expect read_sheet(exported, :day_first, "UTC") == [shift]
    }
  }
}
