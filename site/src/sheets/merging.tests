import messages
import ../rules/fixtures { board_of, shift_on }
import ../rules/schedule { settled }
import ../rules/small_world { small_traded_board }
import ./exporting { write_sheet }
import ./reading { read_sheet }

with Intl = messages.English {}

test "importing adds no shift twice, and knows a doctor however they're capitalized" {
  shifts = [shift_on("ANN", 0), shift_on("ann", 2), shift_on("Bo", 4), shift_on("bo", 4)]
  expect changes_to_add(board_of([shift_on("Ann", 0)], []), shifts)
    == [:add_shift(shift_on("Ann", 2)), :add_doctor("Bo"), :add_shift(shift_on("Bo", 4))]
}

test "all that an export adds to a later or earlier roster is listed as a double" (seed: Int) {
  traded = small_traded_board(seed)
  var withdrawn = copy traded, renamed = copy traded
  for ring in traded.accepted { withdrawn.withdraw(ring) }
  renamed.revise(:rename_doctor("Doctor 0", "Ann"))
  boards = [settled(traded), traded, withdrawn, renamed]
  for exported in boards {
    shifts = read_sheet(write_sheet(exported), :day_first, "UTC")
    for board in boards {
      expect doubles(board, shifts).map(double => Change.add_shift(double.added))
        == changes_to_add(board, shifts).filter(change => change is :add_shift(_))
    }
  }
}

test "another post, or other hours, isn't a double" {
  others = [
    Shift { ..shift_on("Bo", 0), post: "Clinic" },
    shift_on("Bo", 0, to: 19),
    shift_on("Bo", 1),
  ]
  expect doubles(board_of([shift_on("Ann", 0)], []), others) == []
}
