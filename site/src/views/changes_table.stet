// Every shift that changes hands, for whoever keeps the official roster.
import fields
import extra/data_table
import ../desk
import ../rules/ring { is_traded }
import ../rules/roster { ShiftId }
import ../rules/schedule { schedule }
import ../rules/wording { clock_text, span_text }
import ./doctor { DoctorName }

// `start` is only for sorting.
pub data Handover { id: Int, start: Text, post: Text, was: Text, now: Text }
pub Handover is fields.Fields

live handovers = schedule(desk.board)
  .filter((id, _) => is_traded(desk.board.accepted, id))
  .map((id, shift) => Handover {
    id: Int(id),
    start: "{shift.start.date()} {clock_text(shift.start)}",
    post: shift.post,
    was: desk.roster.shifts[id].doctor,
    now: shift.doctor,
  })

pub view ChangesTable() {
  live columns = [
    data_table.column("start", "When"),
    data_table.column("post", "Shift"),
    data_table.column("was", "Was"),
    data_table.column("now", "Now"),
  ]
  live table = data_table.table(
    @handovers,
    row => "{row.id}",
    @columns,
    default_sort: "start",
    is_paged: false,
  )

  <data_table.Table table={@table} label="Changes to the roster" class="changes">
    view cell(row, field) {
      match field {
        "start" => if desk.roster.shifts.get(ShiftId(row.id)) is some(shift) { {span_text(shift)} }
        "was" => <DoctorName name={row.was}/>
        "now" => <b><DoctorName name={row.now}/></b>
        else => "{row.post}"
      }
    }
  </data_table.Table>
}
