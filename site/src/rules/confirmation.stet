// The message that tells a doctor what the accepted rings mean for them.
import ./board { Board }
import ./ring { Ring }
import ./timeline { lane_of }
import ./wording { duration_text, list_text, span_text }

pub data Confirmation { key doctor: Text, text: Text }

// A doctor who's in several rings gets one message about them all.
pub fn confirmations(board: Board) -> List<Confirmation> {
  board.roster.doctors.filter_map(doctor => confirmation_for(board, doctor))
}

fn confirmation_for(board: Board, doctor: Str) -> Confirmation? {
  trades = board.accepted.filter_map(ring => {
    at = try ring.shifts.find_where(id => board.roster.owner(id) == doctor)
    trade_text(board, ring, at)
  })

  if trades.is_empty() { return none }
  opening = if trades.size == 1 {
    "Your shift swap is"
  } else {
    "Your {trades.size} shift swaps are"
  }

  paragraphs = ["Hi {doctor},", "{opening} arranged."] + trades + ["Please reply to confirm."]
  Confirmation { doctor, text: paragraphs.join("\n\n") }
}

fn trade_text(board: Board, ring: Ring, at: Int) -> Text {
  (roster, trade) = (board.roster, ring.arrow(at))
  (given, received) = (roster.shifts[trade.from], roster.shifts[trade.to])
  taker = roster.shifts[ring.shifts[ring.before(at)]].doctor
  others = ring.shifts.filter(id => id != trade.from).map(id => roster.shifts[id].doctor)
  kind = if ring.size() == 2 { "a direct swap" } else { "a ring of {ring.size()}" }
  """
    You give up: {given.post}, {span_text(given)}. {taker} takes it.
    You now work: {received.post}, {span_text(received)}, in place of {received.doctor}.
    {rest_text(lane_of(roster, board.accepted, trade).shortest_rest, roster.rest_hours)}
    This is {kind} with {list_text(others)}, and only works if everyone keeps their part.
    """
}

fn rest_text(shortest_rest: Int?, rule: Int) -> Text {
  minutes = shortest_rest else return "You have no other shift on this roster."
  "Your shortest rest next to it is {duration_text(minutes)}, and the rule is at least {rule} h."
}
