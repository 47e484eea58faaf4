// The message that tells a doctor what the accepted rings mean for them.
import ./board { Board }
import ./roster { Roster }
import ./trades { Trade, trades_of }
import ./wording { duration_text, list_text, shift_text }

pub data Confirmation { key doctor: Text, text: Text }

// A doctor who's in several rings gets one message about them all.
pub fn confirmations(board: Board) -> List<Confirmation> {
  // Just those who have trades get a message, and it's written from their own.
  claim result.map(message => message.doctor)
    == board.roster.doctors.filter(doctor => not trades_of(board, doctor).is_empty())
  claim every message in result {
    message.text == message_text(message.doctor, trades_of(board, message.doctor), board.roster)
  }

  var messages = List<Confirmation>()
  for doctor in board.roster.doctors {
    trades = trades_of(board, doctor)
    if trades.is_empty() { continue }
    messages.push(Confirmation { doctor, text: message_text(doctor, trades, board.roster) })
  }

  messages
}

fn message_text(doctor: Str, trades: [Trade], roster: Roster) -> Text {
  opening = if trades.size == 1 {
    "Your shift swap is"
  } else {
    "Your {trades.size} shift swaps are"
  }

  paragraphs = ["Hi {doctor},", "{opening} arranged."]
    + trades.map(trade => trade_text(trade, roster))
    + ["Please reply to confirm."]
  paragraphs.join("\n\n")
}

fn trade_text(trade: Trade, roster: Roster) -> Text {
  Trade { given, taker, received, partners, .. } = trade
  kind = if partners.size == 1 { "a direct swap" } else { "a ring of {partners.size + 1}" }
  var lines: List<Text> = [
    "You give up: {shift_text(given)}. {taker} takes it.",
    "You now work: {shift_text(received)}, in place of {received.doctor}.",
    rest_text(trade.shortest_rest, roster.rest_hours),
  ]

  if trade.busiest_week is some(minutes) and roster.limits.week_hours is some(hours) {
    lines.push(
      "Your busiest seven days with it come to {duration_text(minutes)}, and the limit is {hours} h."
    )
  }

  lines.push(
    "This is {kind} with {list_text(partners)}, and only works if everyone keeps their part."
  )
  if trade.depends_on_another {
    lines.push("This swap depends on another, since it wouldn't keep the department's rules alone.")
  }

  lines.join("\n")
}

fn rest_text(shortest_rest: Int?, rule: Int) -> Text {
  minutes = shortest_rest else return "You have no other shift on this roster."
  "Your shortest rest next to it is {duration_text(minutes)}, and the rule is at least {rule} h."
}
