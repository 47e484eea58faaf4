// The department that a first visit shows. No two of its doctors can swap directly, but there are
// rings of three, four and five, and one that the rest rule forbids.
import time
import ./document { Document }
import ./entry { Entry, on_the_hour }
import ./layout { Place }
import ./rules/board { Board }
import ./rules/roster { Roster, ShiftId }
import ./rules/wishes { Arrow }

const doctors: List<Text> = [
  "Amara Okafor", "Ben Lindqvist", "Chloe Tran", "Dev Patel",
  "Elena Rossi", "Farid Haddad", "Grace Kim", "Hugo Moreau",
]

// The initial of the doctor who's on call, for each of the fourteen days and nights.
const on_days = "ABCDEAFGBHCDEG"
const on_nights = "GHFGHDCAEFABHF"

// These follow from the order in which the shifts are added.
fn day(number: Int) -> ShiftId { ShiftId(number * 2 + 1) }
fn night(number: Int) -> ShiftId { ShiftId(number * 2 + 2) }

data Offer { shift: ShiftId, x: Int, y: Int, wants: List<ShiftId> }

const offers: List<Offer> = [
  Offer { shift: day(5), x: 310, y: 190, wants: [day(2)] },
  Offer { shift: day(2), x: 330, y: 0, wants: [day(8), night(12)] },
  Offer { shift: day(8), x: 540, y: 340, wants: [day(5), night(5)] },
  Offer { shift: night(5), x: 840, y: 340, wants: [night(9)] },
  Offer { shift: night(9), x: 650, y: 170, wants: [day(12)] },
  Offer { shift: day(12), x: 760, y: 0, wants: [day(7), day(2)] },
  Offer { shift: day(7), x: 930, y: 170, wants: [night(5)] },
  Offer { shift: night(12), x: 40, y: 110, wants: [day(5), night(2)] },
  Offer { shift: night(2), x: 280, y: 370, wants: [] },
  Offer { shift: night(10), x: 10, y: 330, wants: [night(12)] },
]

// Its roster begins on the Monday after `today`.
pub fn example(today: time.Date, zone: Str) -> Document {
  board = example_board(today.monday().day_number() + 7, zone) catch _ {
    panic("the example breaks a rule")
  }

  places = Map.of(offers, offer => (offer.shift, Place { x: offer.x, y: offer.y }))
  Document { board, zone, places, is_example: true }
}

fn example_board(first_day: Int, zone: Str) -> Board {
  var board = Board(example_roster(first_day, zone))
  for offer in offers { board.revise(:offer(offer.shift)) }
  for offer in offers {
    for wanted in offer.wants { board.revise(:draw(Arrow { from: offer.shift, to: wanted })) }
  }

  board
}

fn example_roster(first_day: Int, zone: Str) -> Roster {
  var roster = Roster()
  for doctor in doctors { _ = roster.add_doctor(doctor) }
  for number in 0..on_days.size {
    date = time.Date.from_day_number(first_day + number)
    for (post, initials, from, to) in [("Day", on_days, 8, 20), ("Night", on_nights, 20, 8)] {
      doctor = doctors[initials[number] - 'A']
      entry = Entry { doctor, post, date, from: on_the_hour(from), to: on_the_hour(to) }
      _ = roster.add_shift(entry.to_shift(zone))
    }
  }

  roster
}
