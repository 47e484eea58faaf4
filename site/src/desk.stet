// The open document, which is saved in the browser at every change.
import locale
import storage
import time
import ./example { example }

var first_document = example(today(), local_zone())

live store = storage.slot("call-shift-swap-rings", @first_document)

pub live document = @store.value
pub live board = @document.board
pub live roster = @board.roster

pub fn today() -> time.Date { locale.local_date(Clock.now()) else time.date(Clock.now()) }

fn local_zone() -> Text { locale.zone_name() else "UTC" }
