// A shift, and what it means for two shifts to leave enough rest between them.
import json { Json }
import time

pub const minutes_a_day = 24 * 60

// Minutes since the start of 1970, within the years that a date can have.
pub type Minute = Int where -719_528 * minutes_a_day <= it < 2_932_897 * minutes_a_day
pub type UtcOffset = Int where -minutes_a_day <= it <= minutes_a_day
pub type RestHours = Int where 0 <= it <= 168, "Enter a whole number from 0 to 168."

// What the ward's clock shows, and how many minutes that is ahead of UTC. The offset is kept so
// that rest is counted in real hours on the night when the clocks change.
pub data Time is Json { wall: Minute, utc_offset: UtcOffset = 0 }

pub fn Time.instant(self) -> Int { @wall - @utc_offset }

pub fn Time.date(self) -> time.Date { time.Date.from_day_number(@wall.floor_div(minutes_a_day)) }

pub fn Time.of_day(self) -> time.TimeOfDay {
  time.TimeOfDay.from_ms_since_midnight(@wall.floor_mod(minutes_a_day) * 60_000)
}

pub data Shift is Json { doctor: Text, post: Text, start: Time, end: Time }
  where start.instant() < end.instant()

// `now` is an instant, in minutes since the start of 1970 in UTC.
pub fn Shift.has_begun(self, now: Int) -> Bool {
  claim result == (now >= @start.wall - @start.utc_offset)

  @start.instant() <= now
}

// The minutes from the end of one shift to the start of the other, whichever comes first. It's
// negative if they overlap.
pub fn rest_between(a: Shift, b: Shift) -> Int {
  spec after_a = b.start.wall - b.start.utc_offset - (a.end.wall - a.end.utc_offset)
  spec after_b = a.start.wall - a.start.utc_offset - (b.end.wall - b.end.utc_offset)
  claim if after_a >= 0 {
    result == after_a
  } else if after_b >= 0 {
    result == after_b
  } else {
    result < 0
  }

  max(b.start.instant() - a.end.instant(), a.start.instant() - b.end.instant())
}

// The department's rest rule: one doctor may work both of these shifts.
pub fn are_rested(a: Shift, b: Shift, hours: RestHours) -> Bool {
  claim result == (starts_after_rest(a, b, hours) or starts_after_rest(b, a, hours))

  // Whatever the rule is set to, nobody is in two places at once.
  claim if result {
    every minute: Int { not (is_during(minute, a) and is_during(minute, b)) }
  }

  rest_between(a, b) >= hours * 60
}

spec fn starts_after_rest(earlier: Shift, later: Shift, hours: Int) -> Bool {
  earlier.end.wall - earlier.end.utc_offset + hours * 60
    <= later.start.wall - later.start.utc_offset
}

spec fn is_during(minute: Int, shift: Shift) -> Bool {
  shift.start.instant() <= minute < shift.end.instant()
}
