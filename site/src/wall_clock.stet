// The time, in minutes since the start of 1970 in UTC, which is how a shift's start is counted.

// This is for showing. It can be stale just after a laptop wakes, so a change calls `read_now`.
pub var minute = minute_of(Clock.now())

pub fn read_now() -> Int {
  claim any Clock.now() returned moment { result == moment.ms().floor_div(60_000) }

  now = minute_of(Clock.now())
  @minute = now
  now
}

task tick {
  loop {
    next_minute = read_now() + 1
    await sleep(Duration.from_ms(next_minute * 60_000 - Clock.now().ms()))
  }
}

fn minute_of(moment: Moment) -> Int { moment.ms().floor_div(60_000) }
