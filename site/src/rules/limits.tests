import random
import ./fixtures { shift_on }
import ./model_limits { model_breach_count, model_busiest, model_run_length, some_limits }
import ./shift { Time }

// One doctor's shifts, in no order. Some overlap, some last over a week, and many are a day or a
// week from another, give or take a minute. The clocks go forward on the ninth day.
fn one_doctors_shifts(seed: Int) -> List<Shift> {
  var rng = random.new(seed), spans = List<(Int, Int)>()
  for at in 0..1 + rng.below(9) {
    length = (if rng.below(20) == 0 { 200 } else { 4 + 4 * rng.below(7) }) * 60 + rng.below(3) - 1
    from = if at > 0 and rng.below(2) == 0 {
      spans[rng.below(at)].1 + [12, 24, 24, 156][rng.below(4)] * 60 + rng.below(3) - 1
    } else {
      rng.below(18 * 24) * 60
    }

    spans.push((from, from + length))
  }

  List.filled_by(spans.size, at => Shift {
    doctor: "Ann",
    post: "Ward {at}",
    start: on_the_clock(spans[at].0),
    end: on_the_clock(spans[at].1),
  })
}

fn on_the_clock(instant: Int) -> Time {
  utc_offset = if instant > 8 * 24 * 60 { 60 } else { 0 }
  Time { wall: instant + utc_offset, utc_offset }
}

test "a shift's figures and breaches are the model's" (seed: Int) {
  set_time_limit(2m)
  (worked, limits) = (one_doctors_shifts(seed), some_limits(seed))
  for shift in worked {
    expect busiest_week(worked, shift).minutes == model_busiest(worked, shift)
    expect run_around(worked, shift).size == model_run_length(worked, shift)
    breaches = breaches_of(limits, "Ann", worked, shift)
    expect breaches.size == model_breach_count(limits, worked, shift)
    expect breaches.all(breach => breach.shifts.has(shift))
  }
}

test "one minute inside an overfull week is a part in it, and none isn't" {
  busy = [shift_on("Ann", 1), shift_on("Ann", 2), shift_on("Ann", 3, to: 21)]
  next = shift_on("Ann", 8)
  earlier = Shift { ..next, start: Time { wall: next.start.wall - 1 } }
  expect busiest_week(busy + [next], next).minutes == 37 * 60
  expect busiest_week(busy + [earlier], earlier).minutes == 37 * 60 + 1

  last = shift_on("Ann", 10, from: 21, to: 23)
  expect breaches_of(Limits { week_hours: 2 }, "Ann", busy + [last], last) == []
}

test "two shifts at once both count, and a short one doesn't end the run of a long one" {
  worked = [
    shift_on("Ann", 0, to: 80),
    shift_on("Ann", 0, from: 9, to: 10),
    shift_on("Ann", 3, from: 20, to: 21),
  ]
  expect busiest_week(worked, worked[2]).minutes == 74 * 60
  expect run_around(worked, worked[1]) == worked
}
