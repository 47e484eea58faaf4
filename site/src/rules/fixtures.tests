// Short ways to build what the rules' tests need.
import ./shift { Shift, Time }

// A shift on a day counted from 0, between two hours of that day. An hour past 24 is in the next.
pub fn shift_on(doctor: Str, day: Int, from: Int = 8, to: Int = 20) -> Shift {
  Shift {
    doctor,
    post: "Ward",
    start: Time { wall: (day * 24 + from) * 60 },
    end: Time { wall: (day * 24 + to) * 60 },
  }
}
