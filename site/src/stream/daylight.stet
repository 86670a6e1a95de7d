// The stream's clock. An hour passes in four seconds.
import shading { smoothstep }

pub const seconds_per_hour: F32 = 4

pub data Time { day: Int, hour: F32 }

pub fn Time.pass(edit self, seconds: F32) {
  @hour += seconds / seconds_per_hour
  if @hour >= 24 { (@day, @hour) = (@day + 1, @hour - 24) }
}

pub fn Time.whole_hour(self) -> Int { @hour.to_int_clamped(0, 23) }

// The hours since the first day began, which make it easy to say how far apart two times are.
pub fn Time.in_hours(self) -> F64 { F64(@day - 1) * 24 + F64(@hour) }

// This runs from 0 at night to 1 by day.
pub fn Time.light(self) -> F32 { smoothstep(4.5, 7, @hour) * smoothstep(21.5, 18.5, @hour) }

// The hours in which grown nymphs take wing.
pub fn Time.is_evening(self) -> Bool { 17 <= @hour < 19.5 }

expect Time { day: 1, hour: 12 }.light() == 1
expect Time { day: 1, hour: 23 }.light() == 0 and Time { day: 1, hour: 3 }.light() == 0

test "midnight starts a new day" {
  var time = Time { day: 1, hour: 23 }
  time.pass(6)
  expect time == Time { day: 2, hour: 0.5 }
}
