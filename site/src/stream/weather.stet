// When spates come, and how high the water stands in one. It goes by the stream's clock.
import random { Rng }
import shading { saturate, smoothstep }
import ./daylight { Time }

// These are hours from the start of a spate.
const risen = 2
const held = 4
const fallen = 8
const forgotten = 14

// In a spate, water is fast above the first of these speeds, and does its worst from the second.
pub const fast_speed: F32 = 16
pub const fiercest_speed: F32 = 24

// In its `aftermath` a spate is over, but is still news.
pub type Phase = calm | rising | at_height | falling | aftermath

// `now`, `due` and `began` are from `Time.in_hours`. `toll` is how many the latest spate has washed
// out of the valley.
pub type Weather {
  now: F64,
  due: F64,
  began: F64? = none,
  washed_out_before: Size = 0,
  pub readonly toll: Int = 0,
  rng: Rng,
}

// The first spate is due on day 3 or 4. The weather has dice of its own, so that nothing in the
// stream can bring the rain sooner or later.
pub fn Weather.new(seed: Int, time: Time) -> Weather {
  var rng = random.stream(seed, 1)
  due = Time { day: 3, hour: 0 }.in_hours() + F64(rng.below(2 * 24))
  Weather { now: time.in_hours(), due, rng }
}

pub fn Weather.phase(self) -> Phase {
  hours = @now - (@began else return :calm)
  if hours < risen { return :rising }
  if hours < held { return :at_height }
  if hours < fallen { return :falling }
  if hours < forgotten { :aftermath } else { :calm }
}

pub fn Weather.is_in_spate(self) -> Bool { @phase() is :rising | :at_height | :falling }

// How far the water has risen, from 0 as usual to 1 at the height of a spate.
pub fn Weather.swell(self) -> F32 {
  hours = F32(@now - (@began else return 0))
  match @phase() {
    :rising => smoothstep(0, risen, hours)
    :at_height => 1
    :falling => smoothstep(fallen, held, hours)
    :calm | :aftermath => 0
  }
}

// How many times the usual water is passing.
pub fn Weather.flow(self) -> F32 {
  claim if not @is_in_spate() { result == 1 }
  claim if @phase() == :at_height { result == 2 }

  1 + @swell()
}

// How hard water at this speed scours film and alarms nymphs, from 0 in shelter to 1.
pub fn Weather.force(self, speed: F32) -> F32 {
  claim if speed <= 16 or not @is_in_spate() { result == 0 }
  claim if @is_in_spate() and 16 <= speed <= 24 { (16 + result * 8 - speed).abs() <= 0.001 }
  claim if @is_in_spate() and speed >= 24 { result == 1 }

  if @is_in_spate() {
    saturate((speed - fast_speed) / (fiercest_speed - fast_speed))
  } else {
    0
  }
}

// The share of the light that gets through the murk.
pub fn Weather.clarity(self) -> F32 {
  claim if not @is_in_spate() { result == 1 }
  claim if @phase() == :at_height { result == 0.5 }

  1 - @swell() / 2
}

// `washed_out` is the colony's count, here and below.
pub fn Weather.start_spate(edit self, washed_out: Size) {
  claim if old @is_in_spate() { identical(self, old self) }
  claim if not old @is_in_spate() and @now.is_finite() { @phase() == :rising }

  if @is_in_spate() { return }
  (@began, @washed_out_before, @toll) = (@now, washed_out, 0)
}

pub fn Weather.move_to(edit self, time: Time, washed_out: Size) {
  was_in_spate = @is_in_spate()
  @now = time.in_hours()
  if was_in_spate {
    @toll = washed_out - @washed_out_before
    if not @is_in_spate() { @due = @now + F64(4 * 24 + @rng.below(3 * 24)) }
  } else if @now >= @due {
    @start_spate(washed_out)
  }
}
