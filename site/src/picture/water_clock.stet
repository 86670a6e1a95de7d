// The clock that moves the bubbles and the patterns on the water. It keeps the stream's time, but
// runs faster with a spate's flow, so that they keep up with the current.
import ./light

// `seconds_gained` is how far ahead of the stream's clock spates have put it.
pub type WaterClock { stream_seconds: F64 = 0.0, seconds_gained: F64 = 0.0 }

pub fn WaterClock.new() -> WaterClock { WaterClock {} }

// Returns how many of its own seconds have passed. `flow` is the weather's. The gap is limited,
// since the stream is already hours old at the first frame.
pub fn WaterClock.catch_up(edit self, stream_seconds: F64, flow: F32) -> F32 {
  passed = min(stream_seconds - @stream_seconds, 0.25)
  @seconds_gained += passed * F64(flow - 1)
  @stream_seconds = stream_seconds
  F32(passed) * flow
}

// Its reading, which the shaders multiply by each pattern's usual speed.
pub fn WaterClock.travel(self) -> F32 { light.for_animation(@stream_seconds + @seconds_gained) }

test "it runs with the stream, twice as fast in twice the flow, and keeps what it has gained" {
  var clock = WaterClock.new()
  expect clock.catch_up(16, 1) == 0.25 and clock.travel() == 16
  expect clock.catch_up(16.125, 2) == 0.25 and clock.travel() == 16.25
  expect clock.catch_up(16.25, 1) == 0.125 and clock.travel() == 16.375
}
