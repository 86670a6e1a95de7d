// The whole stream, and one step of its time. Nothing in this folder needs a GPU.
import random { Rng }
import ./bed { Bed }
import ./current { Current }
import ./daylight { Time }

// The film grows in jumps of this many seconds, which are too small to see.
const growth_interval: F32 = 0.25

pub type World {
  pub readonly time: Time = Time { day: 1, hour: 14 },
  pub readonly seconds: F64 = 0.0,
  pub readonly bed: Bed,
  pub readonly current: Current,
  rng: Rng,
  until_growth: F32 = 0,
}

pub fn World.new(seed: Int) -> World {
  var rng = random.new(seed)
  stones = Bed.new(edit rng)
  World { current: Current.new(stones.stones), bed: stones, rng }
}

pub fn World.step(edit self, seconds: F32) {
  @seconds += seconds
  @time.pass(seconds)
  @current.settle()
  @grow_film(seconds)
}

fn World.grow_film(edit self, seconds: F32) {
  @until_growth -= seconds
  if @until_growth > 0 { return }
  @until_growth += growth_interval
  @bed.grow(growth_interval * (0.15 + @time.light() * 0.85))
}
