// Everything around the mayflies, and what a nymph can sense of it.
import random { Rng }
import shading { Vec2 }
import /site/src/rules/risk { Level, Senses }
import ./bed { Bed }
import ./current { Current }
import ./daylight { Time }

// The film grows in jumps of this many seconds, which are too small to see.
const growth_interval: F32 = 0.25

pub data Habitat { time: Time, bed: Bed, current: Current, rng: Rng, until_growth: F32 = 0 }

pub fn Habitat.new(seed: Int, time: Time) -> Habitat {
  var rng = random.new(seed)
  stones = Bed.new(edit rng)
  Habitat { time, current: Current.new(stones.stones), bed: stones, rng }
}

pub fn Habitat.step(edit self, seconds: F32) {
  @time.pass(seconds)
  @current.settle()
  @until_growth -= seconds
  if @until_growth <= 0 {
    @until_growth += growth_interval
    @bed.grow(growth_interval * (0.15 + @time.light() * 0.85))
  }
}

// Turns an amount from 0 to 1 into the whole number that the rules weigh.
pub fn level(amount: F32) -> Level { (amount * 100).round().to_int_clamped(0, 100) }

pub fn Habitat.senses(self, at: Vec2, caution: F32) -> Senses {
  Senses {
    light: level(@time.light()),
    fish: 0,
    current: level(@current.at(at).length() / 15),
    caution: level(caution),
  }
}
