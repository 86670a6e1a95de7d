// Where a mayfly is and how it's moving. Its energy and its stage of life are kept by the rules.
import random { Rng }
import shading { Vec2 }
import /site/src/rules/colony { Colony, Insect }
import ./chance

pub const beat_seconds: F32 = 0.25

pub data Body {
  at: Vec2,
  heading: Vec2,
  velocity: Vec2 = Vec2.zero(),
  stone: Size? = none,
  // These three run from 0 to 1. Alarm and tiredness fade, but a timid nymph stays timid.
  alarm: F32 = 0,
  tiredness: F32 = 0,
  timidity: F32,
  // How far the current has carried it down the valley in all.
  drifted: F32 = 0,
  // For an adult, the x where it took wing, the x that its eggs have to be upstream of, the stone
  // that it will lay on, and how high it's flying, from 0 to 1.
  takeoff: F32 = 0,
  home: F32 = 0,
  nursery: Size = 0,
  height: F32 = 0,
  seconds_in_stage: F32 = 0,
  until_beat: F32,
}

pub type Mayfly = Insect<Body>
pub type Mayflies = Colony<Body>

// All but the one at `index` are as they were, and any that have been added are eggs.
pub spec fn spares_the_others(index: Size, before: Mayflies, after: Mayflies) -> Bool {
  after.insects.size >= before.insects.size and every k in 0..after.insects.size {
    if k >= before.insects.size {
      after.insects[k].life.stage == :egg
    } else {
      k == index or identical(after.insects[k], before.insects[k])
    }
  }
}

pub spec fn has_stayed(before: Body, after: Body) -> Bool {
  identical(after.at, before.at) and identical(after.drifted, before.drifted)
}

// Each insect keeps its own beat, so that they don't all move at once.
pub fn Body.new(edit rng: Rng, at: Vec2, stone: Size?) -> Body {
  Body {
    at,
    stone,
    heading: chance.heading(edit rng),
    timidity: chance.between(edit rng, 0, 1),
    until_beat: chance.between(edit rng, 0, beat_seconds),
  }
}

// Returns true if a beat fell in this time.
pub fn Body.keep_time(edit self, seconds: F32) -> Bool {
  @seconds_in_stage += seconds
  @until_beat -= seconds
  if @until_beat > 0 { return false }
  @until_beat += beat_seconds
  true
}

pub fn Body.caution(self) -> F32 { @timidity * 0.5 + @tiredness }

// `share` is how much of the way round to turn, from 0 to 1.
pub fn Body.turn_toward(edit self, direction: Vec2, share: F32) {
  @heading = @heading.mix(direction.normalize_or_zero(), share).normalize() else @heading
}
