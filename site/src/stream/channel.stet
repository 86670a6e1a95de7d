// The shape of the stream. The water runs from x = 0 to x = `length`, and y is measured from the
// middle of the valley. One unit is a little less than the length of a grown nymph.
import shading { Vec2, clamp, sin, vec2 }

pub const length: F32 = 160

// The water never reaches farther than this from the middle of the valley.
pub const half_span: F32 = 38

// White water fills both ends, so stones, fish and nymphs keep between these.
pub const head: F32 = 7
pub const tail: F32 = 153

pub fn middle(x: F32) -> F32 { sin(x * 0.04 + 3.3) * 4.5 + sin(x * 0.093 + 1) * 1.5 }

pub fn half_width(x: F32) -> F32 { 25 + sin(x * 0.031 - 0.9) * 3.5 + sin(x * 0.12 + 2) * 1.3 }

// How far a place is from the nearer bank. It's negative on land.
pub fn from_bank(at: Vec2) -> F32 { half_width(at.x) - (at.y - middle(at.x)).abs() }

// The place that is `across` of the way from the middle to a bank, from -1 to 1.
pub fn place(x: F32, across: F32) -> Vec2 { vec2(x, middle(x) + half_width(x) * across) }

// The nearest place that's `margin` away from both banks.
pub fn off_banks(at: Vec2, margin: F32) -> Vec2 {
  room = half_width(at.x) - margin
  vec2(at.x, clamp(at.y, middle(at.x) - room, middle(at.x) + room))
}

// The same, but clear of the white water too.
pub fn confine(at: Vec2, margin: F32) -> Vec2 {
  off_banks(vec2(clamp(at.x, head + margin, tail - margin), at.y), margin)
}
