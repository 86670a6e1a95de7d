// Random choices in the floats and vectors that the stream is measured in.
import math { tau }
import random { Rng }
import shading { Vec2, direction, mix }

pub fn between(edit rng: Rng, low: F32, high: F32) -> F32 { mix(low, high, F32(rng.float())) }

pub fn happens(edit rng: Rng, probability: F32) -> Bool { F32(rng.float()) < probability }

pub fn heading(edit rng: Rng) -> Vec2 { direction(F32(rng.float() * tau)) }

// A point in a disc around the origin. Every part of the disc is equally likely.
pub fn offset(edit rng: Rng, radius: F32) -> Vec2 {
  distance = F32(rng.float()).sqrt() * radius
  heading(edit rng) * distance
}
