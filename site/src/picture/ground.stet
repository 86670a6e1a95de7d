// The gravel under the water and the moss beside it. Neither moves, so they're drawn only when the
// view changes.
import shading { Rgb, Vec2, Vec3, fract, noise, rgb, smoothstep, srgb, vec2 }
import /site/src/stream/channel
import ./light { relief, shadow_fall }
import ./patterns { mottle, nearest_pebble }

// The distance from the water's edge as it's drawn, which is more ragged than the channel's.
pub fn from_shore(at: Vec2) -> F32 { channel.from_bank(at) + 0.3 + noise(at * 0.3) * 1.6 }

// Water takes the red out of whatever lies under it.
pub fn submerged(color: Rgb, depth: F32) -> Rgb {
  clarity = (rgb(-1.55, -0.7, -0.55) * depth).map(x => x.exp())
  color * clarity + rgb(0.003, 0.04, 0.06) * (1 - clarity.r)
}

pub fn color_at(at: Vec2) -> Rgb {
  wet = from_shore(at)
  shingle = gravel(at)
  if wet > 0 {
    pools = 0.55 + noise(at * 0.05) * 0.9
    return submerged(shingle * 0.8, 0.12 + smoothstep(-1, 13, wet) * pools * 1.25)
  }

  // There's a dark, damp line at the water's edge, then dry shingle, and then moss.
  dry = shingle * (0.6 + smoothstep(0, 1.2, -wet) * 0.65)
  moss_line = -wet + 1.5 - noise(at * 0.06 + vec2(9, 2)) * 8 + (mottle(at * 0.7) - 0.5) * 3
  (dry * (1 - smoothstep(-1.2, 0, moss_line) * 0.6)).mix(moss(at), smoothstep(-0.1, 0.2, moss_line))
}

fn gravel(at: Vec2) -> Rgb {
  sand = srgb(0x8d7c5c) * (0.55 + noise(at * 7) * 0.3)
  fine = lay_pebbles(sand, at.rotate(vec2(1.1, 0.7)), vec2(1.1, 0.7), 1)
  patchiness = noise(at * 0.11 + vec2(4, 4))
  coarse = lay_pebbles(fine, at.rotate(vec2(0.6, -0.25)), vec2(0.6, -0.25), 0.45 + patchiness * 0.5)
  lay_pebbles(coarse, at.rotate(vec2(0.25, 0.2)), vec2(0.25, 0.2), 0.3)
}

// `turn` is the rotation that made `at`, and `share` is how many of the squares have a pebble.
fn lay_pebbles(below: Rgb, at: Vec2, turn: Vec2, share: F32) -> Rgb {
  pebble = nearest_pebble(at)
  if fract(pebble.shade * 37) > share { return below }

  offset = pebble.offset.rotate(vec2(turn.x, -turn.y).normalize_or_zero())
  shadow = smoothstep(1.3, 0.8, (offset - shadow_fall * 0.25).length())
  height = max(1 - offset.length_squared(), 0).sqrt()
  color = srgb(0x70787c)
    .mix(srgb(0xb08a62), smoothstep(0.3, 0.7, pebble.shade))
    .mix(srgb(0xc4bca8), smoothstep(0.8, 1, pebble.shade))
  lit = color
    * (relief(Vec3.of(offset * 0.7, height + 0.2)) * (0.6 + fract(pebble.shade * 11) * 0.35))
  (below * (1 - shadow * 0.5)).mix(lit, smoothstep(1, 0.9, offset.length()))
}

fn moss(at: Vec2) -> Rgb {
  cushions = mottle(at * 0.28)
  slope = cushions - mottle((at - shadow_fall * 0.5) * 0.28)
  color = srgb(0x12261c).mix(srgb(0x3c5626), smoothstep(0.25, 0.8, cushions))
  color * max(0.62 + slope * 3 + noise(at * 5) * 0.5, 0.2)
}
