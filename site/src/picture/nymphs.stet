// Nymphs, and the silver streak that shows when one has let go.
import gpu
import graphics { RenderPass }
import math
import shading { Quad, Rgba, Vec2, mix, rgb, saturate, sin, smoothstep, srgb, vec2 }
import /site/src/rules/life { energy_for_wings, full_yolk }
import /site/src/stream/body { Mayfly }
import ./light { Light }
import ./patterns { limb, oval }

// A whole yolk is as wide as a hatchling's thorax.
const yolk_radius: F32 = 0.13

// `growth` and `yolk` run from 0 to 1, and `effort` is how hard it's moving its legs and tail.
data Nymph { at: Vec2, heading: Vec2, growth: F32, yolk: F32, effort: F32, phase: F32 }

fn Nymph.of(mayfly: Mayfly, seconds: F32) -> Nymph {
  (body, is_drifting) = (mayfly.body, mayfly.life.stage == :drifting)
  Nymph {
    at: body.at,
    heading: body.heading,
    growth: saturate(F32(mayfly.life.energy) / energy_for_wings),
    yolk: F32(mayfly.life.yolk) / full_yolk,
    effort: if is_drifting { 2.5 } else { min(body.velocity.length() + 0.15, 1) },
    phase: (seconds * 11 + body.timidity * 90).floor_mod(math.tau),
  }
}

fn Nymph.scale(self) -> F32 { mix(0.7, 1.4, @growth.sqrt()) }

pub fn draw(edit pass: RenderPass, mayflies: [Mayfly], light: Light) {
  var nymphs = List<Nymph>()
  for mayfly in mayflies {
    if mayfly.life.is_nymph() { nymphs.push(Nymph.of(mayfly, light.seconds)) }
  }

  pass.draw_quads(
    gpu.Buffer.of(nymphs),
    :alpha,
    nymph => Quad {
      center: nymph.at - nymph.heading * (0.25 * nymph.scale()),
      across: nymph.heading * (1.25 * nymph.scale()),
      down: nymph.heading.perpendicular() * (0.7 * nymph.scale()),
    },
    (pixel, nymph) => nymph.color_at(pixel.uv * vec2(2.5, 1.4) - vec2(1.5, 0.7), light),
  )
}

// `at` is measured from the thorax, with x toward the head. The two sides are mirror images, apart
// from the swing of the tail.
fn Nymph.color_at(self, at: Vec2, light: Light) -> Rgba {
  swing = sin(@phase + at.x * 2.5) * min(at.x, 0).powi(2) * @effort * 0.07
  half = vec2(at.x, (at.y + swing).abs())
  trunk = min(
    limb(half, vec2(0.22, 0), vec2(-0.65, 0), 0.2, 0.06),
    oval(half, vec2(0.47, 0), vec2(0.15, 0.2)),
  )
  solid = light.coverage(trunk * @scale())
  fine = light.coverage(@hairs(half, at.y.sign()) * @scale()) * saturate(0.09 / light.pixel) * 0.85
  gills = smoothstep(0.06, -0.06, oval(half, vec2(-0.27, 0), vec2(0.36, 0.27)))
    * (0.4 + sin(half.x * 42 + half.y * 20 + @phase) * 0.25)

  // Its wing pads darken as it nears the time to fly.
  bands = smoothstep(0.1, 0.9, sin(half.x * 42)) * smoothstep(0, -0.1, half.x)
  pads = smoothstep(0.03, -0.03, oval(half, vec2(0.12, 0.09), vec2(0.2, 0.08))) * @growth
  eyes = smoothstep(0.07, 0.04, (half - vec2(0.48, 0.13)).length())
  back = srgb(0xa06c2c).mix(srgb(0x301a0c), smoothstep(-0.14, -0.02, trunk))
  color = back
    .mix(srgb(0x1c0e08), max(max(bands * 0.5, pads * 0.85), eyes))
    .mix(srgb(0xffd400), @yolk_cover(half, light))
  srgb(0x3c2412).mix(color, solid).with_alpha(max(solid, max(fine, gills)))
}

// The spot's area goes by the yolk that's left, and not by the nymph's size, so that it shrinks
// even on one that grows quickly. It fades once it's smaller than a pixel, and so leaves no speck
// behind.
fn Nymph.yolk_cover(self, half: Vec2, light: Light) -> F32 {
  radius = yolk_radius * @yolk.sqrt()
  light.coverage((half - vec2(0.12, 0)).length() * @scale() - radius)
    * saturate(radius * 2 / light.pixel)
}

// The distance outside its legs, its feelers and its three tails.
fn Nymph.hairs(self, half: Vec2, side: F32) -> F32 {
  var nearest = limb(half, vec2(-0.6, 0), vec2(-1.45, 0), 0.028, 0.008)
  nearest = min(nearest, limb(half, vec2(-0.6, 0.02), vec2(-1.35, 0.36), 0.028, 0.008))
  nearest = min(nearest, limb(half, vec2(0.58, 0.06), vec2(0.9, 0.24), 0.012, 0))
  for pair in 0..3 {
    (order, stride) = (F32(pair), sin(@phase + F32(pair) * 3.1) * side * min(@effort, 1) * 0.1)
    knee = vec2(0.46 - order * 0.28 + stride * 0.5, 0.38)
    foot = vec2(0.66 - order * 0.55 + stride, 0.56)
    nearest = min(nearest, limb(half, vec2(0.3 - order * 0.13, 0.1), knee, 0.04, 0.03))
    nearest = min(nearest, limb(half, knee, foot, 0.022, 0.008))
  }

  nearest
}

data Streak { at: Vec2, tail: Vec2, strength: F32 }

// These are drawn over the water, and are brightest by moonlight, when most nymphs drift.
pub fn draw_streaks(edit pass: RenderPass, mayflies: [Mayfly], light: Light) {
  var streaks = List<Streak>()
  for mayfly in mayflies {
    if mayfly.life.stage != :drifting { continue }
    (at, velocity) = (mayfly.body.at, mayfly.body.velocity)
    strength = saturate(mayfly.body.seconds_in_stage * 3)
    streaks.push(Streak { at, tail: at - velocity * 0.5 - vec2(0.1, 0), strength })
  }

  pass.draw_quads(
    gpu.Buffer.of(streaks),
    :add,
    streak => Quad.stroke(streak.tail, streak.at, 1),
    (pixel, streak) => {
      at = pixel.position_2d()
      line = smoothstep(0.18, -0.15, limb(at, streak.tail, streak.at, 0, 0.15)) * pixel.uv.x.powi(2)
      halo = smoothstep(1, 0, (at - streak.at).length()).powi(2)
      rgb(0.5, 0.85, 1)
        .with_alpha((line * 0.7 + halo * (0.15 + light.night * 0.35)) * streak.strength)
    },
  )
}
