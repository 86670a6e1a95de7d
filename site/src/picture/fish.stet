// Brown trout, seen from above.
import gpu
import graphics { RenderPass }
import shading { Quad, Rgb, Rgba, Vec2, Vec3, direction, saturate, sin, smoothstep, srgb, vec2 }
import /site/src/stream/trout { Trout }
import ./ground
import ./light { Light, relief, shadow_fall }
import ./patterns { limb, nearest_pebble, oval }

pub fn draw(edit pass: RenderPass, shoal: [Trout], light: Light) {
  items = gpu.Buffer.of(shoal)
  pass.draw_quads(
    items,
    :alpha,
    one => quad(one, shadow_fall * 2),
    (pixel, one) => {
      at = straighten(one, pixel.uv)
      shading.black.with_alpha(smoothstep(0.05, -0.04, min(trunk(at), fins(one, at) + 0.02)) * 0.5)
    },
  )
  pass.draw_quads(
    items,
    :alpha,
    one => quad(one, Vec2.zero()),
    (pixel, one) => color_at(one, straighten(one, pixel.uv), light),
  )
}

fn quad(one: Trout, offset: Vec2) -> Quad {
  back = direction(one.angle) * -one.length
  Quad {
    center: one.at + offset + back * 0.47,
    across: back * 0.6,
    down: back.perpendicular() * 0.4,
  }
}

// Undoes the fish's bend and the wave that runs down it. In the result, x goes from 0 at the snout
// to 1 at the tip of the tail, and y is the distance from the spine.
fn straighten(one: Trout, uv: Vec2) -> Vec2 {
  along = uv.x * 1.2 - 0.1
  wave = sin(along * 6 - one.stroke) * (0.008 + along * along * 0.06)
  vec2(along, (uv.y - 0.5) * 0.8 + wave + one.bend * along * along * 0.22)
}

fn girth(along: F32) -> F32 {
  0.093 * saturate(along * 4.2).sqrt() * (1 - smoothstep(0.3, 0.95, along) * 0.86)
}

fn trunk(at: Vec2) -> F32 { max(at.y.abs() - girth(at.x), max(-at.x, at.x - 0.88)) }

fn fins(one: Trout, at: Vec2) -> F32 {
  half = vec2(at.x, at.y.abs())
  sculling = sin(one.stroke * 0.5) * 0.018
  pectoral = limb(half, vec2(0.23, 0.07), vec2(0.33 - sculling, 0.15 + sculling), 0.008, 0.028)
  pelvic = limb(half, vec2(0.52, 0.06), vec2(0.59, 0.105), 0.006, 0.018)
  fan = max(half.y - (half.x - 0.77) * 0.4, -oval(half, vec2(1.05, 0), vec2(0.1, 0.12)))
  min(min(pectoral, pelvic), max(fan, half.x - 1))
}

fn color_at(one: Trout, at: Vec2, light: Light) -> Rgba {
  solid = light.coverage(trunk(at) * one.length)
  rays = 0.8 + sin(at.y / (0.02 + (at.x - 0.2).abs() % 0.55) * 60) * 0.12
  color = (srgb(0x9c7438) * rays).mix(skin(one, at), solid)
  ground.submerged(color, 0.1)
    .with_alpha(max(solid, light.coverage(fins(one, at) * one.length) * 0.8))
}

// An olive back and golden flanks, with dark spots that turn to red low on the sides.
fn skin(one: Trout, at: Vec2) -> Rgb {
  side = (at.y / max(girth(at.x), 0.001)).clamp(-1, 1)
  base = srgb(0x4e4428).mix(srgb(0xc8a05c), smoothstep(0.2, 1, side.abs()))
  spot = nearest_pebble(at * 24 + vec2(one.length * 9, 0))
  spotted = smoothstep(0.85, 0.6, spot.offset.length()) * smoothstep(0.12, 0.2, at.x)
  ink = if spot.shade > 0.7 and side.abs() > 0.45 { srgb(0xc8401c) } else { srgb(0x20180c) }
  half = vec2(at.x, at.y.abs())
  eye = smoothstep(0.016, 0.01, (half - vec2(0.07, 0.04)).length())
  gill = smoothstep(0.008, 0, ((half - vec2(0.1, 0)).length() - 0.11).abs()) * side.abs()
  ridge = smoothstep(0.004, -0.004, oval(at, vec2(0.47, 0), vec2(0.08, 0.012)))
  outward = direction(one.angle).perpendicular() * -side
  base.mix(ink, spotted * 0.85).mix(srgb(0x140e08), max(eye, max(gill, ridge) * 0.6))
    * relief(Vec3.of(outward * 0.8, 1))
}
