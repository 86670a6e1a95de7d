// The stones, with the green film on them and the pale patches where it's been grazed.
import gpu
import graphics { RenderPass }
import shading { Quad, Rgb, Rgba, Vec2, Vec3, floor, fract, mix, noise, smoothstep, srgb, vec2 }
import /site/src/stream/stone { Stone }
import ./ground
import ./light { Light, relief, shadow_fall }
import ./patterns { mottle }

pub fn draw(
  edit pass: RenderPass,
  stones: [Stone],
  film: gpu.Buffer<F32>,
  light: Light,
  height: F32,
) {
  items = gpu.Buffer.of(stones)
  draw_shadows(edit pass, items, height)
  pass.draw_quads(
    items,
    :alpha,
    one => outline(one),
    (pixel, one) => {
      at = pixel.position_2d()
      outwardness = one.outwardness(at)
      if outwardness > 1.05 { return none }

      color = filmed(one, at, blurred_film(one, at, film)) * roundness(one, at, outwardness)
      ground.submerged(color, 0.08 + outwardness.powi(5) * 0.6)
        .with_alpha(light.coverage((outwardness - 1) * one.radius))
    },
  )
}

// `height` is in the stone's own radii.
pub fn draw_shadows(edit pass: RenderPass, stones: gpu.Buffer<Stone>, height: F32) {
  pass.draw_quads(
    stones,
    :alpha,
    one => Quad.square(one.center + shadow_fall * (one.radius * height), one.radius * 1.6),
    (pixel, one) => {
      outwardness = one.outwardness(pixel.position_2d() - shadow_fall * (one.radius * height))
      srgb(0x020c12).with_alpha(smoothstep(1.25, 0.85, outwardness) * 0.72)
    },
  )
}

pub fn outline(one: Stone) -> Quad { Quad.square(one.center, one.radius * stone.widest * 1.03) }

// Blurring and bending the film hides the grid that it's kept in.
fn blurred_film(one: Stone, at: Vec2, film: gpu.Buffer<F32>) -> F32 {
  offset = shading.direction(noise(on_surface(one, at) * 1.1) * 5) * 0.24
  (film_under(one, at + offset, film) + film_under(one, at - offset, film)) / 2
}

// Blends the four nearest cells.
fn film_under(one: Stone, at: Vec2, film: gpu.Buffer<F32>) -> F32 {
  point = one.on_film(at) - vec2(0.5, 0.5)
  (first, part) = (point.map(floor), point.map(fract))
  above = mix(cell(one, first, film), cell(one, first + vec2(1, 0), film), part.x)
  below = mix(cell(one, first + vec2(0, 1), film), cell(one, first + vec2(1, 1), film), part.x)
  mix(above, below, part.y)
}

fn cell(one: Stone, point: Vec2, film: gpu.Buffer<F32>) -> F32 {
  film.items().get(one.cell(point)) else 0
}

// A place on the stone's own surface, so that its markings move with it.
pub fn on_surface(one: Stone, at: Vec2) -> Vec2 { at - one.center + vec2(91, 53) * one.mineral }

fn filmed(one: Stone, at: Vec2, thickness: F32) -> Rgb {
  spot = on_surface(one, at)
  tufts = noise(spot * 3.1) * 0.6 + noise(spot * 8) * 0.4
  thick = srgb(0x225636).mix(srgb(0x4c742a), noise(spot * 0.3)) * (0.6 + tufts * 0.8)
  green = srgb(0x74903c).mix(thick, smoothstep(0.35, 0.85, thickness))
  rock = bare(one, spot)
  rock.mix(
    green * (0.5 + rock.g * 1.05),
    smoothstep(0.15, 0.58, thickness + (tufts - 0.5) * 0.22) * 0.97,
  )
}

// Granite, sandstone or slate, with speckles and a vein of quartz.
pub fn bare(one: Stone, spot: Vec2) -> Rgb {
  color = srgb(0xc3cbd0)
    .mix(srgb(0xe6d9bc), smoothstep(0.15, 0.4, one.mineral))
    .mix(srgb(0xe6c0a4), smoothstep(0.65, 0.95, one.mineral))
  strata = (spot.dot(one.two_lobes.normalize_or_zero()) * 0.5 + noise(spot * 0.35) * 1.6).sin()
  vein = smoothstep(0.07, 0.02, strata.abs())
  color * (0.5 + noise(spot * 6) * 0.13 + strata * 0.05 + vein * 0.12)
}

// The shading of a worn dome, which is flat on top and steep at the rim.
pub fn roundness(one: Stone, at: Vec2, outwardness: F32) -> F32 {
  spot = on_surface(one, at) * 0.45
  dents = (mottle(spot) - mottle(spot - shadow_fall * 0.2)) * 0.75
  steepness = outwardness * 0.3 + outwardness.powi(7) * 1.5
  facing = Vec3.of((at - one.center).normalize_or_zero() * steepness, 1)
  (relief(facing) + dents) * (1 - outwardness.powi(14) * 0.3)
}
