// The golden hatch: winged adults, their shadows on the water, and the eggs that they leave.
import gpu
import graphics { RenderPass }
import math
import shading { Quad, Rgba, Vec2, direction, rgb, saturate, sin, smoothstep, srgb, vec2 }
import /site/src/stream/body { Mayfly }
import /site/src/stream/habitat { Spent, floating_seconds }
import ./light { Light, shadow_fall }
import ./patterns { limb, oval }

// `unfolded` goes from 0 to 1 as it leaves the water, and `wingbeat` is an angle.
data Adult { at: Vec2, heading: Vec2, velocity: Vec2, height: F32, unfolded: F32, wingbeat: F32 }

fn Adult.of(mayfly: Mayfly) -> Adult {
  body = mayfly.body
  Adult {
    at: body.at,
    heading: body.heading,
    velocity: body.velocity,
    height: body.height * (1 + sin(body.seconds_in_stage * 3 + body.timidity * 50) * 0.25),
    unfolded: saturate(body.seconds_in_stage * 1.5),
    wingbeat: (body.seconds_in_stage * (34 + body.timidity * 10)).floor_mod(math.tau),
  }
}

// One that's higher is nearer to the viewer.
fn Adult.scale(self) -> F32 { 0.95 + @height * 0.3 }

pub fn draw(edit pass: RenderPass, mayflies: [Mayfly], light: Light) {
  adults = gpu.Buffer.of(mayflies.filter_map(one => if one.life.stage == :winged {
    Adult.of(one)
  } else {
    none
  }))

  pass.draw_quads(
    adults,
    :alpha,
    adult => Quad.square(adult.at + shadow_fall * (adult.height * 5), 0.9),
    (pixel, _) => shading.black.with_alpha(
      smoothstep(0.5, 0, (pixel.uv - vec2(0.5, 0.5)).length()) * 0.3
    ),
  )
  pass.draw_quads(
    adults,
    :add,
    adult => Quad.stroke(adult.wake(), adult.at, 2),
    (pixel, adult) => adult.shimmer_at(pixel.position_2d()),
  )
  pass.draw_quads(
    adults,
    :alpha,
    adult => adult.quad(),
    (pixel, adult) => adult.color_at(pixel.uv, light),
  )
}

fn Adult.wake(self) -> Vec2 { @at - @velocity * 0.45 - @heading * 0.1 }

// The low sun catches its wings, and leaves a smear of gold behind it.
fn Adult.shimmer_at(self, at: Vec2) -> Rgba {
  halo = smoothstep(2, 0, (at - @at).length()).powi(3)
  fading = smoothstep(5, 0, (at - @at).length())
  trail = smoothstep(0.3, -0.3, limb(at, @wake(), @at, 0, 0.3)) * fading
  rgb(1, 0.55, 0.1).with_alpha((halo * 0.35 + trail * 0.4) * @unfolded)
}

fn Adult.quad(self) -> Quad {
  forward = @heading * @scale()
  Quad { center: @at - forward * 0.6, across: forward * 1.4, down: forward.perpendicular() * 1.3 }
}

fn Adult.color_at(self, uv: Vec2, light: Light) -> Rgba {
  // This is measured from the thorax, with x toward the head.
  at = uv * vec2(2.8, 2.6) - vec2(2, 1.3)
  half = vec2(at.x, at.y.abs())
  trunk = light.coverage(limb(half, vec2(0.32, 0), vec2(-0.85, 0), 0.14, 0.04))
  tails = light.coverage(limb(half, vec2(-0.8, 0), vec2(-1.95, 0.3), 0.012, 0)) * 0.6

  // The wings are seen from above, so they look shorter as they rise.
  spread = (0.72 + sin(@wingbeat) * 0.28) * (0.2 + @unfolded * 0.8)
  on_wing = vec2(half.x - 0.1, half.y / spread)
  fore = oval(
    on_wing.rotate(direction(-0.18)),
    vec2(0, 0.66),
    vec2(0.14 + saturate(on_wing.y * 2) * 0.2, 0.6),
  )
  hind = oval(on_wing, vec2(-0.38, 0.26), vec2(0.15, 0.22))
  wings = light.coverage(min(fore, hind))
  veins = smoothstep(0.6, 1, sin(on_wing.x / (on_wing.y + 0.15) * 22)) + smoothstep(-0.06, 0, fore)
  gold = rgb(1.3, 0.62, 0.1) * (0.8 + veins * 0.35 + sin(@wingbeat + 1) * 0.25)
  gold.mix(rgb(1.6, 0.9, 0.25), trunk).with_alpha(max(max(trunk, tails), wings * 0.75))
}

// Their gold fades as the current takes them.
pub fn draw_spent(edit pass: RenderPass, spent: [Spent], light: Light) {
  pass.draw_quads(
    gpu.Buffer.of(spent),
    :alpha,
    one => lying(one).quad(),
    (pixel, one) => {
      color = lying(one).color_at(pixel.uv, light)
      left = 1 - one.age / floating_seconds
      (color.rgb() * (0.15 + left * left * 0.6)).with_alpha(color.a * saturate(left * 1.5))
    },
  )
}

fn lying(spent: Spent) -> Adult {
  Adult {
    at: spent.at,
    heading: spent.heading,
    velocity: Vec2.zero(),
    height: 0,
    unfolded: 1,
    wingbeat: math.pi / 2,
  }
}

pub fn draw_eggs(edit pass: RenderPass, mayflies: [Mayfly], light: Light) {
  eggs = mayflies.filter_map(one => if one.life.stage == :egg { one.body.at } else { none })
  pass.draw_quads(
    gpu.Buffer.of(eggs),
    :alpha,
    egg => Quad.square(egg, 0.4),
    (pixel, egg) => {
      distance = (pixel.position_2d() - egg).length()
      pearl = srgb(0xffd870) * (1.2 + light.night * 3.5)
      pearl.mix(srgb(0xb06a10), smoothstep(0.14, 0.28, distance))
        .with_alpha(light.coverage(distance - 0.25))
    },
  )
}
