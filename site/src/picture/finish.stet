// The last touches to a frame: a glow round whatever is bright, and soft highlights.
import graphics { Frame, Texture }
import shading { Rgb, Vec2, black, direction, smoothstep, transparent, vec2 }
import ./lens { Lens }

const glow_samples = 24

// Turning by this much each time spreads samples evenly around a point.
const golden_angle: F32 = 2.4

pub fn show(take frame: Frame, scene: Texture, view: Lens) {
  spread = vec2(F32(scene.height) / F32(scene.width), 1) * 0.022
  glow = frame.render_to_texture(
    scene.width.ceil_div(4),
    scene.height.ceil_div(4),
    transparent,
    (edit pass) => { pass.fill(pixel => glow_at(scene, pixel.uv, spread)) },
  )

  frame.render_to_screen(black, (edit pass) => pass.fill(pixel => {
    uv = view.turn(pixel.uv)
    vignette = 1.15 - (uv - vec2(0.5, 0.5)).length_squared() * 0.8
    develop((scene.sample(uv) + glow.sample(uv)).rgb() * vignette)
  }))
}

fn glow_at(scene: Texture, uv: Vec2, spread: Vec2) -> Rgb {
  var sum = black
  for k in 0..glow_samples {
    offset = direction(F32(k) * golden_angle) * (F32(k) / glow_samples)
    color = scene.sample(uv + offset * spread).rgb()
    sum += color * smoothstep(0.8, 1.5, max(color.r, color.b))
  }

  sum * (0.4 / glow_samples)
}

fn develop(color: Rgb) -> Rgb {
  color.map(amount => (max(amount, 0).pow(1.08) * 1.22).tanh())
}
