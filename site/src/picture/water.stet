// The surface of the water: its ripples and foam, and the net of light that it casts on the bed.
import gpu
import graphics { Frame, RenderPass, Texture }
import shading { Camera2d, Quad, Rgb, Rgba, Vec2, noise, rgb, rgba, saturate, smoothstep, vec2 }
import /site/src/stream/channel
import /site/src/stream/current { Current, columns, rows }
import /site/src/stream/habitat { Splash, splash_seconds }
import ./ground
import ./light { Light }
import ./spate { Spate }

// In a map of the usual current, red and green are its velocity. Blue is how far the water at each
// place has been pushed across the valley, so that a pattern can follow the lines that it flows
// along.
pub fn draw_flow_map(map: Texture, usual: Current) {
  nodes = gpu.Buffer.of(List.filled_by(columns * rows, node => {
    (velocity, lane) = (usual.velocities[node], usual.passed[node] * 0.1 - 24)
    rgba(velocity.x, velocity.y, lane - current.place_of(node).y, 1)
  }))

  map.redraw(
    none,
    (edit pass) => pass.fill_with_alpha(
      :replace,
      pixel => nodes.items().get(pixel.row() *% columns +% pixel.column()) else shading.transparent,
    ),
  )
}

pub fn flow_at(map: Texture, at: Vec2) -> Rgba {
  map.sample(((at - current.corner) / current.spacing + vec2(0.5, 0.5)) / vec2(columns, rows))
}

// A texture of the surface, which is soft enough to draw at half size. Red and green are its slope,
// blue is the light that it focuses, and alpha is foam. `travel` is the water clock's reading,
// which carries all of those downstream.
pub fn surface(
  edit frame: Frame,
  size: (Int, Int),
  camera: Camera2d,
  map: Texture,
  light: Light,
  spate: Spate,
  travel: F32,
) -> Texture {
  frame.render_to_texture(
    size.0.ceil_div(2),
    size.1.ceil_div(2),
    shading.transparent,
    (edit pass) => {
      pass.camera = camera
      pass.fill_with_alpha(
        :replace,
        pixel => surface_at(pixel.position_2d(), map, light.seconds, spate, travel),
      )
    },
  )
}

fn surface_at(at: Vec2, map: Texture, seconds: F32, spate: Spate, travel: F32) -> Rgba {
  if channel.from_bank(at) < -2.5 { return shading.transparent }

  usual = flow_at(map, at)
  (usual_speed, lane) = (usual.rg().length(), at.y + usual.b)
  speed = usual_speed * spate.flow
  carried = vec2(at.x - travel * 5.5, (lane + at.y) / 2)
  slope = vec2(
    noise(carried * vec2(0.36, 0.42) + vec2(0, seconds * 0.5)) - 0.5,
    noise(carried * vec2(0.27, 0.5) + vec2(40, -seconds * 0.6)) - 0.5,
  )

  warped = (carried + slope * 2.2) * 0.36
  crossing =
    noise(warped + vec2(seconds * 0.5, 0)) - noise(warped.rotate(vec2(0.7, 1)) + vec2(7, 3))
  rough = slope * (0.4 + speed * 0.06)
  wavering = lane + slope.y * 0.7
  rgba(
    rough.x,
    rough.y,
    (1 - crossing.abs()).powi(14) * (1 - spate.swell * 0.8),
    max(foam(at, wavering, usual_speed, travel), spate.streaks(at, wavering, speed, travel)),
  )
}

// The water is white where it tumbles in and out, and streaked wherever it runs fast.
fn foam(at: Vec2, lane: F32, speed: F32, travel: F32) -> F32 {
  rushing = vec2(at.x - travel * 15, lane)
  streaks = noise(rushing * vec2(0.09, 1.1)) * 0.55
    + noise(rushing * vec2(0.33, 2.3) + vec2(0, travel)) * 0.3
    + noise(vec2(at.x - travel * 9, at.y) * 1.9) * 0.15
  ragged_x = at.x + (noise(vec2(lane * 0.22, travel * 0.4)) - 0.5) * 7
  falls = smoothstep(channel.head + 7, -3, ragged_x)
    + smoothstep(channel.tail - 4, channel.length + 4, ragged_x)
  churn = max(falls * 0.56, smoothstep(9, 26, speed) * 0.4)
  bubbles = noise(vec2(at.x - travel * 12, at.y).rotate(vec2(2.4, 1.1)))
  smoothstep(0.72, 1.4, streaks + churn + (bubbles - 0.5) * 0.22).powi(2) * saturate(churn * 5)
}

// Lights the bed, and shows it through the surface.
pub fn draw(edit pass: RenderPass, bed: Texture, ripples: Texture, light: Light, spate: Spate) {
  span = pass.camera.size
  pass.fill(pixel => {
    (at, ripple) = (pixel.position_2d(), ripples.sample(pixel.uv))
    wet = ground.from_shore(at)
    depth = smoothstep(0, 3, wet)
    below = spate.stained(bed.sample(pixel.uv + ripple.rg() * (0.3 * depth) / span).rgb(), depth)
    sun = light.sun * light.sunshine(at)
    lit = below * (light.sky + sun * (1 + (ripple.b * 0.95 - 0.2) * depth))
      + sun * rgb(0.012, 0.036, 0.045) * (ripple.b * depth)

    // Ripples that tilt toward the sun mirror the sky, and the steepest of them sparkle.
    tilt = -ripple.r * 0.8 - ripple.g * 0.6
    glitter = noise(vec2(at.x * 2.2 - light.seconds * 11, at.y * 3.6 + ripple.g * 6))
    sparkle = smoothstep(0.12, 0.45, tilt) * smoothstep(0.8, 0.97, glitter)
      * (0.3 + light.glow * 0.5 + light.night.powi(4) * 2.4) * (1 - spate.swell)
    mirrored = light.sky * rgb(0.5, 0.8, 1) * (smoothstep(-0.2, 0.6, tilt) * 0.05) + sun * sparkle
    lapping = smoothstep(0.4, 0, (wet - 0.3 - tilt).abs()) * saturate(tilt + 0.1) * 0.5

    // A spate's streaks have to show under a dull sky, even at night.
    white = ((light.sky + sun * 0.75) * rgb(0.85, 0.95, 1)).mix(
      shading.gray(1 - light.night * 0.55),
      spate.swell,
    )
    broken = max(ripple.a * depth * 0.9, spate.rings(at, light) * depth * 0.4)
    (lit + mirrored * depth).mix(white, max(broken, lapping))
  })
}

pub fn draw_splashes(edit pass: RenderPass, splashes: [Splash], light: Light) {
  pass.draw_quads(
    gpu.Buffer.of(splashes),
    :add,
    ring => Quad.square(ring.at, ring.radius),
    (pixel, ring) => {
      spent = saturate(ring.age / splash_seconds)
      behind = ring.radius * spent.sqrt() - (pixel.position_2d() - ring.at).length()
      crests = saturate((behind * 6).sin()) * smoothstep(2.6, 0, behind) * shading.step(0, behind)
      (light.sky + light.sun * 0.6).with_alpha(crests * (1 - spent).powi(2) * 0.55)
    },
  )
}
