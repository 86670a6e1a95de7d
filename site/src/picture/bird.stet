// The dipper, seen from above: plump and sooty, with a chestnut head and a white bib.
import gpu
import graphics { RenderPass }
import shading { Quad, Rgb, Rgba, Vec2, Vec3, fract, mix, noise, sin, smoothstep, srgb, vec2 }
import /site/src/stream/dipper { Dipper, pecking_seconds }
import ./light { Light, relief, shadow_fall }
import ./patterns { limb, oval }

// `lunge` is how far its head is thrust out, and `spread` is how far its wings are open.
data Pose { at: Vec2, heading: Vec2, lunge: F32, spread: F32, gait: F32, depth: F32 }

// On its rock it bobs, which gives it its name. Under water it rows with half-open wings.
fn Pose.of(bird: Dipper, seconds: F32) -> Pose {
  depth = bird.depth()
  bob = max(sin(seconds * 7), 0) * smoothstep(-0.3, 0.3, sin(seconds * 1.3)) * (1 - depth)
  rowing = 0.5 + sin(seconds * 9) * 0.5
  Pose {
    at: bird.at,
    heading: bird.heading,
    lunge: (bird.pecking / pecking_seconds).powi(2) * 0.9 - bob * 0.45,
    spread: depth * (0.2 + rowing * (0.15 + smoothstep(0, 12, bird.speed) * 0.65)),
    gait: sin(bird.stride * 1.5),
    depth,
  }
}

pub fn draw(edit pass: RenderPass, bird: Dipper, light: Light) {
  poses = gpu.Buffer.of([Pose.of(bird, light.seconds)])
  pass.draw_quads(
    poses,
    :alpha,
    pose => pose.quad(shadow_fall * 1.1),
    (pixel, pose) => {
      shading.black.with_alpha(smoothstep(0.6, -0.5, pose.outline(local(pixel.uv))) * 0.55)
    },
  )
  pass.draw_quads(
    poses,
    :alpha,
    pose => pose.quad(Vec2.zero()),
    (pixel, pose) => pose.color_at(local(pixel.uv), light),
  )
}

fn Pose.quad(self, offset: Vec2) -> Quad {
  Quad { center: @at + offset, across: @heading * 6.5, down: @heading.perpendicular() * 6.5 }
}

// A place measured from the middle of its back, with x toward the beak.
fn local(uv: Vec2) -> Vec2 { uv * 13 - vec2(6.5, 6.5) }

fn Pose.head(self, half: Vec2) -> F32 { limb(half, vec2(1.6, 0), vec2(2.7 + @lunge, 0), 1.25, 1) }

fn Pose.bib(self, half: Vec2) -> F32 { oval(half, vec2(1.65 + @lunge * 0.5, 0), vec2(1.65, 1.85)) }

fn Pose.beak(self, half: Vec2) -> F32 {
  limb(half, vec2(3.5 + @lunge, 0), vec2(4.8 + @lunge, 0), 0.27, 0.04)
}

fn back(half: Vec2) -> F32 { oval(half, vec2(-0.4, 0), vec2(2.7, 2)) }

fn tail(half: Vec2) -> F32 {
  max(limb(half, vec2(-2, 0), vec2(-4.4, 0), 0.6, 0.85), -4.7 - half.x)
}

// A place measured from the shoulder, with x along the wing.
fn Pose.on_wing(self, half: Vec2) -> Vec2 {
  (half - vec2(0.7, 1.15)).rotate(shading.direction(mix(-3.24, -1.95, @spread)))
}

fn Pose.wing(self, half: Vec2) -> F32 {
  at = @on_wing(half)
  oval(at, vec2(1.9, @spread * 0.35), vec2(2.3, 0.9 + @spread * 0.4))
    + fract(feather(at)) * 0.05 * at.x
}

// The flight feathers fan out from the shoulder, one for each whole number.
fn feather(on_wing: Vec2) -> F32 { on_wing.y / (on_wing.x.abs() + 1.2) * 11 }

fn Pose.outline(self, at: Vec2) -> F32 {
  half = vec2(at.x, at.y.abs())
  front = min(min(@head(half), @bib(half)), @beak(half))
  min(front, min(min(back(half), tail(half)), @wing(half)))
}

fn Pose.feet(self, at: Vec2) -> F32 {
  (half, ankle) = (vec2(at.x, at.y.abs()), vec2(0.4 + @gait * at.y.sign() * 1.2, 1.9))
  var nearest: F32 = 9
  for toe in [vec2(1, 0), vec2(0.8, 0.55), vec2(0.25, 0.8)] {
    nearest = min(nearest, limb(half, ankle, ankle + toe, 0.11, 0.05))
  }

  nearest
}

fn Pose.color_at(self, at: Vec2, light: Light) -> Rgba {
  outside = @outline(at)
  dome = vec2(at.x * 0.13, at.y * 0.4).rotate(@heading)
  lit = @plumage(vec2(at.x, at.y.abs()), light) * relief(Vec3.of(dome, 1))

  // Under water, the air that's trapped in its feathers makes it gleam.
  gleam = smoothstep(-0.3, 0.05, outside) * (0.2 + noise(at * 3 + vec2(light.seconds * 7, 0)))
  silver = srgb(0xd0ecff) * (gleam * (@depth * 0.35 + light.night * 0.6))
  solid = light.coverage(outside)
  srgb(0xb89080).mix(lit + silver, solid).with_alpha(max(solid, light.coverage(@feet(at))))
}

// The parts are painted from the lowest to the highest.
fn Pose.plumage(self, half: Vec2, light: Light) -> Rgb {
  scallops = fract(half.x * 1.5 + (half.y * 4.5).sin().abs() * 0.5)
  quills = 0.55 + fract(feather(@on_wing(half))) * 0.8
  eye = (half - vec2(3 + @lunge, 0.7)).length()
  var color = srgb(0x34323a) * (0.6 + fract(half.y * 3.5) * 0.7)
  color = color.mix(srgb(0xffffff) * 1.3, light.coverage(@bib(half)))
  color =
    color.mix(srgb(0x3a3a44) * (1.2 - scallops * 0.55), light.coverage(back(half + vec2(0.5, 0))))
  color = color.mix(srgb(0x322e34) * quills, light.coverage(@wing(half)))
  color = color.mix(srgb(0x1c1816), light.coverage(@beak(half)))
  brown = srgb(0x3a343a).mix(srgb(0x664028), smoothstep(0.4, 2, half.x))
  color = color.mix(brown * (0.8 + noise(half * vec2(3, 11)) * 0.4), light.coverage(@head(half)))
  color
    .mix(shading.white, light.coverage(eye - 0.2) * 0.5)
    .mix(shading.black, light.coverage(eye - 0.15))
}
