// The boulders, ferns and flowers on the banks. They're only scenery.
import gpu
import graphics { RenderPass }
import math
import random { Rng }
import shading { Quad, Rgb, Rgba, Vec2, direction, saturate, sin, smoothstep, srgb, vec2 }
import /site/src/stream/chance
import /site/src/stream/channel
import /site/src/stream/dipper
import /site/src/stream/stone { Stone }
import ./light { Light, shadow_fall }
import ./patterns { mottle }
import ./stones

type Kind = fern | grass | flower

// `span` goes from the root to the tip, or for a flower, from its middle to its rim.
data Leaf { kind: Kind, root: Vec2, span: Vec2, color: Rgb, phase: F32 }

pub type Banks { boulders: gpu.Buffer<Stone>, leaves: gpu.Buffer<Leaf> }

// The scenery runs well past both ends, for very wide windows.
fn on_bank(edit rng: Rng, nearest: F32, farthest: F32) -> Vec2 {
  (x, side) = (chance.between(edit rng, -60, channel.length + 60), F32(rng.below(2) * 2 - 1))
  channel.place(x, side) + vec2(0, side * chance.between(edit rng, nearest, farthest))
}

pub fn Banks.new() -> Banks {
  var rng = random.new(4), boulders = List<Stone>(), leaves = List<Leaf>()
  boulders.push(Stone.new(edit rng, dipper.perch(), 5.2, 0))
  for _ in 0..110 {
    radius = 1.4 + chance.between(edit rng, 0, 1).powi(2) * 4
    boulder = Stone.new(edit rng, on_bank(edit rng, radius * 0.9 + 1, radius + 7), radius, 0)
    if boulders.all(other => boulder.gap_to(other) > -0.3) { boulders.push(boulder) }
  }

  for _ in 0..150 {
    add_rosette(edit leaves, edit rng, :grass, on_bank(edit rng, 2.5, 22))
  }

  for _ in 0..190 {
    add_rosette(edit leaves, edit rng, :fern, on_bank(edit rng, 9, 56))
  }

  for _ in 0..60 { add_flowers(edit leaves, edit rng, on_bank(edit rng, 5, 20)) }
  leaves.retain(leaf => (leaf.root + leaf.span / 2 - dipper.perch()).length() > 9)
  Banks { boulders: gpu.Buffer.of(boulders), leaves: gpu.Buffer.of(leaves) }
}

fn add_rosette(edit leaves: List<Leaf>, edit rng: Rng, kind: Kind, root: Vec2) {
  (count, longest) = if kind == :fern { (9, F32(11)) } else { (12, F32(5.5)) }
  length = longest * chance.between(edit rng, 0.65, 1)
  color = srgb(0x2f6e3c).mix(srgb(0x86a83a), chance.between(edit rng, 0, 1))
  for k in 0..count {
    // Turning by the golden angle spreads the leaves evenly, and the youngest are on top.
    youth = F32(k) / F32(count)
    span = direction(F32(k) * 2.4 + root.x) * (length * (1 - youth * 0.4))
    phase = chance.between(edit rng, 0, math.tau)
    leaves.push(Leaf { kind, root, span, color: color * (0.55 + youth * 0.7), phase })
  }
}

fn add_flowers(edit leaves: List<Leaf>, edit rng: Rng, around: Vec2) {
  color = [srgb(0xf4f0e8), srgb(0x8c9cf0), srgb(0xe890bc)][rng.below(3)]
  for _ in 0..4 + rng.below(6) {
    root = around + chance.offset(edit rng, 3.2)
    span = chance.heading(edit rng) * chance.between(edit rng, 0.5, 0.8)
    leaves.push(Leaf { kind: :flower, root, span, color, phase: around.x })
  }
}

// The boulders go with the ground, and are lit when the water is drawn.
pub fn Banks.draw_boulders(self, edit pass: RenderPass, light: Light) {
  stones.draw_shadows(edit pass, @boulders, 0.3)
  pass.draw_quads(
    @boulders,
    :alpha,
    boulder => stones.outline(boulder),
    (pixel, boulder) => {
      at = pixel.position_2d()
      (spot, outwardness) = (stones.on_surface(boulder, at), boulder.outwardness(at))
      lichen = smoothstep(0.62, 0.68, mottle(spot * 1.1))
      mossy = smoothstep(0.5, 0.58, mottle(spot * 0.35) - channel.from_bank(at) * 0.012 - 0.08)
      rock = (stones.bare(boulder, spot) * srgb(0xa0acb8)).mix(srgb(0xb8c0a0), lichen * 0.6)
      color = rock.mix(srgb(0x486824) * (0.6 + mottle(spot * 4) * 0.8), mossy)
      (color * stones.roundness(boulder, at, min(outwardness, 1))).with_alpha(
        light.coverage((outwardness - 1) * boulder.radius)
      )
    },
  )
}

pub fn Banks.draw_plants(self, edit pass: RenderPass, light: Light) {
  pass.draw_quads(
    @leaves,
    :alpha,
    leaf => leaf.quad(light.seconds, shadow_fall * 0.9),
    (pixel, leaf) => shading.black.with_alpha(
      smoothstep(0.25, -0.15, leaf.outline(pixel.uv)) * 0.5
    ),
  )
  pass.draw_quads(
    @leaves,
    :alpha,
    leaf => leaf.quad(light.seconds, Vec2.zero()),
    (pixel, leaf) => {
      solid = light.coverage(leaf.outline(pixel.uv))
      if solid == 0 { return none }
      (leaf.color_at(pixel.uv) * light.at(pixel.position_2d())).with_alpha(solid)
    },
  )
}

fn Leaf.quad(self, seconds: F32, offset: Vec2) -> Quad {
  span = @span.rotate(direction(sin(seconds * 0.9 + @root.x * 0.1 + @phase * 0.3) * 0.04))
  if @kind == :flower {
    return Quad { center: @root + offset * 0.4, across: span, down: span.perpendicular() }
  }

  Quad { center: @root + span / 2 + offset, across: span / 2, down: span.perpendicular() * 0.25 }
}

// How far a point of the quad is from the leaf's curved rib, in lengths of the leaf.
fn Leaf.off_rib(self, uv: Vec2) -> F32 {
  (uv.y - 0.5) * 0.5 - sin(@phase) * uv.x * (uv.x - 0.6) * 0.4
}

fn Leaf.outline(self, uv: Vec2) -> F32 {
  (along, across, centered) = (uv.x, @off_rib(uv).abs(), uv * 2 - vec2(1, 1))
  outside = match @kind {
    :grass => across - 0.032 * (1 - along * along) + 0.004
    :flower => centered.length() - 0.45 - sin(centered.y.atan2(centered.x) * 2.5).abs() * 0.45
    :fern => {
      leaflet = sin((along - across * 0.45) * 50).abs().sqrt()
      across - 0.004 - smoothstep(0.05, 0.3, along) * (1 - along) * 0.22 * leaflet.powi(3)
    }
  }

  outside * @span.length()
}

fn Leaf.color_at(self, uv: Vec2) -> Rgb {
  if @kind == :flower {
    return @color.mix(srgb(0xf0c030), smoothstep(0.14, 0.1, (uv - vec2(0.5, 0.5)).length())) * 0.8
  }

  // A leaf is folded along its rib, so one half catches more of the sun.
  sunward = @span.perpendicular().normalize_or_zero().dot(shadow_fall) * @off_rib(uv).sign()
  @color * ((0.35 + saturate(uv.x * 1.5) * 0.65) * (1 + sunward * 0.25))
}
