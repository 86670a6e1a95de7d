// Bubbles that ride on the surface, and show the way that the water takes round the stones.
import gpu
import graphics { RenderPass, Texture }
import shading { Quad, Vec2, random, saturate, smoothstep, vec2 }
import /site/src/stream/channel
import ./light { Light }
import ./patterns { limb }
import ./water

const bubble_count = 1300
const lifetime: F32 = 4

// `age` runs from 0 to 1, and then the bubble starts again where it began.
pub data Bubble { start: Vec2, at: Vec2, age: F32, size: F32 }

pub fn new() -> gpu.Buffer<Bubble> {
  gpu.Buffer.of(List.filled_by(bubble_count, k => {
    start =
      channel.place(random(k * 4) * (channel.length + 20) - 20, random(k * 4 + 1) * 1.9 - 0.95)
    Bubble { start, at: start, age: random(k * 4 + 2), size: random(k * 4 + 3) }
  }))
}

pub fn step(edit bubbles: gpu.Buffer<Bubble>, flow_map: Texture, seconds: F32) {
  bubbles.each((_, edit bubble) => {
    bubble.at += water.flow_at(flow_map, bubble.at).rg() * seconds
    bubble.age += seconds / lifetime
    if bubble.age >= 1 {
      (bubble.at, bubble.age) = (bubble.start, shading.fract(bubble.age))
    }
  })
}

fn Bubble.tail(self, flow_map: Texture) -> Vec2 {
  @at - water.flow_at(flow_map, @at).rg() * 0.09 - vec2(0.01, 0)
}

// They're faint at night, when they could be mistaken for drifting nymphs.
pub fn draw(edit pass: RenderPass, bubbles: gpu.Buffer<Bubble>, flow_map: Texture, light: Light) {
  pass.draw_quads(
    bubbles,
    :add,
    bubble => Quad.stroke(bubble.tail(flow_map), bubble.at, 0.3),
    (pixel, bubble) => {
      radius = 0.02 + bubble.size.powi(4) * 0.07
      solid = light.coverage(limb(pixel.position_2d(), bubble.tail(flow_map), bubble.at, 0, radius))
      fade = smoothstep(0, 0.1, bubble.age) * smoothstep(1, 0.7, bubble.age)
        * saturate(channel.from_bank(bubble.at))
      (light.sky + light.sun * 0.5).with_alpha(solid * fade * pixel.uv.x * 0.4)
    },
  )
}
