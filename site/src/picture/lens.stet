// Which part of the valley the window shows.
import shading { Camera2d, Vec2, vec2 }
import /site/src/stream/channel

// `aspect` is the window's width over its height.
pub data Lens { aspect: F32 = 1.6 }

// In a tall window the picture is turned, so that the stream runs from top to bottom.
pub fn Lens.is_upright(self) -> Bool { @aspect < 1 }

// Converts a point in the window to a point in the unturned picture, or back again. Both run from
// (0, 0) to (1, 1).
pub fn Lens.turn(self, uv: Vec2) -> Vec2 {
  if @is_upright() { vec2(uv.y, uv.x) } else { uv }
}

// This shows the stream's whole length and both of its banks.
pub fn Lens.camera(self) -> Camera2d {
  shape = max(@aspect, 1 / @aspect)
  size = vec2(shape, 1) * max(channel.length / shape, channel.half_span * 2)
  Camera2d { top_left: vec2(channel.length / 2, 0) - size / 2, size }
}

pub fn Lens.place_under(self, uv: Vec2) -> Vec2 {
  camera = @camera()
  camera.top_left + @turn(uv) * camera.size
}

expect Lens { aspect: 2 }.place_under(vec2(0.25, 1)) == vec2(40, 40)
expect Lens { aspect: 0.5 }.place_under(vec2(1, 0.25)) == vec2(40, 40)
