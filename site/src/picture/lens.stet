// Which part of the valley the window shows.
import shading { Camera2d, Vec2, clamp, vec2 }
import /site/src/stream/channel

const center = vec2(channel.length / 2, 0)
const closest_zoom: F32 = 6

// `aspect` is the window's width over its height. At a `zoom` of 1, it shows the stream's whole
// length and both of its banks. `focus` is the place in the middle of the window, until the view
// has moved `aside` to keep a followed mayfly in sight.
pub data Lens { aspect: F32 = 1.6, zoom: F32 = 1, focus: Vec2 = center, aside: Vec2 = Vec2.zero() }

// In a tall window the picture is turned, so that the stream runs from top to bottom.
pub fn Lens.is_upright(self) -> Bool { @aspect < 1 }

// Converts a point in the window to a point in the unturned picture, or back again. Both run from
// (0, 0) to (1, 1).
pub fn Lens.turn(self, uv: Vec2) -> Vec2 {
  if @is_upright() { vec2(uv.y, uv.x) } else { uv }
}

fn Lens.whole(self) -> Vec2 {
  shape = max(@aspect, 1 / @aspect)
  vec2(shape, 1) * max(channel.length / shape, channel.half_span * 2)
}

// Only by moving aside can it show anything that's outside the whole view.
pub fn Lens.camera(self) -> Camera2d {
  size = @whole() / @zoom
  room = (@whole() - size) / 2
  Camera2d { top_left: @focus.max(center - room).min(center + room) + @aside - size / 2, size }
}

pub fn Lens.place_under(self, uv: Vec2) -> Vec2 {
  camera = @camera()
  camera.top_left + @turn(uv) * camera.size
}

pub fn Lens.middle(self) -> Vec2 { @place_under(vec2(0.5, 0.5)) }

pub fn Lens.zoom_by(edit self, scale: F32) { @zoom = clamp(@zoom * scale, 1, closest_zoom) }

// Zooms by `scale`, and brings the place that was under `from` to be under `to`.
pub fn Lens.pinch(edit self, from: Vec2, to: Vec2, scale: F32) {
  held = @place_under(from)
  @zoom_by(scale)
  @focus = held - @aside + (vec2(0.5, 0.5) - @turn(to)) * @camera().size
}

// Goes a `share` of the way toward another zoom, and arrives once it's close.
pub fn Lens.ease_zoom(edit self, zoom: F32, share: F32) {
  @zoom = if @zoom.is_near(zoom, 0.003) { zoom } else { shading.mix(@zoom, zoom, share) }
}

// The same, for coming back from having moved aside.
pub fn Lens.ease_back(edit self, share: F32) {
  @aside = if @aside.length() < 0.003 { Vec2.zero() } else { @aside * (1 - share) }
}
