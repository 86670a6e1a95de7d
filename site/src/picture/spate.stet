// How a spate looks: rain on the surface, peat in the water, and white streaks where it's fast.
import shading { Rgb, Vec2, floor, fract, mix, noise, rgb, smoothstep, vec2 }
import /site/src/stream/weather { Weather, fast_speed, fiercest_speed }
import ./light { Light }
import ./patterns { dice }

// `swell` and `flow` are the weather's, and `rain` runs from 0 to 1.
pub data Spate { is_on: Bool, swell: F32, flow: F32, rain: F32 }

pub fn Spate.new(weather: Weather) -> Spate {
  is_raining = weather.phase() is :rising | :at_height
  Spate {
    is_on: weather.is_in_spate(),
    swell: weather.swell(),
    flow: weather.flow(),
    rain: if is_raining { mix(0.4, 1, weather.swell()) } else { 0 },
  }
}

// How white the water is, from 0 to 1. The streaks begin sharply, so that shelter has a clear edge,
// and are thin enough to see the bed between.
pub fn Spate.streaks(self, at: Vec2, lane: F32, speed: F32, travel: F32) -> F32 {
  if not @is_on { return 0 }

  rushing = vec2(at.x - travel * 11, lane)
  lines = noise(rushing * vec2(0.16, 1.9)) * 0.7 + noise(rushing * vec2(0.4, 2.6)) * 0.3
  force = smoothstep(fast_speed, fiercest_speed, speed)
  smoothstep(fast_speed, fast_speed + 1, speed)
    * (0.012 + smoothstep(0.54, 0.82, lines + force * 0.03).powi(2) * mix(0.5, 0.7, force))
}

// The color of something on the bed, seen through water this deep. The clear water's blue turns to
// brown, and the rest is only tinted, since a haze would hide the stones and nymphs.
pub fn Spate.stained(self, color: Rgb, depth: F32) -> Rgb {
  blue = max(color.b - color.r, 0)
  peaty = rgb(color.r + blue * 0.85, max(color.g - blue * 0.32, 0) * 0.85, (color.b - blue) * 0.55)
  color.mix(peaty + rgb(0.02, 0.008, 0), @swell * depth)
}

// How brightly the rings of raindrops show at a place.
pub fn Spate.rings(self, at: Vec2, light: Light) -> F32 {
  if @rain == 0 { return 0 }

  @ring(at, light) + @ring(at.rotate(vec2(0.8, 0.6)) + vec2(300, 0), light)
}

const drop_spacing: F32 = 6

// Drops fall one after another in each square of a grid, and each ring stays within its square.
fn Spate.ring(self, at: Vec2, light: Light) -> F32 {
  square = (at / drop_spacing).map(floor)
  drops = light.seconds * 1.3 + dice(square, 0)
  (drop, age) = (i32(drops.to_int_clamped(0, 9999)) *% 3, fract(drops))
  if dice(square, drop +% 1) > @rain * 0.8 { return 0 }

  center = square + vec2(0.3, 0.3) + vec2(dice(square, drop +% 2), dice(square, drop +% 3)) * 0.4
  off_ring = ((at - center * drop_spacing).length() - age.sqrt() * 1.6).abs()
  light.coverage(off_ring - 0.05) * (1 - age)
}
