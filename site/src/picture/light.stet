// The light of one frame. Everything is colored by it, which makes the parts look like one place.
import shading { Rgb, Vec2, Vec3, noise, rgb, saturate, smoothstep, vec2, vec3 }
import /site/src/stream/daylight { Time }

// Shadows fall this way, as far as this for each unit of height.
pub const shadow_fall = vec2(0.62, 0.7)

// At night, `sun` is the moon. `glow` is 1 at sunrise and sunset. `pixel` is the width of a pixel
// in the stream's units, and `seconds` drives whatever ripples or sways.
pub data Light { sun: Rgb, sky: Rgb, night: F32, glow: F32, seconds: F32, pixel: F32 }

// `cloud` runs from 0 for a clear sky to 1 for a dull one.
pub fn Light.new(time: Time, cloud: F32, seconds: F64, pixel: F32) -> Light {
  night = 1 - time.light()
  dusk = smoothstep(15.5, 18.2, time.hour) * smoothstep(21, 19.2, time.hour)
  dawn = smoothstep(4.5, 6, time.hour) * smoothstep(8.5, 6.3, time.hour)
  sun = rgb(1.12, 1.05, 0.86)
    .mix(rgb(0.12, 0.22, 0.42), night)
    .mix(rgb(1.05, 0.56, 0.2), dusk * 0.9)
    .mix(rgb(0.85, 0.5, 0.5), dawn * 0.7)
    .mix(rgb(0.36, 0.36, 0.35).mix(rgb(0.1, 0.11, 0.13), night), cloud * 0.9)
  sky = rgb(0.36, 0.46, 0.54)
    .mix(rgb(0.075, 0.13, 0.29), night)
    .mix(rgb(0.11, 0.17, 0.31), max(dusk, dawn) * 0.8)
    .mix(rgb(0.42, 0.44, 0.47).mix(rgb(0.2, 0.21, 0.26), night), cloud * 0.9)

  Light { sun, sky, night, glow: max(dusk, dawn), seconds: for_animation(seconds), pixel }
}

// An F32 is too coarse to animate by after some hours, so the seconds start again now and then.
pub fn for_animation(seconds: F64) -> F32 { F32(seconds.floor_mod(3600.0)) }

// The light that reaches a place through the trees, which are thickest far from the water.
pub fn Light.at(self, place: Vec2) -> Rgb { @sky + @sun * @sunshine(place) }

pub fn Light.sunshine(self, place: Vec2) -> F32 {
  sway = vec2((@seconds * 0.5).sin(), (@seconds * 0.37).cos()) * 0.12
  leaves = noise(place * 0.045 + vec2(3, 7)) * 0.65 + noise(place * 0.21 + sway) * 0.35
  0.2 + 0.8 * smoothstep(-0.1, 0.16, leaves - smoothstep(12, 62, place.y.abs()) * 0.6 - 0.14)
}

// How much of a pixel is inside a shape, given its distance outside the outline.
pub fn Light.coverage(self, outside: F32) -> F32 { saturate(0.5 - outside / (@pixel * 1.3)) }

// How bright a surface is, given the way that it faces.
pub fn relief(normal: Vec3) -> F32 {
  0.3 + 0.85 * saturate(normal.normalize_or_zero().dot(vec3(-0.4, -0.46, 0.79)))
}
