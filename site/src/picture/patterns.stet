// Shapes and textures that several shaders share.
import shading { Vec2, floor, noise, random, saturate, vec2 }

// Noise at three scales. Rotating by a long vector also scales, and hides the noise's grid.
pub fn mottle(at: Vec2) -> F32 {
  noise(at) * 0.55 + noise(at.rotate(vec2(1.9, 1.3))) * 0.3 + noise(at.rotate(vec2(-2, 5))) * 0.15
}

// A random number from 0 to 1 for each square of a grid, and each `kind` of thing wanted from it.
pub fn dice(square: Vec2, kind: i32) -> F32 {
  (x, y) = (i32(square.x.to_int_clamped(-9999, 9999)), i32(square.y.to_int_clamped(-9999, 9999)))
  random(x *% 7919 +% y *% 104_729 +% kind *% 611_953)
}

// One pebble of a layer that has one in each square. `offset` is from its center, in its own radii.
pub data Pebble { offset: Vec2, shade: F32 }

pub fn nearest_pebble(at: Vec2) -> Pebble {
  var nearest = Pebble { offset: vec2(9, 9), shade: 0 }
  first = (at - vec2(0.5, 0.5)).map(floor)
  for row in 0..2 {
    for column in 0..2 {
      square = first + vec2(F32(column), F32(row))
      (a, b, shade) = (dice(square, 0), dice(square, 1), dice(square, 2))
      from_center = at - square - vec2(0.25 + a * 0.5, 0.25 + b * 0.5)
      long_way = vec2(a - 0.5, shade - 0.5).normalize_or_zero()
      offset = (from_center - long_way * (from_center.dot(long_way) * 0.28)) / (0.24 + b * 0.2)
      if offset.length_squared() < nearest.offset.length_squared() {
        nearest = Pebble { offset, shade }
      }
    }
  }

  nearest
}

// The distance outside a line with round ends, whose radius changes evenly along it.
pub fn limb(at: Vec2, start: Vec2, end: Vec2, start_radius: F32, end_radius: F32) -> F32 {
  along = saturate((at - start).dot(end - start) / max((end - start).length_squared(), 0.0001))
  (at - start.mix(end, along)).length() - (start_radius + (end_radius - start_radius) * along)
}

// Roughly the distance outside an ellipse.
pub fn oval(at: Vec2, center: Vec2, radii: Vec2) -> F32 {
  (((at - center) / radii).length() - 1) * min(radii.x, radii.y)
}
