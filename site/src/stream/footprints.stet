// Where nymphs have lately stood, which lets each one keep off its neighbors without looking at
// them all.
import shading { Vec2 }

const columns = 160
const rows = 80

data Footprint { id: Int = -1, at: Vec2 = Vec2.zero() }

// Each square of the bed remembers the last nymph to stand on it.
pub type Footprints { squares: List<Footprint> = List.filled(columns * rows, Footprint {}) }

pub fn Footprints.new() -> Footprints { Footprints {} }

// Returns the way to move from whichever other nymph stood here last. It's zero if there was none.
pub fn Footprints.step_on(edit self, id: Int, at: Vec2) -> Vec2 {
  row = (at.y + rows / 2).to_int_clamped(0, rows - 1)
  last = replace(edit @squares[row * columns + at.x.to_int_clamped(0, columns - 1)], Footprint {
    id,
    at,
  })

  if last.id == id or last.id < 0 { Vec2.zero() } else { (at - last.at).normalize_or_zero() }
}

test "a nymph steps away from another, but not from itself" {
  var ground = Footprints.new()
  expect ground.step_on(1, shading.vec2(10.25, 3.5)) == Vec2.zero()
  expect ground.step_on(1, shading.vec2(10.5, 3.5)) == Vec2.zero()
  expect ground.step_on(2, shading.vec2(10.5, 3.25)) == shading.vec2(0, -1)
}
