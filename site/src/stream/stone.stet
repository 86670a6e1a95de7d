// A stone's shape, and the square of film cells that covers it. The shaders use these functions
// too, so a nymph finds a stone's edge and its film just where they're drawn.
import math
import random { Rng }
import shading { Vec2, direction, vec2 }
import ./chance

pub const cell_size: F32 = 0.5

// No part of a stone is farther than this many radii from its center.
pub const widest: F32 = 1.25

// The outline is a circle with two, three and five lobes added. `mineral` chooses the color. Its
// film is `side` rows of `side` cells, which begin at `first_cell` in the bed's list. Its outline
// ends `downstream_reach` units downstream of its center.
pub data Stone {
  center: Vec2,
  radius: F32,
  two_lobes: Vec2,
  three_lobes: Vec2,
  five_lobes: Vec2,
  mineral: F32,
  first_cell: i32,
  side: i32,
  downstream_reach: F32,
}

pub fn Stone.new(edit rng: Rng, center: Vec2, radius: F32, first_cell: i32) -> Stone {
  shape = Stone {
    center,
    radius,
    two_lobes: chance.heading(edit rng) * chance.between(edit rng, 0.06, 0.16),
    three_lobes: chance.heading(edit rng) * chance.between(edit rng, 0.035, 0.07),
    five_lobes: chance.heading(edit rng) * 0.02,
    mineral: chance.between(edit rng, 0, 1),
    first_cell,
    side: i32((radius * widest * 2 / cell_size).to_int_clamped(0, 99) + 2),
    downstream_reach: 0,
  }

  Stone { ..shape, downstream_reach: shape.measure_downstream_reach() }
}

// It tries every degree of the downstream half, which is right to within a hundredth of a unit.
fn Stone.measure_downstream_reach(self) -> F32 {
  var farthest: F32 = 0
  for degrees in -90..=90 {
    toward = direction(F32(degrees) * math.tau / 360)
    farthest = max(farthest, @reach(toward) * toward.x)
  }

  farthest
}

// The x where its outline ends.
pub fn Stone.end(self) -> F32 { @center.x + @downstream_reach }

// The distance from the center to the edge, along a vector of length 1.
pub fn Stone.reach(self, toward: Vec2) -> F32 {
  twice = toward.rotate(toward)
  thrice = twice.rotate(toward)
  lobes = twice.dot(@two_lobes) + thrice.dot(@three_lobes) + thrice.rotate(twice).dot(@five_lobes)
  @radius * (1 + lobes)
}

// This is 0 at the stone's center, 1 on its outline, and more beyond that.
pub fn Stone.outwardness(self, at: Vec2) -> F32 {
  offset = at - @center
  offset.length() / @reach(offset.normalize_or_zero())
}

pub fn Stone.covers(self, at: Vec2) -> Bool {
  (dx, dy, limit) = (at.x - @center.x, at.y - @center.y, @radius * widest)
  dx * dx + dy * dy < limit * limit and @outwardness(at) < 1
}

// A place as a column and a row of the film, with their fractions.
pub fn Stone.on_film(self, at: Vec2) -> Vec2 {
  (at - @center) / cell_size + vec2(0.5, 0.5) * F32(@side)
}

// The place in the stream that's at the middle of one cell of the film.
pub fn Stone.middle_of(self, column: Int, row: Int) -> Vec2 {
  @center + (vec2(F32(column), F32(row)) - vec2(0.5, 0.5) * (F32(@side) - 1)) * cell_size
}

// The index in the bed's film of the cell that holds a point from `on_film`.
pub fn Stone.cell(self, point: Vec2) -> i32 {
  last = F32(@side -% 1)
  column = i32(min(point.x, last).to_int_clamped(0, 127))
  row = i32(min(point.y, last).to_int_clamped(0, 127))
  @first_cell +% row *% @side +% column
}

// How far two stones are from touching, along the line between their centers.
pub fn Stone.gap_to(self, other: Stone) -> F32 {
  offset = other.center - @center
  toward = offset.normalize_or_zero()
  offset.length() - @reach(toward) - other.reach(toward * -1)
}
