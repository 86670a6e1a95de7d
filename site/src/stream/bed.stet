// The stones on the bed of the stream, and the green film that grows on them.
import random { Rng }
import shading { Vec2, noise, saturate, vec2 }
import /site/src/rules/life { Meal, full_meal }
import ./chance
import ./channel
import ./stone { Stone }

const stone_count = 64

// The energy in one cell of the thickest film.
const cell_energy: F32 = 200

// Each cell of film runs from 0, which is bare rock, to 1. The film belongs to its stone, and goes
// wherever that's moved. `scraped` is all the energy that has been grazed from it.
pub type Bed {
  pub readonly stones: List<Stone>,
  pub readonly film: List<F32>,
  pub readonly scraped: Size = 0,
  pub readonly held: Held? = none,
  jostling_seconds: F32 = 0,
}

// A stone that the viewer has lifted. `grip` is the point that it's held by, from its center.
pub data Held { index: Size, grip: Vec2, hand: Vec2 }

// The largest stones are placed first, while there's still room for them.
pub fn Bed.new(edit rng: Rng) -> Bed {
  var bed = Bed { stones: [], film: [] }
  for k in 0..stone_count {
    radius = 2.5 + 5.2 * (1 - F32(k) / F32(stone_count)).pow(1.8)
    shape = Stone.new(edit rng, Vec2.zero(), radius, i32(bed.film.size))
    if bed.find_room(edit rng, shape) is some(placed) { bed.add_stone(placed) }
  }

  bed
}

fn Bed.find_room(self, edit rng: Rng, shape: Stone) -> Stone? {
  for _ in 0..300 {
    x = chance.between(edit rng, 0, channel.length)
    center = channel.confine(channel.place(x, chance.between(edit rng, -1, 1)), shape.radius)
    placed = Stone { ..shape, center }
    if @stones.all(other => placed.gap_to(other) > 0.9) { return placed }
  }

  none
}

fn Bed.add_stone(edit self, added: Stone) {
  for row in 0..added.side {
    for column in 0..added.side {
      @film.push(saturate(0.62 + noise(added.center + vec2(F32(column), F32(row)) * 0.2) * 0.5))
    }
  }

  @stones.push(added)
}

pub fn Bed.is_held(self, index: Size?) -> Bool { @held is some(held) and index == held.index }

// A stone that's been lifted is out of reach.
pub fn Bed.stone_at(self, at: Vec2) -> Size? {
  claim if result is some(on) {
    on < @stones.size and @stones[on].covers(at) and not @is_held(on)
  }

  // Later stones are drawn over earlier ones, and it never finds one that's hidden.
  claim every k, one in @stones {
    if one.covers(at) and not @is_held(k) { result is some(on) and on >= k }
  }

  for index, one in reverse @stones {
    if one.covers(at) and not @is_held(index) { return index }
  }

  none
}

// How thick the film is at a place, which is 0 if that's off this stone.
pub fn Bed.film_at(self, index: Size, at: Vec2) -> F32 {
  on = @stones[index]
  if on.covers(at) { @film[on.cell(on.on_film(at))] } else { 0 }
}

// Scrapes up a mouthful. Thin film is harder to get at, and so gives less.
pub fn Bed.graze(edit self, index: Size, at: Vec2) -> Meal {
  require index < @stones.size
  spec under = (old @stones)[index].cell((old @stones)[index].on_film(at))
  claim @scraped == old @scraped + result
  claim @film.size == old @film.size and 0 <= under < @film.size
  claim every k, thickness in @film {
    if k == under {
      is_taken_from(result, (old @film)[k], thickness)
    } else {
      identical(thickness, (old @film)[k])
    }
  }

  on = @stones[index]
  meal = scrape(edit @film[on.cell(on.on_film(at))])
  @scraped += meal
  meal
}

// A meal is the film that's taken away, to a thousandth of a unit, and is never more than was
// there.
spec fn is_taken_from(meal: Meal, before: F32, after: F32) -> Bool {
  lost = (F64(before) - F64(after)) * F64(cell_energy)
  if 0 <= before <= 1 { after >= 0 and (lost - F64(meal)).abs() <= 0.001 } else { true }
}

fn scrape(edit thickness: F32) -> Meal {
  claim is_taken_from(result, old thickness, thickness)

  // Thick film gives a full meal, and bare rock gives none.
  claim if 0.5 <= old thickness <= 1 { result == full_meal }
  claim if old thickness == 0 { result == 0 }

  meal = (thickness * cell_energy * 0.3).to_int_clamped(0, full_meal)
  thickness -= F32(meal) / cell_energy
  meal
}

// Film spreads from what's left of it, so a patch that's been scraped bare is slow to recover.
pub fn Bed.grow(edit self, seconds_of_light: F32) {
  rate = seconds_of_light * 0.052
  for edit thickness in @film { thickness += (0.09 + thickness) * (1 - thickness) * rate }
}

// Where each cell of the film lies in the stream.
pub fn Bed.spots(self) -> List<Vec2> {
  var spots = List<Vec2>()
  for one in @stones {
    for row in 0..Int(one.side) {
      for column in 0..Int(one.side) { spots.push(one.middle_of(column, row)) }
    }
  }

  spots
}

// Takes this much off each cell, down to the rock. It's carried away, so it isn't `scraped`.
pub fn Bed.scour(edit self, depths: [F32]) {
  require depths.size == @film.size
  claim identical(self, Bed { ..old self, film: @film }) and @film.size == old @film.size
  claim every k, thickness in @film { depths[k] > 0 or identical(thickness, (old @film)[k]) }

  for k, depth in depths {
    if depth > 0 { @film[k] = max(@film[k] - depth, 0) }
  }
}

// ## Moving stones

pub fn Bed.lift(edit self, index: Size, hand: Vec2) {
  @held = Held { index, grip: hand - @stones[index].center, hand }
}

pub fn Bed.carry(edit self, hand: Vec2) {
  if edit @held is some(held) { held.hand = hand }
}

// Returns the stone that was put down, if one was being held.
pub fn Bed.put_down(edit self) -> Stone? {
  held = try @held.take()
  @jostling_seconds = 3
  @stones[held.index]
}

pub fn Bed.is_moving(self) -> Bool { @held is not none or @jostling_seconds > 0 }

// Moves the held stone toward the hand, and pushes apart any others that overlap. Returns how far
// each stone has moved.
pub fn Bed.shift(edit self, seconds: F32) -> List<Vec2> {
  claim result.size == @stones.size == old @stones.size
  claim every k in 0..result.size {
    identical(result[k], @stones[k].center - (old @stones)[k].center)
  }

  @jostling_seconds = max(@jostling_seconds - seconds, 0)
  pulls = List.filled_by(@stones.size, index => @pull_on(index))
  var shifts = List<Vec2>()
  for index, pull in pulls {
    edit one = @stones[index]
    moved = channel.confine(one.center + pull * min(seconds * 20, 1), one.radius)
    shifts.push(moved - one.center)
    one.center = moved
  }

  shifts
}

// A small stone gives way to a large one.
fn Bed.pull_on(self, index: Size) -> Vec2 {
  one = @stones[index]
  if @held is some(held) and held.index == index { return held.hand - held.grip - one.center }

  var push = Vec2.zero()
  for other_index, other in @stones {
    away = one.center - other.center
    is_far = away.length() > (one.radius + other.radius) * stone.widest
    if is_far or other_index == index or @is_held(other_index) { continue }

    // Two stones that are exactly on top of each other still have to part.
    way = away.normalize() else vec2(if index < other_index { -1 } else { 1 }, 0)
    push += way * (max(-one.gap_to(other), 0) * other.radius / (one.radius + other.radius))
  }

  push
}
