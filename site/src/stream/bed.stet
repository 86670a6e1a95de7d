// The stones on the bed of the stream, and the green film that grows on them.
import random { Rng }
import shading { Vec2, noise, saturate, vec2 }
import /site/src/rules/life { Meal, full_meal }
import ./chance
import ./channel
import ./stone { Stone }

const stone_count = 64

// The energy in one cell of the thickest film.
const cell_energy: F32 = 200

// Each cell of film runs from 0, which is bare rock, to 1. The film belongs to its stone, and goes
// wherever that's moved.
pub type Bed { pub readonly stones: List<Stone>, pub readonly film: List<F32> }

// The largest stones are placed first, while there's still room for them.
pub fn Bed.new(edit rng: Rng) -> Bed {
  var bed = Bed { stones: [], film: [] }
  for k in 0..stone_count {
    radius = 2.5 + 5.2 * (1 - F32(k) / F32(stone_count)).pow(1.8)
    if bed.find_room(edit rng, radius) is some(center) { bed.add_stone(edit rng, center, radius) }
  }

  bed
}

fn Bed.find_room(self, edit rng: Rng, radius: F32) -> Vec2? {
  for _ in 0..300 {
    x = chance.between(edit rng, 0, channel.length)
    at = channel.confine(channel.place(x, chance.between(edit rng, -1, 1)), radius)
    if @stones.all(other => (other.center - at).length() > (other.radius + radius) * 1.13) {
      return at
    }
  }

  none
}

fn Bed.add_stone(edit self, edit rng: Rng, center: Vec2, radius: F32) {
  added = Stone.new(edit rng, center, radius, i32(@film.size))
  for row in 0..added.side {
    for column in 0..added.side {
      @film.push(saturate(0.62 + noise(center + vec2(F32(column), F32(row)) * 0.2) * 0.5))
    }
  }

  @stones.push(added)
}

pub fn Bed.stone_at(self, at: Vec2) -> Size? { @stones.find_where(stone => stone.covers(at)) }

// How thick the film is at a place, which is 0 if that's off this stone.
pub fn Bed.film_at(self, index: Size, at: Vec2) -> F32 {
  on = @stones[index]
  if on.covers(at) { @film[on.cell(on.on_film(at))] } else { 0 }
}

// Scrapes up a mouthful. Thin film is harder to get at, and so gives less.
pub fn Bed.graze(edit self, index: Size, at: Vec2) -> Meal {
  on = @stones[index]
  edit thickness = @film[on.cell(on.on_film(at))]
  meal = (thickness * cell_energy * 0.3).to_int_clamped(0, full_meal)
  thickness -= F32(meal) / cell_energy
  meal
}

// Film spreads from what's left of it, so a patch that's been scraped bare is slow to recover.
pub fn Bed.grow(edit self, seconds_of_light: F32) {
  rate = seconds_of_light * 0.04
  for edit thickness in @film { thickness += (0.09 + thickness) * (1 - thickness) * rate }
}
