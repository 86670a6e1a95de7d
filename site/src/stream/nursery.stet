// Where a mother may lay, and which stone she likes best. The rule is claimed on `try_to_lay`.
import random { Rng }
import shading { Vec2 }
import ./body { Body }
import ./chance
import ./stone { Stone }

// When no stone is far enough upstream, she makes do with one that's this near the highest.
const top_reach: F32 = 20

// She aims this much farther upstream than she drifted, since her young will drift too.
const extra_distance: F32 = 14

// A stone costs its distance from her aim, and these three adjust that. One that's short of her aim
// costs more than the stream is long, so it's a last resort. A large one costs less. Her whim adds
// up to `most_whim`, so that mothers with the same aim don't all choose the same stone.
const cost_of_falling_short: F32 = 200
const worth_of_radius: F32 = 3
const most_whim: F32 = 30

// The places that one mother has to lay above, as the stones lie now. Each is none if no stone is
// above it.
pub type Limits { home: F32?, takeoff: F32? }

pub fn Limits.of(mother: Body, stones: [Stone]) -> Limits {
  Limits { home: as_limit(mother.home, stones), takeoff: as_limit(mother.takeoff, stones) }
}

fn as_limit(x: F32, stones: [Stone]) -> F32? {
  if stones.any(stone => is_above(stone, x)) { x } else { none }
}

// True if the whole stone is upstream of `x`, with a little to spare.
fn is_above(stone: Stone, x: F32) -> Bool { stone.end() + 0.1 <= x }

pub fn Limits.allow_stone(self, stone: Stone, stones: [Stone]) -> Bool {
  if @takeoff is some(x) and not is_above(stone, x) { return false }
  if @home is some(x) { return is_above(stone, x) }
  stones.all(other => stone.center.x <= other.center.x + top_reach)
}

// An egg can scatter past the end of its stone, and so past a limit that the stone is only just
// above.
pub fn Limits.allow_egg(self, at: Vec2) -> Bool {
  if @takeoff is some(x) and not (at.x < x) { return false }
  if @home is some(x) { at.x < x } else { true }
}

// Of the stones that her limits allow, she takes the one that costs least. That's usually a large
// one a little past her aim, or one of the highest if none is that far.
pub fn choose(mother: Body, stones: [Stone], edit rng: Rng) -> Size {
  (limits, aim) = (Limits.of(mother, stones), mother.home - extra_distance)
  var best: Size = 0, lowest_cost = F32.max_value()
  for index, stone in stones {
    x = stone.center.x
    distance = if x <= aim { aim - x } else { cost_of_falling_short + x - aim }
    cost = distance - stone.radius * worth_of_radius + chance.between(edit rng, 0, most_whim)
    if cost < lowest_cost and limits.allow_stone(stone, stones) {
      (best, lowest_cost) = (index, cost)
    }
  }

  best
}
