// What a winged adult does: it flies back up the valley, dances for a while, and lays its eggs.
import shading { Vec2, direction, saturate, sin, smoothstep, vec2 }
import ./body { Body, Mayflies }
import ./chance
import ./channel
import ./habitat { Habitat }

const flying_speed: F32 = 11

// An adult flies this much farther than it drifted, since its young will drift too.
const extra_distance: F32 = 14

// It won't come down to lay until it has flown and danced for this long.
const dancing_seconds: F32 = 9

// One that hasn't laid its eggs by this time dies with them.
pub const longest_flight: F32 = 40

// One beat of a nymph that's fully grown. Over an evening, nearly all of them take wing.
pub fn try_to_emerge(edit colony: Mayflies, index: Size, edit insect: Body, edit around: Habitat) {
  if not around.time.is_evening() or not chance.happens(edit around.rng, 0.07) { return }

  colony.undergo(index, :emerge)
  around.splash(insect.at, 2.2)
  nursery = choose_nursery(insect.at.x - insect.drifted - extra_distance, edit around)
  insect = Body { ..insect, nursery, stone: none, seconds_in_stage: 0 }
}

// A stone at `x` or a little above it, and a large one if possible. If the valley doesn't go that
// far, it's one of those at the top.
fn choose_nursery(x: F32, edit around: Habitat) -> Size {
  var best: Size = 0, lowest_cost = F32.max_value()
  for index, stone in around.bed.stones {
    distance = if stone.center.x <= x { x - stone.center.x } else { 200 + stone.center.x - x }
    cost = distance - stone.radius * 3 + chance.between(edit around.rng, 0, 30)
    if cost < lowest_cost { (best, lowest_cost) = (index, cost) }
  }

  best
}

fn laying_place(adult: Body, around: Habitat) -> Vec2 {
  stone = around.bed.stones[adult.nursery]
  stone.center
    + (vec2(0.3, 0) + direction(adult.timidity * 200) * (adult.timidity.sqrt() * 0.38))
      * stone.radius
}

pub fn fly(edit adult: Body, around: Habitat, seconds: F32) {
  goal = laying_place(adult, around)
  is_done_dancing = adult.seconds_in_stage > dancing_seconds + adult.timidity * 4
  wanted = if adult.at.x > goal.x + 9 {
    up_the_valley(adult)
  } else if is_done_dancing {
    (goal - adult.at) * 2
  } else {
    dance(adult, goal)
  }

  speed = min(wanted.length(), flying_speed) * saturate(adult.seconds_in_stage * 0.7)
  adult.velocity = adult.velocity.mix(wanted.normalize_or_zero() * speed, seconds * 3.5)
  adult.at += adult.velocity * seconds
  adult.turn_toward(adult.velocity, seconds * 6)
  height = if is_done_dancing { smoothstep(0, 8, (goal - adult.at).length()) } else { 1 }
  adult.height += (height - adult.height) * seconds * 1.5
}

// The adults gather into one winding ribbon over the water.
fn up_the_valley(adult: Body) -> Vec2 {
  ahead = adult.at.x - 12
  weave = sin(adult.seconds_in_stage * 1.9 + adult.timidity * 70) * 0.12
  channel.place(ahead, sin(ahead * 0.07) * 0.35 + (adult.timidity - 0.5) * 0.5 + weave) - adult.at
}

fn dance(adult: Body, over: Vec2) -> Vec2 {
  around = direction(adult.seconds_in_stage * 1.5 + adult.timidity * 300)
  (over + around * (3 + adult.timidity * 5) - adult.at) * 2.5
}

// One beat of an adult. Once it has come down on its stone, it lays an egg on each.
pub fn try_to_lay(edit colony: Mayflies, index: Size, adult: Body, edit around: Habitat) {
  has_landed = adult.seconds_in_stage > dancing_seconds and adult.height < 0.2
  if not has_landed or not around.bed.stones[adult.nursery].covers(adult.at) { return }

  at = adult.at + chance.offset(edit around.rng, 0.45)
  _ = colony.lay_egg(index, Body.new(edit around.rng, at, adult.nursery))
}
