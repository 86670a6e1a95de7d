// What a winged adult does: it flies back up the valley, dances for a while, and lays its eggs.
import shading { Vec2, direction, saturate, sin, smoothstep, vec2 }
import /site/src/rules/colony { Colony }
import ./body { Body, Mayflies, has_stayed, spares_the_others }
import ./chance
import ./channel
import ./habitat { Habitat }
import ./nursery { Limits }
import ./stone { Stone }

const flying_speed: F32 = 11

// An egg lands within this distance of its mother.
const scatter: F32 = 0.45

// It won't come down to lay until it has flown and danced for this long.
const dancing_seconds: F32 = 9

// One that hasn't laid its eggs by this time dies with them.
pub const longest_flight: F32 = 40

pub spec fn owes_its_drift(adult: Body) -> Bool {
  identical(adult.takeoff, adult.at.x) and identical(adult.home, adult.at.x - max(adult.drifted, 0))
}

pub spec fn remembers_its_debt(before: Body, after: Body) -> Bool {
  identical(after.takeoff, before.takeoff) and identical(after.home, before.home)
}

// One beat of a nymph that's fully grown. Over an evening with no spate, nearly all take wing.
pub fn try_to_emerge(edit colony: Mayflies, index: Size, edit insect: Body, edit around: Habitat) {
  proved require index < colony.insects.size and colony.insects[index].life.is_ready_for_wings()
  claim spares_the_others(index, old colony, colony) and has_stayed(old insect, insect)
  claim colony.insects[index].life.stage == :clinging
    or (colony.insects[index].life.stage == :winged and owes_its_drift(insect))
  claim if (old around).weather.is_in_spate() { colony.insects[index].life.stage == :clinging }

  if around.weather.is_in_spate() or not around.time.is_evening() { return }
  if not chance.happens(edit around.rng, 0.07) { return }

  colony.undergo(index, :emerge)
  around.splash(insect.at, 2.2)
  home = insect.at.x - max(insect.drifted, 0)
  insect = Body { ..insect, takeoff: insect.at.x, home, stone: none, seconds_in_stage: 0 }
  insect.nursery = nursery.choose(insect, around.bed.stones, edit around.rng)
}

fn laying_place(adult: Body, around: Habitat) -> Vec2 {
  stone = around.bed.stones[adult.nursery]
  stone.center
    + (vec2(0.3, 0) + direction(adult.timidity * 200) * (adult.timidity.sqrt() * 0.38))
      * stone.radius
}

pub fn fly(edit adult: Body, around: Habitat, seconds: F32) {
  claim remembers_its_debt(old adult, adult)

  goal = laying_place(adult, around)
  is_done_dancing = adult.seconds_in_stage > dancing_seconds + adult.timidity * 4
  wanted = if adult.at.x > goal.x + 9 {
    up_the_valley(adult)
  } else if is_done_dancing {
    (goal - adult.at) * 2
  } else {
    dance(adult, goal)
  }

  speed = min(wanted.length(), flying_speed) * saturate(adult.seconds_in_stage * 0.7)
  adult.velocity = adult.velocity.mix(wanted.normalize_or_zero() * speed, seconds * 3.5)
  adult.at += adult.velocity * seconds
  adult.turn_toward(adult.velocity, seconds * 6)
  height = if is_done_dancing { smoothstep(0, 8, (goal - adult.at).length()) } else { 1 }
  adult.height += (height - adult.height) * seconds * 1.5
}

// The adults gather into one winding ribbon over the water.
fn up_the_valley(adult: Body) -> Vec2 {
  ahead = adult.at.x - 12
  weave = sin(adult.seconds_in_stage * 1.9 + adult.timidity * 70) * 0.12
  channel.place(ahead, sin(ahead * 0.07) * 0.35 + (adult.timidity - 0.5) * 0.5 + weave) - adult.at
}

fn dance(adult: Body, over: Vec2) -> Vec2 {
  around = direction(adult.seconds_in_stage * 1.5 + adult.timidity * 300)
  (over + around * (3 + adult.timidity * 5) - adult.at) * 2.5
}

// ## Laying

// The stone's outline ends a tenth of a unit or more upstream of `x`.
spec fn ends_above(stone: Stone, x: F32) -> Bool { stone.end() + 0.1 <= x }

spec fn has_stone_above(stones: [Stone], x: F32) -> Bool {
  stones.any(stone => ends_above(stone, x))
}

// The stone is above her home and her takeoff, if any stone is. If none is above her home, it's
// within 20 units of the highest.
spec fn is_high_enough(stone: Stone, mother: Body, stones: [Stone]) -> Bool {
  (not has_stone_above(stones, mother.takeoff) or ends_above(stone, mother.takeoff))
    and if has_stone_above(stones, mother.home) {
      ends_above(stone, mother.home)
    } else {
      every other in stones { stone.center.x <= other.center.x + 20 }
    }
}

// One beat of an adult. Once it has come down on its stone, it lays an egg on each.
pub fn try_to_lay(edit colony: Mayflies, index: Size, edit adult: Body, edit around: Habitat) {
  proved require index < colony.insects.size and colony.insects[index].life.stage == :winged
  spec stones = (old around).bed.stones
  claim spares_the_others(index, old colony, colony) and colony.insects[index].life.stage == :winged
  claim remembers_its_debt(old adult, adult)

  // This is the rule. No egg lies short of what its mother owes, or downstream of where she took
  // wing, if a stone lies above that place.
  claim before Colony<Body>.lay_egg(_, _, egg) {
    (if has_stone_above(stones, old adult.home) { egg.at.x < old adult.home })
      and (if has_stone_above(stones, old adult.takeoff) { egg.at.x < old adult.takeoff })
  }

  // This adds which stone the egg is on, even when the rule asks nothing because none is above.
  // It's the one under its mother, and is high enough.
  claim before Colony<Body>.lay_egg(_, mother, egg) {
    mother == index
      and egg.stone is some(on)
      and stones.get(on) is some(stone)
      and stone.covers(old adult.at)
      and is_high_enough(stone, old adult, stones)
  }

  // Nothing would make an egg's alarm fade before it hatched.
  claim before Colony<Body>.lay_egg(_, _, egg) { egg.alarm == 0 }

  // The viewer may have moved its stone, or put a better one upstream.
  (limits, chosen) = (Limits.of(adult, around.bed.stones), around.bed.stones[adult.nursery])
  if not limits.allow_stone(chosen, around.bed.stones) {
    adult.nursery = nursery.choose(adult, around.bed.stones, edit around.rng)
    return
  }

  has_landed = adult.seconds_in_stage > dancing_seconds and adult.height < 0.2
  if not has_landed or not chosen.covers(adult.at) { return }

  // If this egg would fall short, she keeps it until the next beat.
  at = adult.at + chance.offset(edit around.rng, scatter)
  if not limits.allow_egg(at) { return }
  _ = colony.lay_egg(index, Body.new(edit around.rng, at, adult.nursery))
}
