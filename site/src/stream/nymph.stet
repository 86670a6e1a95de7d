// What a nymph does: it grazes, crawls toward thicker film, and sometimes lets go.
import math
import shading { Vec2, direction, mix, smoothstep, vec2 }
import /site/src/rules/life { Life, Meal, Scales, full_meal }
import ./bed { Bed }
import ./body { Body, Mayflies, beat_seconds, has_stayed, spares_the_others }
import ./chance
import ./channel
import ./current { Current }
import ./habitat { Habitat, is_shelter, level }

const grazing_speed: F32 = 0.22
const searching_speed: F32 = 0.8
const scuttling_speed: F32 = 1.6
const elbowing_speed: F32 = 0.7

// A nymph tumbles for at least this long before it can grip anything.
const tumbling_seconds: F32 = 1.3

// It has gone just where its own legs took it, and has drifted no farther.
pub spec fn has_crawled(before: Body, after: Body, seconds: F32) -> Bool {
  identical(after.at, channel.off_banks(before.at + before.velocity * seconds, 0))
    and identical(after.drifted, before.drifted)
}

// However far it has gone down the valley, it remembers just that much more.
pub spec fn has_drifted(before: Body, after: Body) -> Bool {
  any way: F32 {
    identical(after.at.x, before.at.x + way) and identical(after.drifted, before.drifted + way)
  }
}

pub fn crawl(edit nymph: Body, seconds: F32) {
  claim has_crawled(old nymph, nymph, seconds)

  nymph.at = channel.off_banks(nymph.at + nymph.velocity * seconds, 0)
  nymph.turn_toward(nymph.velocity, seconds * 4)
}

// The current carries a drifting nymph, which twists about but can't make any way against it.
pub fn drift(edit nymph: Body, around: Habitat, seconds: F32) {
  claim has_drifted(old nymph, nymph)

  wriggle = direction(nymph.timidity * 90 + nymph.seconds_in_stage * 2.2)
  nymph.velocity = nymph.velocity.mix(around.current_at(nymph.at) + wriggle * 1.6, seconds * 5)
  nymph.at = channel.off_banks(nymph.at + nymph.velocity * seconds, 1)
  nymph.drifted += nymph.velocity.x * seconds
  nymph.turn_toward(wriggle, seconds * 3)
}

// One beat of a nymph that's holding on: a mouthful, and then the choice to stay or go.
pub fn graze_and_choose(
  edit colony: Mayflies,
  index: Size,
  edit nymph: Body,
  edit around: Habitat,
) {
  proved require index < colony.insects.size and colony.insects[index].life.stage == :clinging
  claim spares_the_others(index, old colony, colony) and colony.insects[index].life.is_nymph()
  claim has_stayed(old nymph, nymph)
  claim has_weighed(colony.insects[index].life, nymph, around)
  claim colony.gathered - old colony.gathered == around.bed.scraped - old around.bed.scraped
  claim if colony.insects[index].life.stage == :clinging {
    has_kept_its_footing(old nymph, nymph, old around.bed)
  } else {
    nymph.stone is none
  }

  is_lifted = around.bed.is_held(nymph.stone)
  is_still_on = nymph.stone is some(own) and around.bed.stones[own].covers(nymph.at)
  if not is_lifted and not is_still_on { nymph.stone = around.bed.stone_at(nymph.at) }
  meal: Meal = if nymph.stone is some(on) { around.bed.graze(on, nymph.at) } else { 0 }
  colony.undergo(index, :graze(meal))

  weigh(edit colony, index, edit nymph, around)
  if colony.insects[index].life.stage == :drifting {
    around.drift_log.add_one()
    nymph.stone = none
    nymph.seconds_in_stage = 0
  } else if is_lifted {
    nymph.velocity = Vec2.zero()
  } else {
    elbow_room = around.footprints.step_on(colony.insects[index].id, nymph.at) * elbowing_speed
    nymph.velocity = choose_way(nymph, meal, edit around) + elbow_room
  }
}

// It keeps to its stone until it has crawled off, and can only take to one that's under it.
spec fn has_kept_its_footing(before: Body, after: Body, bed: Bed) -> Bool {
  if bed.is_held(before.stone) or is_over(before.at, before.stone, bed) {
    after.stone == before.stone
  } else {
    after.stone is none or is_over(before.at, after.stone, bed)
  }
}

spec fn is_over(at: Vec2, stone: Size?, bed: Bed) -> Bool {
  stone is some(on) and on < bed.stones.size and bed.stones[on].covers(at)
}

// Its scales hold its own hunger and alarm, and the risk that it senses just where it is.
pub spec fn has_weighed(life: Life, nymph: Body, around: Habitat) -> Bool {
  life.scales == Scales {
    hunger: life.hunger,
    alarm: level(nymph.alarm),
    risk: around.senses(nymph.at, nymph.caution()).risk(),
  }
}

// What it feels and senses at this moment. It weighs these at each choice, and the card shows them
// after a landing.
pub fn feelings(life: Life, nymph: Body, around: Habitat) -> Scales {
  risk = around.senses(nymph.at, nymph.caution()).risk()
  Scales { hunger: life.hunger, alarm: level(nymph.alarm), risk }
}

fn weigh(edit colony: Mayflies, index: Size, edit nymph: Body, around: Habitat) {
  proved require index < colony.insects.size and colony.insects[index].life.stage == :clinging
  spec hunger = (old colony).insects[index].life.hunger
  spec menace = around.dipper.menace(old nymph.at)
  spec force = around.force_at(old nymph.at)

  claim has_weighed(colony.insects[index].life, nymph, around)
  claim identical(nymph.alarm, next_alarm(old nymph.alarm, max(menace, force)))

  // In shelter it's as alarmed as the dipper alone would leave it.
  claim if is_shelter(nymph.at, around) and 0 <= old nymph.alarm <= 1 and 0 <= menace <= 1 {
    nymph.alarm == next_alarm(old nymph.alarm, menace)
  }

  // Nothing sweeps away a nymph that's fed and sheltered, and that nothing has frightened.
  claim if hunger <= 25 and old nymph.alarm == 0 and menace == 0 and is_shelter(nymph.at, around) {
    colony.insects[index].life.stage == :clinging
  }

  threat = max(around.dipper.menace(nymph.at), around.force_at(nymph.at))
  nymph.alarm = next_alarm(nymph.alarm, threat)
  nymph.tiredness = max(nymph.tiredness - beat_seconds / 9, 0)
  felt = feelings(colony.insects[index].life, nymph, around)
  prove if old nymph.alarm == 0 and menace == 0 and force == 0 {
    nymph.alarm == 0 and felt.alarm == 0
  }

  colony.undergo(index, :weigh(alarm: felt.alarm, risk: felt.risk))
}

fn next_alarm(alarm: F32, menace: F32) -> F32 {
  // A menace alarms it at once, and any other alarm is less on each beat until it's gone.
  claim if 0 <= alarm <= 1 and 0 <= menace <= 1 { menace <= result <= max(menace, alarm - 0.05) }

  max(alarm - beat_seconds / 3, menace)
}

fn choose_way(nymph: Body, meal: Meal, edit around: Habitat) -> Vec2 {
  // The current matters only in fast water, and even there it carries no crawler along.
  claim never uses Current.at except [Habitat.force_at, toward_slacker_water]

  // One that's frightened, but not enough to let go, can only scuttle away.
  if around.dipper.menace(nymph.at) > 0.3 {
    away = (nymph.at - around.dipper.at).normalize_or_zero()
    return (channel.confine(nymph.at + away, 1) - nymph.at).normalize_or_zero() * scuttling_speed
  }

  if around.force_at(nymph.at) > 0 {
    return toward_slacker_water(nymph.at, around) * scuttling_speed
  }

  wandering = nymph.heading.rotate(direction(chance.between(edit around.rng, -0.35, 0.35)))
  on = nymph.stone else return toward_a_stone(nymph, around.bed) * searching_speed
  way = toward_thicker_film(nymph.at, wandering, on, around.bed)
  way * mix(searching_speed, grazing_speed, F32(meal) / F32(full_meal))
}

// It feels all round, as far as it can scuttle in a beat, and stays put if nowhere is slacker.
fn toward_slacker_water(at: Vec2, around: Habitat) -> Vec2 {
  var best = Vec2.zero(), slackest = around.current_at(at).length()
  for eighth in 0..8 {
    ahead = at + direction(F32(eighth) * math.tau / 8) * (scuttling_speed * beat_seconds)
    way = (channel.confine(ahead, 0) - at).normalize_or_zero()
    speed = around.current_at(at + way * (scuttling_speed * beat_seconds)).length()
    if speed < slackest { (best, slackest) = (way, speed) }
  }

  best
}

// It feels ahead and to each side. If there's hardly any film in reach it goes straight on, even
// over the edge of the stone.
fn toward_thicker_film(at: Vec2, ahead: Vec2, on: Size, stones: Bed) -> Vec2 {
  var best = ahead, thickest: F32 = 0.12
  for turn in [vec2(1, 0), vec2(0.6, 0.8), vec2(0.6, -0.8), vec2(-0.6, 0.8)] {
    way = ahead.rotate(turn)
    thickness = stones.film_at(on, at + way * 0.8) * (0.8 + turn.x * 0.2)
    if thickness > thickest { (best, thickest) = (way, thickness) }
  }

  best
}

// Preferring the stones in front keeps it from turning back to the one that it has just left.
fn toward_a_stone(nymph: Body, stones: Bed) -> Vec2 {
  nearest = stones.stones.min_by(one => {
    offset = one.center - nymph.at
    offset.length() - one.radius - offset.normalize_or_zero().dot(nymph.heading) * 4
  }) else return nymph.heading

  (nearest.center - nymph.at).normalize_or_zero()
}

// One beat of a drifting nymph. It has the best chance of a grip on a stone in slack water.
pub fn try_to_land(edit colony: Mayflies, index: Size, edit nymph: Body, edit around: Habitat) {
  proved require index < colony.insects.size and colony.insects[index].life.stage == :drifting
  claim spares_the_others(index, old colony, colony) and colony.insects[index].life.is_nymph()
  claim has_stayed(old nymph, nymph)
  claim if colony.insects[index].life.stage == :clinging { nymph.alarm == 0 }

  if nymph.seconds_in_stage < tumbling_seconds or nymph.at.x > channel.tail { return }

  below = around.bed.stone_at(nymph.at)
  slackness = smoothstep(15, 3, around.current_at(nymph.at).length())
  if not chance.happens(edit around.rng, slackness * (if below is none { 0.05 } else { 0.4 })) {
    return
  }

  colony.undergo(index, :settle)
  nymph = Body {
    ..nymph,
    stone: below,
    velocity: Vec2.zero(),
    alarm: 0,
    tiredness: 1,
    seconds_in_stage: 0,
  }
}
