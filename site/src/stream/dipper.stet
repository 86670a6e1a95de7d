// The dipper, a small bird that walks along the bottom and picks nymphs off the stones.
import random { Rng }
import shading { Vec2, mix, smoothstep, vec2 }
import /site/src/rules/colony { Colony }
import ./body { Body, Mayflies }
import ./channel
import ./daylight { Time }

const led_speed: F32 = 17
const strolling_speed: F32 = 7

// How far its beak is in front of its middle, and how far from there it can reach.
const neck: F32 = 3.8
const reach: F32 = 2.2

pub const pecking_seconds: F32 = 0.6

// How long it stays where the viewer has led it.
const patience: F32 = 7

// `obeying` and `pecking` count down in seconds. `stride` is the distance that it has walked.
pub data Dipper {
  at: Vec2,
  goal: Vec2,
  heading: Vec2 = vec2(0.6, 0.8),
  speed: F32 = 0,
  stride: F32 = 0,
  obeying: F32 = 0,
  pecking: F32 = 0,
}

// The rock on the bank where it rests.
pub fn perch() -> Vec2 { channel.place(78, -1) - vec2(0, 3.5) }

pub fn Dipper.new() -> Dipper { Dipper { at: perch(), goal: perch() } }

pub fn Dipper.lead(edit self, to: Vec2) { (@goal, @obeying) = (channel.confine(to, 1), patience) }

// This is 0 on the bank and 1 under water.
pub fn Dipper.depth(self) -> F32 { smoothstep(-2, 2, channel.from_bank(@at)) }

fn Dipper.beak(self) -> Vec2 { @at + @heading * neck }

// How much it alarms a nymph at this place, from 0 to 1.
pub fn Dipper.menace(self, at: Vec2) -> F32 {
  smoothstep(13, 5, (at - @at - @heading * 2).length()) * @depth()
}

pub fn Dipper.step(edit self, edit colony: Mayflies, time: Time, edit rng: Rng, seconds: F32) {
  // It takes only nymphs that are holding on, and each counts as eaten.
  claim before Colony<Body>.remove(taken_from, index, fate) {
    fate == :eaten and taken_from.insects.get(index) is some(prey) and prey.life.stage == :clinging
  }

  // Once it's been called, it never gives up or loses patience on the way.
  claim if old @obeying > 0 and not old @has_arrived() {
    identical(@goal, old @goal) and identical(@obeying, old @obeying)
  }

  if @has_arrived() { @obeying = max(@obeying - seconds, 0) }
  @pecking = max(@pecking - seconds, 0)
  if @obeying == 0 { @please_itself(colony, time, edit rng) }
  @walk(seconds)
  if @pecking == 0 and @depth() > 0.5 { @peck(edit colony) }
}

// Left alone, it feeds twice a day. It heads for a nearby nymph, and so tends to find the crowds.
fn Dipper.please_itself(edit self, colony: Mayflies, time: Time, edit rng: Rng) {
  is_mealtime = 8 <= time.hour < 10.5 or 14 <= time.hour < 16
  if not is_mealtime {
    @goal = perch()
  } else if @has_arrived() and rng.choice(colony.insects) is some(prey) {
    is_near = (prey.body.at - @at).length() < 36
    if is_near and prey.life.stage == :clinging { @goal = channel.confine(prey.body.at, 1) }
  }
}

fn Dipper.has_arrived(self) -> Bool { (@goal - @at).length() < 1 }

fn Dipper.walk(edit self, seconds: F32) {
  offset = @goal - @at
  top_speed = if @obeying > 0 { led_speed } else { strolling_speed }
  @speed = mix(@speed, min(offset.length() * 3, top_speed), seconds * 6)
  @at += offset.normalize_or_zero() * min(@speed * seconds, offset.length())
  @stride += @speed * seconds

  // It turns toward its goal. Once there, it watches the stream, or casts about for food.
  turn = if not @has_arrived() {
    @heading.cross(offset).atan2(@heading.dot(offset)) * 7
  } else if @depth() == 0 {
    @heading.cross(vec2(-0.5, 0.87)) * 3
  } else {
    0.9
  }

  @heading = @heading.rotate(shading.direction(turn * seconds)).normalize_or_zero()
}

// Only a nymph that's still holding on can be picked up.
fn Dipper.peck(edit self, edit colony: Mayflies) {
  beak = @beak()
  prey = colony.insects.find_where(
    mayfly => mayfly.life.stage == :clinging and (mayfly.body.at - beak).length() < reach
  ) else return
  colony.remove(prey, :eaten)
  @pecking = pecking_seconds
}
