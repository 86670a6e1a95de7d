// Trout, which wait facing the current and dart at whatever they can see adrift.
import math
import random { Rng }
import shading { Vec2, direction, mix, saturate, sin, smoothstep, vec2 }
import /site/src/rules/colony { Colony }
import ./body { Body, Mayflies, Mayfly }
import ./chance
import ./channel

pub type TroutCount = Int where 0 <= it <= 6

const darting_speed: F32 = 19
const swallowing_seconds: F32 = 1.1

// `at` is its mouth, and `station` is where it waits. `bend` is how sharply it's turning, and
// `stroke` is the angle that its tail has reached.
pub data Trout {
  at: Vec2,
  station: Vec2,
  length: F32,
  angle: F32 = math.pi,
  velocity: Vec2 = Vec2.zero(),
  bend: F32 = 0,
  stroke: F32 = 0,
  swallowing: F32 = 0,
}

// The trout after the first `wanted` are on their way out.
pub type Shoal { pub readonly fish: List<Trout> = [], pub wanted: TroutCount }

pub fn Shoal.new(wanted: TroutCount) -> Shoal { Shoal { wanted } }

// Out of sight, below the foot of the stream.
fn lower_pool() -> Vec2 { channel.place(channel.length + 50, 0) }

fn new_station(edit rng: Rng) -> Vec2 {
  x = chance.between(edit rng, 25, 135)
  channel.place(x, chance.between(edit rng, -0.65, 0.65))
}

// How strongly the water smells of trout, from 0 to 1. The smell fills the whole stream, and is
// strongest just downstream of each fish.
pub fn Shoal.smell(self, at: Vec2) -> F32 {
  var plumes: F32 = 0, present: F32 = 0
  for one in @fish {
    (along, across) = (at.x - one.at.x, at.y - one.at.y)
    present += smoothstep(channel.length + 20, channel.length, one.at.x)
    plumes += smoothstep(-8, 0, along) * smoothstep(45, 0, along) * smoothstep(14, 0, across.abs())
  }

  saturate(min(present, 1) * 0.5 + present * 0.07 + plumes * 0.25)
}

// Returns the places where insects were eaten.
pub fn Shoal.step(
  edit self,
  edit colony: Mayflies,
  light: F32,
  edit rng: Rng,
  seconds: F32,
) -> List<Vec2> {
  // Trout take only drifting nymphs, and adults that are down at the water. Each counts as eaten.
  claim before Colony<Body>.remove(taken_from, index, fate) {
    fate == :eaten
      and taken_from.insects.get(index) is some(prey)
      and (prey.life.stage == :drifting or (prey.life.stage == :winged and prey.body.height < 0.2))
  }

  claim colony.eaten == old colony.eaten + result.size

  @come_and_go(edit rng)
  var bites = List<Vec2>()
  for index in 0..@fish.size {
    edit one = @fish[index]
    if chance.happens(edit rng, seconds / 25) { one.station = new_station(edit rng) }
    if index >= @wanted {
      one.swim(lower_pool(), darting_speed, seconds)
    } else if one.hunt(edit colony, light, seconds) {
      bites.push(one.at)
    }
  }

  bites
}

fn Shoal.come_and_go(edit self, edit rng: Rng) {
  if @fish.size < @wanted {
    at = channel.place(
      channel.length + chance.between(edit rng, 5, 20),
      chance.between(edit rng, -0.5, 0.5),
    )
    @fish.push(Trout {
      at,
      station: new_station(edit rng),
      length: chance.between(edit rng, 12, 15.5),
    })
  } else if @fish.size > @wanted and @fish[@fish.size - 1].at.x > channel.length + 35 {
    _ = @fish.pop()
  }
}

// Returns true if it ate something.
fn Trout.hunt(edit self, edit colony: Mayflies, light: F32, seconds: F32) -> Bool {
  @swallowing -= seconds
  prey = @spot(colony.insects, mix(2.2, 14, light)) else {
    @swim(@station + vec2(0, sin(@stroke * 0.09) * 1.5), 11, seconds)
    return false
  }

  target = colony.insects[prey].body
  gap = (target.at - @at).length()
  @swim(target.at + target.velocity * (gap / darting_speed), darting_speed, seconds, eagerness: 9)
  if gap > 1.3 { return false }

  colony.remove(prey, :eaten)
  @swallowing = swallowing_seconds
  true
}

// A nymph that's holding on is safe from trout, but an adult that has come down to lay isn't.
fn is_exposed(mayfly: Mayfly) -> Bool {
  mayfly.life.stage == :drifting or (mayfly.life.stage == :winged and mayfly.body.height < 0.2)
}

fn Trout.spot(self, mayflies: [Mayfly], sight: F32) -> Size? {
  if @swallowing > 0 { return none }

  var nearest: Size? = none, least = sight
  for index, mayfly in mayflies {
    if not is_exposed(mayfly) or mayfly.body.at.x > channel.tail { continue }
    distance = (mayfly.body.at - @at).length()
    if distance < least { (nearest, least) = (index, distance) }
  }

  nearest
}

// It points the way that it moves through the water, so it faces upstream when it's holding still.
fn Trout.swim(edit self, goal: Vec2, top_speed: F32, seconds: F32, eagerness: F32 = 0.9) {
  offset = goal - @at
  wanted = offset.normalize_or_zero() * min(offset.length() * eagerness, top_speed)
  @velocity = @velocity.mix(wanted, seconds * 4.5)
  @at = channel.off_banks(@at + @velocity * seconds, 1)

  through_water = @velocity - vec2(12, 0)
  facing = direction(@angle)
  turn = (facing.cross(through_water).atan2(facing.dot(through_water)) * 6).clamp(-6, 6)
  @angle += turn * seconds
  @bend = mix(@bend, turn / 6, seconds * 10)
  @stroke = (@stroke + (3 + through_water.length() * 0.4) * seconds).floor_mod(math.tau * 100)
}
