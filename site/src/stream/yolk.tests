// Tests of hatchlings and their yolk, by the stream's own clock.
import shading { Vec2, vec2 }
import /site/src/rules/life { Life, Stage, beats_in_a_day, letting_go }
import ./body { Body, beat_seconds }
import ./daylight { seconds_per_hour }
import ./scenes {
  add_lone_egg, bold_nymph, empty_world, on_gravel, run_for, step_seconds, world_with_trout,
}
import ./world { World, colony_of }

// The rules' day is the stream's.
expect F32(beats_in_a_day) * beat_seconds == 24 * seconds_per_hour

fn only_life(world: World) -> Life { world.mayflies.insects[0].life }

// Keeps the only nymph over the gravel, where there's no food, and puts it back in this stage
// before each step.
fn fast(edit world: World, stage: Stage, hours: F32) {
  at = on_gravel(world)
  for _ in 0..(hours * 4 / step_seconds).to_int_clamped() {
    body = (world.mayflies.insects.first() else return).body
    edit mayflies = colony_of(edit world)
    mayflies.set_body(0, Body { ..body, at, seconds_in_stage: 0 })
    mayflies.undergo(0, if stage == :drifting { letting_go } else { :settle })
    world.step(step_seconds)
  }
}

test "a hatchling that finds no food lasts a day, holding on or adrift, and is counted as finished" {
  stage = each(Stage.clinging, :drifting)
  var world = empty_world(9)
  add_lone_egg(edit world, Body { ..bold_nymph(world, on_gravel(world)), until_beat: 0.25 })
  run_for(edit world, 17.5 * 4 - step_seconds)
  expect only_life(world).stage == :egg
  world.step(step_seconds)
  expect only_life(world).stage == :clinging and only_life(world).yolk == 1536

  fast(edit world, stage, 12)
  expect only_life(world).yolk == 768
  fast(edit world, stage, 11.75)
  expect world.mayflies.insects.size == 1 and only_life(world).gathered == 0
  fast(edit world, stage, 0.5)
  expect world.mayflies.insects.is_empty() and world.mayflies.finished == 1
}

test "a hatchling that lets go with most of its yolk can be eaten, or washed out" {
  is_by_trout = each(false, true)
  var world = world_with_trout(1, 12)
  at = if is_by_trout { world.habitat.shoal.fish[0].at + vec2(-0.5, 0) } else { vec2(161, 0) }
  add_lone_egg(edit world, bold_nymph(world, at))
  while only_life(world).hunger < 64 { colony_of(edit world).undergo(0, :beat) }
  colony_of(edit world).undergo(0, :weigh(alarm: 0, risk: 63))
  expect only_life(world).yolk > 1200

  before = copy world.mayflies
  world.step(step_seconds)
  expect (world.mayflies.eaten - before.eaten, world.mayflies.washed_out - before.washed_out)
    == if is_by_trout { (1, 0) } else { (0, 1) }
  expect world.mayflies.finished == 0
}

test "the first 600 and the newcomers from the gravel have no yolk" {
  var world = World.new(7)
  expect world.mayflies.insects.all(one => one.life.yolk == 0)
  while not world.mayflies.insects.is_empty() { colony_of(edit world).remove(0, :eaten) }
  world.step(step_seconds)
  expect world.mayflies.insects.size == 10
  expect world.mayflies.insects.all(one => one.life.yolk == 0)
}

test "a newcomer with 400 energy and no food starves after six and a quarter hours" {
  var world = empty_world(9)
  colony_of(edit world)
    .add_nymph(400, Body { ..bold_nymph(world, on_gravel(world)), until_beat: 0.25 })
  fast(edit world, :clinging, 6.25 - step_seconds / 4)
  expect world.mayflies.finished == 0
  world.step(step_seconds)
  expect world.mayflies.finished == 1
}
