// Each way of dying, and the fate that it's counted under.
import shading { Vec2, vec2 }
import /site/src/rules/colony { Fate }
import /site/src/rules/life { Stage, lifespan }
import ./body { Body }
import ./census { Census }
import ./channel
import ./scenes {
  add_lone_egg, add_nymphs, bold_nymph, center_of, empty_world, let_go, put_dipper_at, run_for,
  step_seconds, world_with_trout,
}
import ./world { World, colony_of }

// Puts one mayfly in an empty world. Its next beat is far off, so it stays in this stage.
fn add_one(edit world: World, stage: Stage, at: Vec2, height: F32 = 0) {
  body = Body { ..bold_nymph(world, at), height, until_beat: 1e6 }
  if stage == :egg { return add_lone_egg(edit world, body) }

  colony_of(edit world).add_nymph(9000, body)
  if stage == :drifting { let_go(edit world, 0) }
  if stage == :winged { colony_of(edit world).undergo(0, :emerge) }
}

// The fates that the page would count in this time.
fn fates_within(edit world: World, seconds: F32) -> List<Fate> {
  before = Census.of(world.mayflies)
  run_for(edit world, seconds)
  after = Census.of(world.mayflies)
  List.filled(after.eaten - before.eaten, Fate.eaten)
    + List.filled(after.washed_out - before.washed_out, Fate.washed_out)
    + List.filled(after.finished - before.finished, Fate.finished)
}

fn eaten_if(is_eaten: Bool) -> List<Fate> {
  if is_eaten { [:eaten] } else { [] }
}

test "a trout eats a drifter or an adult on the water, and nothing else that's at its mouth" {
  (stage, height) = (each(Stage.egg, :clinging, :drifting, :winged), F32(each(0.1, 0.9)))
  var world = world_with_trout(1, 12)
  add_one(edit world, stage, world.habitat.shoal.fish[0].at + vec2(-0.5, 0), height: height)
  expect fates_within(edit world, step_seconds)
    == eaten_if(stage == :drifting or (stage == :winged and height < 0.5))
}

test "a trout has to reach its prey before it can eat it" {
  var world = world_with_trout(1, 12)
  add_one(edit world, :drifting, world.habitat.shoal.fish[0].at + vec2(-3, 0))
  expect fates_within(edit world, step_seconds) == []
  expect fates_within(edit world, 2) == [:eaten]
}

test "the dipper eats a nymph that's holding on within its reach, and nothing else" {
  (stage, ahead) = (each(Stage.egg, :clinging, :drifting, :winged), F32(each(-3.8, 3.8, 7)))
  var world = empty_world(12)
  at = vec2(80, 0)
  put_dipper_at(edit world, at, vec2(1, 0))
  add_one(edit world, stage, at + vec2(ahead, 0))
  expect fates_within(edit world, step_seconds) == eaten_if(stage == :clinging and ahead == 3.8)
}

test "an adult that hasn't laid in forty seconds is counted as finished" {
  var world = empty_world(17)
  add_one(edit world, :winged, vec2(80, 0))
  expect fates_within(edit world, 39.5) == []
  expect fates_within(edit world, 1) == [:finished] and world.mayflies.laid == 0
}

test "a nymph that grows old is counted as finished, whether it's holding on or adrift" {
  var world = empty_world(9)
  add_one(edit world, each(Stage.clinging, :drifting), center_of(world, 0))
  while world.mayflies.insects[0].life.age < lifespan { colony_of(edit world).undergo(0, :beat) }
  expect fates_within(edit world, step_seconds) == []
  colony_of(edit world).undergo(0, :beat)
  expect fates_within(edit world, step_seconds) == [:finished]
}

test "only a drifter is washed out, and only once it's past the foot of the stream" {
  (stage, x) = (each(Stage.clinging, :drifting, :winged), F32(each(158, 161)))
  var world = empty_world(9)
  add_one(edit world, stage, vec2(x, 0))
  expected: List<Fate> = if stage == :drifting and x > 160 { [:washed_out] } else { [] }
  expect fates_within(edit world, step_seconds) == expected
}

test "nymphs that let go at the foot of the stream are counted as washed out" {
  var world = empty_world(9)
  add_nymphs(edit world, 30, 1000, channel.place(152, 0))
  for index in 0..30 { let_go(edit world, index) }
  run_for(edit world, 4)
  expect world.mayflies.washed_out == 30 and world.mayflies.insects.is_empty()
}

test "a nymph that starves is counted as finished" {
  var world = empty_world(9)
  add_nymphs(edit world, 1, 0, center_of(world, 0))
  for _ in 0..100 { colony_of(edit world).undergo(0, :beat) }
  world.step(0.001)
  expect world.mayflies.finished == 1 and world.mayflies.insects.is_empty()
}
