// Tests of trout, and of how nymphs behave among them.
import ./scenes { add_nymphs, center_of, count, let_go, run_for, upper_stone, world_with_trout }

fn drifters_from_a_crowd(trout: TroutCount, hour: F32) -> Int {
  var world = world_with_trout(trout, hour)
  add_nymphs(edit world, 150, 1000, center_of(world, upper_stone(world)))
  run_for(edit world, 25)
  150 - world.mayflies.insects.count(mayfly => mayfly.body.drifted == 0)
}

test "among trout a hungry crowd waits for the dark, and without them it doesn't" {
  (noon, night) = (drifters_from_a_crowd(3, 10), drifters_from_a_crowd(3, 22))
  expect night > 40 and noon < night / 5
  expect drifters_from_a_crowd(0, 10) > 40
}

fn eaten_from_a_stampede(hour: F32) -> Int {
  var world = world_with_trout(6, hour)
  for k in 0..80 {
    add_nymphs(edit world, 1, 1000, channel.place(F32(15 + k * 37 % 100), F32(k % 9 - 4) * 0.2))
    let_go(edit world, world.mayflies.insects.size - 1)
    run_for(edit world, 0.25)
  }

  world.mayflies.eaten
}

test "the nymphs' fear is right: trout catch far more of the drift by day" {
  expect eaten_from_a_stampede(10) > 2 * eaten_from_a_stampede(22) > 0
}

test "trout leave when they're sent away, and take their smell with them" {
  var world = world_with_trout(4, 10)
  expect world.habitat.shoal.fish.count(one => channel.from_bank(one.at) > 0 and one.at.x < 150)
    == 4
  expect world.habitat.senses(vec2(80, 0), 0).fish > 70
  world.set_trout(0)
  run_for(edit world, 14)
  expect world.habitat.shoal.fish.is_empty() and world.habitat.senses(vec2(80, 0), 0).fish == 0
}

test "trout can't take a nymph that's holding on" {
  var world = world_with_trout(6, 9)
  for stone in 0..25 { add_nymphs(edit world, 1, 1000, center_of(world, stone)) }
  run_for(edit world, 20)
  expect count(world, :clinging) == 25
}
