// Tests of the stones that the viewer moves, and of what rides on them.
import shading { vec2 }
import ./dipper
import ./scenes {
  add_lone_egg, add_nymphs, bold_nymph, center_of, count, drag_stone, empty_world, on_gravel,
  run_for, step_seconds, upper_stone, world_with_trout,
}

test "a stone takes its nymphs and its grazed patch with it, and shoulders others aside" {
  var world = world_with_trout(6, 10)
  moved = upper_stone(world)
  add_nymphs(edit world, 12, 1000, center_of(world, moved))
  for _ in 0..20 { _ = world.habitat.bed.graze(moved, center_of(world, moved)) }

  target = channel.place(110, 0.1)
  drag_stone(edit world, moved, target)

  bed = world.habitat.bed
  expect (center_of(world, moved) - target).length() < 6
  expect world.mayflies.insects.count(one => bed.stone_at(one.body.at) == moved) == 12
  expect bed.film_at(moved, center_of(world, moved)) < 0.3
  for index, one in bed.stones {
    expect bed.stones[..index].all(other => one.gap_to(other) > -0.1)
  }
}

test "a stone that's put down on another keeps its riders, and takes none from the other" {
  (moved, other) = each((30, 0), (0, 30))
  var world = world_with_trout(6, 10)
  for on in [moved, other] { add_nymphs(edit world, 12, 1000, center_of(world, on)) }
  world.begin_drag(center_of(world, moved))
  world.drag(center_of(world, other))
  run_for(edit world, 1)
  world.end_drag()
  run_for(edit world, 0.5)
  for on in [moved, other] {
    expect world.mayflies.insects.count(one => one.body.stone == on) == 12
  }
}

test "where two stones overlap, a drag takes the one that's drawn on top" {
  var world = empty_world(10)
  world.begin_drag(center_of(world, 30))
  world.drag(center_of(world, 0))
  run_for(edit world, 1)
  world.end_drag()
  expect world.stone_to_lift(center_of(world, 30)) == 30
}

test "eggs go with their stone, even in a pause, and a nymph on the gravel is left behind" {
  is_paused = each(false, true)
  var world = empty_world(10)
  moved = upper_stone(world)
  spot = vec2(1, -2)
  add_lone_egg(edit world, bold_nymph(world, center_of(world, moved) + spot))
  world.mayflies.add_nymph(1000, Body { ..bold_nymph(world, on_gravel(world)), until_beat: 1e6 })
  bystander = world.mayflies.insects[1].body.at

  world.begin_drag(center_of(world, moved))
  world.drag(channel.place(110, 0.1))
  for k in 0..64 {
    if k == 16 { world.end_drag() }
    if is_paused { world.shift_stones(step_seconds) } else { world.step(step_seconds) }
    expect (world.mayflies.insects[0].body.at - center_of(world, moved) - spot).length() < 0.001
  }

  expect center_of(world, moved).x > 100 and world.mayflies.insects[1].body.at == bystander
}

test "lifting a stone at night frightens its nymphs off it" {
  var world = empty_world(23)
  moved = upper_stone(world)
  add_nymphs(edit world, 20, 1000, center_of(world, moved))
  world.begin_drag(center_of(world, moved))
  run_for(edit world, 0.5)
  expect count(world, :drifting) > 10
}

test "the keys' stone comes straight back from the bank, and the dipper stays put meanwhile" {
  var world = empty_world(10)
  world.lift_by_dipper()
  lifted = (world.habitat.bed.held else panic("none is lifted")).index
  for _ in 0..20 {
    world.nudge(vec2(0, -1))
    run_for(edit world, 0.25)
  }

  by_bank = center_of(world, lifted)
  world.nudge(vec2(0, 1))
  run_for(edit world, 0.25)
  expect (center_of(world, lifted) - by_bank - vec2(0, 3)).length() < 0.01
  expect world.habitat.dipper.at == dipper.perch()
}

test "a stone can't be dragged out of the stream" {
  var world = empty_world(10)
  drag_stone(edit world, 0, each(vec2(-900, -900), vec2(80, 60), vec2(900, 0)))
  for one in world.habitat.bed.stones {
    expect channel.from_bank(one.center) > one.radius - 0.01 and 7 < one.center.x < 153
  }
}

test "the water runs faster where a stone has been taken away" {
  var world = empty_world(10)
  moved = upper_stone(world)
  place = center_of(world, moved)
  before = world.habitat.current.at(place).length()
  drag_stone(edit world, moved, channel.place(130, 0))
  expect world.habitat.current.at(place).length() > before * 1.5
}
