// Tests of where the dipper goes, and of what it does to a crowd.
import ./scenes {
  add_nymphs, center_of, empty_world, run_for, step_seconds, upper_stone, world_with_trout,
}
import ./trout { TroutCount }

// Returns how many of a well-fed crowd let go when the dipper is led to them, and how many it eats.
fn dipper_visit(trout: TroutCount, hour: F32) -> (Int, Int) {
  var world = world_with_trout(trout, hour)
  crowd = center_of(world, upper_stone(world))
  add_nymphs(edit world, 40, 1000, crowd)
  world.lead_dipper(crowd)
  var fled = Set<Int>()
  for _ in 0..80 {
    world.step(step_seconds)
    for one in world.mayflies.insects {
      if one.life.stage == :drifting and one.life.scales.alarm > one.life.scales.risk {
        fled.add(one.id)
      }
    }
  }

  (fled.size, world.mayflies.eaten)
}

test "a crowd escapes the dipper in the dark, but loses more to it in daylight among trout" {
  (fled_by_night, eaten_by_night) = dipper_visit(6, 23)
  (fled_by_day, eaten_by_day) = dipper_visit(6, 12)
  expect fled_by_night + eaten_by_night >= 40
  expect 0 < fled_by_day < fled_by_night and eaten_by_day > eaten_by_night
}

test "the dipper stays in the stream wherever it's led, and later goes back to its rock" {
  var world = empty_world(22)
  world.lead_dipper(vec2(60, 500))
  run_for(edit world, 6)
  expect (world.habitat.dipper.at - channel.place(60, 1)).length() < 1.5
  run_for(edit world, 14)
  expect (world.habitat.dipper.at - perch()).length() < 1
  expect world.habitat.dipper.menace(channel.place(78, -0.95)) == 0
}

test "the dipper comes from one end of the stream to the other when it's called, and stays a while" {
  var world = empty_world(22)
  world.tap(channel.place(10, 0))
  run_for(edit world, 6)
  world.tap(channel.place(150, 0))
  run_for(edit world, 14)
  expect (world.habitat.dipper.at - channel.place(150, 0)).length() < 1
}
