// Tests of which mayfly is followed, and of what becomes of it.
import shading { vec2 }
import ./channel
import ./scenes {
  add_nymphs, center_of, empty_world, let_go, put_dipper_at, run_for, step_seconds, upper_stone,
  wait_for_wings,
}
import ./world { World }

fn fate_of_followed(world: World) -> Fate? {
  (world.followed() else panic("none is followed")).fate
}

test "a followed nymph's ending is the one that was counted" {
  var swept = empty_world(9)
  add_nymphs(edit swept, 1, 1000, channel.place(152, 0))
  swept.follow_one_near(vec2(0, 0))
  let_go(edit swept, 0)
  expect fate_of_followed(swept) is none
  run_for(edit swept, 4)
  expect fate_of_followed(swept) == Fate.washed_out

  var pecked = empty_world(9)
  put_dipper_at(edit pecked, vec2(80, 0), vec2(1, 0))
  add_nymphs(edit pecked, 1, 1000, vec2(83.8, 0))
  pecked.follow_one_near(vec2(0, 0))
  run_for(edit pecked, 1)
  expect fate_of_followed(pecked) == Fate.eaten and pecked.mayflies.eaten == 1

  var grown = empty_world(17)
  add_nymphs(edit grown, 1, 9000, center_of(grown, upper_stone(grown)))
  grown.follow_one_near(vec2(0, 0))
  wait_for_wings(edit grown)
  run_for(edit grown, 35)
  expect fate_of_followed(grown) == Fate.finished
  expect grown.followed()?.mayfly.life.eggs_laid == grown.mayflies.laid and grown.mayflies.laid > 0
}

test "a followed nymph is still followed when its stone is carried off in a pause" {
  var world = empty_world(10)
  start = center_of(world, upper_stone(world))
  add_nymphs(edit world, 1, 1000, start)
  world.follow_one_near(start)
  world.begin_drag(start)
  world.drag(channel.place(110, 0))
  for _ in 0..16 { world.shift_stones(step_seconds) }

  rider = world.mayflies.insects[0].body.at
  expect rider.x > 100 and world.followed()?.mayfly.body.at == rider
}

test "every nymph is followed once before any is followed again" (energies: [u8; 6], xs: [u8; 6]) {
  var world = empty_world(10)
  for k, energy in energies {
    add_nymphs(edit world, 1, Int(energy) * 18, channel.place(F32(20 + k * 20), 0))
  }

  var ids = List<Int>()
  for x in xs {
    world.follow_one_near(vec2(F32(x), 0))
    ids.push((world.followed() else panic("none is followed")).mayfly.id)
  }

  expect ids.sorted() == [0, 1, 2, 3, 4, 5]
  world.follow_one_near(vec2(0, 0))
  expect world.followed() is some(again) and again.mayfly.id != ids[5]
}
