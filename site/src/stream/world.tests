import shading { vec2 }
import ./dipper
import ./scenes {
  add_grown_nymphs, add_lone_egg, add_nymphs, bold_nymph, center_of, count, drag_stone, empty_world,
  keep_dipper_on_its_rock, let_go, on_gravel, put_dipper_at, run_for, step_seconds, upper_stone,
  wait_for_wings, world_with_trout,
}

// Only this module can build a World or change its parts, so these three do it for other tests.
pub fn world_in(habitat: Habitat) -> World { World { habitat } }

pub fn habitat_of(world: World) -> edit Habitat { world.habitat }

pub fn colony_of(world: World) -> edit Mayflies { world.mayflies }

test "a lone nymph on a green stone stays there, and grows" {
  var world = empty_world(9)
  home = upper_stone(world)
  add_nymphs(edit world, 1, 100, center_of(world, home))
  run_for(edit world, 30)
  lone = world.mayflies.insects[0]
  expect lone.body.stone == home and lone.body.drifted == 0
  expect lone.life.energy > 1500
}

test "a crowd grazes its stone bare, and hunger then sends it downstream" {
  var world = empty_world(9)
  home = upper_stone(world)
  start = center_of(world, home)
  add_nymphs(edit world, 150, 1000, start)
  run_for(edit world, 6)
  expect world.habitat.bed.film_at(home, start) < 0.2

  run_for(edit world, 24)

  drifters = world.mayflies.insects.filter(mayfly => mayfly.body.drifted > 5)
  expect drifters.size > 75 and drifters.all(mayfly => mayfly.body.at.x > start.x - 8)
  expect drifters.count(mayfly => mayfly.life.stage == :clinging) > 40
}

test "nymphs that let go at the foot of the stream are counted as washed out" {
  var world = empty_world(9)
  add_nymphs(edit world, 30, 1000, channel.place(152, 0))
  for index in 0..30 { let_go(edit world, index) }
  run_for(edit world, 4)
  expect world.mayflies.washed_out == 30 and world.mayflies.insects.is_empty()
}

test "grown nymphs wait for the evening to take wing" {
  var world = empty_world(13)
  add_grown_nymphs(edit world)
  run_for(edit world, 15.5)
  expect count(world, :winged) == 0
  run_for(edit world, 9)
  expect count(world, :winged) >= 80
}

test "an adult flies back as far as it drifted, and spends its energy on eggs there" {
  drifted = F32(each(0, 40, 90))
  var world = empty_world(17)
  world.mayflies.add_nymph(7600, Body {
    ..Body.new(edit world.habitat.rng, vec2(140, 0), none),
    drifted,
  })

  wait_for_wings(edit world)
  mother = world.mayflies.insects[0]
  run_for(edit world, 22)

  eggs = world.mayflies.insects
  expect eggs.size == mother.life.energy / 1750 and world.mayflies.finished == 1
  for egg in eggs {
    expect egg.life.stage == :egg and world.habitat.bed.stone_at(egg.body.at) == egg.body.stone
    expect drifted < mother.body.at.x - egg.body.at.x < drifted + 55
  }
}

fn drifters_from_a_crowd(trout: TroutCount, hour: F32) -> Int {
  var world = world_with_trout(trout, hour)
  add_nymphs(edit world, 150, 1000, center_of(world, upper_stone(world)))
  run_for(edit world, 25)
  150 - world.mayflies.insects.count(mayfly => mayfly.body.drifted == 0)
}

test "among trout a hungry crowd waits for the dark, and without them it doesn't" {
  (noon, night) = (drifters_from_a_crowd(3, 10), drifters_from_a_crowd(3, 22))
  expect night > 40 and noon < night / 5
  expect drifters_from_a_crowd(0, 10) > 40
}

fn eaten_from_a_stampede(hour: F32) -> Int {
  var world = world_with_trout(6, hour)
  for k in 0..80 {
    add_nymphs(edit world, 1, 1000, channel.place(F32(15 + k * 37 % 100), F32(k % 9 - 4) * 0.2))
    let_go(edit world, world.mayflies.insects.size - 1)
    run_for(edit world, 0.25)
  }

  world.mayflies.eaten
}

test "the nymphs' fear is right: trout catch far more of the drift by day" {
  expect eaten_from_a_stampede(10) > 2 * eaten_from_a_stampede(22) > 0
}

test "trout leave when they're sent away, and take their smell with them" {
  var world = world_with_trout(4, 10)
  expect world.habitat.shoal.fish.count(one => channel.from_bank(one.at) > 0 and one.at.x < 150)
    == 4
  expect world.habitat.senses(vec2(80, 0), 0).fish > 70
  world.set_trout(0)
  run_for(edit world, 14)
  expect world.habitat.shoal.fish.is_empty() and world.habitat.senses(vec2(80, 0), 0).fish == 0
}

// Returns how many of a well-fed crowd let go when the dipper is led to them, and how many it eats.
fn dipper_visit(trout: TroutCount, hour: F32) -> (Int, Int) {
  var world = world_with_trout(trout, hour)
  crowd = center_of(world, upper_stone(world))
  add_nymphs(edit world, 40, 1000, crowd)
  world.lead_dipper(crowd)
  var fled = Set<Int>()
  for _ in 0..80 {
    world.step(step_seconds)
    for one in world.mayflies.insects {
      if one.life.stage == :drifting and one.life.scales.alarm > one.life.scales.risk {
        fled.add(one.id)
      }
    }
  }

  (fled.size, world.mayflies.eaten)
}

test "a crowd escapes the dipper in the dark, but loses more to it in daylight among trout" {
  (fled_by_night, eaten_by_night) = dipper_visit(6, 23)
  (fled_by_day, eaten_by_day) = dipper_visit(6, 12)
  expect fled_by_night + eaten_by_night >= 40
  expect 0 < fled_by_day < fled_by_night and eaten_by_day > eaten_by_night
}

test "the dipper stays in the stream wherever it's led, and later goes back to its rock" {
  var world = empty_world(22)
  world.lead_dipper(vec2(60, 500))
  run_for(edit world, 6)
  expect (world.habitat.dipper.at - channel.place(60, 1)).length() < 1.5
  run_for(edit world, 14)
  expect (world.habitat.dipper.at - dipper.perch()).length() < 1
  expect world.habitat.dipper.menace(channel.place(78, -0.95)) == 0
}

test "the dipper comes from one end of the stream to the other when it's called, and stays a while" {
  var world = empty_world(22)
  world.tap(channel.place(10, 0))
  run_for(edit world, 6)
  world.tap(channel.place(150, 0))
  run_for(edit world, 14)
  expect (world.habitat.dipper.at - channel.place(150, 0)).length() < 1
}

test "a stone takes its nymphs and its grazed patch with it, and shoulders others aside" {
  var world = world_with_trout(6, 10)
  moved = upper_stone(world)
  add_nymphs(edit world, 12, 1000, center_of(world, moved))
  for _ in 0..20 { _ = world.habitat.bed.graze(moved, center_of(world, moved)) }
  target = channel.place(110, 0.1)
  drag_stone(edit world, moved, target)

  bed = world.habitat.bed
  expect (center_of(world, moved) - target).length() < 6
  expect world.mayflies.insects.count(one => bed.stone_at(one.body.at) == moved) == 12
  expect bed.film_at(moved, center_of(world, moved)) < 0.3
  for index, one in bed.stones {
    expect bed.stones[..index].all(other => one.gap_to(other) > -0.1)
  }
}

test "a stone that's put down on another keeps its riders, and takes none from the other" {
  (moved, other) = each((30, 0), (0, 30))
  var world = world_with_trout(6, 10)
  for on in [moved, other] { add_nymphs(edit world, 12, 1000, center_of(world, on)) }
  world.begin_drag(center_of(world, moved))
  world.drag(center_of(world, other))
  run_for(edit world, 1)
  world.end_drag()
  run_for(edit world, 0.5)
  for on in [moved, other] {
    expect world.mayflies.insects.count(one => one.body.stone == on) == 12
  }
}

test "where two stones overlap, a drag takes the one that's drawn on top" {
  var world = empty_world(10)
  world.begin_drag(center_of(world, 30))
  world.drag(center_of(world, 0))
  run_for(edit world, 1)
  world.end_drag()
  expect world.stone_to_lift(center_of(world, 30)) == 30
}

test "eggs go with their stone, even in a pause, and a nymph on the gravel is left behind" {
  is_paused = each(false, true)
  var world = empty_world(10)
  moved = upper_stone(world)
  spot = vec2(1, -2)
  add_lone_egg(edit world, bold_nymph(world, center_of(world, moved) + spot))
  world.mayflies.add_nymph(1000, Body { ..bold_nymph(world, on_gravel(world)), until_beat: 1e6 })
  bystander = world.mayflies.insects[1].body.at

  world.begin_drag(center_of(world, moved))
  world.drag(channel.place(110, 0.1))
  for k in 0..64 {
    if k == 16 { world.end_drag() }
    if is_paused { world.shift_stones(step_seconds) } else { world.step(step_seconds) }
    expect (world.mayflies.insects[0].body.at - center_of(world, moved) - spot).length() < 0.001
  }

  expect center_of(world, moved).x > 100 and world.mayflies.insects[1].body.at == bystander
}

test "lifting a stone at night frightens its nymphs off it" {
  var world = empty_world(23)
  moved = upper_stone(world)
  add_nymphs(edit world, 20, 1000, center_of(world, moved))
  world.begin_drag(center_of(world, moved))
  run_for(edit world, 0.5)
  expect count(world, :drifting) > 10
}

test "the keys' stone comes straight back from the bank, and the dipper stays put meanwhile" {
  var world = empty_world(10)
  world.lift_by_dipper()
  lifted = (world.habitat.bed.held else panic("none is lifted")).index
  for _ in 0..20 {
    world.nudge(vec2(0, -1))
    run_for(edit world, 0.25)
  }

  by_bank = center_of(world, lifted)
  world.nudge(vec2(0, 1))
  run_for(edit world, 0.25)
  expect (center_of(world, lifted) - by_bank - vec2(0, 3)).length() < 0.01
  expect world.habitat.dipper.at == dipper.perch()
}

test "a stone can't be dragged out of the stream" {
  var world = empty_world(10)
  drag_stone(edit world, 0, each(vec2(-900, -900), vec2(80, 60), vec2(900, 0)))
  for one in world.habitat.bed.stones {
    expect channel.from_bank(one.center) > one.radius - 0.01 and 7 < one.center.x < 153
  }
}

fn fate_of_followed(world: World) -> Fate? {
  (world.followed() else panic("none is followed")).fate
}

test "a followed nymph's ending is the one that was counted" {
  var swept = empty_world(9)
  add_nymphs(edit swept, 1, 1000, channel.place(152, 0))
  swept.follow_one_near(vec2(0, 0))
  let_go(edit swept, 0)
  expect fate_of_followed(swept) is none
  run_for(edit swept, 4)
  expect fate_of_followed(swept) == Fate.washed_out

  var pecked = empty_world(9)
  put_dipper_at(edit pecked, vec2(80, 0), vec2(1, 0))
  add_nymphs(edit pecked, 1, 1000, vec2(83.8, 0))
  pecked.follow_one_near(vec2(0, 0))
  run_for(edit pecked, 1)
  expect fate_of_followed(pecked) == Fate.eaten and pecked.mayflies.eaten == 1

  var grown = empty_world(17)
  add_nymphs(edit grown, 1, 9000, center_of(grown, upper_stone(grown)))
  grown.follow_one_near(vec2(0, 0))
  wait_for_wings(edit grown)
  run_for(edit grown, 35)
  expect fate_of_followed(grown) == Fate.finished
  expect grown.followed()?.mayfly.life.eggs_laid == grown.mayflies.laid and grown.mayflies.laid > 0
}

test "a followed nymph is still followed when its stone is carried off in a pause" {
  var world = empty_world(10)
  start = center_of(world, upper_stone(world))
  add_nymphs(edit world, 1, 1000, start)
  world.follow_one_near(start)
  world.begin_drag(start)
  world.drag(channel.place(110, 0))
  for _ in 0..16 { world.shift_stones(step_seconds) }

  rider = world.mayflies.insects[0].body.at
  expect rider.x > 100 and world.followed()?.mayfly.body.at == rider
}

test "every nymph is followed once before any is followed again" (energies: [u8; 6], xs: [u8; 6]) {
  var world = empty_world(10)
  for k, energy in energies {
    add_nymphs(edit world, 1, Int(energy) * 18, channel.place(F32(20 + k * 20), 0))
  }

  var ids = List<Int>()
  for x in xs {
    world.follow_one_near(vec2(F32(x), 0))
    ids.push((world.followed() else panic("none is followed")).mayfly.id)
  }

  expect ids.sorted() == [0, 1, 2, 3, 4, 5]
  world.follow_one_near(vec2(0, 0))
  expect world.followed() is some(again) and again.mayfly.id != ids[5]
}

test "an emptied stream is started again from the gravel, and the newcomers are counted" {
  var world = World.new(7)

  // If the dipper ate a newcomer, ten more would come.
  keep_dipper_on_its_rock(edit world)
  while not world.mayflies.insects.is_empty() { world.mayflies.remove(0, :eaten) }
  run_for(edit world, 1)
  expect world.mayflies.insects.size == 30 and world.mayflies.arrived == founders + 30
}

test "trout can't take a nymph that's holding on" {
  var world = world_with_trout(6, 9)
  for stone in 0..25 { add_nymphs(edit world, 1, 1000, center_of(world, stone)) }
  run_for(edit world, 20)
  expect count(world, :clinging) == 25
}

test "a nymph that starves is counted as finished" {
  var world = empty_world(9)
  add_nymphs(edit world, 1, 0, center_of(world, 0))
  for _ in 0..100 { world.mayflies.undergo(0, :beat) }
  world.step(0.001)
  expect world.mayflies.finished == 1 and world.mayflies.insects.is_empty()
}

test "each nymph that lets go is logged once, in the hour that it went" {
  var world = empty_world(23)
  moved = upper_stone(world)
  add_nymphs(edit world, 20, 1000, center_of(world, moved))
  world.begin_drag(center_of(world, moved))
  run_for(edit world, 1)
  counts = world.habitat.drift_log.counts
  expect counts[23] == count(world, :drifting) > 0 and counts.sum() == counts[23]
}

test "the water runs faster where a stone has been taken away" {
  var world = empty_world(10)
  moved = upper_stone(world)
  place = center_of(world, moved)
  before = world.habitat.current.at(place).length()
  drag_stone(edit world, moved, channel.place(130, 0))
  expect world.habitat.current.at(place).length() > before * 1.5
}
