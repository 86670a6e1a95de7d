// Tests of nymphs, which take the whole world's steps.
import ./scenes {
  add_lone_egg, add_nymphs, bold_nymph, center_of, count, empty_world, let_go, on_gravel,
  place_with_speed, put_dipper_at, run_for, step_seconds, upper_stone, world_with_trout,
}
import ./world { World, colony_of, habitat_of }

// ## What it weighs

fn scales_of(world: World, index: Size) -> Scales { world.mayflies.insects[index].life.scales }

test "with no trout, the risk on its scales is that of the current and its own temper" {
  // Any drift risks 25. Each 0.9 of speed adds one, and being as timid as can be adds 25.
  (speed, timidity, risk) = each((4.5, 0, 30), (9, 0, 35), (13.5, 0, 40), (9, 1, 60))
  var world = empty_world(each(12, 23))
  nymph = bold_nymph(world, place_with_speed(world, F32(speed)))
  colony_of(edit world).add_nymph(1000, Body { ..nymph, timidity: F32(timidity) })
  world.step(0.001)
  expect scales_of(world, 0) == Scales { hunger: 1, alarm: 0, risk }
}

test "among six trout, daylight adds over 45 to the risk on its scales" {
  var risks = List<Int>()
  for hour in [23, 12] {
    var world = world_with_trout(6, F32(hour))
    colony_of(edit world).add_nymph(1000, bold_nymph(world, place_with_speed(world, 9)))
    world.step(0.001)
    risks.push(scales_of(world, 0).risk)
  }

  // Their smell is from 92 to 100. A twelfth of it counts at any hour, and half of it by day.
  expect 42 <= risks[0] <= 43 and 46 <= risks[1] - risks[0] <= 50
}

test "of two nymphs that are equally hungry, the one in slack water lets go" {
  var world = empty_world(12)
  for speed in [4.5, 13.5] {
    colony_of(edit world).add_nymph(1000, bold_nymph(world, place_with_speed(world, F32(speed))))
    for _ in 0..36 {
      colony_of(edit world).undergo(world.mayflies.insects.size - 1, :beat)
    }
  }

  world.step(0.001)
  expect world.mayflies.insects.map(one => one.life.stage) == [:drifting, :clinging]
}

test "a jolt alarms just the nymphs on that stone, and is forgotten in two seconds" {
  var world = world_with_trout(6, 12)
  jolted = upper_stone(world)
  colony_of(edit world).add_nymph(1000, bold_nymph(world, center_of(world, jolted)))
  colony_of(edit world).add_nymph(1000, bold_nymph(world, center_of(world, jolted + 1)))
  world.begin_drag(center_of(world, jolted))
  world.end_drag()

  var alarms = List<Int>()
  for _ in 0..10 {
    world.step(if alarms.is_empty() { 0.001 } else { beat_seconds })
    alarms.push(scales_of(world, 0).alarm)
    expect scales_of(world, 1).alarm == 0
  }

  expect alarms == [62, 53, 45, 37, 28, 20, 12, 3, 0, 0]
}

test "a nymph doesn't hatch in alarm at a jolt that came while it was an egg" {
  var world = empty_world(10)
  jolted = upper_stone(world)
  add_lone_egg(edit world, bold_nymph(world, center_of(world, jolted)))
  world.begin_drag(center_of(world, jolted))
  world.end_drag()

  while world.mayflies.insects[0].life.stage == :egg { world.step(step_seconds) }
  expect world.mayflies.insects[0].life.stage == :clinging and scales_of(world, 0).alarm == 0
}

test "the nearer the dipper, the greater the alarm" {
  (ahead, alarm) = each((-2, 100), (11, 50), (16, 0))
  var world = empty_world(12)
  at = vec2(80, 0)
  put_dipper_at(edit world, at, vec2(1, 0))
  colony_of(edit world).add_nymph(1000, bold_nymph(world, at + vec2(F32(ahead), 0)))
  world.step(0.001)
  expect scales_of(world, 0).alarm == alarm
    and 0 <= world.habitat.dipper.menace(at + vec2(F32(ahead), 0)) <= 1
}

test "a nymph that has just landed is calm, and too tired to go again for some seconds" {
  var world = empty_world(12)
  colony_of(edit world)
    .add_nymph(1000, Body { ..bold_nymph(world, channel.place(12, 0)), alarm: 1 })
  world.step(0.001)
  expect world.mayflies.insects[0].life.stage == :drifting
  while world.mayflies.insects[0].life.stage == :drifting { world.step(step_seconds) }

  run_for(edit world, 0.25)
  expect scales_of(world, 0).alarm == 0 and scales_of(world, 0).risk >= 25 + 48
  run_for(edit world, 4)
  expect world.mayflies.insects[0].body.tiredness.is_near(0.53, 0.01)
}

test "a nymph has four beats in a second, at any pace" {
  steps_a_second = each(60, 15, 8)
  var world = empty_world(9)
  nymph = bold_nymph(world, center_of(world, upper_stone(world)))
  colony_of(edit world).add_nymph(1000, Body { ..nymph, until_beat: 0.1 })
  for _ in 0..10 * steps_a_second { world.step(1 / F32(steps_a_second)) }
  expect world.mayflies.insects[0].life.burned == 40 * life.upkeep
}

// ## What it eats

fn film_lost(before: [F32], after: [F32]) -> F64 {
  List.filled_by(before.size, k => F64(before[k]) - F64(after[k])).sum()
}

test "all the energy that a crowd gathers is film that has gone from the stones" {
  var world = empty_world(9)
  habitat_of(edit world).until_growth = 1e6
  before = copy world.habitat.bed.film
  add_nymphs(edit world, 150, 1000, center_of(world, upper_stone(world)))
  run_for(edit world, 30)

  // A cell of the thickest film holds 200. By now some have gone hungry, crawled off or drifted.
  grazed = world.mayflies.gathered - 150 * 1000
  expect grazed > 50_000 and world.mayflies.insects.any(one => one.body.drifted > 5)
  expect (film_lost(before, world.habitat.bed.film) * 200.0).is_near(F64(grazed), 0.5)
}

test "a nymph eats the film that's under it, and gets nothing from bare rock or gravel" {
  var world = empty_world(9)
  habitat_of(edit world).until_growth = 1e6
  (green, bare) = (center_of(world, 0) + vec2(2, -1), center_of(world, 1))
  for _ in 0..50 { _ = habitat_of(edit world).bed.graze(1, bare) }
  for at in [green, bare, on_gravel(world)] {
    colony_of(edit world).add_nymph(1000, bold_nymph(world, at))
  }

  before = copy world.habitat.bed
  world.step(0.001)
  expect world.mayflies.insects.map(one => one.life.gathered) == [1020, 1000, 1000]
  expect (before.film_at(0, green) - world.habitat.bed.film_at(0, green)).is_near(0.1, 0.0001)
  expect film_lost(before.film, world.habitat.bed.film).is_near(0.1, 0.0001)
}

test "a lone nymph on a green stone stays there, and grows" {
  var world = empty_world(9)
  home = upper_stone(world)
  add_nymphs(edit world, 1, 100, center_of(world, home))
  run_for(edit world, 30)
  lone = world.mayflies.insects[0]
  expect lone.body.stone == home and lone.body.drifted == 0
  expect lone.life.energy > 1500
}

test "a crowd grazes its stone bare, and hunger then sends it downstream" {
  var world = empty_world(9)
  home = upper_stone(world)
  start = center_of(world, home)
  add_nymphs(edit world, 150, 1000, start)
  run_for(edit world, 6)
  expect world.habitat.bed.film_at(home, start) < 0.2

  run_for(edit world, 24)

  drifters = world.mayflies.insects.filter(mayfly => mayfly.body.drifted > 5)
  expect drifters.size > 75 and drifters.all(mayfly => mayfly.body.at.x > start.x - 8)
  expect drifters.count(mayfly => mayfly.life.stage == :clinging) > 40
}

// ## How it travels

// How far the first nymph goes in the fifth of a second after its first beat.
fn first_crawl(edit world: World) -> Vec2 {
  world.step(0.001)
  start = world.mayflies.insects[0].body.at
  for _ in 0..4 { world.step(0.05) }
  world.mayflies.insects[0].body.at - start
}

test "between stones a nymph crawls straight to one, and as fast upstream as down" {
  empty = empty_world(9)
  var ways = List<Vec2>()
  for k in 0..100 {
    at = channel.place(F32(k + 30), F32(k % 7 - 3) * 0.25)
    stones = empty.habitat.bed.stones
    if stones.any(stone => stone.covers(at)) { continue }

    var world = copy empty
    colony_of(edit world)
      .add_nymph(1000, Body { ..bold_nymph(world, at), heading: shading.direction(F32(k)) })
    way = first_crawl(edit world) / 0.2
    expect stones.any(
      stone => (way - (stone.center - at).normalize_or_zero() * 0.8).length() < 0.002
    )
    ways.push(way)
  }

  expect ways.any(way => way.x < -0.7) and ways.any(way => way.x > 0.7)
}

test "on thick film a nymph only ambles, whichever way it faces" {
  var world = empty_world(9)
  nymph = bold_nymph(world, center_of(world, upper_stone(world)))
  colony_of(edit world)
    .add_nymph(1000, Body { ..nymph, heading: shading.direction(F32(each(0..6))) })
  expect (first_crawl(edit world).length() / 0.2).is_near(0.22, 0.002)
}

test "a nymph remembers the whole of every drift, and none of its crawling" {
  var world = empty_world(9), carried: F32 = 0
  colony_of(edit world).add_nymph(1000, bold_nymph(world, channel.place(12, 0)))
  for _ in 0..2 {
    start = world.mayflies.insects[0].body.at.x
    let_go(edit world, 0)
    while world.mayflies.insects[0].life.stage == :drifting { world.step(step_seconds) }
    carried += world.mayflies.insects[0].body.at.x - start
    run_for(edit world, 2)
  }

  expect carried > 5 and world.mayflies.insects[0].body.drifted.is_near(carried, 0.01)
}

test "each nymph that lets go is logged once, in the hour that it went" {
  var world = empty_world(23)
  moved = upper_stone(world)
  add_nymphs(edit world, 20, 1000, center_of(world, moved))
  world.begin_drag(center_of(world, moved))
  run_for(edit world, 1)
  counts = world.habitat.drift_log.counts
  expect counts[23] == count(world, :drifting) > 0 and counts.sum() == counts[23]
}
