// Tests of what a spate does to the stream.
import shading { Vec2, vec2 }
import /site/src/rules/life { Scales }
import ./body { Body, Mayfly }
import ./channel
import ./scenes {
  add_grown_nymphs, add_lone_egg, add_nymphs, bold_nymph, center_of, count, drag_stone, empty_world,
  everywhere, let_go, place_where, place_with_speed, put_dipper_at, run_for, run_hours, runs_at,
  speed_at, step_seconds, upper_stone, world_with_trout,
}
import ./world { World, colony_of, habitat_of }

// An empty world in which a spate has just reached its height, at this hour.
fn at_height(hour: F32) -> World {
  var world = empty_world((hour - 2).floor_mod(24))
  world.start_spate()
  run_hours(edit world, 2)
  world
}

fn currents(world: World) -> List<Vec2> { everywhere().map(at => world.habitat.current_at(at)) }

// ## The water

test "rain at 14:00 doubles the current from 16:00 to 18:00, and it's as it was from 22:00" {
  var world = empty_world(14)
  usual = currents(world)
  world.start_spate()
  run_hours(edit world, 1)
  world.start_spate()
  for hour in 16..=23 {
    run_hours(edit world, 1)
    expect (currents(world) == usual.map(velocity => velocity * 2)) == (hour <= 18)
    expect (currents(world) == usual) == (hour >= 22)
  }
}

test "a spate lasts eight hours by the clock, at any pace" {
  steps_a_second = each(60, 15)
  var world = empty_world(20)
  world.start_spate()
  while world.habitat.time.whole_hour() != 4 {
    expect world.habitat.weather.is_in_spate()
    world.step(1 / F32(steps_a_second))
  }

  expect not world.habitat.weather.is_in_spate()
}

test "a pause leaves a spate's flow and film as they were" {
  var world = empty_world(14)
  world.start_spate()
  run_hours(edit world, 1)
  before = copy world
  for _ in 0..60 * 16 { world.shift_stones(step_seconds) }
  expect currents(world) == currents(before) and world.habitat.bed.film == before.habitat.bed.film
}

test "a spate finds its way round a stone that's moved, and moves none itself" {
  var wet = at_height(12), dry = empty_world(12)
  expect wet.habitat.bed.stones == dry.habitat.bed.stones
  before = currents(wet)
  drag_stone(edit wet, upper_stone(wet), channel.place(110, 0))
  drag_stone(edit dry, upper_stone(dry), channel.place(110, 0))
  expect currents(wet) != before and currents(wet) == currents(dry).map(velocity => velocity * 2)
  run_hours(edit wet, 5)
  run_hours(edit dry, 5)
  expect currents(wet) == currents(dry) and wet.habitat.bed.stones == dry.habitat.bed.stones
}

fn drift_in_a_second(take world: World) -> F32 {
  colony_of(edit world).add_nymph(1000, bold_nymph(world, channel.place(60, 0)))
  let_go(edit world, 0)
  run_for(edit world, 1)
  drifter = world.mayflies.insects[0].body
  expect drifter.drifted.is_near(drifter.at.x - 60, 0.001)
  drifter.drifted
}

test "a spate carries a drifter about twice as far, and it remembers all the way" {
  expect 1.6 < drift_in_a_second(at_height(12)) / drift_in_a_second(empty_world(12)) < 2.4
}

// ## Scouring

fn green_all_over(edit world: World) {
  for _ in 0..100 { habitat_of(edit world).bed.grow(10) }
}

// The cells of film that are within a stone's outline.
fn cells_of(world: World, stone: Size) -> List<Int> {
  (one, spots) = (world.habitat.bed.stones[stone], world.habitat.bed.spots())
  List
    .filled_by(Int(one.side * one.side), k => Int(one.first_cell) + k)
    .filter(cell => one.covers(spots[cell]))
}

fn speeds_over_film(world: World) -> List<F32> {
  world.habitat.bed.spots().map(at => world.habitat.current_at(at).length())
}

test "fast water scours sooner the faster it runs, and from 24 up it bares full film in an hour" {
  var world = at_height(F32(each(12, 0)))
  green_all_over(edit world)
  speeds = speeds_over_film(world)
  expect speeds.any(speed => speed > 30)

  // Film still grows, which slows the loss a little by day.
  run_hours(edit world, 0.5)
  for cell, speed in speeds {
    expect world.habitat.bed.film[cell].is_near(1 - (speed - 16).clamp(0, 8) / 16, 0.02)
  }

  run_hours(edit world, 0.625)
  for cell, speed in speeds {
    if speed >= 24 { expect world.habitat.bed.film[cell] == 0 }
  }
}

test "film in shelter ends a spate just as it would have without one, and scouring feeds nobody" {
  var wet = empty_world(9), dry = empty_world(9)
  wet.start_spate()
  run_hours(edit wet, 8)
  run_hours(edit dry, 8)
  usual_speeds = speeds_over_film(dry)
  expect usual_speeds.count(speed => speed <= 8) > 1000
  for cell, speed in usual_speeds {
    if speed <= 8 {
      expect wet.habitat.bed.film[cell] == dry.habitat.bed.film[cell]
    }

    if speed > 8.1 {
      expect wet.habitat.bed.film[cell] < dry.habitat.bed.film[cell]
    }
  }

  expect wet.habitat.bed.scraped == 0 and wet.mayflies.gathered == 0
}

// There's no spate, but a jet runs through the dam's gap.
fn dammed_world() -> World {
  var world = empty_world(8)
  for stone, across in [-0.8, -0.38, 0.38, 0.8] {
    drag_stone(edit world, stone, channel.place(80, F32(across)))
  }

  world
}

test "with no spate, even a jet takes no film" {
  var world = dammed_world()
  before = copy world.habitat.bed.film
  expect speeds_over_film(world).any(speed => speed > 18)
  run_hours(edit world, 1)
  for cell, thickness in world.habitat.bed.film { expect thickness >= before[cell] }
}

fn film_lost_to_a_spate(take world: World, stone: Size) -> F32 {
  green_all_over(edit world)
  world.start_spate()
  run_hours(edit world, 8)
  cells_of(world, stone).sum(cell => 1 - world.habitat.bed.film[cell])
}

// The stones in midstream that have nine tenths of their film in fast water at the height.
fn exposed_stones() -> List<Size> {
  world = at_height(12)
  speeds = speeds_over_film(world)
  List.filled_by(world.habitat.bed.stones.size, stone => Size(stone)).filter(stone => {
    cells = cells_of(world, stone)
    channel.from_bank(center_of(world, stone)) > 12
      and cells.count(cell => speeds[cell] > 16) * 10 >= cells.size * 9
  })
}

test "a stone that's dragged from fast water to the bank loses less than half as much film" {
  set_time_limit(2m)
  stones = exposed_stones()
  expect stones.size >= 3
  for stone in stones {
    world = empty_world(14)
    lost = film_lost_to_a_spate(world, stone)
    expect lost > F32(cells_of(world, stone).size) / 4
    for bank in [-1, 1] {
      var sheltered = empty_world(13)
      drag_stone(edit sheltered, stone, channel.place(center_of(world, stone).x, F32(bank)))
      expect film_lost_to_a_spate(sheltered, stone) < lost / 2
    }
  }
}

test "a stone that's been lifted is scoured where it's held" {
  var world = empty_world(12)
  stone = exposed_stones()[0]
  world.begin_drag(center_of(world, stone))
  expect film_lost_to_a_spate(world, stone) > F32(cells_of(world, stone).size) / 4
}

// ## Alarm

// Returns the nymph as it is after its first choice.
fn first_choice(edit world: World, nymph: Body, hunger: Int = 1) -> Mayfly {
  colony_of(edit world).add_nymph(1000, nymph)
  for _ in 1..hunger { colony_of(edit world).undergo(0, :beat) }
  world.step(0.001)
  world.mayflies.insects[0]
}

test "at the height a calm nymph weighs no alarm up to 16, and all of it from 24" {
  (speed, alarm) = each((10, 0), (16, 0), (18, 25), (20, 50), (24, 100), (30, 100))
  var world = at_height(12)
  nymph = bold_nymph(world, place_with_speed(world, F32(speed)))
  expect first_choice(edit world, nymph).life.scales.alarm == alarm
}

test "a jet of 20 causes no alarm until a spate starts, or once it has ended" {
  (hours, alarm) = each((none, 0), (some(0), 50), (some(8), 0))
  var world = dammed_world()
  if hours is some(passed) {
    world.start_spate()
    run_hours(edit world, F32(passed))
  }

  nymph = bold_nymph(world, place_with_speed(world, 20))
  expect first_choice(edit world, nymph).life.scales.alarm == alarm
}

test "against a risk of 50, a nymph in water of 20 holds on unless its hunger is over 50" {
  (hunger, stage) = each((50, life.Stage.clinging), (51, life.Stage.drifting))
  var world = at_height(12)
  at = place_where(at => runs_at(world, at, 20) and world.habitat.bed.stone_at(at) is none)
  nymph = first_choice(edit world, Body { ..bold_nymph(world, at), timidity: 0.36 }, hunger: hunger)
  expect nymph.life.scales == Scales { hunger, alarm: 50, risk: 50 } and nymph.life.stage == stage
}

test "its alarm is the greatest of the water's, the dipper's, and what's left of an old one" {
  // The dipper's menace is 50 at this distance, and an old alarm fades by 8.
  (speed, earlier, alarm) = each((18, 0.0, 50), (22, 0.0, 75), (22, 0.8, 75), (22, 1.0, 92))
  var world = at_height(12)
  at = place_where(at => runs_at(world, at, F32(speed)) and channel.from_bank(at) > 15)
  put_dipper_at(edit world, at - vec2(0, 11), vec2(0, 1))
  nymph = Body { ..bold_nymph(world, at), alarm: F32(earlier) }
  expect first_choice(edit world, nymph).life.scales.alarm == alarm
}

// It's too timid and tired to let go at less than 91.
fn wary_nymph(world: World, at: Vec2) -> Body {
  Body { ..bold_nymph(world, at), timidity: 1, tiredness: 1 }
}

test "a nymph that holds on in fast water crawls toward slacker, as fast as it flees the dipper" {
  empty = at_height(12)
  places = everywhere().filter(at => 16.5 < speed_at(empty, at) < 23)
  expect places.size > 5000
  for k in 0..places.size by 37 {
    at = places[k]
    var world = copy empty
    nymph = first_choice(edit world, wary_nymph(world, at))
    run_for(edit world, 3 * step_seconds)
    expect nymph.life.stage == :clinging and nymph.body.velocity.length().is_near(1.6, 0.001)
    expect speed_at(world, world.mayflies.insects[0].body.at) < speed_at(world, at)
  }
}

test "it flees the dipper first, even into faster water" {
  var world = at_height(12), undisturbed = at_height(12)
  at = place_where(at => 19 < speed_at(world, at) < 21 and channel.from_bank(at) > 15)
  slackward = first_choice(edit undisturbed, wary_nymph(world, at)).body.velocity / 1.6
  put_dipper_at(edit world, at + slackward * 9 - vec2(0, 2), vec2(0, 1))
  expect (first_choice(edit world, wary_nymph(world, at)).body.velocity + slackward * 1.6).length()
    < 0.7
}

test "a spate alarms the riders of a lifted stone, which keep still as they do for the dipper" {
  var world = at_height(12)
  at = place_where(at => runs_at(world, at, 20) and world.habitat.bed.stone_at(at) is not none)
  nymph = wary_nymph(world, at)
  world.begin_drag(at)
  rider = first_choice(edit world, nymph)
  expect world.habitat.bed.is_held(rider.body.stone) and rider.life.scales.alarm == 50
  expect rider.body.velocity == Vec2.zero()
}

test "an egg lies calm and still in the fastest water" {
  var world = at_height(12)
  egg = bold_nymph(world, place_with_speed(world, 30))
  add_lone_egg(edit world, egg)
  run_hours(edit world, 6)
  after = world.mayflies.insects[0]
  expect after.life.stage == :egg and after.body.at == egg.at and after.body.alarm == 0
}

// ## Murk

test "at the height a nymph senses half of the hour's light" {
  (hour, light) = each((12, 50), (20, 25), (0, 0))
  expect at_height(F32(hour)).habitat.senses(vec2(80, 0), 0).light == light
}

test "the water clouds and clears in step with the flow" {
  var world = empty_world(9), lights = List<Int>()
  world.start_spate()
  for _ in 0..=8 {
    lights.push(world.habitat.senses(vec2(80, 0), 0).light)
    run_hours(edit world, 1)
  }

  expect lights == [100, 75, 50, 50, 50, 58, 75, 92, 100]
}

// Whether a drifter that's this far in front of the only trout changes the way that it swims.
fn is_spotted(world: World, distance: F32) -> Bool {
  var baited = copy world, plain = copy world
  at = world.habitat.shoal.fish[0].at - vec2(distance, 0)
  colony_of(edit baited).add_nymph(1000, Body { ..bold_nymph(world, at), until_beat: 1e6 })
  let_go(edit baited, 0)
  baited.step(0.001)
  plain.step(0.001)
  baited.habitat.shoal.fish != plain.habitat.shoal.fish
}

test "at noon at the height, trout see as far as they do in a light of 50" {
  var murky = world_with_trout(1, 9)
  run_hours(edit murky, 1)
  murky.start_spate()
  run_hours(edit murky, 2)

  // The light is 50 at 20:00.
  for world in [murky, world_with_trout(1, 20)] {
    expect is_spotted(world, 8) and not is_spotted(world, 8.2)
  }

  expect is_spotted(world_with_trout(1, 12), 13.9)
}

// ## The hatch

test "grown nymphs wait out a spate, and take wing in what's left of the evening" {
  var world = empty_world(10)
  add_grown_nymphs(edit world)
  world.start_spate()
  run_hours(edit world, 8)
  expect count(world, :winged) == 0
  run_hours(edit world, 1.5)
  expect count(world, :winged) >= 40
}

test "rain stops a hatch, but the adults that are flying go on and lay" {
  var world = empty_world(17)
  add_grown_nymphs(edit world)
  run_hours(edit world, 0.5)
  flying = world.mayflies.insects.filter(one => one.life.stage == :winged)
  expect 20 < flying.size < 70
  world.start_spate()
  run_hours(edit world, 2)
  expect count(world, :winged) == flying.size
  run_hours(edit world, 5.5)
  expect world.mayflies.laid == flying.sum(one => one.life.energy / 1750)
}
