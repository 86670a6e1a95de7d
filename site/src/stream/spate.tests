// Tests of what a spate does to the stream.
import shading { Vec2, vec2 }
import ./channel
import ./world {
  World, bold_nymph, center_of, colony_of, drag_stone, empty_world, run_for, upper_stone,
}

fn run_hours(edit world: World, hours: F32) { run_for(edit world, hours * 4) }

// An empty world in which a spate has just reached its height, at this hour.
fn at_height(hour: F32) -> World {
  var world = empty_world((hour - 2).floor_mod(24))
  world.start_spate()
  run_hours(edit world, 2)
  world
}

// Places all over the stream.
fn everywhere() -> List<Vec2> {
  List.filled_by(5000, k => channel.place(20 + F32(k) * 0.02, F32(k % 17 - 8) * 0.1))
}

fn currents(world: World) -> List<Vec2> { everywhere().map(at => world.habitat.current_at(at)) }

// ## The water

test "rain at 14:00 doubles the current from 16:00 to 18:00, and it's as it was from 22:00" {
  var world = empty_world(14)
  usual = currents(world)
  world.start_spate()
  run_hours(edit world, 1)
  world.start_spate()
  for hour in 16..=23 {
    run_hours(edit world, 1)
    expect (currents(world) == usual.map(velocity => velocity * 2)) == (hour <= 18)
    expect (currents(world) == usual) == (hour >= 22)
  }
}

test "a spate lasts eight hours by the clock, at any pace" {
  steps_a_second = each(60, 15)
  var world = empty_world(20)
  world.start_spate()
  while world.habitat.time.whole_hour() != 4 {
    expect world.habitat.weather.is_in_spate()
    world.step(1 / F32(steps_a_second))
  }

  expect not world.habitat.weather.is_in_spate()
}

test "a spate finds its way round a stone that's moved, and moves none itself" {
  var wet = at_height(12), dry = empty_world(12)
  expect wet.habitat.bed.stones == dry.habitat.bed.stones
  before = currents(wet)
  drag_stone(edit wet, upper_stone(wet), channel.place(110, 0))
  drag_stone(edit dry, upper_stone(dry), channel.place(110, 0))
  expect currents(wet) != before and currents(wet) == currents(dry).map(velocity => velocity * 2)
  run_hours(edit wet, 5)
  run_hours(edit dry, 5)
  expect currents(wet) == currents(dry) and wet.habitat.bed.stones == dry.habitat.bed.stones
}

fn drift_in_a_second(take world: World) -> F32 {
  colony_of(edit world).add_nymph(1000, bold_nymph(world, channel.place(60, 0)))
  colony_of(edit world).undergo(0, :weigh(alarm: 100, risk: 50))
  run_for(edit world, 1)
  drifter = world.mayflies.insects[0].body
  expect drifter.drifted.is_near(drifter.at.x - 60, 0.001)
  drifter.drifted
}

test "a spate carries a drifter about twice as far, and it remembers all the way" {
  expect 1.6 < drift_in_a_second(at_height(12)) / drift_in_a_second(empty_world(12)) < 2.4
}
