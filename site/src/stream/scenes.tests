// Helpers that set a scene for the stream's tests, and run it.
import shading { Vec2, vec2 }
import /site/src/rules/life { Stage, letting_go }
import ./body { Body }
import ./channel
import ./chance
import ./daylight { Time }
import ./dipper { Dipper }
import ./habitat { Habitat }
import ./trout { TroutCount }
import ./world { World, colony_of, habitat_of, world_in }

// ## Time

// This is longer than the page's step, so that tests are quick. A float holds it exactly, and four
// of them make a beat.
pub const step_seconds: F32 = 0.0625

pub fn run_for(edit world: World, seconds: F32) {
  for _ in 0..(seconds / step_seconds).to_int_clamped() { world.step(step_seconds) }
}

pub fn run_hours(edit world: World, hours: F32) { run_for(edit world, hours * 4) }

// ## Worlds

// It has no mayflies or trout, and the dipper keeps to its rock unless it's led off.
pub fn empty_world(hour: F32) -> World {
  var world = world_in(Habitat.new(7, Time { day: 1, hour }))
  keep_dipper_on_its_rock(edit world)
  world
}

// The trout have had time to swim in, and the clock is then set to `hour`.
pub fn world_with_trout(trout: TroutCount, hour: F32) -> World {
  var world = empty_world(0)
  world.set_trout(trout)
  run_for(edit world, 15)
  habitat_of(edit world).time.hour = hour
  world
}

// ## Places

// The biggest stone in the upper half of the stream.
pub fn upper_stone(world: World) -> Size {
  world.habitat.bed.stones.find_where(stone => 25 < stone.center.x < 80) else panic("no stone")
}

pub fn center_of(world: World, stone: Size) -> Vec2 { world.habitat.bed.stones[stone].center }

// A place in midstream that's well clear of every stone.
pub fn on_gravel(world: World) -> Vec2 {
  List
      .filled_by(100, k => channel.place(F32(k + 30), 0))
      .first_where(at => world.habitat.bed.stones.all(stone => stone.outwardness(at) > 1.4))
    else panic("no gravel")
}

// Places all over the stream.
pub fn everywhere() -> List<Vec2> {
  List.filled_by(26_000, k => channel.place(20 + F32(k) * 0.005, F32(k % 97 - 48) * 0.02))
}

pub fn place_where(is_right: fn(Vec2) -> Bool) -> Vec2 {
  everywhere().first_where(is_right) else panic("no such place")
}

pub fn speed_at(world: World, at: Vec2) -> F32 { world.habitat.current_at(at).length() }

// Whether the water here runs at this speed, as nearly as a nymph can tell.
pub fn runs_at(world: World, at: Vec2, speed: F32) -> Bool {
  speed_at(world, at).is_near(speed, 0.03)
}

pub fn place_with_speed(world: World, speed: F32) -> Vec2 {
  place_where(at => runs_at(world, at, speed))
}

// ## Mayflies

// A nymph that's neither timid nor tired, and whose first beat falls in the next step.
pub fn bold_nymph(world: World, at: Vec2) -> Body {
  Body {
    at,
    stone: world.habitat.bed.stone_at(at),
    heading: vec2(1, 0),
    timidity: 0,
    until_beat: 0,
  }
}

// These have any temper, and are scattered within a unit of the place.
pub fn add_nymphs(edit world: World, count: Int, energy: Size, at: Vec2) {
  for _ in 0..count {
    place = at + chance.offset(edit habitat_of(edit world).rng, 1)
    under = world.habitat.bed.stone_at(place)
    body = Body.new(edit habitat_of(edit world).rng, place, under)
    colony_of(edit world).add_nymph(energy, body)
  }
}

// A hundred that are ready for wings, spread over forty stones.
pub fn add_grown_nymphs(edit world: World) {
  for k in 0..100 { add_nymphs(edit world, 1, 8000, center_of(world, k % 40)) }
}

// Leaves a new egg in a world that has no mayflies. Its mother is counted as washed out.
pub fn add_lone_egg(edit world: World, body: Body) {
  edit mayflies = colony_of(edit world)
  mayflies.add_nymph(7000, body)
  mayflies.undergo(0, :emerge)
  expect mayflies.lay_egg(0, body)
  mayflies.remove(0, :washed_out)
}

// It does nothing to a mayfly that isn't holding on.
pub fn let_go(edit world: World, index: Size) { colony_of(edit world).undergo(index, letting_go) }

// One nymph in eighteen misses an evening, so this one lasts until the only nymph has taken wing.
pub fn wait_for_wings(edit world: World) {
  while world.mayflies.insects[0].life.stage != :winged {
    habitat_of(edit world).time.hour = 17
    world.step(step_seconds)
  }
}

pub fn count(world: World, stage: Stage) -> Int {
  world.mayflies.insects.count(mayfly => mayfly.life.stage == stage)
}

// ## The dipper and the stones

// It stands there as if it had been called, and waits for nine seconds.
pub fn put_dipper_at(edit world: World, at: Vec2, heading: Vec2) {
  habitat_of(edit world).dipper = Dipper { at, goal: at, heading, obeying: 9 }
}

pub fn keep_dipper_on_its_rock(edit world: World) {
  habitat_of(edit world).dipper = Dipper { ..Dipper.new(), obeying: 1e6 }
}

pub fn drag_stone(edit world: World, stone: Size, to: Vec2) {
  world.begin_drag(center_of(world, stone))
  world.drag(to)
  run_for(edit world, 1)
  world.end_drag()
  run_for(edit world, 3)
}
