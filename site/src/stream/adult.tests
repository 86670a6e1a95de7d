// Tests of when a nymph takes wing, and where it then lays.
import ./body { Mayfly }
import ./scenes {
  add_grown_nymphs, bold_nymph, center_of, count, drag_stone, empty_world, let_go, run_for,
  step_seconds, wait_for_wings,
}
import ./world { World, colony_of, habitat_of }

// A mother chooses her stone partly by chance, and one run could be right by luck. So this repeats
// the test, and throws away one more random number each time. Another seed would move the stones.
fn vary_luck(edit world: World, runs: Int) {
  for _ in 0..each(0..runs) { _ = habitat_of(edit world).rng.float() }
}

fn add_grown_nymph(edit world: World, x: F32, drifted: F32) {
  colony_of(edit world).add_nymph(7300, Body { ..bold_nymph(world, channel.place(x, 0)), drifted })
}

// The only nymph takes wing just where it is, with no time to crawl or drift first.
fn take_wing(edit world: World) -> Mayfly {
  var habitat = copy world.habitat, body = copy world.mayflies.insects[0].body
  habitat.time.hour = 17
  while count(world, :winged) == 0 {
    try_to_emerge(edit colony_of(edit world), 0, edit body, edit habitat)
  }

  colony_of(edit world).set_body(0, body)
  world.mayflies.insects[0]
}

// Waits for the mother's life to end, and returns her eggs, which are all that she could afford.
fn clutch(edit world: World, mother: Mayfly) -> List<Body> {
  while count(world, :winged) > 0 { world.step(step_seconds) }
  expect count(world, :egg) == mother.life.energy / 1750 >= 3
  world.mayflies.insects.map(egg => egg.body)
}

fn highest_stone(world: World) -> F32 {
  world.habitat.bed.stones.map(stone => stone.center.x).min_by(x => x) else panic("no stone")
}

test "grown nymphs wait for the evening to take wing" {
  var world = empty_world(13)
  add_grown_nymphs(edit world)
  run_for(edit world, 15.5)
  expect count(world, :winged) == 0
  run_for(edit world, 9)
  expect count(world, :winged) >= 80
}

test "an adult flies back as far as it drifted, and spends its energy on eggs there" {
  drifted = F32(each(0, 40, 90))
  var world = empty_world(17)
  colony_of(edit world).add_nymph(7600, Body {
    ..Body.new(edit habitat_of(edit world).rng, vec2(140, 0), none),
    drifted,
  })

  wait_for_wings(edit world)
  mother = world.mayflies.insects[0]
  run_for(edit world, 22)

  eggs = world.mayflies.insects
  expect eggs.size == mother.life.energy / 1750 and world.mayflies.finished == 1
  for egg in eggs {
    expect egg.life.stage == :egg and world.habitat.bed.stone_at(egg.body.at) == egg.body.stone
    expect drifted < mother.body.at.x - egg.body.at.x < drifted + 55
  }
}

test "a nymph that has really drifted lays above the place where it first let go" {
  var world = empty_world(9)
  add_grown_nymph(edit world, 35, 0)
  while world.mayflies.insects[0].body.at.x < 135 {
    let_go(edit world, 0)
    world.step(step_seconds)
  }

  colony_of(edit world).undergo(0, :settle)
  mother = take_wing(edit world)
  expect clutch(edit world, mother).all(egg => egg.at.x < 35)
}

// These once laid short, since only stones 14 units past the drift were preferred.
test "an adult repays its whole drift even when only the highest stones are far enough" {
  var world = empty_world(17)
  vary_luck(edit world, 12)
  add_grown_nymph(edit world, 80, 80 - highest_stone(world) - 5)
  mother = take_wing(edit world)
  expect clutch(edit world, mother).all(egg => mother.body.at.x - egg.at.x > mother.body.drifted)
}

test "an adult that has drifted farther than the valley goes lays on one of the highest stones" {
  var world = empty_world(17)
  vary_luck(edit world, 4)
  add_grown_nymph(edit world, F32(each(10, 150)), 200)
  mother = take_wing(edit world)
  for egg in clutch(edit world, mother) {
    expect egg.stone is some(on) and center_of(world, on).x <= highest_stone(world) + 20
  }
}

test "an adult that can't repay all of its drift still flies upstream, if there's a stone there" {
  var world = empty_world(17)
  vary_luck(edit world, 12)
  add_grown_nymph(edit world, highest_stone(world) + 5, 200)
  mother = take_wing(edit world)
  expect clutch(edit world, mother).all(egg => egg.at.x < mother.body.at.x)
}

// The stones are as the page opens, when the highest one's outline ends at 12.90.
fn clutch_of_a_flight(edit world: World, takeoff: F32, home: F32) -> List<Body> {
  vary_luck(edit world, 6)
  add_grown_nymph(edit world, takeoff, takeoff - home)
  mother = take_wing(edit world)
  clutch(edit world, mother)
}

test "a stone that ends just above the place that a mother owes is enough to repay it" {
  var world = empty_world(17)
  expect clutch_of_a_flight(edit world, 28.78, 13.56).all(egg => egg.at.x < 13.56)
}

test "a mother that takes wing just below the highest stone doesn't lay downstream" {
  var world = empty_world(17)
  expect clutch_of_a_flight(edit world, 13.15, 6.89).all(egg => egg.at.x < 13.15)
}

test "a mother that owes more than the highest stone repays lays within 20 units of it" {
  var world = empty_world(17)
  for egg in clutch_of_a_flight(edit world, 60, 6.89) {
    expect egg.stone is some(on) and center_of(world, on).x <= highest_stone(world) + 20
  }
}

// Any stone may be brought to the head. The place is from 0.11 to 2.66 below the first end of one.
test "a mother lays above any place that a stone ends above, however narrowly" (
  stone: u8,
  across: i8,
  spare: u8,
  takes_wing_there: Bool,
) {
  var world = empty_world(17)
  drag_stone(edit world, stone % 50, channel.place(0, F32(across) / 128))
  first_end = world.habitat.bed.stones.map(one => one.end()).min_by(x => x) else panic("no stone")
  place = first_end + 0.11 + F32(spare) / 100
  add_grown_nymph(edit world, if takes_wing_there { place } else { place + 40 }, 40)
  mother = take_wing(edit world)
  expect clutch(edit world, mother).all(egg => egg.at.x < place)
}

test "when the upper stream has been cleared, an adult lays on the highest stones that are left" {
  var world = empty_world(0)
  for stone in 0..world.habitat.bed.stones.size {
    if center_of(world, stone).x < 50 {
      drag_stone(
        edit world,
        stone,
        channel.place(F32(90 + stone * 7 % 50), F32(stone % 5 - 2) * 0.3),
      )
    }
  }

  expect highest_stone(world) > 45
  add_grown_nymph(edit world, 140, 110)
  mother = take_wing(edit world)
  for egg in clutch(edit world, mother) {
    expect egg.stone is some(on) and center_of(world, on).x <= highest_stone(world) + 20
    expect world.habitat.bed.stone_at(egg.at) == egg.stone
  }
}

test "an adult follows its stone if that's moved upstream" {
  var world = empty_world(17)
  add_grown_nymph(edit world, 140, 30)
  mother = take_wing(edit world)
  drag_stone(edit world, mother.body.nursery, channel.place(40, 0))
  expect clutch(edit world, mother).all(egg => egg.stone == mother.body.nursery and egg.at.x < 55)
}

test "an adult gives up its stone if that's moved too far downstream, however late" {
  (drifted, delay) = (F32(each(60, 200)), F32(each(0, 9)))
  var world = empty_world(17)
  add_grown_nymph(edit world, 120, drifted)
  mother = take_wing(edit world)
  run_for(edit world, delay)
  drag_stone(edit world, mother.body.nursery, channel.place(100, 0))
  for egg in clutch(edit world, mother) {
    expect egg.stone != mother.body.nursery and egg.at.x < max(mother.body.at.x - drifted, 45)
  }
}
