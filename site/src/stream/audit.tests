// Watches every mayfly through every step of a busy day, as a naturalist would. It goes by where
// things are, and not by how the stream works that out.
import shading { Vec2 }
import ./bed { crosses }
import ./body { Mayfly }
import ./channel
import ./scenes { run_for, step_seconds }
import ./stone { Stone }
import ./world { World }

// How often each thing was seen, to show that the day was busy enough to test it.
data Sightings { rides: Int = 0, drifts: Int = 0, repaid_eggs: Int = 0 }

// `homes` has the x that each adult's eggs have to be upstream of, and `takeoffs` the x where it
// took wing.
data Naturalist {
  homes: Map<Int, F32> = Map(),
  takeoffs: Map<Int, F32> = Map(),
  seen: Sightings = Sightings {},
}

fn Naturalist.watch_a_step(edit self, edit stream: World) {
  earlier = Map.of(stream.mayflies.insects, one => (one.id, one))
  (stones, first_new_id) = (copy stream.habitat.bed.stones, stream.mayflies.total())
  stream.step(step_seconds)

  moved = stream.habitat.bed.stones
  eggs = stream.mayflies.insects.filter(one => one.id >= first_new_id)
  for after in stream.mayflies.insects {
    before = earlier.get(after.id) else continue
    ride = if before.body.stone is some(on) {
      moved[on].center - stones[on].center
    } else {
      Vec2.zero()
    }

    if ride.length() > 0.1 { @seen.rides += 1 }
    @check_travel(before, after, ride)
    check_footing(after, moved)
    if after.life.stage == :winged and not @homes.has(after.id) {
      @homes[after.id] = after.body.at.x - after.body.drifted
      @takeoffs[after.id] = after.body.at.x
    }

    if after.life.eggs_laid > before.life.eggs_laid { @check_egg(after, eggs, moved) }
  }
}

fn Naturalist.check_travel(edit self, before: Mayfly, after: Mayfly, ride: Vec2) {
  own_way = after.body.at - before.body.at - ride
  remembered = after.body.drifted - before.body.drifted
  match before.life.stage {
    :egg => expect own_way.length() < 0.001 or after.life.stage != :egg
    // It's quickest when it scuttles from the dipper and elbows past a neighbor at once.
    :clinging => expect own_way.x.abs() < 2.31 * step_seconds and remembered == 0
    :drifting => {
      expect ride == Vec2.zero() and remembered.is_near(own_way.x, 0.001)
      @seen.drifts += 1
    }
    :winged => expect ride == Vec2.zero()
  }
}

// Only what's on a stone may ride it. A nymph can be a beat's crawl past the edge before it
// notices.
fn check_footing(one: Mayfly, stones: [Stone]) {
  on = one.body.stone else return
  expect one.life.stage is :egg | :clinging and stones[on].outwardness(one.body.at) < 1.6
}

fn Naturalist.check_egg(edit self, mother: Mayfly, eggs: [Mayfly], stones: [Stone]) {
  egg = eggs.min_by(one => (one.body.at - mother.body.at).length()) else panic("no egg")
  (home, takeoff) = (@homes[mother.id], @takeoffs[mother.id])
  if has_stone_above(stones, takeoff) { expect egg.body.at.x < takeoff }
  if has_stone_above(stones, home) {
    expect egg.body.at.x < home
    @seen.repaid_eggs += 1
  } else {
    expect stones.all(stone => egg.body.at.x < stone.center.x + 30)
  }
}

fn has_stone_above(stones: [Stone], x: F32) -> Bool {
  stones.any(stone => stone.center.x < x - 0.1 and not crosses(stone, x - 0.1))
}

test "through a day of moving stones, none travels without letting go, and adults repay their drift" {
  set_time_limit(3m)
  var stream = World.new(7), naturalist = Naturalist {}

  // The day is either dry, or has a spate that ends in time for half of the hatch.
  is_wet = each(false, true)
  if is_wet {
    run_for(edit stream, 20 * 4)
    stream.start_spate()
  }

  for turn in 0..48 {
    // The viewer takes stones of every size, and carries them both up and down the valley.
    stream.begin_drag(stream.habitat.bed.stones[turn].center)
    stream.drag(channel.place(F32(turn * 47 % 160), F32(turn % 5 - 2) * 0.5))
    for _ in 0..12 { naturalist.watch_a_step(edit stream) }
    stream.end_drag()
    for _ in 0..20 { naturalist.watch_a_step(edit stream) }
  }

  seen = naturalist.seen
  expect seen.rides > 500 and seen.drifts > 5000 and seen.repaid_eggs > 20
}
