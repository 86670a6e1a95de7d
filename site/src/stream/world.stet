// The whole stream, and one step of its time. hand.stet has the methods by which the viewer leads
// the dipper and moves stones. Nothing in this folder needs a GPU.
import shading { Vec2 }
import /site/src/rules/colony { Colony, Fate }
import /site/src/rules/life { egg_cost, energy_for_wings, lifespan }
import ./adult
import ./body { Body, Mayflies, Mayfly, spares_the_others }
import ./chance
import ./channel
import ./daylight { Time }
import ./follower { Followed, Follower }
import ./habitat { Habitat, Spent }
import ./nymph
import ./stone { Stone }
import ./trout { TroutCount }

part hand

const founders = 600
const usual_trout = 3

pub type World {
  pub readonly habitat: Habitat,
  pub readonly mayflies: Mayflies = Mayflies.new(),
  pub readonly seconds: F64 = 0.0,
  follower: Follower = Follower.new(),
  // With fewer insects than this, young nymphs climb out of the gravel to start the stream again.
  fewest: Int = 0,
}
  // Apart from what newcomers brought, the nymphs have gathered just what the stones have lost.
  claim @mayflies.gathered == @mayflies.brought + @habitat.bed.scraped

// The world begins a few hours before anyone sees it, so that the stones are already grazed.
pub fn World.new(seed: Int) -> World {
  var world = World { habitat: Habitat.new(seed, Time { day: 1, hour: 10 }), fewest: 30 }
  world.set_trout(usual_trout)
  while world.mayflies.insects.size < founders {
    world.add_crowd(20, most_energy: energy_for_wings)
  }

  while world.habitat.time.hour < 14 { world.step(0.125) }
  world
}

// Puts nymphs of all sizes close together on one stone, which is more likely to be upstream. Each
// has some drifting behind it already.
fn World.add_crowd(edit self, count: Int, most_energy: Int) {
  edit rng = @habitat.rng
  stones = @habitat.bed.stones
  (one, other) = (rng.below(stones.size), rng.below(stones.size))
  index = if stones[one].center.x < stones[other].center.x { one } else { other }
  spot = stones[index].center + chance.offset(edit rng, stones[index].radius * 0.5)
  for _ in 0..count {
    at = spot + chance.offset(edit rng, stones[index].radius * 0.3)
    drifted = at.x * chance.between(edit rng, 0.2, 0.8)
    @mayflies.add_nymph(rng.below(most_energy), Body { ..Body.new(edit rng, at, index), drifted })
  }
}

pub fn World.step(edit self, seconds: F32) {
  // None is counted as living once its life has ended.
  claim every one in @mayflies.insects { is_living(one) }

  @seconds += seconds
  @habitat.step(edit @mayflies, seconds)
  @follower.notice_if_eaten(@mayflies)
  if @mayflies.insects.size < @fewest { @add_crowd(10, most_energy: 500) }
  @shift_stones(seconds)
  @step_mayflies(seconds)

  // The weather changes last, so that a spate's toll has all that its steps washed out.
  @habitat.weather.move_to(@habitat.time, @mayflies.washed_out)
}

fn World.step_mayflies(edit self, seconds: F32) {
  claim every one in @mayflies.insects { is_living(one) }

  // Removing an insect moves the last one into its place, so this goes from last to first.
  for index in reverse 0..@mayflies.insects.size {
    // All from `index` on have had their step, or are new eggs.
    invariant every k in index..@mayflies.insects.size { is_living(@mayflies.insects[k]) }

    @step_mayfly(index, seconds)
    fate = @fate_of(index)
    @follower.see(@mayflies.insects[index], fate)
    if fate is some(ending) { @end_life(index, ending) }
  }
}

// ## One mayfly's step

spec fn has_moved_fairly(before: Mayfly, after: Mayfly, seconds: F32) -> Bool {
  match before.life.stage {
    :egg => after.life.stage != :egg
      or (identical(after.body.at, before.body.at)
        and identical(after.body.alarm, before.body.alarm))
    :clinging => nymph.has_crawled(before.body, after.body, seconds)
    :drifting => nymph.has_drifted(before.body, after.body)
    :winged => adult.remembers_its_debt(before.body, after.body)
  }
}

fn World.step_mayfly(edit self, index: Size, seconds: F32) {
  require index < @mayflies.insects.size
  claim spares_the_others(index, old @mayflies, @mayflies)

  // A nymph that lets go has just weighed its own surroundings.
  claim if (old @mayflies).insects[index].life.stage != :drifting
      and @mayflies.insects[index].life.stage == :drifting {
    nymph.has_weighed(@mayflies.insects[index].life, @mayflies.insects[index].body, @habitat)
  }

  // An egg lies still and calm, a nymph that's holding on only crawls, a drifter remembers how far
  // it goes, and an adult remembers its home.
  claim has_moved_fairly((old @mayflies).insects[index], @mayflies.insects[index], seconds)

  // One that takes wing owes the valley all that it has drifted, and none does so in a spate.
  claim if (old @mayflies).insects[index].life.stage != :winged
      and @mayflies.insects[index].life.stage == :winged {
    adult.owes_its_drift(@mayflies.insects[index].body) and not (old @habitat).weather.is_in_spate()
  }

  var moved = copy @mayflies.insects[index].body
  is_beat = moved.keep_time(seconds)
  if is_beat { @mayflies.undergo(index, :beat) }

  match @mayflies.insects[index].life.stage {
    :egg => {}
    :winged => {
      adult.fly(edit moved, @habitat, seconds)
      if is_beat {
        adult.try_to_lay(edit @mayflies, index, edit moved, edit @habitat)
      }
    }
    :clinging => {
      nymph.crawl(edit moved, seconds)
      if is_beat {
        nymph.graze_and_choose(edit @mayflies, index, edit moved, edit @habitat)
      }
    }
    :drifting => {
      nymph.drift(edit moved, @habitat, seconds)
      if is_beat {
        nymph.try_to_land(edit @mayflies, index, edit moved, edit @habitat)
      }
    }
  }

  if is_beat and @mayflies.insects[index].life.is_ready_for_wings() {
    adult.try_to_emerge(edit @mayflies, index, edit moved, edit @habitat)
    prove @mayflies.insects[index].life.stage != :winged or adult.owes_its_drift(moved)
  }

  @mayflies.set_body(index, moved)
}

// ## The end of a life

// The ways that a life can end when nothing eats it.
spec fn has_ended(mayfly: Mayfly, fate: Fate) -> Bool {
  (life, body) = (mayfly.life, mayfly.body)
  match fate {
    :eaten => false
    :washed_out => life.stage == :drifting and body.at.x > channel.length
    :finished => match life.stage {
      :egg => false
      :clinging | :drifting =>
        (life.yolk == 0 and life.energy == 0 and life.hunger == 100) or life.age > lifespan
      :winged => life.energy < egg_cost or body.seconds_in_stage > adult.longest_flight
    }
  }
}

spec fn is_living(mayfly: Mayfly) -> Bool {
  opaque

  not has_ended(mayfly, :washed_out) and not has_ended(mayfly, :finished)
}

fn World.fate_of(self, index: Size) -> Fate? {
  require index < @mayflies.insects.size
  claim if result is some(fate) {
    has_ended(@mayflies.insects[index], fate)
  } else {
    is_living(@mayflies.insects[index])
  }

  mayfly = @mayflies.insects[index]
  if mayfly.life.stage == :drifting and mayfly.body.at.x > channel.length { return :washed_out }
  is_worn_out = mayfly.life.stage == :winged and mayfly.body.seconds_in_stage > adult.longest_flight
  if mayfly.life.is_over() or is_worn_out { :finished } else { none }
}

fn World.end_life(edit self, index: Size, fate: Fate) {
  proved require index < @mayflies.insects.size and has_ended(@mayflies.insects[index], fate)
  claim before Colony<Body>.remove(_, removed, counted) { removed == index and counted == fate }

  // None is counted as finished while it's a nymph that hatched here less than a day ago.
  claim before Colony<Body>.remove(colony, removed, counted) {
    colony.insects.get(removed) is some(one)
      and (counted != :finished or not one.life.is_in_its_first_day())
  }

  claim @mayflies.insects.size == old @mayflies.insects.size - 1
  claim every k, one in @mayflies.insects {
    identical(one, (old @mayflies).insects[if k == index { @mayflies.insects.size } else { k }])
  }

  mayfly = @mayflies.insects[index]
  if mayfly.life.stage == :winged {
    @habitat.spent.push(Spent { at: mayfly.body.at, heading: mayfly.body.heading })
  }

  @mayflies.remove(index, fate)
}

// ## What the viewer's controls do

pub fn World.set_trout(edit self, count: TroutCount) { @habitat.shoal.wanted = count }

pub fn World.start_spate(edit self) { @habitat.weather.start_spate(@mayflies.washed_out) }

pub fn World.follow_one_near(edit self, at: Vec2) { @follower.choose_near(@mayflies, at) }

pub fn World.followed(self) -> Followed? { @follower.followed(@mayflies) }

pub fn World.stop_following(edit self) { @follower = Follower.new() }
