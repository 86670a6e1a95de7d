// The viewer's hand in the stream, which leads the dipper and moves stones.
part of world

// ## The dipper

pub fn World.lead_dipper(edit self, to: Vec2) { @habitat.dipper.lead(to) }

pub fn World.tap(edit self, at: Vec2) {
  @lead_dipper(at)
  @habitat.splash(@habitat.dipper.goal, 3)
}

// ## Lifting, carrying and putting down

// A drag that begins on the dipper leads it, even if it's standing on a stone.
pub fn World.stone_to_lift(self, at: Vec2) -> Size? {
  if (at - @habitat.dipper.at).length() < 3 { none } else { @habitat.bed.stone_at(at) }
}

pub fn World.begin_drag(edit self, at: Vec2) {
  if @stone_to_lift(at) is some(index) { @lift(index, at) }
}

// The keys have no pointer, so the dipper stands in for one.
pub fn World.lift_by_dipper(edit self) {
  (stones, bird) = (@habitat.bed.stones, @habitat.dipper.at)
  index = List
      .filled_by(stones.size, k => k)
      .min_by(k => (stones[k].center - bird).length() - stones[k].radius)
    else return
  @lift(index, stones[index].center)
}

fn World.lift(edit self, index: Size, hand: Vec2) {
  @habitat.bed.lift(index, hand)
  @disturb(@habitat.bed.stones[index], 0.6)
}

// Carries the lifted stone a little way, or walks the dipper if there's none.
pub fn World.nudge(edit self, direction: Vec2) {
  if @habitat.bed.held is some(held) {
    @habitat.bed.carry(@habitat.bed.stones[held.index].center + held.grip + direction * 3)
  } else {
    @lead_dipper(@habitat.dipper.at + direction * 9)
  }
}

pub fn World.drag(edit self, to: Vec2) {
  if @habitat.bed.held is none { @lead_dipper(to) } else { @habitat.bed.carry(to) }
}

pub fn World.end_drag(edit self) {
  if @habitat.bed.put_down() is some(dropped) { @disturb(dropped, 0.7) }
}

// A jolt never shakes a nymph loose. It only alarms those nearby, and each then makes its choice.
fn World.disturb(edit self, moved: Stone, alarm: F32) {
  claim @mayflies.insects.size == old @mayflies.insects.size
  claim every k, one in @mayflies.insects {
    identical(one.body, Body { ..(old @mayflies).insects[k].body, alarm: one.body.alarm })
  }

  // Alarm fades only as it's weighed, so it would lie in wait in any other mayfly.
  claim every k, one in @mayflies.insects {
    identical(one.body.alarm, (old @mayflies).insects[k].body.alarm)
      or (one.life.stage == :clinging and moved.outwardness(one.body.at) < 1.2)
  }

  @habitat.splash(moved.center, moved.radius + 7)
  for index in 0..@mayflies.insects.size {
    nearby = @mayflies.insects[index].body
    if @mayflies.insects[index].life.stage == :clinging and moved.outwardness(nearby.at) < 1.2 {
      @mayflies.set_body(index, Body { ..nearby, alarm: max(nearby.alarm, alarm) })
    }
  }
}

// ## Stones on the move

// It has moved just as its stone has, or not at all if it has none.
spec fn has_ridden(before: Body, after: Body, stones: [Stone], moved: [Stone]) -> Bool {
  on = before.stone else return identical(after, before)
  on < stones.size
    and on < moved.size
    and identical(after, Body { ..before, at: before.at + (moved[on].center - stones[on].center) })
}

// This is all that moves while the world is paused. Whatever is on a stone goes with it.
pub fn World.shift_stones(edit self, seconds: F32) {
  claim @mayflies.insects.size == old @mayflies.insects.size
  claim if old @habitat.bed.is_moving() {
    every k in 0..@mayflies.insects.size {
      has_ridden(
        (old @mayflies).insects[k].body,
        @mayflies.insects[k].body,
        (old @habitat).bed.stones,
        @habitat.bed.stones,
      )
    }
  } else {
    identical(@mayflies, old @mayflies) and identical(@habitat.bed, old @habitat.bed)
  }

  @habitat.current.settle()
  if not @habitat.bed.is_moving() { return }

  shifts = @habitat.bed.shift(seconds)
  @habitat.current.reroute(@habitat.bed.stones)
  for index in 0..@mayflies.insects.size {
    invariant every k in index..@mayflies.insects.size {
      identical(@mayflies.insects[k].body, (old @mayflies).insects[k].body)
    }

    rider = @mayflies.insects[index].body
    if rider.stone is some(on) {
      @mayflies.set_body(index, Body { ..rider, at: rider.at + shifts[on] })
    }
  }
}
