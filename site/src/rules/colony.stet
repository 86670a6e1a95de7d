// Every mayfly in the stream, and the count of those that are gone. The colony holds the insects
// themselves, so none can come or go without being counted.
import ./life { Event, Life, egg_cost }

// The page would slow down with many more than this. A full stream takes no more until some die.
pub const capacity = 4000

pub type Fate = eaten | washed_out | finished

// The rules don't look at a body, which says where the insect is and how it moves.
pub data Insect<Body> { id: Size, life: Life, body: Body }

// `arrived` counts the nymphs that didn't hatch from an egg that was laid here. `gathered` is all
// the energy that nymphs have ever had, and `brought` is the part that those came with.
pub type Colony<Body: Plain> {
  pub readonly insects: List<Insect<Body>> = [],
  pub readonly arrived: Size = 0,
  pub readonly laid: Size = 0,
  pub readonly eaten: Size = 0,
  pub readonly washed_out: Size = 0,
  pub readonly finished: Size = 0,
  pub readonly gathered: Size = 0,
  pub readonly brought: Size = 0,
}
  // Every insect is living, eaten, washed out or finished with its life.
  claim @arrived + @laid == @insects.size + @eaten + @washed_out + @finished
  // The eggs and the living together never hold more energy than nymphs have gathered.
  claim @laid * egg_cost + @insects.sum(insect => insect.life.energy) <= @gathered
  claim @insects.size <= capacity

pub fn Colony.new<Body: Plain>() -> Colony<Body> { Colony {} }

// How many insects there have ever been. It's also the id of the next one.
pub fn Colony.total<Body: Plain>(self) -> Size { @arrived + @laid }

pub fn Colony.add_nymph<Body: Plain>(edit self, energy: Size, body: Body) {
  claim @insects.size == min(old @insects.size + 1, capacity)
  claim @laid == old @laid
  claim @brought == old @brought + (if old @insects.size < capacity { energy } else { 0 })

  if @insects.size == capacity { return }
  @insects.push(Insect { id: @total(), life: Life.nymph(energy), body })
  @arrived += 1
  @gathered += energy
  @brought += energy
}

pub fn Colony.set_body<Body: Plain>(edit self, index: Size, body: Body) {
  require index < @insects.size
  claim @insects.size == old @insects.size
  claim every k in 0..@insects.size { @insects[k].life == (old @insects)[k].life }

  @insects[index].body = body
}

pub fn Colony.undergo<Body: Plain>(edit self, index: Size, event: Event) {
  require index < @insects.size
  claim @insects.size == old @insects.size
  claim every k in 0..@insects.size { k == index or identical(@insects[k], (old @insects)[k]) }
  claim @gathered - old @gathered
    == @insects[index].life.gathered - (old @insects)[index].life.gathered

  before = @insects[index].life.gathered
  @insects[index].life.undergo(event)
  @gathered += @insects[index].life.gathered - before
}

// Returns false if the mother can't pay for an egg, or the stream has no room for it.
pub fn Colony.lay_egg<Body: Plain>(edit self, mother: Size, body: Body) -> Bool {
  require mother < @insects.size
  spec before = (old @insects)[mother].life
  claim result
    == (before.stage == :winged and before.energy >= egg_cost and old @insects.size < capacity)
  claim @insects[mother].life.energy == before.energy - (if result { egg_cost } else { 0 })
  claim @insects.size == old @insects.size + (if result { 1 } else { 0 })
  claim @laid == old @laid + (if result { 1 } else { 0 })
  claim if result { @insects[@insects.size - 1].life.stage == :egg }

  if @insects.size == capacity or not @insects[mother].life.pay_for_egg() { return false }
  @insects.push(Insect { id: @total(), life: Life.egg(), body })
  @laid += 1
  true
}

// The last insect takes the place of the one that's removed.
pub fn Colony.remove<Body: Plain>(edit self, index: Size, fate: Fate) {
  require index < @insects.size
  claim @insects.size == old @insects.size - 1
  claim every k in 0..@insects.size {
    @insects[k].id == (old @insects)[if k == index { @insects.size } else { k }].id
  }

  claim @eaten == old @eaten + (if fate == :eaten { 1 } else { 0 })
  claim @washed_out == old @washed_out + (if fate == :washed_out { 1 } else { 0 })
  claim @finished == old @finished + (if fate == :finished { 1 } else { 0 })

  _ = @insects.swap_remove(index)
  match fate {
    :eaten => @eaten += 1
    :washed_out => @washed_out += 1
    :finished => @finished += 1
  }
}
