// One mayfly's life, in whole numbers. Other modules can only change a Life through these methods,
// so its rules hold however the insect is moved or drawn.
import ./risk { Level }

// Energy is measured in the film that it came from, and time in beats, of which there are four in a
// second.
pub const full_meal = 20
pub const upkeep = 4
pub const full_yolk = 1536
pub const egg_cost = 1750
pub const energy_for_wings = 4800
pub const beats_to_hatch = 280
pub const beats_in_a_day = 384
pub const lifespan = 2000

// An egg's price covers its yolk, so yolk is no energy from nowhere.
expect full_yolk <= egg_cost

pub type Meal = Int where 0 <= it <= full_meal
pub type Stage = egg | clinging | drifting | winged

// What a nymph weighed when it last chose between holding on and letting go.
pub data Scales { hunger: Level = 0, alarm: Level = 0, risk: Level = 100 }

pub fn Scales.outweigh_risk(self) -> Bool { max(@hunger, @alarm) > @risk }

// Yolk pays only for upkeep. The nymph didn't gather it, so it's no part of `energy` or `burned`.
pub type Life {
  pub readonly stage: Stage,
  pub readonly was_laid_here: Bool = false,
  pub readonly age: Size = 0,
  pub readonly hunger: Level = 0,
  pub readonly scales: Scales = Scales {},
  pub readonly yolk: Size = 0,
  pub readonly energy: Size = 0,
  pub readonly gathered: Size = 0,
  pub readonly burned: Size = 0,
  pub readonly eggs_laid: Size = 0,
}
  // No nymph is ever adrift without a reason that outweighed the risk.
  claim if @stage == :drifting {
    @scales.hunger > @scales.risk or @scales.alarm > @scales.risk
  }
  // All that it has gathered is still in its body, was burned, or went into eggs.
  claim @gathered == @energy + @burned + @eggs_laid * egg_cost
  claim if @stage == :egg { @gathered == 0 }
  claim if @stage != :winged { @eggs_laid == 0 }
  // An egg keeps its whole yolk, and a nymph has used a beat's upkeep for each since it hatched.
  claim if @stage == :egg {
    @was_laid_here and @age < beats_to_hatch and @yolk == full_yolk
  }
  claim if @was_laid_here and @is_nymph() {
    @age >= beats_to_hatch and @yolk == max(full_yolk - (@age - beats_to_hatch) * upkeep, 0)
  }
  claim if not @was_laid_here { @yolk == 0 }
  // No nymph starves in the day after it hatches.
  claim if @is_in_its_first_day() { not @is_over() }

// `weigh` offers the nymph the choice of letting go.
pub type Event = beat | graze(Meal) | weigh(alarm: Level, risk: Level) | settle | emerge

pub fn Life.egg() -> Life { Life { stage: :egg, was_laid_here: true, yolk: full_yolk } }

// A nymph that hatched before anyone was watching, and has already gathered some energy.
pub fn Life.nymph(gathered: Size) -> Life {
  claim result.yolk == 0

  Life { stage: :clinging, age: beats_to_hatch, energy: gathered, gathered }
}

pub fn Life.is_nymph(self) -> Bool { @stage is :clinging | :drifting }

pub spec fn Life.is_in_its_first_day(self) -> Bool {
  @was_laid_here and @is_nymph() and @age < beats_to_hatch + beats_in_a_day
}

// Until its next choice, its scales still hold the reason that it let go.
pub fn Life.has_just_landed(self) -> Bool { @stage == :clinging and @scales.outweigh_risk() }

pub fn Life.is_ready_for_wings(self) -> Bool { @stage == :clinging and @energy >= energy_for_wings }

pub fn Life.can_lay(self) -> Bool { @stage == :winged and @energy >= egg_cost }

// A nymph's life is over once it has starved or grown old, and an adult's once its eggs are laid.
pub fn Life.is_over(self) -> Bool {
  match @stage {
    :egg => false
    :clinging | :drifting => (@yolk == 0 and @energy == 0 and @hunger == 100) or @age > lifespan
    :winged => not @can_lay()
  }
}

// An event that doesn't suit the insect's stage changes nothing.
pub fn Life.undergo(edit self, event: Event) {
  spec was_clinging = old @stage == :clinging

  // A nymph lets go exactly when its hunger or its alarm outweighs the risk.
  claim (old @stage != :drifting and @stage == :drifting) == match event {
    :weigh(alarm, risk) => was_clinging and (old @hunger > risk or alarm > risk)
    else => false
  }

  // Only a nymph that is holding on can gather energy, and it gains just what it grazed.
  claim @gathered
    == old @gathered + match event {
      :graze(meal) if was_clinging => meal
      else => 0
    }

  // The scales show just what was weighed.
  claim @scales == match event {
    :weigh(alarm, risk) if was_clinging => Scales { hunger: old @hunger, alarm, risk }
    else => old @scales
  }

  // A nymph has just landed from when it settles until it next chooses, or takes wing.
  claim if old @is_nymph() {
    @has_just_landed() == match event {
      :settle => old @stage == :drifting or old @has_just_landed()
      :weigh(_, _) => false
      else => old @has_just_landed() and @stage == :clinging
    }
  }

  // Yolk only runs down, and the nymph burns nothing that it has gathered while any is left.
  claim @yolk <= old @yolk
  claim if old @yolk > 0 { @burned == old @burned }

  // Its age is a count of its beats, and it hatches at a fixed one.
  claim @age == old @age + (if event is :beat { 1 } else { 0 })
  claim if old @stage == :egg { (@stage != :egg) == (@age == beats_to_hatch) }
  claim @was_laid_here == old @was_laid_here

  claim @eggs_laid == old @eggs_laid
  claim if old @stage == :winged { @stage == :winged and @energy == old @energy }
  claim if old @stage != :winged and @stage == :winged { old @energy >= energy_for_wings }

  match event {
    :beat => @grow_older()
    :graze(meal) if @stage == :clinging => @eat(meal)
    :weigh(alarm, risk) if @stage == :clinging => @weigh(alarm, risk)
    :settle if @stage == :drifting => @stage = :clinging
    :emerge if @is_ready_for_wings() => @stage = :winged
    else => {}
  }
}

fn Life.grow_older(edit self) {
  // Upkeep is for the beat that has passed, so a nymph hatches with a whole day's yolk.
  if @is_nymph() {
    from_yolk = min(upkeep, @yolk)
    from_body = min(upkeep - from_yolk, @energy)
    @yolk -= from_yolk
    @energy -= from_body
    @burned += from_body
  }

  @age += 1
  if @stage == :egg and @age >= beats_to_hatch { @stage = :clinging }
  if @is_nymph() { @hunger = min(@hunger + 1, 100) }
}

// Hunger rises by one on each beat, and a meal takes off a share of it. So it settles near 25 on
// thick film, and climbs as the meals get thinner.
fn Life.eat(edit self, meal: Meal) {
  proved require @stage == :clinging

  @energy += meal
  @gathered += meal

  // The share is often less than one, so the rounding varies with age and evens out over time.
  rounding = @age % 500 * 191 % 500
  @hunger -= (@hunger * meal + rounding) / 500
}

fn Life.weigh(edit self, alarm: Level, risk: Level) {
  proved require @stage == :clinging

  @scales = Scales { hunger: @hunger, alarm, risk }
  if @scales.outweigh_risk() { @stage = :drifting }
}

// Returns false if the insect has no wings yet, or can't afford another egg.
pub fn Life.pay_for_egg(edit self) -> Bool {
  claim result == (old @stage == :winged and old @energy >= egg_cost)
  claim if result {
    @energy == old @energy - egg_cost and @eggs_laid == old @eggs_laid + 1
  }

  claim if not result { identical(self, old self) }
  claim @gathered == old @gathered and @stage == old @stage and @yolk == old @yolk

  if not @can_lay() { return false }
  @energy -= egg_cost
  @eggs_laid += 1
  true
}
