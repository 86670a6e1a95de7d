// Everything around the mayflies, and what a nymph can sense of it.
import random { Rng }
import shading { Vec2 }
import /site/src/rules/risk { Level, Senses }
import ./bed { Bed }
import ./body { Mayflies }
import ./current { Current }
import ./daylight { Time, seconds_per_hour }
import ./dipper { Dipper }
import ./drift_log { DriftLog }
import ./footprints { Footprints }
import ./trout { Shoal }
import ./weather { Weather }

// The film grows, and is scoured, in jumps of this many seconds, which are too small to see.
const growth_interval: F32 = 0.25

// A ring that spreads on the surface, where something has broken it.
pub data Splash { at: Vec2, radius: F32, age: F32 = 0 }

pub const splash_seconds: F32 = 1.4

// An adult that has finished its life, and floats away with its wings spread.
pub data Spent { at: Vec2, heading: Vec2, age: F32 = 0 }

pub const floating_seconds: F32 = 6

pub data Habitat {
  time: Time,
  weather: Weather,
  bed: Bed,
  current: Current,
  shoal: Shoal = Shoal.new(0),
  dipper: Dipper = Dipper.new(),
  splashes: List<Splash> = [],
  spent: List<Spent> = [],
  drift_log: DriftLog = DriftLog.new(0),
  footprints: Footprints = Footprints.new(),
  rng: Rng,
  until_growth: F32 = 0,
}

pub fn Habitat.new(seed: Int, time: Time) -> Habitat {
  var rng = random.new(seed)
  stones = Bed.new(edit rng)
  Habitat {
    time,
    weather: Weather.new(seed, time),
    current: Current.new(stones.stones),
    bed: stones,
    rng,
  }
}

// The current as it's running now, which a spate quickens by the same factor everywhere.
pub fn Habitat.current_at(self, at: Vec2) -> Vec2 { @current.at(at) * @weather.flow() }

pub spec fn is_shelter(at: Vec2, around: Habitat) -> Bool {
  not around.weather.is_in_spate() or around.current_at(at).length() <= 16
}

// How hard the water here scours film and alarms nymphs, from 0 to 1.
pub fn Habitat.force_at(self, at: Vec2) -> F32 {
  claim if is_shelter(at, self) { result == 0 }

  @weather.force(@current_at(at).length())
}

// The light that trout see by and nymphs sense. The film takes no notice of murk.
pub fn Habitat.light_in_water(self) -> F32 { @time.light() * @weather.clarity() }

pub fn Habitat.step(edit self, edit colony: Mayflies, seconds: F32) {
  @time.pass(seconds)
  @drift_log.move_to(@time.whole_hour())
  for bite in @shoal.step(edit colony, @light_in_water(), edit @rng, seconds) { @splash(bite, 4) }
  @move_dipper(edit colony, seconds)
  @spread_splashes(seconds)
  @float_spent(seconds)
  @grow_film(seconds)
}

fn Habitat.move_dipper(edit self, edit colony: Mayflies, seconds: F32) {
  was_under = @dipper.depth() > 0.8
  @dipper.step(edit colony, @time, edit @rng, seconds)
  if was_under != (@dipper.depth() > 0.8) { @splash(@dipper.at, 8) }
}

pub fn Habitat.splash(edit self, at: Vec2, radius: F32) { @splashes.push(Splash { at, radius }) }

fn Habitat.spread_splashes(edit self, seconds: F32) {
  for index, velocity in @splashes.map(ring => @current_at(ring.at)) {
    edit ring = @splashes[index]
    ring.age += seconds
    ring.at += velocity * (seconds * 0.35)
  }

  @splashes.retain(ring => ring.age < splash_seconds)
}

fn Habitat.float_spent(edit self, seconds: F32) {
  for index, velocity in @spent.map(adult => @current_at(adult.at)) {
    edit adult = @spent[index]
    adult.age += seconds
    adult.at += velocity * (seconds * min(adult.age, 0.8))
    adult.heading = adult.heading.rotate(shading.direction(seconds * 0.6))
  }

  @spent.retain(adult => adult.age < floating_seconds)
}

fn Habitat.grow_film(edit self, seconds: F32) {
  @until_growth -= seconds
  if @until_growth <= 0 {
    @until_growth += growth_interval
    @bed.grow(growth_interval * (0.15 + @time.light() * 0.85))
    if @weather.is_in_spate() { @scour_film(growth_interval / seconds_per_hour) }
  }
}

// At its full force the water takes the thickest film in an hour.
fn Habitat.scour_film(edit self, hours: F32) {
  // It takes no film from shelter, and none of what it takes counts as food.
  claim every k, at in old @bed.spots() {
    if is_shelter(at, old self) { identical(@bed.film[k], (old @bed.film)[k]) }
  }

  claim @bed.scraped == old @bed.scraped

  depths = @bed.spots().map(at => @force_at(at) * hours)
  @bed.scour(depths)
}

// Turns an amount from 0 to 1 into the whole number that the rules weigh.
pub fn level(amount: F32) -> Level {
  claim if amount == 0 { result == 0 }

  (amount * 100).round().to_int_clamped(0, 100)
}

expect [0.004, 0.006, 0.37, 1, 1.4].map(amount => level(F32(amount))) == [0, 1, 37, 100, 100]

// A current of 15 units a second is as fast as a nymph can tell.
pub fn Habitat.senses(self, at: Vec2, caution: F32) -> Senses {
  claim result.light == level(@light_in_water()) and result.fish == level(@shoal.smell(at))
  claim result.current == level(@current_at(at).length() / 15) and result.caution == level(caution)

  Senses {
    light: level(@light_in_water()),
    fish: level(@shoal.smell(at)),
    current: level(@current_at(at).length() / 15),
    caution: level(caution),
  }
}
