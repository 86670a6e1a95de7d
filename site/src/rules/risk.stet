// How dangerous a drift seems to a nymph that is thinking of letting go.

// Everything that a nymph feels or senses is on one scale, so that any two can be compared.
pub type Level = Int where 0 <= it <= 100

// `fish` is the smell of trout in the water. `caution` is the nymph's own temper, plus its
// tiredness if it has only just landed.
pub data Senses { light: Level, fish: Level, current: Level, caution: Level }

// Trout hunt by sight, so their smell counts for much more in the light.
pub fn Senses.risk(self) -> Level {
  // No drift seems safe, so a nymph that is barely hungry stays where it is.
  claim result >= 25

  min(25 + @current / 6 + @caution / 2 + @fish / 12 + @fish * @light / 200, 100)
}

pub proof fn darkness_is_never_riskier(senses: Senses, dimmer: Level) {
  claim if dimmer <= senses.light { Senses { ..senses, light: dimmer }.risk() <= senses.risk() }
}

pub proof fn more_fish_are_never_safer(senses: Senses, more: Level) {
  claim if more >= senses.fish { Senses { ..senses, fish: more }.risk() >= senses.risk() }
}

pub proof fn light_only_matters_with_fish(senses: Senses, light: Level) {
  claim if senses.fish == 0 { Senses { ..senses, light }.risk() == senses.risk() }
}

pub proof fn night_is_safer_among_fish(senses: Senses) {
  claim if senses.fish >= 10 and senses.light >= 50 {
    Senses { ..senses, light: 0 }.risk() < senses.risk()
  }
}
