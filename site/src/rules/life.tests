// This makes any nymph that's holding on let go, whatever its hunger.
pub const letting_go: Event = :weigh(alarm: 100, risk: 50)

fn fed(meal: Meal, beats: Int) -> Life {
  var life = Life.nymph(1000)
  for _ in 0..beats {
    life.undergo(:beat)
    life.undergo(:graze(meal))
  }

  life
}

test "a nymph holds on in a tie, and lets go for one point more" {
  var hungry = fed(0, 40), alarmed = fed(0, 0)
  hungry.undergo(:weigh(alarm: 0, risk: 40))
  alarmed.undergo(:weigh(alarm: 70, risk: 70))
  expect hungry.stage == :clinging and alarmed.stage == :clinging

  hungry.undergo(:weigh(alarm: 0, risk: 39))
  alarmed.undergo(:weigh(alarm: 71, risk: 70))
  expect hungry.stage == :drifting and alarmed.stage == :drifting
}

test "hunger and alarm aren't added together" {
  var life = fed(0, 40)
  life.undergo(:weigh(alarm: 40, risk: 50))
  expect life.stage == :clinging
}

test "the thinner the film, the hungrier the nymph" {
  expect 20 <= fed(20, 400).hunger <= 30
  expect 45 <= fed(10, 400).hunger <= 55
  expect fed(3, 400).hunger >= 95
}

test "even a well-fed nymph grows old" {
  expect not fed(20, lifespan - beats_to_hatch).is_over()
  expect fed(20, lifespan - beats_to_hatch + 1).is_over()
}

test "an adult lays the eggs that it can afford, and can't feed to afford more" {
  var life = Life.nymph(7400)
  expect not life.pay_for_egg()
  life.undergo(:emerge)
  for _ in 0..10 { life.undergo(:graze(20)) }
  for _ in 0..4 { expect life.pay_for_egg() }
  expect not life.pay_for_egg()
  expect life.energy == 400 and life.is_over()
}

// ## Yolk. An hour is 16 beats.

fn wait_beats(edit life: Life, beats: Int) {
  for _ in 0..beats { life.undergo(:beat) }
}

fn hatchling() -> Life {
  var life = Life.egg()
  wait_beats(edit life, beats_to_hatch)
  life
}

test "an egg hatches with its whole yolk and nothing else, and starves a day later if it finds nothing" {
  var life = Life.egg()
  wait_beats(edit life, beats_to_hatch - 1)
  expect life.stage == :egg
  life.undergo(:beat)
  expect (life.stage, life.yolk, life.energy, life.hunger) == (:clinging, 1536, 0, 1)

  if each(false, true) { life.undergo(letting_go) }
  wait_beats(edit life, 12 * 16)
  expect life.yolk == 768
  wait_beats(edit life, 12 * 16 - 1)
  expect life.hunger == 100 and not life.is_over()
  life.undergo(:beat)
  expect life.is_over()
}

test "a hatchling lives on its yolk first, and then on what it has grazed" {
  var life = hatchling()
  for beat in 0..2 * 16 {
    life.undergo(:beat)
    life.undergo(:graze(12 + beat % 2))
  }

  wait_beats(edit life, 10 * 16)
  expect (life.yolk, life.energy) == (768, 400)
  wait_beats(edit life, 12 * 16 + 4)
  expect (life.yolk, life.energy) == (0, 384)
  wait_beats(edit life, 6 * 16 - 4)
  expect not life.is_over()
  wait_beats(edit life, 4)
  expect life.is_over()
}

test "yolk doesn't ease a hatchling's hunger, or change its choice" {
  var life = hatchling()
  wait_beats(edit life, 63)
  expect life.hunger == 64 and life.yolk == 1284
  life.undergo(:weigh(alarm: 0, risk: 64))
  expect life.stage == :clinging
  life.undergo(:weigh(alarm: 0, risk: 63))
  expect life.stage == :drifting
}

test "a nymph that didn't hatch here has no yolk, and 400 lasts it six and a quarter hours" {
  var life = Life.nymph(400)
  expect life.yolk == 0
  wait_beats(edit life, 6 * 16 + 3)
  expect not life.is_over()
  life.undergo(:beat)
  expect life.is_over()
}

test "yolk that's left over buys neither wings nor eggs" {
  var life = hatchling()
  for _ in 0..4800 / full_meal {
    expect not life.is_ready_for_wings()
    life.undergo(:beat)
    life.undergo(:graze(full_meal))
  }

  // With its yolk it would have 5,376, which is enough for a third egg.
  life.undergo(:emerge)
  expect (life.stage, life.energy, life.yolk) == (:winged, 4800, 576)
  expect life.pay_for_egg() and life.pay_for_egg() and not life.pay_for_egg()
  expect life.is_over()
}
