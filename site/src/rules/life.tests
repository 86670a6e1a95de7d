fn fed(meal: Meal, beats: Int) -> Life {
  var life = Life.nymph(1000)
  for _ in 0..beats {
    life.undergo(:beat)
    life.undergo(:graze(meal))
  }

  life
}

test "a nymph holds on in a tie, and lets go for one point more" {
  var hungry = fed(0, 40), alarmed = fed(0, 0)
  hungry.undergo(:weigh(alarm: 0, risk: 40))
  alarmed.undergo(:weigh(alarm: 70, risk: 70))
  expect hungry.stage == :clinging and alarmed.stage == :clinging

  hungry.undergo(:weigh(alarm: 0, risk: 39))
  alarmed.undergo(:weigh(alarm: 71, risk: 70))
  expect hungry.stage == :drifting and alarmed.stage == :drifting
}

test "hunger and alarm aren't added together" {
  var life = fed(0, 40)
  life.undergo(:weigh(alarm: 40, risk: 50))
  expect life.stage == :clinging
}

test "the thinner the film, the hungrier the nymph" {
  expect 20 <= fed(20, 400).hunger <= 30
  expect 45 <= fed(10, 400).hunger <= 55
  expect fed(3, 400).hunger >= 95
}

test "an egg hatches with nothing, and starves if it finds nothing" {
  var life = Life.egg()
  for _ in 1..beats_to_hatch { life.undergo(:beat) }
  expect life.stage == :egg
  life.undergo(:beat)
  expect life.stage == :clinging and life.energy == 0 and not life.is_over()
  for _ in 0..100 { life.undergo(:beat) }
  expect life.is_over()
}

test "even a well-fed nymph grows old" {
  expect not fed(20, lifespan - beats_to_hatch).is_over()
  expect fed(20, lifespan - beats_to_hatch + 1).is_over()
}

test "an adult lays the eggs that it can afford, and can't feed to afford more" {
  var life = Life.nymph(7400)
  expect not life.pay_for_egg()
  life.undergo(:emerge)
  for _ in 0..10 { life.undergo(:graze(20)) }
  for _ in 0..4 { expect life.pay_for_egg() }
  expect not life.pay_for_egg()
  expect life.energy == 400 and life.is_over()
}
