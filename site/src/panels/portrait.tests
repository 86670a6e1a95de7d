import random
import shading { vec2 }
import /site/src/stream/body { Body }

fn mayfly_with(life: Life) -> Mayfly {
  var rng = random.new(1)
  Mayfly { id: 0, life, body: Body.new(edit rng, vec2(0, 0), 0) }
}

test "the card gives the reason that a nymph let go" {
  var hungry = Life.nymph(1000), alarmed = Life.nymph(1000)
  expect doing(mayfly_with(hungry)) == "It's grazing."
  for _ in 0..60 { hungry.undergo(:beat) }
  hungry.undergo(:weigh(alarm: 0, risk: 90))
  expect doing(mayfly_with(hungry)) == "It's hungry, but holding on."
  hungry.undergo(:weigh(alarm: 40, risk: 50))
  expect doing(mayfly_with(hungry)) == "It let go from hunger."
  alarmed.undergo(:weigh(alarm: 60, risk: 50))
  expect doing(mayfly_with(alarmed)) == "It let go in alarm."
}

test "the card tells how its life ended" {
  var mother = Life.nymph(energy_for_wings)
  mother.undergo(:emerge)
  expect story(Followed { mayfly: mayfly_with(mother), fate: :finished })
    == "It died without laying."
  expect mother.pay_for_egg() and mother.pay_for_egg()
  mayfly = mayfly_with(mother)
  expect story(Followed { mayfly, fate: :finished }) == "It laid 2 eggs, and its life is over."
  expect story(Followed { mayfly, fate: :eaten }) == "It has been eaten."
}
