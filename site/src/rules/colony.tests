test "a mother's eggs join the count, and each death goes under its own fate" {
  var colony = Colony.new<Int>()
  colony.add_nymph(7100, 0)
  expect not colony.lay_egg(0, 0)
  colony.undergo(0, :emerge)
  for _ in 0..4 { expect colony.lay_egg(0, 0) }
  expect not colony.lay_egg(0, 0)
  expect colony.insects.map(insect => insect.id) == [0, 1, 2, 3, 4]

  colony.remove(0, :finished)
  colony.remove(1, :eaten)
  colony.remove(1, :eaten)
  expect colony.insects.map(insect => insect.id) == [4, 2]
  expect (colony.total(), colony.eaten, colony.washed_out, colony.finished) == (5, 2, 0, 1)
}

test "a full stream takes no egg, and doesn't charge for it" {
  var colony = Colony.new<Int>()
  for _ in 0..capacity + 5 { colony.add_nymph(6000, 0) }
  colony.undergo(0, :emerge)
  expect not colony.lay_egg(0, 0)
  expect colony.total() == capacity and colony.insects[0].life.energy == 6000
}
