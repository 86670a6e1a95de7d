import random
import ./bed { Bed }

fn boulders(places: [Vec2]) -> List<Stone> {
  var rng = random.new(1)
  places.map(at => Stone.new(edit rng, at, 6, 0))
}

test "the same amount of water passes every part of the stream, and none crosses the land" {
  var rng = random.new(3)
  current = Current.new(Bed.new(edit rng).stones)
  for x in 5..160 by 15 {
    var passing: F32 = 0
    for y in -40..40 { passing += current.at(vec2(F32(x), F32(y))).x }
    expect passing.is_near(discharge, discharge * 0.06)
    expect current.at(channel.place(F32(x), 1.2)) == Vec2.zero()
  }
}

test "the water is slack behind a stone, and quick beside it" {
  at = channel.place(80, 0)
  (open, blocked) = (Current.new([]), Current.new(boulders([at])))
  (behind, aside) = (at + vec2(8, 0), at + vec2(0, 10))
  expect blocked.at(behind).x < open.at(behind).x * 0.7
  expect blocked.at(aside).x > open.at(aside).x * 1.1
}

test "building a dam sends a jet through its gap" {
  var current = Current.new([])
  gap = channel.place(80, 0)
  before = current.at(gap).x
  current.reroute(boulders([-0.8, -0.38, 0.38, 0.8].map(across => channel.place(80, F32(across)))))
  for _ in 0..60 { current.settle() }
  expect current.at(gap).x > before * 1.5
}
