import shading { vec2 }
import ./channel
import ./scenes { step_seconds }

fn habitat_at(hour: F32) -> Habitat { Habitat.new(7, Time { day: 1, hour }) }

test "a nymph senses the light of the hour" {
  (hour, light) = each((12, 100), (20, 50), (0, 0), (5.75, 50))
  expect habitat_at(F32(hour)).senses(vec2(80, 0), 0).light == light
}

test "a nymph senses the speed of the water just where it is" {
  around = habitat_at(12)
  places = List.filled_by(280, k => channel.place(F32(k / 2 + 10), F32(k % 19 - 9) * 0.1))
  for at in places {
    percent = min(around.current.at(at).length() / 0.15, 100)
    expect F32(around.senses(at, 0).current).is_near(percent, 0.51)
  }

  expect places.any(at => around.senses(at, 0).current < 30)
  expect places.any(at => around.senses(at, 0).current > 90)
}

test "one trout can be smelled everywhere, and most strongly just downstream of it" {
  var around = habitat_at(0), colony = Mayflies.new()
  around.shoal.wanted = 1
  for _ in 0..320 { around.step(edit colony, step_seconds) }
  trout = around.shoal.fish[0].at
  offsets = [vec2(-10, 0), vec2(0, 15), vec2(0, 0), vec2(22.5, 7), vec2(46, 0)]
  expect offsets.map(offset => around.senses(trout + offset, 0).fish) == [57, 57, 82, 63, 57]
}
