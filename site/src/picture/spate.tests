import /site/src/stream/daylight { Time }

fn spate_after(hours: F32) -> Spate {
  var weather = Weather.new(7, Time { day: 1, hour: 0 })
  weather.start_spate(0)
  weather.move_to(Time { day: 1, hour: hours }, 0)
  Spate.new(weather)
}

fn places() -> List<Vec2> {
  List.filled_by(2000, k => vec2(F32(k) * 0.08, F32(k % 41 - 20)))
}

test "rain rings the surface while the flow rises and holds, and not after" {
  hours = F32(each(0.0, 1.0, 3.9, 4.0, 7.0, 9.0))
  (spate, light) = (spate_after(hours), Light.new(Time { day: 1, hour: 12 }, 0, 5.0, 0.15))
  expect places().any(at => spate.rings(at, light) > 0) == (hours < 4)
}

test "only water that's over 16 in a spate is streaked" {
  (hours, speed) = (F32(each(0, 3, 7, 8)), F32(each(8, 16, 17, 30)))
  spate = spate_after(hours)
  whitest = places().map(at => spate.streaks(at, at.y, speed, 0)).max_by(white => white) else 0
  expect if hours < 8 and speed > 16 { whitest > 0.4 } else { whitest == 0 }
}
