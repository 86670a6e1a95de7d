// A clock and its weather, with no stream.
data Sky { time: Time, weather: Weather }

fn Sky.new(seed: Int) -> Sky {
  time = Time { day: 1, hour: 14 }
  Sky { time, weather: Weather.new(seed, time) }
}

fn Sky.pass(edit self, hours: F32, washed_out: Size = 0) {
  @time.pass(hours * daylight.seconds_per_hour)
  @weather.move_to(@time, washed_out)
}

test "the flow rises for two hours, holds for two, falls for four, and is news for six more" {
  (hours, phase, flow) = each(
    (0.0, Phase.rising, 1.0),
    (1.0, Phase.rising, 1.5),
    (2.0, Phase.at_height, 2.0),
    (3.99, Phase.at_height, 2.0),
    (4.0, Phase.falling, 2.0),
    (6.0, Phase.falling, 1.5),
    (8.0, Phase.aftermath, 1.0),
    (13.99, Phase.aftermath, 1.0),
    (14.0, Phase.calm, 1.0),
  )
  var sky = Sky(7)
  expect sky.weather.phase() == :calm and sky.weather.flow() == 1
  sky.weather.start_spate(0)
  sky.pass(F32(hours))
  expect sky.weather.phase() == phase and sky.weather.flow() == F32(flow)
}

test "the flow never jumps or turns back, and sets off and arrives gently" {
  var sky = Sky(7), changes = List<F32>()
  sky.weather.start_spate(0)
  for _ in 0..9 * 16 {
    before = sky.weather.flow()
    sky.pass(1.0 / 16.0)
    changes.push(sky.weather.flow() - before)
  }

  expect changes[..32].all(change => 0 < change < 0.05)
  expect changes[64..128].all(change => -0.025 < change < 0)
  expect [0, 31, 64, 127].all(k => changes[k].abs() < 0.003)
}

test "asking for a spate during one changes nothing" {
  var sky = Sky(7)
  sky.weather.start_spate(0)
  sky.pass(F32(each(0.0, 1.0, 3.0, 7.75)), washed_out: 5)
  sky.weather.start_spate(5)
  sky.pass(22 - sky.time.hour, washed_out: 9)
  expect sky.weather.phase() == :aftermath and sky.weather.toll == 9
}

test "a spate's toll is what was washed out during it, and the next one starts afresh" {
  var sky = Sky(7)
  sky.weather.start_spate(100)
  sky.pass(7, washed_out: 120)
  sky.pass(1, washed_out: 130)
  sky.pass(1, washed_out: 135)
  expect sky.weather.phase() == :aftermath and sky.weather.toll == 30

  sky.weather.start_spate(135)
  expect sky.weather.phase() == :rising
  sky.pass(8, washed_out: 137)
  expect sky.weather.toll == 2
}

// Returns the hours that passed before a spate began or ended.
fn Sky.wait_for_change(edit self) -> F32 {
  was_in_spate = @weather.is_in_spate()
  var hours: F32 = 0
  while @weather.is_in_spate() == was_in_spate {
    @pass(0.25)
    hours += 0.25
  }

  hours
}

test "spates come unasked at any hour, on day 3 or 4 and then four to seven days after the last" {
  var days = Set<Int>(), hours = Set<Int>(), gaps = List<F32>()
  for seed in 0..200 {
    var sky = Sky(seed)
    _ = sky.wait_for_change()
    days.add(sky.time.day)
    for _ in 0..3 {
      hours.add(sky.time.whole_hour())
      expect sky.wait_for_change() == 8
      gaps.push(sky.wait_for_change() / 24)
    }
  }

  expect days.size == 2 and days.has(3) and days.has(4) and hours.size == 24
  expect gaps.all(gap => 4 <= gap <= 7)
    and gaps.any(gap => gap < 4.2)
    and gaps.any(gap => gap > 6.8)
}

test "a spate that's asked for puts off the one that was due, however soon that was" (seed: u8) {
  var sky = Sky(seed)
  sky.pass(F32(each(0.0, 33.75)))
  sky.weather.start_spate(0)
  expect sky.wait_for_change() == 8
  expect 4 * 24 <= sky.wait_for_change() <= 7 * 24
}
