// Tests of the whole stream, over days, and with a viewer who meddles at random.
import shading { Vec2, vec2 }
import /site/src/rules/colony { capacity }
import ./adult
import ./body { Mayfly }
import ./census { Census }
import ./channel
import ./scenes { run_for, step_seconds }
import ./trout { TroutCount }
import ./world { World }

// What was seen in one day, by looking once an hour.
data Diary {
  most_winged: Int = 0,
  adrift_by_day: Int = 0,
  adrift_by_night: Int = 0,
  living: Int = 0,
  had_evening_spate: Bool = false,
}

fn watch_a_day(edit stream: World) -> Diary {
  var diary = Diary {}
  for _ in 0..24 {
    run_for(edit stream, 4)
    (counts, hour) = (Census.of(stream.mayflies), stream.habitat.time.hour)
    diary.most_winged = max(diary.most_winged, counts.winged)
    diary.living = counts.living
    if 16.5 < hour < 20.5 and stream.habitat.weather.is_in_spate() {
      diary.had_evening_spate = true
    }

    // These are six hours each, and the dipper is on its rock in both.
    if 10.5 < hour < 13.5 or 16.5 < hour < 19.5 { diary.adrift_by_day += counts.drifting }
    if hour > 21.5 or hour < 3.5 { diary.adrift_by_night += counts.drifting }
  }

  diary
}

// Any change to the stream deals this test a different run, so each limit lies well outside what
// 144 runs gave, with 24 seeds. Their figures are in the comments.
test "left alone, the mayflies keep their place in the valley, and hatch on every evening with no spate" {
  set_time_limit(3m)
  trout = TroutCount(each(0, 3, 6))
  var stream = World.new(7)
  stream.set_trout(trout)
  var days = List<Diary>()
  for _ in 0..8 { days.push(watch_a_day(edit stream)) }

  // The third hatch falls between two generations, and was as small as 28. The mean was over 100.
  expect days.all(day => day.most_winged >= 10 or day.had_evening_spate)
  expect days.sum(day => day.most_winged) > 8 * 75

  // There were 223 to 1,438, and 552 or more at the end. None came from the gravel.
  expect days.all(day => 100 < day.living < 2000)
  expect stream.mayflies.insects.size > 400 and stream.mayflies.arrived == 600

  // The upper half of the valley had 53% of them or more.
  upper = stream.mayflies.insects.count(one => one.body.at.x < channel.length / 2)
  expect upper * 100 > stream.mayflies.insects.size * 40

  // Nights are hungrier even without trout, since the film hardly grows then. That made the drift
  // 1.9 to 2.9 times the day's, and trout made it 15 times or more. With yolk, 12 seeds gave 1.4
  // to 2.6 times, and 14 or more.
  (by_day, by_night) = (days.sum(day => day.adrift_by_day), days.sum(day => day.adrift_by_night))
  expect if trout == 0 { by_night < 5 * by_day } else { by_night > 10 * by_day }
}

// Of those who were adults a step ago, it's the one nearby that has paid for an egg, or is gone.
// It's none if there are two.
fn mother_of(egg: Mayfly, adults: [Mayfly], stream: World) -> Mayfly? {
  [mother] = adults.filter(
    one => (one.body.at - egg.body.at).length() < 0.7
      and stream.mayflies.insects.all(now => now.id != one.id or now.life.energy < one.life.energy)
  ) else return none
  mother
}

// Returns how many eggs it traced to a mother that had only the highest stone to choose.
fn watch_mothers_for_a_step(edit stream: World) -> Int {
  adults = stream.mayflies.insects.filter(one => one.life.stage == :winged)
  first_new_id = stream.mayflies.total()
  stream.step(1.0 / 60.0)
  expect adults.all(one => one.body.seconds_in_stage < adult.longest_flight - 1)
  if stream.mayflies.total() == first_new_id { return 0 }

  var close_calls = 0
  for egg in stream.mayflies.insects.filter(one => one.id >= first_new_id) {
    mother = mother_of(egg, adults, stream) else continue
    for place in [mother.body.home, mother.body.takeoff] {
      if place >= 13.01 { expect egg.body.at.x < place }
      if 13.01 <= place < 14.5 { close_calls += 1 }
    }
  }

  close_calls
}

test "left alone for eight days, no mother lays short or downstream, and none runs out of time" {
  set_time_limit(8m)
  var stream = World.new(7), close_calls = 0
  for _ in 0..8 * 96 * 60 { close_calls += watch_mothers_for_a_step(edit stream) }
  expect close_calls > 20
  expect stream.mayflies.insects.size > 400 and stream.mayflies.arrived == 600
}

// Returns how many were washed out in the eight hours, and how many took wing.
fn watch_eight_hours(edit stream: World) -> (Int, Int) {
  washed_out = stream.mayflies.washed_out
  var fliers = Set<Int>()
  for _ in 0..32 {
    run_for(edit stream, 1)
    fliers.extend(winged_ids(stream))
  }

  (stream.mayflies.washed_out - washed_out, fliers.size)
}

fn winged_ids(stream: World) -> List<Int> {
  stream.mayflies.insects.filter(one => one.life.stage == :winged).map(one => Int(one.id))
}

// With 31 seeds, a spate washed out 69 to 201 of the 600, which was over four times the usual.
test "rain as the page opens washes out many but not half, and puts the hatch off for a day" {
  var wet = World.new(7), dry = World.new(7)
  nymphs = wet.mayflies.insects.size
  wet.start_spate()
  (washed_out, fliers) = watch_eight_hours(edit wet)
  (usual_washed_out, usual_fliers) = watch_eight_hours(edit dry)
  expect 3 * usual_washed_out <= washed_out < nymphs / 2
  expect wet.habitat.weather.toll == washed_out
  expect fliers == 0 and usual_fliers >= 10

  run_for(edit wet, 16 * 4)
  expect watch_eight_hours(edit wet).1 >= 10
}

// It hatched here, less than 23¾ hours ago. An hour is 16 beats, and an egg takes 280.
fn is_hatchling(one: Mayfly) -> Bool {
  one.id >= 600 and one.life.is_nymph() and one.life.age < 280 + 380
}

// Whenever Finished rises, at least that many must have gone that weren't hatchlings.
fn watch_hatchlings_for_a_second(edit stream: World) {
  for _ in 0..16 {
    others =
      stream.mayflies.insects.filter_map(one => if is_hatchling(one) { none } else { one.id })
    finished = stream.mayflies.finished
    stream.step(step_seconds)
    expect stream.mayflies.insects.size < capacity
    if stream.mayflies.finished == finished { continue }

    living = Set.of(stream.mayflies.insects.map(one => one.id))
    expect stream.mayflies.finished - finished <= others.count(id => not living.has(id))
  }
}

// With 13 seeds and no yolk, the smallest hatch was 12. With 12 seeds and yolk, each day ended with
// 100 to 1,438 living.
test "left alone for twenty days, the mayflies outlast three to five spates, and no hatchling starves" {
  set_time_limit(5m)
  var stream = World.new(7), spate_days = List<Int>()
  stream.set_trout(TroutCount(each(0, 3, 6)))
  for _ in 0..20 {
    var had_evening_spate = false, fliers = Set<Int>()
    for _ in 0..96 {
      was_in_spate = stream.habitat.weather.is_in_spate()
      watch_hatchlings_for_a_second(edit stream)
      (time, is_in_spate) = (stream.habitat.time, stream.habitat.weather.is_in_spate())
      if is_in_spate and not was_in_spate { spate_days.push(time.day) }
      if is_in_spate and time.is_evening() { had_evening_spate = true }
      if time.is_evening() { fliers.extend(winged_ids(stream)) }
    }

    expect fliers.size >= 5 or had_evening_spate
  }

  expect 3 <= spate_days.size <= 5 and 3 <= spate_days[0] <= 4
  expect stream.mayflies.arrived == 600
}

type Meddling =
  | tap(Spot)
  | grab(Spot)
  | drag(Spot)
  | drop
  | trout(TroutCount)
  | follow(Spot)
  | rain
  | wait

// This reaches well past both banks and both ends.
data Spot { x: u8, y: u8 }

fn Spot.place(self) -> Vec2 { vec2(F32(@x) * 0.8 - 20, F32(@y) * 0.4 - 51) }

fn meddle(edit stream: World, meddling: Meddling) {
  match meddling {
    :tap(spot) => stream.tap(spot.place())
    :grab(spot) => stream.begin_drag(spot.place())
    :drag(spot) => stream.drag(spot.place())
    :drop => stream.end_drag()
    :trout(count) => stream.set_trout(count)
    :follow(spot) => stream.follow_one_near(spot.place())
    :rain => stream.start_spate()
    :wait => run_for(edit stream, 2)
  }
}

test "however the viewer meddles, stones and nymphs stay in the water" (meddlings: [Meddling; 16]) {
  set_time_limit(5m)
  var stream = World.new(7)
  for meddling in meddlings {
    meddle(edit stream, meddling)
    run_for(edit stream, 0.25)
    for one in stream.mayflies.insects {
      expect one.body.at.is_finite() and 0 <= one.body.alarm <= 1
      if one.life.is_nymph() {
        expect channel.from_bank(one.body.at) > -1 and 0 < one.body.at.x <= channel.length
      }
    }

    expect stream.habitat.bed.film.all(thickness => 0 <= thickness <= 1)
    expect stream.habitat.bed.stones.all(stone => channel.from_bank(stone.center) > 2)
    expect stream.habitat.current.velocities.all(velocity => velocity.length() < 100)
  }
}
