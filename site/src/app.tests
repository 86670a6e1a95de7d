import shading { Vec2, vec2 }
import test_tabs { TestColor, css, open_tab, wait }
import extra/gestures
import ./looking { Visit, brightness, is_blue, is_brown, is_gold, is_green, is_yellow }
import ./picture/light { Light }
import ./picture/spate { Spate }
import ./stream/body { Mayfly }
import ./stream/channel
import ./stream/habitat
import ./stream/trout { Trout }
import ./stream/world { World }

with test_tabs

fn flank_of(fish: Trout) -> Vec2 {
  fish.at + vec2(-0.3, 0.07).rotate(shading.direction(fish.angle)) * fish.length
}

fn is_clear_of_trout(stream: World, at: Vec2) -> Bool {
  stream.habitat.shoal.fish.all(fish => (flank_of(fish) - at).length() > 12)
}

fn is_in_plain_sight(stream: World, at: Vec2) -> Bool {
  is_clear_of_trout(stream, at)
    and (stream.habitat.dipper.at - at).length() > 9
    and stream.mayflies.insects.all(mayfly => (mayfly.body.at - at).length() > 1)
}

// Places in the deep part of the stream that have no stone, and nothing else in the way.
fn open_water(stream: World) -> List<Vec2> {
  List
    .filled_by(240, k => channel.place(F32(k) * 0.5 + 20, F32(k % 7 - 3) * 0.18))
    .filter(
      at => stream.habitat.bed.stones.all(stone => stone.outwardness(at) > 1.2)
        and is_in_plain_sight(stream, at)
    )
}

// A place on each stone that has one, where the film is within this range and nothing is in the
// way.
fn film_patches(stream: World, low: F32, high: F32) -> List<Vec2> {
  bed = stream.habitat.bed
  var patches = List<Vec2>()
  for index, stone in bed.stones {
    spots = List.filled_by(361, k => stone.center + vec2(F32(k % 19 - 9), F32(k / 19 - 9)) * 0.5)
    found = spots.sorted_by(at => (at - stone.center).length()).first_where(at => {
      around = [vec2(0, 0), vec2(0.4, 0), vec2(-0.4, 0), vec2(0, 0.4), vec2(0, -0.4)]
      stone.outwardness(at) < 0.7
        and 15 < at.x < 145
        and around.all(step => low <= bed.film_at(index, at + step) <= high)
        and is_in_plain_sight(stream, at)
    })

    if found is some(at) { patches.push(at) }
  }

  patches
}

// The world doesn't say where the bubbles and the glitter are, and one may hide any single pixel.
fn nearly_all(places: [Vec2], is_right: fn(Vec2) -> Bool) -> Bool {
  places.count(is_right) * 10 >= places.size * 9
}

test "a browser with no GPU is told so" {
  tab = open_tab("/")
  wait(100ms)
  expect tab.is_visible("This page needs WebGPU.")
}

test "the first picture has green stones with bright grazed patches, in blue water" {
  set_time_limit(5m)
  var visit = Visit()
  visit.look()
  expect not visit.tab.is_visible("This page needs WebGPU.")
  (thick, bare) = (film_patches(visit.twin, 0.8, 1), film_patches(visit.twin, 0, 0.2))
  gaps = open_water(visit.twin)

  // Twelve runs had at least 7 bare patches, and there were over 35 of each of the others.
  expect thick.size > 20 and bare.size > 3 and gaps.size > 20
  expect nearly_all(thick, at => is_green(visit.color_of(at)))
  expect nearly_all(gaps, at => is_blue(visit.color_of(at)))

  // Thick film has a brightness of about 90. Bare rock has from 146 to 224, by its stone and shade.
  expect nearly_all(thick, at => brightness(visit.color_of(at)) < 125)
  expect bare.all(at => brightness(visit.color_of(at)) > 125)
  expect bare.sum(at => brightness(visit.color_of(at))) > bare.size * 150
  expect is_green(visit.color_of(vec2(80, 40)))
  expect visit.tab.browser_messages() == []
}

test "grown nymphs and trout are drawn where they are" {
  set_time_limit(5m)
  var visit = Visit()
  visit.look()

  grown = visit.twin.mayflies.insects.filter(
    one => one.life.stage == :clinging
      and one.life.energy > 4000
      and is_clear_of_trout(visit.twin, one.body.at)
  )[..12]
  expect grown.all(one => visit.shows(one.body.at, is_brown))

  trout = visit.twin.habitat.shoal.fish
  expect trout.size == 3
    and trout.all(fish => visit.shows(flank_of(fish), color => color.r > color.g + 10))
}

test "the evening brings a golden hatch, and the night is dark with its eggs and drifters shining" {
  set_time_limit(8m)
  var visit = Visit()
  visit.skip(21)
  visit.look()
  flying =
    visit.twin.mayflies.insects.filter(one => one.body.height > 0.5 and one.body.at.x > 3)[..10]
  expect flying.all(one => visit.shows(one.body.at, is_gold))

  mossy = brightness(visit.color_of(vec2(80, 36)))
  visit.skip(9)
  visit.look()
  spent = visit.twin.habitat.spent.filter(adult => 1 < adult.age < 2.5)[..4]
  expect spent.all(adult => visit.shows(adult.at, color => color.r > color.b + 30))

  visit.skip(7)
  visit.look()
  expect 5 < brightness(visit.color_of(vec2(80, 36))) < mossy
  eggs = visit.twin.mayflies.insects.filter(one => one.life.stage == :egg)[..10]
  expect eggs.all(egg => visit.shows(egg.body.at, color => brightness(color) > 130))

  // These have only just let go, so none of them can land while the picture is being taken.
  adrift = visit.twin.mayflies.insects.filter(
    one => one.life.stage == :drifting
      and 0.4 < one.body.seconds_in_stage < 1.1
      and one.body.at.x < 155
  )
  expect adrift.size >= 4 and adrift.all(one => visit.shows(one.body.at, color => color.b > 150))
}

test "the dipper starts on the bank, with a dark back and a white bib" {
  set_time_limit(5m)
  var visit = Visit()
  visit.look()
  expect visit.shows_dipper()
}

test "a tap calls the dipper to that place" {
  set_time_limit(5m)
  var visit = Visit()
  visit.send_trout_away()
  goal = channel.place(50, 0)
  visit.tap(goal)
  visit.skip(4)
  visit.look()
  expect (visit.twin.habitat.dipper.at - goal).length() < 1 and visit.shows_dipper()
}

test "a dragged stone follows the pointer, even in a pause, and leaves open water behind" {
  set_time_limit(5m)
  var visit = Visit()
  from = film_patches(visit.twin, 0.8, 1).first_where(at => channel.from_bank(at) > 12)
    else panic("no stone")
  to = open_water(visit.twin).first_where(at => (at - from).length() > 30) else panic("no gap")
  visit.tab.click("Pause")
  visit.point_at(from)
  visit.tab.pointer_down()
  visit.point_at(to)
  visit.skip(1)
  visit.look()
  expect visit.shows(to, is_green) and visit.shows(from, is_blue)
}

test "an arrow key walks the dipper" {
  set_time_limit(5m)
  var visit = Visit()
  visit.send_trout_away()

  // The slider now has the focus, and would keep the arrow keys for itself.
  for _ in 0..2 {
    visit.tab.press_in("Pause", "down")
    visit.twin.lead_dipper(visit.twin.habitat.dipper.at + vec2(0, 9))
    visit.skip(1)
  }

  visit.skip(3)
  visit.look()
  expect visit.shows_dipper()
}

test "the keys lift the stone that's nearest the dipper, carry it, and put it down" {
  set_time_limit(5m)
  var visit = Visit()
  bird = visit.twin.habitat.dipper.at
  stone = visit.twin.habitat.bed.stones.min_by(one => (one.center - bird).length() - one.radius)
    else panic("no stone")
  visit.tab.click("Pause")
  visit.look()
  expect not is_blue(visit.color_of(stone.center))

  // Once the stone is down, the arrows can't bring it back.
  for key in ["s", "down", "down", "down", "down", "s", "up", "up", "up", "up"] {
    visit.tab.press(key)
    wait(200ms)
  }

  visit.look()
  expect visit.shows(stone.center, is_blue)
}

test "the keys zoom in on the dipper, and out again" {
  set_time_limit(5m)
  var visit = Visit()
  visit.tab.click("Pause")
  visit.tab.key_down("i")
  for _ in 0..2 { visit.tab.key_repeat("i") }
  visit.tab.key_up("i")
  visit.tab.press("o")
  (visit.view.zoom, visit.view.focus) = (2.25, visit.twin.habitat.dipper.at)
  visit.look()
  expect visit.shows_dipper()
}

test "the world is kept while the GPU is lost, and is drawn again when it's back" {
  set_time_limit(5m)
  var visit = Visit()
  visit.skip(2)
  visit.tab.lose_gpu(missing_for: 3s)
  wait(3900ms)

  // The page asks for a GPU every two seconds, and draws the ground in its first frame.
  visit.tab.set_gpu_drawing(true)
  wait(150ms)
  expect visit.tab.is_visible("Day 1, 14:30") and is_green(visit.color_of(vec2(80, 40)))
}

test "the world waits while its tab is hidden" {
  set_time_limit(5m)
  var visit = Visit()
  visit.skip(2)
  visit.tab.hide()
  wait(1m)
  visit.tab.show()
  wait(100ms)
  expect visit.tab.is_visible("Day 1, 14:30")
}

test "the wheel zooms in on the place under the pointer" {
  set_time_limit(5m)
  var visit = Visit()
  visit.point_at(vec2(80, 0))
  visit.tab.scroll_by(css("canvas"), 0.0, -200.0)
  visit.view.zoom = F32(gestures.wheel(PointerEvent { dy: -200.0 }, always_zooms: true).scale)
  visit.look()
  expect visit.view.zoom > 1.2 and visit.shows_dipper()
}

test "sunlit ferns stand out from the dark moss" {
  set_time_limit(5m)
  var visit = Visit()
  visit.look()
  line = List.filled_by(60, k => vec2(F32(k) * 0.9 + 100, 33))
  expect line.any(at => is_green(visit.color_of(at)) and visit.color_of(at).g > 140)
}

test "a tap sends a ring out over the water" {
  set_time_limit(5m)
  var visit = Visit()
  at = open_water(visit.twin).last() else panic("no gap")
  visit.tap(at)
  for _ in 0..3 { visit.look() }

  ring = visit.twin.habitat.splashes.last() else panic("no splash")
  crest = ring.radius * (ring.age / habitat.splash_seconds).sqrt() - 0.26
  for way in [vec2(1, 0), vec2(0, 1), vec2(-1, 0), vec2(0, -1)] {
    expect visit.shows(ring.at + way * crest, color => color.r > 160)
  }
}

// ## Spates

// Places on the surface, away from its white ends, where the water's speed is within this range.
fn water_running_at(stream: World, low: F32, high: F32) -> List<Vec2> {
  List
    .filled_by(12_000, k => channel.place(20 + F32(k) * 0.01, F32(k % 41 - 20) * 0.04))
    .filter(
      at => low < stream.habitat.current_at(at).length() < high and is_in_plain_sight(stream, at)
    )
}

// How brightly rain should be ringing a place, in a window where a unit is six pixels.
fn rain_at(stream: World, at: Vec2) -> F32 {
  light = Light.new(stream.habitat.time, 1, stream.seconds, 1.0 / 6.0)
  Spate.new(stream.habitat.weather, 0).rings(at, light)
}

fn spread_over(places: [Vec2], count: Int) -> List<Vec2> {
  List.filled_by(count, k => places[k * places.size / count])
}

fn is_white(color: TestColor, least: Int) -> Bool { min(color.r, min(color.g, color.b)) > least }

fn is_peaty(color: TestColor) -> Bool { color.r > color.g > color.b }

// No stone is this red.
fn is_russet(color: TestColor) -> Bool { color.r * 10 > color.g * 14 }

test "a spate's height shows rain, brown water, and white where it's fast, by day and by night" {
  set_time_limit(8m)
  (seconds_before, white, ringed) = each((0, 130, 110), (28, 95, 70))
  var visit = Visit()
  visit.skip(seconds_before)
  visit.press_rain()
  visit.skip(9)
  visit.look()
  stream = visit.twin
  (shelter, fast) = (water_running_at(stream, 0, 15), water_running_at(stream, 18, 99))

  whites = [shelter, fast].map(places => {
    dry = spread_over(places.filter(at => rain_at(stream, at) == 0), 150)
    dry.count(at => is_white(visit.color_of(at), white))
  })

  expect whites[0] <= 3 and 12 < whites[1] < 60

  // Thick film is too dark to pass for a ring.
  bed = stream.habitat.bed
  film = shelter.filter(at => bed.stone_at(at) is some(on) and bed.film_at(on, at) > 0.7)
  rings = film.filter(at => rain_at(stream, at) > 0.4)
  is_ringed = spread_over(film, 40).map(at => brightness(visit.color_of(at)) > ringed)
  expect rings.size >= 5 and is_ringed.count(is_so => is_so) < 8
  expect nearly_all(rings, at => visit.shows(at, color => brightness(color) > ringed))

  (gaps, green) = (open_water(stream), film_patches(stream, 0.8, 1))
  nymphs = stream.mayflies.insects
    .filter(
      one => one.life.energy > 3000 and one.life.stage == :clinging and one.body.stone is not none
    )
    .map(one => one.body.at)
    .filter(at => is_clear_of_trout(stream, at))
  expect gaps.size > 20 and green.size > 10 and nymphs.size > 30
  expect gaps.count(at => visit.shows(at, is_peaty)) * 4 > gaps.size * 3
  expect green.count(at => visit.shows(at, is_green)) * 4 > green.size * 3
  expect spread_over(nymphs, 30).count(at => visit.shows(at, is_russet)) > 20
  expect visit.tab.browser_messages() == []
}

test "a spate dulls the sky, and the water is blue again afterward" {
  set_time_limit(8m)
  var visit = Visit()
  visit.look()
  ferns = List.filled_by(60, k => vec2(F32(k) * 0.9 + 100, 33))
  sunlit = ferns.sum(at => brightness(visit.color_of(at)))
  visit.press_rain()
  visit.skip(6)
  visit.look()
  expect ferns.sum(at => brightness(visit.color_of(at))) * 10 < sunlit * 9

  visit.skip(27)
  visit.look()
  expect nearly_all(open_water(visit.twin), at => is_blue(visit.color_of(at)))
}

// ## Yolk

// It's holding on, with no egg, other nymph or hunter near enough to confuse a close look.
fn is_alone(stream: World, one: Mayfly) -> Bool {
  one.life.stage == :clinging
    and 15 < one.body.at.x < 145
    and is_clear_of_trout(stream, one.body.at)
    and (stream.habitat.dipper.at - one.body.at).length() > 9
    and stream.mayflies.insects.count(other => (other.body.at - one.body.at).length() < 0.9) == 1
}

// An hour is 16 beats, and an egg takes 280. This allows half an hour more.
fn hatched_hours_ago(one: Mayfly, hours: Int) -> Bool {
  one.id >= 600 and 0 <= one.life.age - 280 - hours * 16 < 8
}

// Waits for a nymph like this by day, and counts the yellow pixels around its thorax at the closest
// zoom, where a unit is 36 of them. `is_wanted` is also given the film that it's on.
fn yellow_on_next(edit visit: Visit, is_wanted: fn(Mayfly, F32) -> Bool) -> Int {
  for _ in 0..200 {
    (bed, is_day) = (visit.twin.habitat.bed, visit.twin.habitat.time.light() == 1)
    found = visit.twin.mayflies.insects.first_where(
      one => one.body.stone is some(on)
        and is_wanted(one, bed.film_at(on, one.body.at))
        and is_alone(visit.twin, one)
    )
    if is_day and found is some(nymph) {
      return yellow_around(edit visit, nymph.body.at + nymph.body.heading * 0.1)
    }

    visit.skip(1)
  }

  panic("no such nymph")
}

fn yellow_around(edit visit: Visit, place: Vec2) -> Int {
  visit.tab.press("p")
  visit.look_closely_at(place)
  pixels = List.filled_by(19 * 19, k => place + vec2(F32(k % 19 - 9), F32(k / 19 - 9)) / 36)
  yellow = pixels.count(at => is_yellow(visit.color_of(at)))
  visit.tab.press("p")
  yellow
}

test "close up, yolk is a yellow spot on film or rock, which shrinks and is gone in a day" {
  set_time_limit(32m)
  var visit = Visit()
  expect yellow_on_next(edit visit, (one, _) => one.id < 600) == 0

  // A whole yolk covers about 70 pixels.
  on_film = yellow_on_next(edit visit, (one, film) => hatched_hours_ago(one, 0) and film > 0.7)
  on_rock = yellow_on_next(edit visit, (one, film) => hatched_hours_ago(one, 0) and film < 0.15)
  expect 45 < on_film < 100 and 45 < on_rock < 100

  // This one is nearly twice as long by now, and its spot mustn't have grown with it.
  grown =
    yellow_on_next(edit visit, (one, _) => hatched_hours_ago(one, 18) and one.life.energy > 4000)
  expect 5 < grown < min(on_film, on_rock) / 2
  expect yellow_on_next(edit visit, (one, _) => hatched_hours_ago(one, 25)) == 0
}
