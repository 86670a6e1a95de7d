// Tests of how a hatchling's yolk looks.
import shading { Vec2, vec2 }
import test_tabs
import /site/src/stream/body { Mayfly }
import /site/src/stream/world { World }
import ./looking { Visit, is_yellow }
import ./places { is_clear_of_trout }

with test_tabs

// It's holding on, with no egg, other nymph or hunter near enough to confuse a close look.
fn is_alone(stream: World, one: Mayfly) -> Bool {
  one.life.stage == :clinging
    and 15 < one.body.at.x < 145
    and is_clear_of_trout(stream, one.body.at)
    and (stream.habitat.dipper.at - one.body.at).length() > 9
    and stream.mayflies.insects.count(other => (other.body.at - one.body.at).length() < 0.9) == 1
}

// An hour is 16 beats, and an egg takes 280. This allows half an hour more.
fn hatched_hours_ago(one: Mayfly, hours: Int) -> Bool {
  one.id >= 600 and 0 <= one.life.age - 280 - hours * 16 < 8
}

// Waits for a nymph like this by day, and counts the yellow pixels around its thorax at the closest
// zoom, where a unit is 36 of them. `is_wanted` is also given the film that it's on.
fn yellow_on_next(edit visit: Visit, is_wanted: fn(Mayfly, F32) -> Bool) -> Int {
  for _ in 0..200 {
    (bed, is_day) = (visit.twin.habitat.bed, visit.twin.habitat.time.light() == 1)
    found = visit.twin.mayflies.insects.first_where(
      one => one.body.stone is some(on)
        and is_wanted(one, bed.film_at(on, one.body.at))
        and is_alone(visit.twin, one)
    )
    if is_day and found is some(nymph) {
      return yellow_around(edit visit, nymph.body.at + nymph.body.heading * 0.1)
    }

    visit.skip(1)
  }

  panic("no such nymph")
}

fn yellow_around(edit visit: Visit, place: Vec2) -> Int {
  visit.press_pace(:paused)
  visit.look_closely_at(place)
  pixels = List.filled_by(19 * 19, k => place + vec2(F32(k % 19 - 9), F32(k / 19 - 9)) / 36)
  yellow = pixels.count(at => is_yellow(visit.color_of(at)))
  visit.press_pace(:paused)
  yellow
}

test "close up, yolk is a yellow spot on film or rock, which shrinks and is gone in a day" {
  set_time_limit(32m)
  var visit = Visit()
  expect yellow_on_next(edit visit, (one, _) => one.id < 600) == 0

  // A whole yolk covers about 70 pixels.
  on_film = yellow_on_next(edit visit, (one, film) => hatched_hours_ago(one, 0) and film > 0.7)
  on_rock = yellow_on_next(edit visit, (one, film) => hatched_hours_ago(one, 0) and film < 0.15)
  expect 45 < on_film < 100 and 45 < on_rock < 100

  // This one is nearly twice as long by now, and its spot mustn't have grown with it.
  grown =
    yellow_on_next(edit visit, (one, _) => hatched_hours_ago(one, 18) and one.life.energy > 4000)
  expect 5 < grown < min(on_film, on_rock) / 2
  expect yellow_on_next(edit visit, (one, _) => hatched_hours_ago(one, 25)) == 0
}
