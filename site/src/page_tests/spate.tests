// Tests of how a spate looks.
import shading { Vec2, vec2 }
import test_tabs { TestColor }
import /site/src/picture/light { Light }
import /site/src/picture/spate { Spate }
import /site/src/stream/channel
import /site/src/stream/world { World }
import ./looking { Visit, brightness, is_blue, is_green }
import ./places { film_patches, is_clear_of_trout, is_in_plain_sight, nearly_all, open_water }

with test_tabs

// Places on the surface, away from its white ends, where the water's speed is within this range.
fn water_running_at(stream: World, low: F32, high: F32) -> List<Vec2> {
  List
    .filled_by(12_000, k => channel.place(20 + F32(k) * 0.01, F32(k % 41 - 20) * 0.04))
    .filter(
      at => low < stream.habitat.current_at(at).length() < high and is_in_plain_sight(stream, at)
    )
}

// How brightly rain should be ringing a place, in a window where a unit is six pixels.
fn rain_at(stream: World, at: Vec2) -> F32 {
  light = Light.new(stream.habitat.time, 1, stream.seconds, 1.0 / 6.0)
  Spate.new(stream.habitat.weather).rings(at, light)
}

fn spread_over(places: [Vec2], count: Int) -> List<Vec2> {
  List.filled_by(count, k => places[k * places.size / count])
}

fn is_white(color: TestColor, least: Int) -> Bool { min(color.r, min(color.g, color.b)) > least }

fn is_peaty(color: TestColor) -> Bool { color.r > color.g > color.b }

// No stone is this red.
fn is_russet(color: TestColor) -> Bool { color.r * 10 > color.g * 14 }

test "a spate's height shows rain, brown water, and white where it's fast, by day and by night" {
  set_time_limit(8m)
  (seconds_before, white, ringed) = each((0, 130, 110), (28, 95, 70))
  var visit = Visit()
  visit.skip(seconds_before)
  visit.press_rain()
  visit.skip(9)
  visit.look()
  stream = visit.twin
  (shelter, fast) = (water_running_at(stream, 0, 15), water_running_at(stream, 18, 99))

  whites = [shelter, fast].map(places => {
    dry = spread_over(places.filter(at => rain_at(stream, at) == 0), 150)
    dry.count(at => is_white(visit.color_of(at), white))
  })

  expect whites[0] <= 3 and 12 < whites[1] < 60

  // Thick film is too dark to pass for a ring.
  bed = stream.habitat.bed
  film = shelter.filter(at => bed.stone_at(at) is some(on) and bed.film_at(on, at) > 0.7)
  rings = film.filter(at => rain_at(stream, at) > 0.4)
  is_ringed = spread_over(film, 40).map(at => brightness(visit.color_of(at)) > ringed)
  expect rings.size >= 5 and is_ringed.count(is_so => is_so) < 8
  expect nearly_all(rings, at => visit.shows(at, color => brightness(color) > ringed))

  (gaps, green) = (open_water(stream), film_patches(stream, 0.8, 1))
  nymphs = stream.mayflies.insects
    .filter(
      one => one.life.energy > 3000 and one.life.stage == :clinging and one.body.stone is not none
    )
    .map(one => one.body.at)
    .filter(at => is_clear_of_trout(stream, at))
  expect gaps.size > 20 and green.size > 10 and nymphs.size > 30
  expect gaps.count(at => visit.shows(at, is_peaty)) * 4 > gaps.size * 3
  expect green.count(at => visit.shows(at, is_green)) * 4 > green.size * 3
  expect spread_over(nymphs, 30).count(at => visit.shows(at, is_russet)) > 20
  expect visit.tab.browser_messages() == []
}

test "a spate dulls the sky, and the water is blue again afterward" {
  set_time_limit(8m)
  var visit = Visit()
  visit.look()
  ferns = List.filled_by(60, k => vec2(F32(k) * 0.9 + 100, 33))
  sunlit = ferns.sum(at => brightness(visit.color_of(at)))
  visit.press_rain()
  visit.skip(6)
  visit.look()
  expect ferns.sum(at => brightness(visit.color_of(at))) * 10 < sunlit * 9

  visit.skip(27)
  visit.look()
  expect nearly_all(open_water(visit.twin), at => is_blue(visit.color_of(at)))
}
