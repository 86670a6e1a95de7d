// Helpers that find places in the stream where a test can tell what the picture should show.
import shading { Vec2, vec2 }
import /site/src/stream/channel
import /site/src/stream/trout { Trout }
import /site/src/stream/world { World }

pub fn flank_of(fish: Trout) -> Vec2 {
  fish.at + vec2(-0.3, 0.07).rotate(shading.direction(fish.angle)) * fish.length
}

pub fn is_clear_of_trout(stream: World, at: Vec2) -> Bool {
  stream.habitat.shoal.fish.all(fish => (flank_of(fish) - at).length() > 12)
}

pub fn is_in_plain_sight(stream: World, at: Vec2) -> Bool {
  is_clear_of_trout(stream, at)
    and (stream.habitat.dipper.at - at).length() > 9
    and stream.mayflies.insects.all(mayfly => (mayfly.body.at - at).length() > 1)
}

// Places in the deep part of the stream that have no stone, and nothing else in the way.
pub fn open_water(stream: World) -> List<Vec2> {
  List
    .filled_by(240, k => channel.place(F32(k) * 0.5 + 20, F32(k % 7 - 3) * 0.18))
    .filter(
      at => stream.habitat.bed.stones.all(stone => stone.outwardness(at) > 1.2)
        and is_in_plain_sight(stream, at)
    )
}

// A place on each stone that has one, where the film is within this range and nothing is in the
// way.
pub fn film_patches(stream: World, low: F32, high: F32) -> List<Vec2> {
  bed = stream.habitat.bed
  var patches = List<Vec2>()
  for index, stone in bed.stones {
    spots = List.filled_by(361, k => stone.center + vec2(F32(k % 19 - 9), F32(k / 19 - 9)) * 0.5)
    found = spots.sorted_by(at => (at - stone.center).length()).first_where(at => {
      around = [vec2(0, 0), vec2(0.4, 0), vec2(-0.4, 0), vec2(0, 0.4), vec2(0, -0.4)]
      stone.outwardness(at) < 0.7
        and 15 < at.x < 145
        and around.all(step => low <= bed.film_at(index, at + step) <= high)
        and is_in_plain_sight(stream, at)
    })

    if found is some(at) { patches.push(at) }
  }

  patches
}

// The world doesn't say where the bubbles and the glitter are, and one may hide any single pixel.
pub fn nearly_all(places: [Vec2], is_right: fn(Vec2) -> Bool) -> Bool {
  places.count(is_right) * 10 >= places.size * 9
}
