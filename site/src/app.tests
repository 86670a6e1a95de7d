import shading { Vec2, vec2 }
import test_tabs { css, open_tab, wait }
import ./looking {
  brightness, color_of, is_blue, is_brown, is_gold, is_green, look, open_stream, point_at, shows,
  shows_dipper, skip,
}
import ./stream/channel
import ./stream/trout { Trout }
import ./stream/world { World }

with test_tabs

fn flank_of(fish: Trout) -> Vec2 {
  fish.at + vec2(-0.3, 0.07).rotate(shading.direction(fish.angle)) * fish.length
}

fn is_clear_of_trout(stream: World, at: Vec2) -> Bool {
  stream.habitat.shoal.fish.all(fish => (flank_of(fish) - at).length() > 12)
}

// Places down the middle of the stream that have no stone or trout.
fn open_water(stream: World) -> List<Vec2> {
  List
    .filled_by(24, k => channel.place(F32(k) * 5 + 20, 0))
    .filter(
      at => stream.habitat.bed.stones.all(stone => stone.outwardness(at) > 1.2)
        and is_clear_of_trout(stream, at)
    )
}

// A place on each stone that has one, where the film is within this range and no nymph is in the
// way.
fn film_patches(stream: World, low: F32, high: F32) -> List<Vec2> {
  bed = stream.habitat.bed
  var patches = List<Vec2>()
  for index, stone in bed.stones {
    spots = List.filled_by(49, k => stone.center + vec2(F32(k % 7 - 3), F32(k / 7 - 3)) * 0.6)
    found = spots.first_where(at => {
      around = [vec2(0, 0), vec2(0.4, 0), vec2(-0.4, 0), vec2(0, 0.4), vec2(0, -0.4)]
      stone.outwardness(at) < 0.6
        and 20 < at.x < 140
        and around.all(step => low <= bed.film_at(index, at + step) <= high)
        and is_clear_of_trout(stream, at)
        and stream.mayflies.insects.all(mayfly => (mayfly.body.at - at).length() > 1)
    })

    if found is some(at) { patches.push(at) }
  }

  patches
}

test "a browser with no GPU is told so" {
  tab = open_tab("/")
  wait(100ms)
  expect tab.is_visible("This page needs WebGPU.")
}

test "the first picture has green stones with bright grazed patches, in blue water" {
  set_time_limit(2m)
  (tab, stream) = (open_stream(), World.new(session.seed))
  look(tab)
  expect not tab.is_visible("This page needs WebGPU.")
  (thick, bare) = (film_patches(stream, 0.8, 1), film_patches(stream, 0, 0.2))
  expect thick.size > 10 and thick.all(at => is_green(color_of(tab, at)))
  expect bare.size > 3 and bare.all(at => brightness(color_of(tab, at)) > 150)

  gaps = open_water(stream)
  expect gaps.size > 3 and gaps.all(at => is_blue(color_of(tab, at)))
  expect is_green(color_of(tab, vec2(80, 40)))
  expect tab.browser_messages() == []
}

test "grown nymphs and trout are drawn where they are" {
  set_time_limit(2m)
  (tab, stream) = (open_stream(), World.new(session.seed))
  look(tab)

  grown = stream.mayflies.insects.filter(
    one => one.life.stage == :clinging
      and one.life.energy > 4000
      and is_clear_of_trout(stream, one.body.at)
  )[..12]
  expect grown.all(one => shows(tab, one.body.at, is_brown))

  trout = stream.habitat.shoal.fish
  expect trout.size == 3
    and trout.all(fish => shows(tab, flank_of(fish), color => color.r > color.g + 10))
}

test "the evening brings a golden hatch, and the night is dark with its eggs and drifters shining" {
  set_time_limit(3m)
  tab = open_stream()
  var stream = World.new(session.seed)
  skip(tab, edit stream, 21)
  look(tab)
  flying = stream.mayflies.insects.filter(one => one.body.height > 0.5 and one.body.at.x > 3)[..10]
  expect flying.all(one => shows(tab, one.body.at, is_gold))

  mossy = brightness(color_of(tab, vec2(80, 36)))
  skip(tab, edit stream, 16)
  look(tab)
  expect 5 < brightness(color_of(tab, vec2(80, 36))) < mossy
  eggs = stream.mayflies.insects.filter(one => one.life.stage == :egg)[..10]
  expect eggs.all(egg => shows(tab, egg.body.at, color => brightness(color) > 130))

  // These have only just let go, so none of them can land while the picture is being taken.
  adrift = stream.mayflies.insects.filter(
    one => one.life.stage == :drifting
      and 0.4 < one.body.seconds_in_stage < 1.1
      and one.body.at.x < 155
  )[..8]
  expect adrift.all(one => shows(tab, one.body.at, color => color.b > 150))
}

test "the dipper starts on the bank, with a dark back and a white bib" {
  set_time_limit(2m)
  (tab, stream) = (open_stream(), World.new(session.seed))
  look(tab)
  expect shows_dipper(tab, stream.habitat.dipper)
}

test "a tap calls the dipper to that place" {
  set_time_limit(2m)
  (tab, goal) = (open_stream(), channel.place(50, 0))
  var stream = World.new(session.seed)
  point_at(tab, goal)
  tab.pointer_down()
  tab.pointer_up()
  stream.tap(goal)
  skip(tab, edit stream, 4)
  look(tab)
  expect (stream.habitat.dipper.at - goal).length() < 1 and shows_dipper(tab, stream.habitat.dipper)
}

test "a dragged stone follows the pointer, and leaves open water behind" {
  set_time_limit(2m)
  tab = open_stream()
  var stream = World.new(session.seed)
  from = film_patches(stream, 0.8, 1).first_where(at => channel.from_bank(at) > 12)
    else panic("no stone")
  to = open_water(stream).first_where(at => (at - from).length() > 30) else panic("no gap")
  point_at(tab, from)
  tab.pointer_down()
  point_at(tab, to)
  wait(500ms)
  look(tab)
  expect shows(tab, to, is_green) and shows(tab, from, is_blue)
}
