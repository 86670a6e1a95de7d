// Tests that the followed mayfly and its ring can be seen.
import math
import shading { Vec2, direction, vec2 }
import test_tabs { BoundingBox, BrowserTab, css }
import ./looking { Visit, brightness }
import ./picture/lens { Lens }

with test_tabs

fn panels_of(tab: BrowserTab) -> List<BoundingBox> {
  tab.bounding_boxes(css(".heading, .panel")).filter(box => box.width > 0)
}

// The ring's outer edge is 1.925 units from the mayfly, and is blurred by a pixel.
fn is_in_sight(at: Vec2, view: Lens, window: Vec2, panels: [BoundingBox]) -> Bool {
  camera = view.camera()
  middle = (view.turn((at - camera.top_left) / camera.size) * window).to_f64()
  radius = F64(1.925 * max(window.x, window.y) / camera.size.x) + 1
  ring = BoundingBox {
    x: middle.x - radius,
    y: middle.y - radius,
    width: radius * 2,
    height: radius * 2,
  }

  0 <= ring.x <= F64(window.x) - ring.width
    and 0 <= ring.y <= F64(window.y) - ring.height
    and panels.all(panel => not panel.overlaps(ring))
}

fn expect_in_sight(visit: Visit) {
  expect is_in_sight(visit.followed().body.at, visit.view, visit.window, panels_of(visit.tab))
}

// The tab has drawn the ring just where the twin's view has it, as a thin line that's brighter than
// what's on each side. A bubble or a fleck of foam may hide a part.
fn expect_ring_to_be_drawn(edit visit: Visit) {
  visit.look()
  expect_in_sight(visit)
  at = visit.followed().body.at
  pixel = visit.view.camera().size.x / max(visit.window.x, visit.window.y)
  ways = List.filled_by(8, k => direction(F32(k) * math.tau / 8))
  expect ways.count(way => {
    across =
      [-3, -1, 0, 1, 3].map(k => brightness(visit.color_of(at + way * (1.9 + F32(k) * pixel))))
    across[1..4].any(bright => bright > max(across[0], across[4]) + 10)
  }) >= 6
}

// Along each edge, nothing is black and the picture isn't all of one color.
fn expect_picture_to_fill_window(visit: Visit) {
  far = (visit.window - vec2(1, 1)).to_f64()
  for (start, way) in [((0, 0), (1, 0)), ((0, 0), (0, 1)), ((1, 1), (-1, 0)), ((1, 1), (0, -1))] {
    edge = List.filled_by(10, k => {
      (x, y) = (F64(start.0) + F64(way.0 * k) / 10, F64(start.1) + F64(way.1 * k) / 10)
      brightness(visit.tab.color_at(css("canvas"), x * far.x, y * far.y))
    })

    expect edge.count(bright => bright > 10) >= 8 and Set.of(edge).size > 5
  }
}

test "on a phone, the first nymph that's followed is in sight in every frame of its drift" {
  set_time_limit(8m)
  var visit = Visit.on_touch_screen(375, 667), frames_adrift = 0
  expect visit.follow().id + 1 == 232
  visit.skip(2)
  for frame in 120..360 {
    visit.play_a_frame(frame)
    expect_in_sight(visit)
    if visit.followed().life.stage == :drifting { frames_adrift += 1 }
    if frame == 264 { expect_ring_to_be_drawn(edit visit) }
  }

  expect frames_adrift > 60 and visit.followed().life.stage == :clinging
}

test "a nymph at the foot of the stream is in sight, and the picture fills the window" {
  set_time_limit(8m)
  var visit = Visit.on_touch_screen(375, 667)
  visit.press_pace(:paused)
  visit.pinch(150, 655)
  expect visit.follow().id + 1 == 454
  visit.skip(2)
  expect_ring_to_be_drawn(edit visit)
  expect_picture_to_fill_window(visit)
}

test "so is a nymph on the highest stone, with the phone held either way" {
  set_time_limit(8m)
  (width, height, x, y) = each((375, 667, 150, 5), (667, 375, 5, 190))
  var visit = Visit.on_touch_screen(width, height)
  visit.press_pace(:paused)
  visit.pinch(F64(x), F64(y))
  stones = visit.twin.habitat.bed.stones
  highest = stones.find_where(stone => stone.end() < 13) else panic("no stone")
  expect visit.twin.mayflies.insects.any(one => one.body.stone == highest)
  while visit.follow().body.stone != highest {}
  visit.skip(2)
  expect_ring_to_be_drawn(edit visit)
  expect_picture_to_fill_window(visit)
}
