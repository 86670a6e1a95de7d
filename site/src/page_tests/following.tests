// Tests that the followed mayfly and its ring can be seen.
import math
import random
import shading { Vec2, direction, vec2 }
import test_tabs { BoundingBox, BrowserTab, css, open_blank_tab }
import /site/src/picture/lens { Lens }
import /site/src/picture/tracker { Touch, Tracker }
import /site/src/rules/life { Stage }
import /site/src/stream/world { World }
import ./looking { Visit, areas_of, brightness, panels_of }
import ./windows { a_few_windows, supported_windows }

with test_tabs

// The ring's outer edge is 1.925 units from the mayfly, and is blurred by a pixel.
fn is_in_sight(at: Vec2, view: Lens, window: Vec2, panels: [BoundingBox]) -> Bool {
  camera = view.camera()
  middle = (view.turn((at - camera.top_left) / camera.size) * window).to_f64()
  radius = F64(1.925 * max(window.x, window.y) / camera.size.x) + 1
  ring = BoundingBox {
    x: middle.x - radius,
    y: middle.y - radius,
    width: radius * 2,
    height: radius * 2,
  }

  0 <= ring.x <= F64(window.x) - ring.width
    and 0 <= ring.y <= F64(window.y) - ring.height
    and panels.all(panel => not panel.overlaps(ring))
}

fn expect_in_sight(visit: Visit) {
  expect is_in_sight(visit.followed().body.at, visit.view, visit.window, panels_of(visit.tab))
}

// The tab has drawn the ring just where the twin's view has it, as a thin line that's brighter than
// what's on each side. A bubble or a fleck of foam may hide a part.
fn expect_ring_to_be_drawn(edit visit: Visit) {
  visit.look()
  expect_in_sight(visit)
  at = visit.followed().body.at
  pixel = visit.view.camera().size.x / max(visit.window.x, visit.window.y)
  ways = List.filled_by(8, k => direction(F32(k) * math.tau / 8))
  expect ways.count(way => {
    across =
      [-3, -1, 0, 1, 3].map(k => brightness(visit.color_of(at + way * (1.9 + F32(k) * pixel))))
    across[1..4].any(bright => bright > max(across[0], across[4]) + 10)
  }) >= 6
}

// Along each edge, nothing is black and the picture isn't all of one color.
fn expect_picture_to_fill_window(visit: Visit) {
  far = (visit.window - vec2(1, 1)).to_f64()
  for (start, way) in [((0, 0), (1, 0)), ((0, 0), (0, 1)), ((1, 1), (-1, 0)), ((1, 1), (0, -1))] {
    edge = List.filled_by(10, k => {
      (x, y) = (F64(start.0) + F64(way.0 * k) / 10, F64(start.1) + F64(way.1 * k) / 10)
      brightness(visit.tab.color_at(css("canvas"), x * far.x, y * far.y))
    })

    expect edge.count(bright => bright > 10) >= 8 and Set.of(edge).size > 5
  }
}

test "on a phone, the first nymph that's followed is in sight in every frame of its drift" {
  set_time_limit(8m)
  var visit = Visit.on_touch_screen(375, 667), frames_adrift = 0
  expect visit.follow().id + 1 == 232
  visit.skip(2)
  for frame in 120..360 {
    visit.play_a_frame(frame)
    expect_in_sight(visit)
    if visit.followed().life.stage == :drifting { frames_adrift += 1 }
    if frame == 264 { expect_ring_to_be_drawn(edit visit) }
  }

  expect frames_adrift > 60 and visit.followed().life.stage == :clinging
}

test "a nymph at the foot of the stream is in sight, and the picture fills the window" {
  set_time_limit(8m)
  var visit = Visit.on_touch_screen(375, 667)
  visit.press_pace(:paused)
  visit.pinch(150, 655)
  expect visit.follow().id + 1 == 454
  visit.skip(2)
  expect_ring_to_be_drawn(edit visit)
  expect_picture_to_fill_window(visit)
}

test "so is a nymph on the highest stone, with the phone held either way" {
  set_time_limit(8m)
  (width, height, x, y) = each((375, 667, 150, 5), (667, 375, 5, 190))
  var visit = Visit.on_touch_screen(width, height)
  visit.press_pace(:paused)
  visit.pinch(F64(x), F64(y))
  stones = visit.twin.habitat.bed.stones
  highest = stones.find_where(stone => stone.end() < 13) else panic("no stone")
  expect visit.twin.mayflies.insects.any(one => one.body.stone == highest)
  while visit.follow().body.stone != highest {}
  visit.skip(2)
  expect_ring_to_be_drawn(edit visit)
  expect_picture_to_fill_window(visit)
}

test "a finger that rests on the water doesn't lose a drifter, and calls the dipper where it fell" {
  set_time_limit(8m)
  var visit = Visit.on_touch_screen(375, 667)
  _ = visit.follow()
  visit.skip(3)
  pressed = visit.view.place_under(vec2(0.8, 0.3))
  visit.tab.finger_down(css("canvas"), 0.8 * 375, 0.3 * 667)
  visit.touch = :pressed(pressed)
  visit.skip(2)
  expect (visit.view.place_under(vec2(0.8, 0.3)) - pressed).length() > 5
  expect_ring_to_be_drawn(edit visit)

  visit.tab.finger_up()
  visit.touch = :idle
  visit.twin.tap(pressed)
  visit.send_trout_away()
  visit.skip(4)
  visit.press_pace(:paused)
  visit.show_whole_stream()
  visit.skip(3)
  visit.look()
  expect (visit.twin.habitat.dipper.at - pressed).length() < 1 and visit.shows_dipper()
}

// ## The view alone, among panels that were measured on the page

data Watcher {
  window: Vec2,
  panels: List<BoundingBox>,
  view: Lens,
  tracking: Tracker = Tracker.new(),
}

fn tab_with_a_card(has_touch_screen: Bool) -> BrowserTab {
  tab = open_blank_tab()
  if has_touch_screen { tab.add_touch_screen() }
  tab.visit("/")
  tab.click("Follow a nymph")
  tab
}

// At a zoom of 1, Follow chooses its own.
fn Watcher.new(tab: BrowserTab, width: Int, height: Int, zoom: F32) -> Watcher {
  tab.resize(width, height)
  window = vec2(F32(width), F32(height))
  Watcher { window, panels: panels_of(tab), view: Lens { aspect: window.x / window.y, zoom } }
}

fn Watcher.start_following(edit self) { @tracking.start_following(@view) }

fn Watcher.zoom_by(edit self, scale: F32) { @tracking.zoom_by(edit @view, scale) }

fn Watcher.pinch(edit self, from: Vec2, to: Vec2, scale: F32) {
  @tracking.pinch(edit @view, from, to, scale)
}

fn Watcher.step(edit self, at: Vec2, touch: Touch = :idle) {
  @tracking.clearing.fit(@window, areas_of(@panels))
  @tracking.step(edit @view, at, touch)
}

fn Watcher.sees(self, at: Vec2) -> Bool { is_in_sight(at, @view, @window, @panels) }

fn Watcher.expect_to_arrive(edit self, at: Vec2) {
  for _ in 0..120 { @step(at) }
  expect @sees(at)
}

test "through two days and a spate, one mayfly after another is in sight for as long as it lives" {
  set_time_limit(8m)
  tab = tab_with_a_card(true)
  var watchers = List<Watcher>()
  for (width, height) in a_few_windows {
    for zoom in [1, 6] { watchers.push(Watcher(tab, width, height, F32(zoom))) }
  }

  speed = each(1, 4)
  var stream = World.new(7), frames_followed = 0, stages = Set<Stage>()
  for frame in 0..2 * 96 * 60 / speed {
    if frame == 32 * 60 / speed { stream.start_spate() }

    // The viewer tires of one that has stayed put for four hours, unless it's ready for wings.
    is_dull = stream.followed() is some(one)
      and one.mayfly.life.stage == :clinging
      and not one.mayfly.life.is_ready_for_wings()
      and frames_followed > 120 + 16 * 60 / speed
    if frame == 0 or is_dull or stream.followed()?.fate is not none {
      stream.follow_one_near(watchers[0].view.middle())
      for edit watcher in watchers { watcher.start_following() }
      frames_followed = 0
    }

    stream.step(F32(speed) / 60)
    frames_followed += 1
    followed = stream.followed() else panic("none is followed")
    for edit watcher in watchers { watcher.step(followed.mayfly.body.at) }
    if frames_followed >= 120 and followed.fate is none {
      expect watchers.all(watcher => watcher.sees(followed.mayfly.body.at))
      stages.add(followed.mayfly.life.stage)

      // Before noon the dipper is sent after it, so that some let go even in a hurry.
      if stream.habitat.time.hour < 12 { stream.lead_dipper(followed.mayfly.body.at) }
    }
  }

  expect [Stage.clinging, :drifting, :winged].filter(stage => not stages.has(stage)) == []
}

// These are past the farthest that a mayfly can get, and each leg of the tour takes a second.
const tour = [vec2(161, 38), vec2(-2, 38), vec2(161, -38), vec2(-2, -38), vec2(-2, 38), vec2(80, 0)]

fn expect_to_keep_up(edit watcher: Watcher, touch: Touch) {
  watcher.expect_to_arrive(tour[0])
  for leg in 1..tour.size {
    for frame in 1..=60 {
      at = tour[leg - 1].mix(tour[leg], F32(frame) / 60)
      watcher.step(at, touch: touch)
      expect watcher.sees(at)

      // The scenery runs 60 units past each end. Only a very wide window shows more, as it does
      // of the whole stream.
      (camera, whole) = (watcher.view.camera(), Lens { aspect: watcher.view.aspect }.camera())
      past_an_end = max(-camera.top_left.x, camera.top_left.x + camera.size.x - 160)
      expect past_an_end < max(60, -whole.top_left.x)
    }
  }
}

fn expect_to_keep_up_in_any_window(tab: BrowserTab) {
  for (width, height) in supported_windows() {
    for zoom in [1, 6] {
      var watcher = Watcher(tab, width, height, F32(zoom))
      watcher.start_following()
      expect_to_keep_up(edit watcher, :idle)
      expect_to_keep_up(edit watcher, :pressed(vec2(80, 0)))
    }
  }
}

test "in any window a mayfly is in sight, wherever it goes and however fast, even during a tap" {
  set_time_limit(8m)
  expect_to_keep_up_in_any_window(tab_with_a_card(each(false, true)))
}

test "in a hurry, at the closest zoom, one that takes wing is in sight by its shorter card" {
  set_time_limit(10m)
  var visit = Visit.on_touch_screen(320, 480)
  visit.skip(12)
  visit.pinch(160, 240, from: 16, to: 96)
  while not visit.follow().life.is_ready_for_wings() {}
  visit.skip(2)
  visit.press_pace(:hurried)
  for _ in 0..30 {
    visit.play(1)
    expect_in_sight(visit)
  }

  expect visit.followed().life.stage == :winged and visit.view.zoom == 6
  expect_ring_to_be_drawn(edit visit)
  visit.press_pace(:paused)
  expect_to_keep_up_in_any_window(visit.tab)
}

type Act = choose | zoom_in | zoom_out_and_back | pinch | resize | drag

test "the view holds still in a drag, and arrives in two seconds whatever the viewer has done" {
  set_time_limit(8m)
  tab = tab_with_a_card(true)
  windows = a_few_windows.map(size => Watcher(tab, size.0, size.1, 1))
  var watcher = copy windows[0], rng = random.new(1)
  watcher.start_following()
  watcher.expect_to_arrive(vec2(80, 0))
  for _ in 0..2000 {
    (act, amount) = (Act.all[rng.below(Act.all.size)], rng.below(256))
    at = vec2(F32(rng.below(161)), F32(rng.below(73) - 36))
    match act {
      :choose => {
        watcher.view.zoom = 1 + F32(amount) / 51
        watcher.start_following()
      }
      :zoom_in => watcher.zoom_by(1.5)
      :zoom_out_and_back => {
        watcher.zoom_by(1 / 3.375)
        for _ in 0..amount { watcher.step(at) }
        watcher.zoom_by(3.375)
      }
      :pinch => watcher.pinch(vec2(0.5, 0.5), vec2(F32(amount) / 255, 0.1), 1.2)
      :resize => {
        other = windows[amount % windows.size]
        (watcher.window, watcher.panels, watcher.view.aspect) =
          (other.window, other.panels, other.view.aspect)
      }
      :drag => {
        camera = watcher.view.camera()
        for _ in 0..amount { watcher.step(at, touch: :dragging) }
        expect watcher.view.camera() == camera
      }
    }

    watcher.expect_to_arrive(at)
  }
}
