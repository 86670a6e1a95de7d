// Tests of the mouse and of fingers on the stream.
import shading { Vec2, vec2 }
import test_tabs { BrowserTab, css }
import extra/gestures
import /site/src/stream/channel
import /site/src/stream/habitat
import ./looking { Visit, figures, figures_of, is_blue, is_green }
import ./places { film_patches, open_water }

with test_tabs

const hint = "Tap to walk the dipper. Drag a stone to move it."

fn cursor_at(tab: BrowserTab, x: F64, y: F64) -> Text? {
  tab.point_at(css("canvas"), x, y)
  tab.attribute(css("canvas"), "style")
}

test "the cursor shows that a stone can be lifted, and that it has been" {
  set_time_limit(5m)
  tab = Visit().tab
  expect cursor_at(tab, 433, 326) == "cursor: grab;"
  tab.pointer_down()
  expect cursor_at(tab, 500, 326) == "cursor: grabbing;"
  tab.pointer_up()
  expect cursor_at(tab, 300, 520) == "cursor: pointer;"
}

test "a tap calls the dipper to that place" {
  set_time_limit(5m)
  var visit = Visit()
  visit.send_trout_away()
  goal = channel.place(50, 0)
  visit.tap(goal)
  visit.skip(4)
  visit.look()
  expect (visit.twin.habitat.dipper.at - goal).length() < 1 and visit.shows_dipper()
}

test "a tap sends a ring out over the water" {
  set_time_limit(5m)
  var visit = Visit()
  at = open_water(visit.twin).last() else panic("no gap")
  visit.tap(at)
  for _ in 0..3 { visit.look() }

  ring = visit.twin.habitat.splashes.last() else panic("no splash")
  crest = ring.radius * (ring.age / habitat.splash_seconds).sqrt() - 0.26
  for way in [vec2(1, 0), vec2(0, 1), vec2(-1, 0), vec2(0, -1)] {
    expect visit.shows(ring.at + way * crest, color => color.r > 160)
  }
}

type Gesture = tap | interrupted_touch | right_click

test "a tap calls the dipper, but an interrupted touch or a right click doesn't" {
  set_time_limit(5m)
  gesture = each(Gesture.tap, :interrupted_touch, :right_click)
  var visit = Visit()
  if gesture == :right_click {
    visit.tab.point_at(css("canvas"), 300, 300)
    visit.tab.right_click(css("canvas"))
  } else {
    visit.tab.finger_down(css("canvas"), 300, 300)
    if gesture == :tap { visit.tab.finger_up() } else { visit.tab.cancel_touch() }
  }

  // The twin hasn't been told, so it's the page that was left alone.
  visit.skip(8)
  expect (figures(visit.tab) == figures_of(visit.twin.mayflies)) == (gesture != :tap)
  expect visit.tab.is_visible(hint) == (gesture == :right_click)
}

test "a dragged stone follows the pointer, even in a pause, and leaves open water behind" {
  set_time_limit(5m)
  var visit = Visit()
  from = film_patches(visit.twin, 0.8, 1).first_where(at => channel.from_bank(at) > 12)
    else panic("no stone")
  to = open_water(visit.twin).first_where(at => (at - from).length() > 30) else panic("no gap")
  visit.press_pace(:paused, by_button: true)
  visit.point_at(from)
  visit.tab.pointer_down()
  visit.point_at(to)
  visit.skip(1)
  visit.look()
  expect visit.shows(to, is_green) and visit.shows(from, is_blue)
}

fn place_at(visit: Visit, x: F32, y: F32) -> Vec2 {
  visit.view.place_under(vec2(x, y) / visit.window)
}

// In a pause, a finger takes the stone at (433, 326) to (560, 326), and holds it for a second.
fn carry_a_stone(edit visit: Visit) {
  visit.press_pace(:paused)
  visit.tab.finger_down(css("canvas"), 433, 326)
  visit.tab.finger_move(css("canvas"), 560, 326)
  visit.skip(1)
}

// While a stone is held, the cursor is "grabbing" wherever it is.
fn expect_stone_to_be_down(edit visit: Visit) {
  visit.look()
  expect visit.shows(place_at(visit, 433, 326), is_blue)
  expect not is_blue(visit.color_of(place_at(visit, 560, 326)))
  expect cursor_at(visit.tab, 560, 326) == "cursor: grab;"
  expect cursor_at(visit.tab, 433, 326) == "cursor: pointer;"
}

test "a drag that's interrupted puts its stone down there" {
  set_time_limit(5m)
  var visit = Visit()
  carry_a_stone(edit visit)
  visit.tab.cancel_touch()
  expect_stone_to_be_down(edit visit)
}

test "a second finger puts the stone down too, and spreading the two zooms in" {
  set_time_limit(5m)
  var visit = Visit()
  carry_a_stone(edit visit)
  visit.tab.finger_down(css("canvas"), 660, 326, finger: 2)
  expect_stone_to_be_down(edit visit)

  visit.tab.finger_move(css("canvas"), 690, 326, finger: 2)
  still = vec2(560, 326) / visit.window
  visit.view.pinch(still, still, 1.3)
  visit.look()
  expect visit.shows_dipper()
}

test "the wheel zooms in on the place under the pointer" {
  set_time_limit(5m)
  var visit = Visit()
  visit.point_at(vec2(80, 0))
  visit.tab.scroll_by(css("canvas"), 0.0, -200.0)
  visit.view.zoom = F32(gestures.wheel(PointerEvent { dy: -200.0 }, always_zooms: true).scale)
  visit.look()
  expect visit.view.zoom > 1.2 and visit.shows_dipper()
}
