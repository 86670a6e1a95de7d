// Tests of the mouse and of fingers on the stream.
import shading { Vec2, vec2 }
import test_tabs { BrowserTab, css }
import /site/src/looking { Visit, figures, figures_of, is_blue }

with test_tabs

const hint = "Tap to walk the dipper. Drag a stone to move it."

fn cursor_at(tab: BrowserTab, x: F64, y: F64) -> Text? {
  tab.point_at(css("canvas"), x, y)
  tab.attribute(css("canvas"), "style")
}

test "the cursor shows that a stone can be lifted, and that it has been" {
  set_time_limit(5m)
  tab = Visit().tab
  expect cursor_at(tab, 433, 326) == "cursor: grab;"
  tab.pointer_down()
  expect cursor_at(tab, 500, 326) == "cursor: grabbing;"
  tab.pointer_up()
  expect cursor_at(tab, 300, 520) == "cursor: pointer;"
}

type Gesture = tap | interrupted_touch | right_click

test "a tap calls the dipper, but an interrupted touch or a right click doesn't" {
  set_time_limit(5m)
  gesture = each(Gesture.tap, :interrupted_touch, :right_click)
  var visit = Visit()
  if gesture == :right_click {
    visit.tab.point_at(css("canvas"), 300, 300)
    visit.tab.right_click(css("canvas"))
  } else {
    visit.tab.finger_down(css("canvas"), 300, 300)
    if gesture == :tap { visit.tab.finger_up() } else { visit.tab.cancel_touch() }
  }

  // The twin hasn't been told, so it's the page that was left alone.
  visit.skip(8)
  expect (figures(visit.tab) == figures_of(visit.twin.mayflies)) == (gesture != :tap)
  expect visit.tab.is_visible(hint) == (gesture == :right_click)
}

fn place_at(visit: Visit, x: F32, y: F32) -> Vec2 {
  visit.view.place_under(vec2(x, y) / visit.window)
}

// In a pause, a finger takes the stone at (433, 326) to (560, 326), and holds it for a second.
fn carry_a_stone(edit visit: Visit) {
  visit.press_pace(:paused)
  visit.tab.finger_down(css("canvas"), 433, 326)
  visit.tab.finger_move(css("canvas"), 560, 326)
  visit.skip(1)
}

// While a stone is held, the cursor is "grabbing" wherever it is.
fn expect_stone_to_be_down(edit visit: Visit) {
  visit.look()
  expect visit.shows(place_at(visit, 433, 326), is_blue)
  expect not is_blue(visit.color_of(place_at(visit, 560, 326)))
  expect cursor_at(visit.tab, 560, 326) == "cursor: grab;"
  expect cursor_at(visit.tab, 433, 326) == "cursor: pointer;"
}

test "a drag that's interrupted puts its stone down there" {
  set_time_limit(5m)
  var visit = Visit()
  carry_a_stone(edit visit)
  visit.tab.cancel_touch()
  expect_stone_to_be_down(edit visit)
}

test "a second finger puts the stone down too, and spreading the two zooms in" {
  set_time_limit(5m)
  var visit = Visit()
  carry_a_stone(edit visit)
  visit.tab.finger_down(css("canvas"), 660, 326, finger: 2)
  expect_stone_to_be_down(edit visit)

  visit.tab.finger_move(css("canvas"), 690, 326, finger: 2)
  still = vec2(560, 326) / visit.window
  visit.view.pinch(still, still, 1.3)
  visit.look()
  expect visit.shows_dipper()
}
