// Tests of the keys that walk the dipper, carry a stone and zoom.
import shading { vec2 }
import test_tabs { wait }
import ./looking { Visit, is_blue }

with test_tabs

test "an arrow key walks the dipper" {
  set_time_limit(5m)
  var visit = Visit()
  visit.send_trout_away()

  // The slider now has the focus, and would keep the arrow keys for itself.
  for _ in 0..2 {
    visit.tab.press_in("Pause", "down")
    visit.twin.lead_dipper(visit.twin.habitat.dipper.at + vec2(0, 9))
    visit.skip(1)
  }

  visit.skip(3)
  visit.look()
  expect visit.shows_dipper()
}

test "where the stream runs down the window, the arrows still go the way that they point" {
  set_time_limit(5m)
  var visit = Visit.new(width: 375, height: 667)
  visit.send_trout_away()

  // Right is toward midstream from the dipper's rock, and down is downstream.
  for (key, way) in [("right", vec2(0, 1)), ("down", vec2(1, 0))] {
    start = visit.twin.habitat.dipper.at
    for _ in 0..3 {
      // The slider now has the focus, and would keep the arrow keys for itself.
      visit.tab.press_in("Pause", key)
      visit.twin.lead_dipper(visit.twin.habitat.dipper.at + way * 9)
      visit.skip(1)
    }

    visit.skip(2)
    visit.look()
    expect (visit.twin.habitat.dipper.at - start).dot(way) > 20 and visit.shows_dipper()
  }
}

test "the keys lift the stone that's nearest the dipper, carry it, and put it down" {
  set_time_limit(5m)
  var visit = Visit()
  bird = visit.twin.habitat.dipper.at
  stone = visit.twin.habitat.bed.stones.min_by(one => (one.center - bird).length() - one.radius)
    else panic("no stone")
  visit.press_pace(:paused, by_button: true)
  visit.look()
  expect not is_blue(visit.color_of(stone.center))

  // Once the stone is down, the arrows can't bring it back.
  for key in ["s", "down", "down", "down", "down", "s", "up", "up", "up", "up"] {
    visit.tab.press(key)
    wait(200ms)
  }

  visit.look()
  expect visit.shows(stone.center, is_blue)
}

test "the keys zoom in on the dipper, and out again" {
  set_time_limit(5m)
  var visit = Visit()
  visit.press_pace(:paused, by_button: true)
  visit.tab.key_down("i")
  for _ in 0..2 { visit.tab.key_repeat("i") }
  visit.tab.key_up("i")
  visit.tab.press("o")
  (visit.view.zoom, visit.view.focus) = (2.25, visit.twin.habitat.dipper.at)
  visit.look()
  expect visit.shows_dipper()
}
