// Tests of the keys that walk the dipper, carry a stone and zoom.
import shading { vec2 }
import test_tabs
import /site/src/looking { Visit }

with test_tabs

test "where the stream runs down the window, the arrows still go the way that they point" {
  set_time_limit(5m)
  var visit = Visit.new(width: 375, height: 667)
  visit.send_trout_away()

  // Right is toward midstream from the dipper's rock, and down is downstream.
  for (key, way) in [("right", vec2(0, 1)), ("down", vec2(1, 0))] {
    start = visit.twin.habitat.dipper.at
    for _ in 0..3 {
      // The slider now has the focus, and would keep the arrow keys for itself.
      visit.tab.press_in("Pause", key)
      visit.twin.lead_dipper(visit.twin.habitat.dipper.at + way * 9)
      visit.skip(1)
    }

    visit.skip(2)
    visit.look()
    expect (visit.twin.habitat.dipper.at - start).dot(way) > 20 and visit.shows_dipper()
  }
}
