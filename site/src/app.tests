// Tests of the page with no GPU, a lost one or a hidden tab. Its other tests are in page_tests/.
import shading { vec2 }
import test_tabs { open_tab, wait }
import ./page_tests/looking { Visit, is_green }

with test_tabs

test "a browser with no GPU is told so" {
  tab = open_tab("/")
  wait(100ms)
  expect tab.is_visible("This page needs WebGPU.")
}

test "the world is kept while the GPU is lost, and is drawn again when it's back" {
  set_time_limit(5m)
  var visit = Visit()
  visit.skip(2)
  visit.tab.lose_gpu(missing_for: 3s)
  wait(3900ms)

  // The page asks for a GPU every two seconds, and draws the ground in its first frame.
  visit.tab.set_gpu_drawing(true)
  wait(150ms)
  expect visit.tab.is_visible("Day 1, 14:30") and is_green(visit.color_of(vec2(80, 40)))
}

test "the world waits while its tab is hidden" {
  set_time_limit(5m)
  var visit = Visit()
  visit.skip(2)
  visit.tab.hide()
  wait(1m)
  visit.tab.show()
  wait(100ms)
  expect visit.tab.is_visible("Day 1, 14:30")
}
