// Tests that the panels fit the window, and that the controls keep still.
import shading { vec2 }
import test_tabs { BoundingBox, BrowserTab, css, open_blank_tab, open_tab }
import ./looking { Visit, brightness, news, panels_of }
import ./windows { supported_windows }

with test_tabs

pub fn expect_panels_to_fit(tab: BrowserTab) {
  for (width, height) in supported_windows() {
    tab.resize(width, height)
    middle = BoundingBox { x: F64(width) / 2 - 15, y: F64(height) / 2 - 15, width: 30, height: 30 }
    boxes = panels_of(tab) + [middle]
    for k, box in boxes {
      expect box.x >= 0 and box.x + box.width <= F64(width)
      expect box.y >= 0 and box.y + box.height <= F64(height)
      expect boxes[..k].all(other => not box.overlaps(other))
    }

    // No button is squeezed too small to press, or out of its panel.
    panel = tab.bounding_box(css(".controls"))
    for button in tab.bounding_boxes(css(".controls > button")) {
      expect button.width >= 32 and button.x + button.width <= panel.x + panel.width
    }
  }
}

test "in any window the panels fit without overlapping, and leave its middle clear" {
  set_time_limit(10m)
  tab = open_blank_tab()

  // Buttons are larger on a touch screen.
  if each(false, true) { tab.add_touch_screen() }
  tab.visit("/")
  tab.click("Follow a nymph")
  expect_panels_to_fit(tab)
  tab.click("Rain")
  expect_panels_to_fit(tab)
}

test "on a phone the panels fit, and the stream runs down the window" {
  set_time_limit(5m)
  var visit = Visit()
  visit.press_pace(:paused, by_button: true)
  visit.tab.set_gpu_drawing(true)
  visit.tab.resize(360, 720)
  visit.look()
  for panel in visit.tab.bounding_boxes(css(".panel")) {
    expect panel.x >= 0 and panel.x + panel.width <= 360 and panel.y + panel.height <= 720
  }

  // A unit is 4.5 pixels here, and the dipper is on its rock, halfway down the left bank.
  bird = visit.twin.habitat.dipper
  bib = (bird.at + vec2(2, 1.55).rotate(bird.heading)) * 4.5
  expect brightness(visit.tab.color_at(css("canvas"), F64(bib.y) + 180, F64(bib.x))) > 180
}

test "Rain can be pressed in the smallest windows" {
  (width, height) = each((320, 480), (568, 320))
  tab = open_blank_tab()
  tab.add_touch_screen()
  tab.visit("/")
  tab.resize(width, height)
  tab.click("Follow a nymph")
  tab.tap("Rain")
  expect tab.bounding_box("Rain").width >= 32 and news(tab).starts_with("The spate is rising")
}

test "the help opens at its beginning, even in a window that's too short for it" {
  (width, height) = each((1280, 720), (375, 553), (844, 390))
  tab = open_tab("/")
  tab.resize(width, height)
  tab.press("?")
  expect tab.bounding_box(css("dialog h2")).y > 0
}

fn expect_news_to_be_whole(tab: BrowserTab, width: Int) {
  (words, heading) = (tab.bounding_box(css(".news")), tab.bounding_box(css(".heading")))
  expect words.x + words.width <= F64(width) and not tab.overflows_horizontally(css(".heading"))
  expect words.y + words.height <= heading.y + heading.height + 0.1
  expect not heading.overlaps(tab.bounding_box(css(".controls")))
}

test "no button moves as the heading goes through a spate, its toll and the night's news" {
  set_time_limit(8m)
  (width, height) = each((740, 360), (1024, 768), (375, 667))
  var visit = Visit.on_touch_screen(width, height), lines = Set<Text>()
  buttons = visit.tab.bounding_boxes(css(".controls > button"))
  visit.tab.tap("Rain")
  for _ in 0..32 {
    visit.skip(2)
    lines.add(news(visit.tab))
    expect visit.tab.bounding_boxes(css(".controls > button")) == buttons
    expect_news_to_be_whole(visit.tab, width)
  }

  expect lines.size == 6 and lines.has("The trout can't see now, and the hungry are letting go.")
}
