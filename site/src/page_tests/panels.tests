// Tests of what the page says, and of its controls.
import shading
import test_tabs { BoundingBox, BrowserTab, css, open_blank_tab, open_tab, wait }
import /site/src/rules/life
import /site/src/stream/body { Mayfly }
import ./looking { Visit, brightness, figures, figures_of }
import ./windows { supported_windows }

with test_tabs

test "the ledger counts every mayfly under the right name, and the heading follows the day" {
  set_time_limit(5m)
  var visit = Visit()
  expect visit.tab.is_visible("Day 1, 14:00")
  expect visit.tab.is_visible("Trout can see by day, so even the hungry hold on.")
  visit.skip(20)
  expect visit.tab.is_visible("The hatch is flying back up the valley.")
  visit.skip(8)
  expect visit.tab.is_visible("The adults are spending what they gathered on eggs.")

  // Two figures that were equal could be swapped unnoticed, so this waits until they all differ.
  for _ in 0..8 {
    if Set.of(figures_of(visit.twin.mayflies)).size < 9 { visit.skip(1) }
  }

  expected = figures_of(visit.twin.mayflies)
  expect Set.of(expected).size == 9
  expect figures(visit.tab) == expected
  expect visit.tab.texts(css("dt")).join(", ")
    == "Eggs, Holding on, Adrift, Winged, Living, Eaten, Washed out, Finished, Ever lived"
}

test "pausing stops the clock, and hurrying runs it four times as fast" {
  set_time_limit(5m)
  var visit = Visit()
  visit.tab.click("Pause")
  visit.skip(2)
  expect visit.tab.is_visible("Day 1, 14:00")
  visit.tab.press("h")
  visit.skip(2)
  expect visit.tab.is_visible("Day 1, 16:00")
  visit.tab.click("Hurry")
  visit.skip(2)
  expect visit.tab.is_visible("Day 1, 16:30")
}

fn news(tab: BrowserTab) -> Text { tab.texts(css(".news"))[0] }

fn washed_out(tab: BrowserTab) -> Int { figures(tab)[6].to_int() else panic("not a number") }

test "the heading and the Rain button follow a spate, and its toll is what Washed out rose by" {
  set_time_limit(5m)
  var visit = Visit()
  before = washed_out(visit.tab)
  expect visit.tab.attribute("Rain", "aria-pressed") == "false"
  visit.tab.press("r")
  for hour in 14..22 {
    stage = if hour < 16 { "rising" } else if hour < 18 { "at its height" } else { "falling" }
    visit.skip(1)
    expect news(visit.tab).starts_with("The spate is {stage},")
    expect visit.tab.attribute("Rain", "aria-pressed") == "true"
    visit.tab.click("Rain")
    visit.skip(3)
  }

  // The page's steps don't fall just on the hour, so this goes on to the spate's last frame.
  while visit.tab.attribute("Rain", "aria-pressed") == "true" { wait(16ms) }
  toll = washed_out(visit.tab) - before
  expect visit.tab.is_visible("Day 1, 22:00") and toll > 50
  expect news(visit.tab) == "The spate washed {toll} out of the valley."
  visit.skip(23)
  expect washed_out(visit.tab) > before + toll
  expect news(visit.tab) == "The spate washed {toll} out of the valley."
  visit.skip(2)
  expect news(visit.tab) == "The trout can't see now, and the hungry are letting go."
}

test "a spate stands still in a pause, and runs faster in a hurry" {
  set_time_limit(5m)
  var visit = Visit()
  visit.tab.click("Rain")
  visit.skip(4)
  visit.tab.click("Pause")
  heading = visit.tab.texts(css(".heading"))
  visit.skip(60)
  expect visit.tab.texts(css(".heading")) == heading

  // The seven hours that remain take seven seconds now.
  visit.tab.click("Hurry")
  visit.skip(6)
  wait(900ms)
  expect news(visit.tab).starts_with("The spate is falling")
  wait(200ms)
  expect news(visit.tab).starts_with("The spate washed")
  visit.tab.click("Rain")
  expect news(visit.tab).starts_with("The spate is rising")
}

test "a key that's held down flips its switch just once" {
  (key, button) = each(("p", "Pause"), ("h", "Hurry"), ("f", "Follow a nymph"))
  tab = open_tab("/")
  tab.key_down(key)
  for _ in 0..2 {
    tab.key_repeat(key)
    expect tab.attribute(button, "aria-pressed") == "true"
  }
}

test "the slider sends the trout away" {
  tab = open_tab("/")
  expect tab.texts(css("output")) == ["3"]
  tab.type("Trout", "0")
  expect tab.texts(css("output")) == ["0"]
  expect tab.is_visible("With no trout about, the hungry let go at any hour.")
}

test "the help opens and closes, and the hint goes at the first touch" {
  tab = open_tab("/")
  tab.press("?")
  expect tab.is_visible("A stream is always carrying its insects away")
  expect tab.has_text(css("dialog"), "Slack water is shelter")
  expect tab.has_text(css("dialog"), "The yellow spot on a young nymph is its yolk")
  tab.click("Back to the stream")
  expect not tab.is_visible("A stream is always carrying its insects away")

  expect tab.is_visible("Tap to walk the dipper. Drag a stone to move it.")
  tab.click(css("canvas"))
  expect not tab.is_visible("Tap to walk the dipper. Drag a stone to move it.")
}

test "the help opens at its beginning, even in a window that's too short for it" {
  (width, height) = each((1280, 720), (375, 553), (844, 390))
  tab = open_tab("/")
  tab.resize(width, height)
  tab.press("?")
  expect tab.bounding_box(css("dialog h2")).y > 0
}

test "following a nymph brings it to the middle of the window, and shows what it's weighing" {
  set_time_limit(5m)
  var visit = Visit()
  visit.tab.click("Follow a nymph")
  visit.twin.follow_one_near(visit.view.middle())
  visit.skip(2)
  visit.look()

  mayfly = (visit.twin.followed() else panic("none is followed")).mayfly
  scales = mayfly.life.scales
  expect visit.tab.is_visible("Mayfly no. {mayfly.id + 1}")
  expect visit.tab.texts(css(".level")) == ["{scales.hunger}", "{scales.alarm}", "{scales.risk}"]
  expect visit.tab.is_visible(
    "{min(mayfly.life.energy * 100 / life.energy_for_wings, 100)}% of the energy for wings"
  )

  (visit.view.zoom, visit.view.focus) = (3.5, mayfly.body.at)

  // Its ring is one pixel wide, and the view trails a little behind it, so this looks along a line.
  line = List.filled_by(15, k => mayfly.body.at + shading.vec2(0, 1.55 + F32(k) * 0.05))
  expect line.any(at => brightness(visit.color_of(at)) > 200)
  visit.tab.click("Whole stream")
  expect not visit.tab.is_visible("Mayfly no. {mayfly.id + 1}")
}

fn story(tab: BrowserTab) -> Text { tab.texts(css("section p"))[0] }

test "from landing until its next choice, the card says so, with what the nymph has there now" {
  set_time_limit(5m)
  var visit = Visit()
  expect visit.follow().id + 1 == 232
  visit.play(98)
  expect story(visit.tab) == "It let go in alarm."
  visit.play(3)
  visit.tab.press("p")
  landed = visit.followed()
  risk = visit.twin.habitat.senses(landed.body.at, landed.body.caution()).risk()
  for _ in 0..3 {
    expect story(visit.tab) == "It has just landed."
    expect visit.tab.texts(css(".level")) == ["{landed.life.hunger}", "0", "{risk}"]
    wait(500ms)
  }

  visit.tab.press("p")
  visit.play(5)
  scales = visit.followed().life.scales
  expect story(visit.tab) == "It's grown, and waiting for evening."
  expect visit.tab.texts(css(".level")) == ["{scales.hunger}", "0", "{scales.risk}"]
}

fn is_calm_and_grown(mayfly: Mayfly) -> Bool {
  scales = mayfly.life.scales
  mayfly.life.is_ready_for_wings() and scales.alarm == 0 and scales.hunger <= scales.risk
}

test "at half past six a grown nymph is about to take wing, unless there's a spate" {
  set_time_limit(5m)
  (is_wet, line) = each(
    (true, "It's grown, and waiting for the spate to pass."),
    (false, "It's grown, and about to take wing."),
  )
  var visit = Visit.on_touch_screen(960, 600)
  if is_wet { visit.press_rain() }
  visit.skip(18)
  while not is_calm_and_grown(visit.follow()) {}
  expect visit.tab.is_visible("Day 1, 18:30") and story(visit.tab) == line

  // The spate's line is the longest, and takes two rows.
  visit.tab.press("p")
  expect_panels_to_fit(visit.tab)
}

test "following another nymph doesn't go back to one that has been followed" {
  tab = open_tab("/")
  tab.click("Follow a nymph")
  var names = Set<Text>()
  for _ in 0..6 {
    names.add(tab.texts(css("h2"))[0])
    tab.click("Follow another")
  }

  expect names.size == 6
}

test "the chart has a bar for each hour from noon, and the present one shows the dipper's scare" {
  set_time_limit(5m)
  var visit = Visit()

  // Left to itself the dipper may not find a crowd in time, so it's called to the thickest one.
  (insects, bird) = (visit.twin.mayflies.insects, visit.twin.habitat.dipper.at)
  crowd = insects
      .map(one => one.body.at)
      .filter(at => (at - bird).length() < 36)
      .max_by(at => insects.count(other => (other.body.at - at).length() < 5))
    else panic("no crowd")
  visit.tap(crowd)
  visit.skip(3)
  counts = visit.twin.habitat.drift_log.counts
  expect counts[14] > 10 and visit.tab.count(css(".bar")) == 24
  expect visit.tab.attribute(css(".now"), "x") == "13"
  expect visit.tab.attribute(css(".now"), "height")
    == "{1 + counts[14] * 26 / max(counts.max() else 0, 60)}"
}

test "on a phone the panels fit, and the stream runs down the window" {
  set_time_limit(5m)
  var visit = Visit()
  visit.tab.click("Pause")
  visit.tab.set_gpu_drawing(true)
  visit.tab.resize(360, 720)
  visit.look()
  for panel in visit.tab.bounding_boxes(css(".panel")) {
    expect panel.x >= 0 and panel.x + panel.width <= 360 and panel.y + panel.height <= 720
  }

  // A unit is 4.5 pixels here, and the dipper is on its rock, halfway down the left bank.
  bird = visit.twin.habitat.dipper
  bib = (bird.at + shading.vec2(2, 1.55).rotate(bird.heading)) * 4.5
  expect brightness(visit.tab.color_at(css("canvas"), F64(bib.y) + 180, F64(bib.x))) > 180
}

fn are_apart(a: BoundingBox, b: BoundingBox) -> Bool {
  a.x + a.width <= b.x or b.x + b.width <= a.x or a.y + a.height <= b.y or b.y + b.height <= a.y
}

test "on a phone that's on its side, the card doesn't cover the controls" {
  tab = open_tab("/")
  tab.resize(844, 390)
  tab.click("Follow a nymph")
  expect are_apart(tab.bounding_box(css("section")), tab.bounding_box(css(".controls")))
}

fn expect_panels_to_fit(tab: BrowserTab) {
  for (width, height) in supported_windows() {
    tab.resize(width, height)
    nymph = BoundingBox { x: F64(width) / 2 - 15, y: F64(height) / 2 - 15, width: 30, height: 30 }
    boxes = tab.bounding_boxes(css(".heading, .panel")).filter(box => box.width > 0) + [nymph]
    for k, box in boxes {
      expect box.x >= 0 and box.x + box.width <= F64(width)
      expect box.y >= 0 and box.y + box.height <= F64(height)
      expect boxes[..k].all(other => are_apart(box, other))
    }

    // No button is squeezed too small to press, or out of its panel.
    panel = tab.bounding_box(css(".controls"))
    for button in tab.bounding_boxes(css(".controls > button")) {
      expect button.width >= 32 and button.x + button.width <= panel.x + panel.width
    }
  }
}

test "in any window the panels fit without overlapping, and leave the followed nymph in sight" {
  set_time_limit(5m)
  tab = open_blank_tab()

  // Buttons are larger on a touch screen.
  if each(false, true) { tab.add_touch_screen() }
  tab.visit("/")
  tab.click("Follow a nymph")
  expect_panels_to_fit(tab)
  tab.click("Rain")
  expect_panels_to_fit(tab)
}

test "Rain can be pressed in the smallest windows" {
  (width, height) = each((320, 480), (568, 320))
  tab = open_blank_tab()
  tab.add_touch_screen()
  tab.visit("/")
  tab.resize(width, height)
  tab.click("Follow a nymph")
  tab.tap("Rain")
  expect tab.bounding_box("Rain").width >= 32 and news(tab).starts_with("The spate is rising")
}

fn expect_news_to_be_whole(tab: BrowserTab, width: Int) {
  (words, heading) = (tab.bounding_box(css(".news")), tab.bounding_box(css(".heading")))
  expect words.x + words.width <= F64(width) and not tab.overflows_horizontally(css(".heading"))
  expect words.y + words.height <= heading.y + heading.height + 0.1
  expect are_apart(heading, tab.bounding_box(css(".controls")))
}

test "no button moves as the heading goes through a spate, its toll and the night's news" {
  set_time_limit(8m)
  (width, height) = each((740, 360), (1024, 768), (375, 667))
  var visit = Visit.on_touch_screen(width, height), lines = Set<Text>()
  buttons = visit.tab.bounding_boxes(css(".controls > button"))
  visit.tab.tap("Rain")
  for _ in 0..32 {
    visit.skip(2)
    lines.add(news(visit.tab))
    expect visit.tab.bounding_boxes(css(".controls > button")) == buttons
    expect_news_to_be_whole(visit.tab, width)
  }

  expect lines.size == 6 and lines.has("The trout can't see now, and the hungry are letting go.")
}
