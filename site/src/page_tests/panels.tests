// Tests of the heading, the figures, the chart, the controls and the help.
import test_tabs { BrowserTab, css, open_tab, wait }
import ./looking { Visit, figures, figures_of, news }

with test_tabs

test "the ledger counts every mayfly under the right name, and the heading follows the day" {
  set_time_limit(5m)
  var visit = Visit()
  expect visit.tab.is_visible("Day 1, 14:00")
  expect visit.tab.is_visible("Trout can see by day, so even the hungry hold on.")
  visit.skip(20)
  expect visit.tab.is_visible("The hatch is flying back up the valley.")
  visit.skip(8)
  expect visit.tab.is_visible("The adults are spending what they gathered on eggs.")

  // Two figures that were equal could be swapped unnoticed, so this waits until they all differ.
  for _ in 0..8 {
    if Set.of(figures_of(visit.twin.mayflies)).size < 9 { visit.skip(1) }
  }

  expected = figures_of(visit.twin.mayflies)
  expect Set.of(expected).size == 9
  expect figures(visit.tab) == expected
  expect visit.tab.texts(css("dt")).join(", ")
    == "Eggs, Holding on, Adrift, Winged, Living, Eaten, Washed out, Finished, Ever lived"
}

test "pausing stops the clock, and hurrying runs it four times as fast" {
  set_time_limit(5m)
  var visit = Visit()
  visit.press_pace(:paused, by_button: true)
  visit.skip(2)
  expect visit.tab.is_visible("Day 1, 14:00")
  visit.press_pace(:hurried)
  visit.skip(2)
  expect visit.tab.is_visible("Day 1, 16:00")
  visit.press_pace(:hurried, by_button: true)
  visit.skip(2)
  expect visit.tab.is_visible("Day 1, 16:30")
  expect figures(visit.tab) == figures_of(visit.twin.mayflies)
}

fn washed_out(tab: BrowserTab) -> Int { figures(tab)[6].to_int() else panic("not a number") }

test "the heading and the Rain button follow a spate, and its toll is what Washed out rose by" {
  set_time_limit(5m)
  var visit = Visit()
  before = washed_out(visit.tab)
  expect visit.tab.attribute("Rain", "aria-pressed") == "false"
  visit.tab.press("r")
  for hour in 14..22 {
    stage = if hour < 16 { "rising" } else if hour < 18 { "at its height" } else { "falling" }
    visit.skip(1)
    expect news(visit.tab).starts_with("The spate is {stage},")
    expect visit.tab.attribute("Rain", "aria-pressed") == "true"
    visit.tab.click("Rain")
    visit.skip(3)
  }

  // The page's steps don't fall just on the hour, so this goes on to the spate's last frame.
  while visit.tab.attribute("Rain", "aria-pressed") == "true" { wait(16ms) }
  toll = washed_out(visit.tab) - before
  expect visit.tab.is_visible("Day 1, 22:00") and toll > 50
  expect news(visit.tab) == "The spate washed {toll} out of the valley."
  visit.skip(23)
  expect washed_out(visit.tab) > before + toll
  expect news(visit.tab) == "The spate washed {toll} out of the valley."
  visit.skip(2)
  expect news(visit.tab) == "The trout can't see now, and the hungry are letting go."
}

test "a spate stands still in a pause, and runs faster in a hurry" {
  set_time_limit(5m)
  var visit = Visit()
  visit.tab.click("Rain")
  visit.skip(4)
  visit.press_pace(:paused, by_button: true)
  heading = visit.tab.texts(css(".heading"))
  visit.skip(60)
  expect visit.tab.texts(css(".heading")) == heading

  // The seven hours that remain take seven seconds now.
  visit.press_pace(:hurried, by_button: true)
  visit.skip(6)
  wait(900ms)
  expect news(visit.tab).starts_with("The spate is falling")
  wait(200ms)
  expect news(visit.tab).starts_with("The spate washed")
  visit.tab.click("Rain")
  expect news(visit.tab).starts_with("The spate is rising")
}

test "a key that's held down flips its switch just once" {
  (key, button) = each(("p", "Pause"), ("h", "Hurry"), ("f", "Follow a nymph"))
  tab = open_tab("/")
  tab.key_down(key)
  for _ in 0..2 {
    tab.key_repeat(key)
    expect tab.attribute(button, "aria-pressed") == "true"
  }
}

test "the slider sends the trout away" {
  tab = open_tab("/")
  expect tab.texts(css("output")) == ["3"]
  tab.type("Trout", "0")
  expect tab.texts(css("output")) == ["0"]
  expect tab.is_visible("With no trout about, the hungry let go at any hour.")
}

test "the help opens and closes, and the hint goes at the first touch" {
  tab = open_tab("/")
  tab.press("?")
  expect tab.is_visible("A stream is always carrying its insects away")
  expect tab.has_text(css("dialog"), "Slack water is shelter")
  expect tab.has_text(css("dialog"), "The yellow spot on a young nymph is its yolk")
  tab.click("Back to the stream")
  expect not tab.is_visible("A stream is always carrying its insects away")

  expect tab.is_visible("Tap to walk the dipper. Drag a stone to move it.")
  tab.click(css("canvas"))
  expect not tab.is_visible("Tap to walk the dipper. Drag a stone to move it.")
}

test "the chart has a bar for each hour from noon, and the present one shows the dipper's scare" {
  set_time_limit(5m)
  var visit = Visit()

  // Left to itself the dipper may not find a crowd in time, so it's called to the thickest one.
  (insects, bird) = (visit.twin.mayflies.insects, visit.twin.habitat.dipper.at)
  crowd = insects
      .map(one => one.body.at)
      .filter(at => (at - bird).length() < 36)
      .max_by(at => insects.count(other => (other.body.at - at).length() < 5))
    else panic("no crowd")
  visit.tap(crowd)
  visit.skip(3)
  counts = visit.twin.habitat.drift_log.counts
  expect counts[14] > 10 and visit.tab.count(css(".bar")) == 24
  expect visit.tab.attribute(css(".now"), "x") == "13"
  expect visit.tab.attribute(css(".now"), "height")
    == "{1 + counts[14] * 26 / max(counts.max() else 0, 60)}"
}
