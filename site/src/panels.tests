// Tests of what the page says, and of its controls.
import test_tabs { BrowserTab, css, open_tab }
import ./looking { Visit }
import ./rules/life

with test_tabs

fn figures(tab: BrowserTab) -> List<Text> { tab.texts(css("dd")) }

test "the ledger counts every mayfly under the right name, and the heading follows the day" {
  set_time_limit(3m)
  var visit = Visit()
  expect visit.tab.is_visible("Day 1, 14:00")
  expect visit.tab.is_visible("Trout can see by day, so even the hungry hold on.")
  visit.skip(20)
  expect visit.tab.is_visible("The hatch is flying back up the valley.")
  visit.skip(8)
  expect visit.tab.is_visible("The adults are spending all they have on eggs.")

  colony = visit.twin.mayflies
  stages = [life.Stage.egg, :clinging, :drifting, :winged].map(
    stage => colony.insects.count(one => one.life.stage == stage)
  )
  fates = [colony.insects.size, colony.eaten, colony.washed_out, colony.finished]
  expected = stages + fates + [fates.sum()]
  expect Set.of(expected).size == 9
  expect figures(visit.tab) == expected.map(count => count.with_commas())
  expect visit.tab.texts(css("dt")).join(", ")
    == "Eggs, Holding on, Adrift, Winged, Living, Eaten, Washed out, Finished, Ever lived"
}

test "pausing stops the clock, and hurrying runs it four times as fast" {
  set_time_limit(2m)
  var visit = Visit()
  visit.tab.click("Pause")
  visit.skip(2)
  expect visit.tab.is_visible("Day 1, 14:00")
  visit.tab.press("h")
  visit.skip(2)
  expect visit.tab.is_visible("Day 1, 16:00")
  visit.tab.click("Hurry")
  visit.skip(2)
  expect visit.tab.is_visible("Day 1, 16:30")
}

test "the slider sends the trout away" {
  tab = open_tab("/")
  expect tab.texts(css("output")) == ["3"]
  tab.type("Trout", "0")
  expect tab.texts(css("output")) == ["0"]
  expect tab.is_visible("With no trout about, the hungry let go at any hour.")
}

test "the help opens and closes, and the hint goes at the first touch" {
  tab = open_tab("/")
  tab.press("?")
  expect tab.is_visible("A stream is always carrying its insects away")
  tab.click("Back to the stream")
  expect not tab.is_visible("A stream is always carrying its insects away")

  expect tab.is_visible("Tap to walk the dipper. Drag a stone to move it.")
  tab.click(css("canvas"))
  expect not tab.is_visible("Tap to walk the dipper. Drag a stone to move it.")
}
