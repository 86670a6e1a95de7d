// Tests of what the page says, and of its controls.
import test_tabs { BrowserTab, css }
import ./looking { Visit }
import ./rules/life

with test_tabs

fn figures(tab: BrowserTab) -> List<Text> { tab.texts(css("dd")) }

test "the ledger counts every mayfly under the right name, and the heading follows the day" {
  set_time_limit(3m)
  var visit = Visit()
  expect visit.tab.is_visible("Day 1, 14:00")
  expect visit.tab.is_visible("Trout can see by day, so even the hungry hold on.")
  visit.skip(20)
  expect visit.tab.is_visible("The hatch is flying back up the valley.")
  visit.skip(8)
  expect visit.tab.is_visible("The adults are spending all they have on eggs.")

  colony = visit.twin.mayflies
  stages = [life.Stage.egg, :clinging, :drifting, :winged].map(
    stage => colony.insects.count(one => one.life.stage == stage)
  )
  fates = [colony.insects.size, colony.eaten, colony.washed_out, colony.finished]
  expected = stages + fates + [fates.sum()]
  expect Set.of(expected).size == 9
  expect figures(visit.tab) == expected.map(count => count.with_commas())
  expect visit.tab.texts(css("dt")).join(", ")
    == "Eggs, Holding on, Adrift, Winged, Living, Eaten, Washed out, Finished, Ever lived"
}
