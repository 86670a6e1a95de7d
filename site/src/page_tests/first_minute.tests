// README.md's example, step by step.
import test_tabs { css }
import ./looking { Visit, figures, news }

with test_tabs

test "a first minute with the page goes as README.md says" {
  set_time_limit(5m)
  var visit = Visit()
  expect visit.tab.is_visible("Day 1, 14:00")
  expect news(visit.tab) == "Trout can see by day, so even the hungry hold on."

  visit.skip(16)
  expect visit.tab.is_visible("Day 1, 18:00")
  expect news(visit.tab) == "The hatch is flying back up the valley."

  visit.skip(24)
  expect visit.tab.is_visible("Day 2, 00:00")
  expect figures(visit.tab)[0].to_int() is some(eggs) and eggs > 300
  expect news(visit.tab) == "The trout can't see now, and the hungry are letting go."

  visit.press_rain()
  visit.skip(10)
  expect news(visit.tab) == "The spate is at its height, and scouring the stones."

  _ = visit.follow()
  expect visit.tab.texts(css(".gauge > span:first-child")) == ["Hunger", "Alarm", "Risk"]
  visit.tab.press("f")
  expect visit.tab.count(css(".portrait")) == 0
}
