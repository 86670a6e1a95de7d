// Tests of the card about the followed mayfly.
import shading { vec2 }
import test_tabs { BrowserTab, css, open_tab, wait }
import /site/src/rules/life
import /site/src/stream/body { Mayfly }
import ./layout { expect_panels_to_fit }
import ./looking { Visit, brightness }

with test_tabs

test "following a nymph brings it to the middle of the window, and shows what it's weighing" {
  set_time_limit(5m)
  var visit = Visit()
  _ = visit.follow()
  visit.skip(2)
  visit.look()

  mayfly = visit.followed()
  scales = mayfly.life.scales
  expect visit.tab.is_visible("Mayfly no. {mayfly.id + 1}")
  expect visit.tab.texts(css(".level")) == ["{scales.hunger}", "{scales.alarm}", "{scales.risk}"]
  expect visit.tab.is_visible(
    "{min(mayfly.life.energy * 100 / life.energy_for_wings, 100)}% of the energy for wings"
  )

  // The view trails a little behind it, and its ring is one pixel wide, so this looks along a line.
  expect visit.view.zoom == 3.5 and (visit.view.middle() - mayfly.body.at).length() < 0.35
  line = List.filled_by(15, k => mayfly.body.at + vec2(0, 1.55 + F32(k) * 0.05))
  expect line.any(at => brightness(visit.color_of(at)) > 200)
  visit.show_whole_stream()
  expect not visit.tab.is_visible("Mayfly no. {mayfly.id + 1}")
}

fn story(tab: BrowserTab) -> Text { tab.texts(css("section p"))[0] }

test "from landing until its next choice, the card says so, with what the nymph has there now" {
  set_time_limit(5m)
  var visit = Visit()
  expect visit.follow().id + 1 == 232
  visit.play(98)
  expect story(visit.tab) == "It let go in alarm."
  visit.play(3)
  visit.press_pace(:paused)
  landed = visit.followed()
  risk = visit.twin.habitat.senses(landed.body.at, landed.body.caution()).risk()
  for _ in 0..3 {
    expect story(visit.tab) == "It has just landed."
    expect visit.tab.texts(css(".level")) == ["{landed.life.hunger}", "0", "{risk}"]
    wait(500ms)
  }

  visit.press_pace(:paused)
  visit.play(5)
  scales = visit.followed().life.scales
  expect story(visit.tab) == "It's grown, and waiting for evening."
  expect visit.tab.texts(css(".level")) == ["{scales.hunger}", "0", "{scales.risk}"]
}

fn is_calm_and_grown(mayfly: Mayfly) -> Bool {
  scales = mayfly.life.scales
  mayfly.life.is_ready_for_wings() and scales.alarm == 0 and scales.hunger <= scales.risk
}

test "at half past six a grown nymph is about to take wing, unless there's a spate" {
  set_time_limit(10m)
  (is_wet, line) = each(
    (true, "It's grown, and waiting for the spate to pass."),
    (false, "It's grown, and about to take wing."),
  )
  var visit = Visit.on_touch_screen(960, 600)
  if is_wet { visit.press_rain() }
  visit.skip(18)
  while not is_calm_and_grown(visit.follow()) {}
  expect visit.tab.is_visible("Day 1, 18:30") and story(visit.tab) == line

  // The spate's line is the longest, and takes two rows.
  visit.press_pace(:paused)
  expect_panels_to_fit(visit.tab)
}

test "following another nymph doesn't go back to one that has been followed" {
  tab = open_tab("/")
  tab.click("Follow a nymph")
  var names = Set<Text>()
  for _ in 0..6 {
    names.add(tab.texts(css("h2"))[0])
    tab.click("Follow another")
  }

  expect names.size == 6
}
