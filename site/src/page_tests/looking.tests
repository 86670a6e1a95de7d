// Helpers for tests that open the page and look at its picture.
import shading { Vec2, vec2 }
import test_tabs { BoundingBox, BrowserTab, TestColor, css, open_blank_tab, wait }
import /site/src/picture/clearing { Area }
import /site/src/picture/lens { Lens }
import /site/src/picture/tracker { Touch, Tracker }
import /site/src/rules/life { Stage }
import /site/src/session { Pace }
import /site/src/stream/body { Mayflies, Mayfly }
import /site/src/stream/world { World }

// `twin` is a world that takes the same steps as the tab's, so a test knows what should be where.
// The view, the pace and the touch are twins too. `window` is the tab's width and height.
pub data Visit {
  tab: BrowserTab,
  twin: World,
  view: Lens,
  window: Vec2,
  tracking: Tracker = Tracker.new(),
  pace: Pace = :usual,
  touch: Touch = :idle,
}

// Drawing in software is slow, so the tab draws only when `look` asks it to.
pub fn Visit.new(width: Int = 960, height: Int = 600, has_touch_screen: Bool = false) -> Visit {
  tab = open_blank_tab()
  tab.add_gpu()
  if has_touch_screen { tab.add_touch_screen() }
  tab.resize(width, height)
  tab.visit("/")
  tab.set_gpu_drawing(false)
  window = vec2(F32(width), F32(height))
  view = Lens { aspect: window.x / window.y }
  var visit = Visit { tab, twin: World.new(session.seed), view, window }
  wait(17ms)
  visit.step_twin(1)
  visit
}

fn Visit.step_twin(edit self, steps: Int) {
  if @twin.followed() is not none { @tracking.clearing.fit(@window, areas_of(panels_of(@tab))) }
  for _ in 0..steps {
    if @pace != :paused {
      @twin.step(F32(session.step_seconds * (if @pace == :hurried { 4 } else { 1 })))
    }

    @tracking.step(edit @view, @twin.followed()?.mayfly.body.at, @touch)
  }
}

pub fn Visit.on_touch_screen(width: Int, height: Int) -> Visit {
  Visit.new(width: width, height: height, has_touch_screen: true)
}

// Fewer frames make this quicker, and the world's steps are the same.
pub fn Visit.skip(edit self, seconds: Int) {
  @tab.set_frame_rate(5)
  wait(1s * seconds)
  @tab.set_frame_rate(60)
  @step_twin(seconds * 60)
}

// A twentieth of a second is three frames.
pub fn Visit.play(edit self, twentieths: Int) {
  wait(50ms * twentieths)
  @step_twin(twentieths * 3)
}

// Of every three frames, one is a millisecond shorter. `count` is how many have gone before.
pub fn Visit.play_a_frame(edit self, count: Int) {
  wait(if count % 3 == 2 { 16ms } else { 17ms })
  @step_twin(1)
}

pub fn Visit.look(edit self) {
  @tab.set_gpu_drawing(true)
  wait(34ms)
  @tab.set_gpu_drawing(false)
  @step_twin(2)
}

// Pinches all the way in on a place.
pub fn Visit.look_closely_at(edit self, place: Vec2) {
  for _ in 0..5 { @tab.press("o") }
  @view.zoom = 1

  (x, y) = @in_window(place)
  @pinch(x.round(), y.round(), from: 16, to: 96)
  @look()
}

// One finger keeps still. The other is to its right, and goes from one distance to another.
pub fn Visit.pinch(edit self, x: F64, y: F64, from: F64 = 30, to: F64 = 105) {
  @tab.finger_down(css("canvas"), x, y)
  @tab.finger_down(css("canvas"), x + from, y, finger: 2)
  @tab.finger_move(css("canvas"), x + to, y, finger: 2)
  for finger in [2, 1] { @tab.finger_up(finger: finger) }
  uv = vec2(F32(x), F32(y)) / @window
  @tracking.pinch(edit @view, uv, uv, F32(to / from))
}

fn Visit.in_window(self, place: Vec2) -> (F64, F64) {
  camera = @view.camera()
  pixel = @view.turn((place - camera.top_left) / camera.size) * @window
  (F64(pixel.x), F64(pixel.y))
}

pub fn Visit.point_at(self, place: Vec2) {
  (x, y) = @in_window(place)
  @tab.point_at(css("canvas"), x, y)
}

pub fn Visit.tap(edit self, place: Vec2) {
  @point_at(place)
  @tab.pointer_down()
  @tab.pointer_up()
  @twin.tap(place)
}

// Trout gather where the dipper scares nymphs, and can hide it. They're past it in four seconds.
pub fn Visit.send_trout_away(edit self) {
  @tab.type("Trout", "0")
  @twin.set_trout(0)
}

// It presses Follow a nymph, or Follow another.
pub fn Visit.follow(edit self) -> Mayfly {
  if @twin.followed() is none { @tab.press("f") } else { @tab.click("Follow another") }
  @twin.follow_one_near(@view.middle())
  @tracking.start_following(@view)
  expect @tab.is_visible("Mayfly no. {(@followed().id + 1).with_commas()}")
  @followed()
}

pub fn Visit.show_whole_stream(edit self) {
  @tab.click("Whole stream")
  @twin.stop_following()
  @tracking.show_whole_stream()
}

pub fn Visit.followed(self) -> Mayfly { (@twin.followed() else panic("none is followed")).mayfly }

// It presses Pause or Hurry, which goes back to the usual pace if that one is on already.
pub fn Visit.press_pace(edit self, pace: Pace, by_button: Bool = false) {
  (button, key) = if pace == :paused { ("Pause", "p") } else { ("Hurry", "h") }
  if by_button { @tab.click(button) } else { @tab.press(key) }
  @pace = if @pace == pace { :usual } else { pace }
}

pub fn Visit.press_rain(edit self) {
  @tab.press("r")
  @twin.start_spate()
}

pub fn Visit.color_of(self, place: Vec2) -> TestColor {
  (x, y) = @in_window(place)
  @tab.color_at(css("canvas"), x, y)
}

// Ripples shift what's under them by about a pixel, so this looks that far to each side.
pub fn Visit.shows(self, place: Vec2, is_right: fn(TestColor) -> Bool) -> Bool {
  for step in [vec2(0, 0), vec2(1, 0), vec2(-1, 0), vec2(0, 1), vec2(0, -1)] {
    if is_right(@color_of(place + step * 0.17)) { return true }
  }

  false
}

// It has a sooty back and a white bib.
pub fn Visit.shows_dipper(self) -> Bool {
  bird = @twin.habitat.dipper
  back = @color_of(bird.at - bird.heading)
  bib = bird.at + vec2(2, 1.5).rotate(bird.heading)
  brightness(back) < 110 and back.b >= back.g and @shows(bib, color => brightness(color) > 200)
}

pub fn news(tab: BrowserTab) -> Text { tab.texts(css(".news"))[0] }

// The ledger's nine figures, from Eggs to Ever lived.
pub fn figures(tab: BrowserTab) -> List<Text> { tab.texts(css("dd")) }

// What those should be for this colony.
pub fn figures_of(colony: Mayflies) -> List<Text> {
  stages = [Stage.egg, :clinging, :drifting, :winged].map(
    stage => colony.insects.count(one => one.life.stage == stage)
  )
  fates = [colony.insects.size, colony.eaten, colony.washed_out, colony.finished]
  (stages + fates + [fates.sum()]).map(count => count.with_commas())
}

pub fn panels_of(tab: BrowserTab) -> List<BoundingBox> {
  tab.bounding_boxes(css(".heading, .panel")).filter(box => box.width > 0)
}

pub fn areas_of(boxes: [BoundingBox]) -> List<Area> {
  boxes.map(box => Area {
    low: vec2(F32(box.x), F32(box.y)),
    high: vec2(F32(box.x + box.width), F32(box.y + box.height)),
  })
}

pub fn brightness(color: TestColor) -> Int { (color.r + color.g + color.b) / 3 }

pub fn is_green(color: TestColor) -> Bool { color.g > color.r + 8 and color.g > color.b + 20 }

pub fn is_brown(color: TestColor) -> Bool {
  color.r > color.g and color.r > color.b + 15 and color.g < 150
}

pub fn is_gold(color: TestColor) -> Bool {
  color.r > 215 and color.g > 170 and color.b < color.r - 25
}

// A nymph's sunlit back is amber, which has less green than this.
pub fn is_yellow(color: TestColor) -> Bool {
  color.r >= color.g > 150 and color.g * 100 > color.r * 85 and color.b * 2 < color.g
}

pub fn is_blue(color: TestColor) -> Bool { color.b > color.r + 15 and color.b > color.g - 15 }
