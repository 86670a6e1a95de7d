// Helpers for tests that look at the picture.
import shading { Vec2, vec2 }
import test_tabs { BrowserTab, TestColor, css, open_blank_tab, wait }
import ./picture/lens { Lens }
import ./session
import ./stream/dipper { Dipper }
import ./stream/world { World }

pub const width = 960
pub const height = 600

// Drawing in software is slow, so the tab draws only when `look` asks it to.
pub fn open_stream() -> BrowserTab {
  tab = open_blank_tab()
  tab.add_gpu()
  tab.resize(width, height)
  tab.visit("/")
  tab.set_gpu_drawing(false)

  // The world's clock starts at the first frame.
  wait(17ms)
  tab
}

// Lets time pass in both the tab and a world that began as the tab's did, so that a test knows what
// should be where. Fewer frames make it quicker, and the steps are the same.
pub fn skip(tab: BrowserTab, edit twin: World, seconds: Int) {
  tab.set_frame_rate(5)
  wait(1s * seconds)
  tab.set_frame_rate(60)
  for _ in 0..seconds * 60 { twin.step(F32(session.step_seconds)) }
}

pub fn look(tab: BrowserTab) {
  tab.set_gpu_drawing(true)
  wait(34ms)
  tab.set_gpu_drawing(false)
}

// Where a place in the stream is in the window, while the whole stream is in view.
pub fn in_window(place: Vec2) -> (F64, F64) {
  camera = Lens { aspect: F32(width) / F32(height) }.camera()
  uv = (place - camera.top_left) / camera.size
  (F64(uv.x) * F64(width), F64(uv.y) * F64(height))
}

pub fn point_at(tab: BrowserTab, place: Vec2) {
  (x, y) = in_window(place)
  tab.point_at(css("canvas"), x, y)
}

pub fn color_of(tab: BrowserTab, place: Vec2) -> TestColor {
  (x, y) = in_window(place)
  tab.color_at(css("canvas"), x, y)
}

// Ripples shift what's under them by about a pixel, so this looks that far to each side.
pub fn shows(tab: BrowserTab, place: Vec2, is_right: fn(TestColor) -> Bool) -> Bool {
  for step in [vec2(0, 0), vec2(1, 0), vec2(-1, 0), vec2(0, 1), vec2(0, -1)] {
    if is_right(color_of(tab, place + step * 0.17)) { return true }
  }

  false
}

pub fn shows_dipper(tab: BrowserTab, bird: Dipper) -> Bool {
  bib = bird.at + vec2(2, 1.5).rotate(bird.heading)
  back = color_of(tab, bird.at - bird.heading)
  brightness(back) < 110 and back.b >= back.g and shows(tab, bib, color => brightness(color) > 200)
}

pub fn brightness(color: TestColor) -> Int { (color.r + color.g + color.b) / 3 }

pub fn is_green(color: TestColor) -> Bool { color.g > color.r + 8 and color.g > color.b + 20 }

pub fn is_brown(color: TestColor) -> Bool {
  color.r > color.g and color.r > color.b + 15 and color.g < 150
}

pub fn is_gold(color: TestColor) -> Bool {
  color.r > 215 and color.g > 170 and color.b < color.r - 25
}

pub fn is_blue(color: TestColor) -> Bool { color.b > color.r + 15 and color.b > color.g - 15 }
