// The page's state: the world, the viewer's hold on it, and the loop that moves and draws it.
import browser
import gpu
import graphics
import page
import shading { Vec2, vec2 }
import extra/gestures
import ./panels/story { Story }
import ./picture/clearing { Area }
import ./picture/lens { Lens }
import ./picture/painter { Painter }
import ./picture/tracker { Touch, Tracker }
import ./stream/census { Census }
import ./stream/trout { TroutCount }
import ./stream/world { World }

pub const seed = 7
pub const step_seconds = 1.0 / 60.0
const longest_frame = 0.25
const most_pixels = 2_600_000

// These would hide the followed mayfly.
const panels: List<Text> = [".heading", ".controls", ".portrait", ".figures"]

pub type Pace = paused | usual | hurried

pub var has_gpu: Bool? = none
pub var pace = Pace.usual

var stream = World.new(seed)
var view = Lens {}
var tracking = Tracker.new()
var screen: HTMLCanvasElement? = none

pub live time = @stream.habitat.time
pub live weather = @stream.habitat.weather
pub live counts = Census.of(@stream.mayflies)
pub live trout = @stream.habitat.shoal.wanted
pub live drift_log = @stream.habitat.drift_log
pub live followed = @stream.followed()
pub live story = @followed.map(one => Story.of(one, @stream.habitat))

pub fn show_on(canvas: HTMLCanvasElement) { @screen = canvas }

pub fn toggle_pace(chosen: Pace) {
  @pace = if @pace == chosen { :usual } else { chosen }
}

pub fn set_trout(count: TroutCount) { @stream.set_trout(count) }

pub fn start_spate() { @stream.start_spate() }

// `direction` is across and down the window.
pub fn nudge(direction: Vec2) { @stream.nudge(@view.turn(direction)) }

pub fn lift_or_put_down() {
  if @stream.habitat.bed.held is none { @stream.lift_by_dipper() } else { @stream.end_drag() }
}

// It closes in on the dipper, unless the view is already on a mayfly.
pub fn zoom_by(scale: F32) {
  @tracking.zoom_by(edit @view, scale)
  if @followed is none { @view.focus = @stream.habitat.dipper.at }
}

pub fn follow_a_nymph() {
  @stream.follow_one_near(@view.middle())
  if @stream.followed() is not none { @tracking.start_following(@view) }
}

pub fn show_whole_stream() {
  @stream.stop_following()
  @tracking.show_whole_stream()
}

// A browser may take its GPU away, as after a long sleep. The world waits until it's back.
task find_gpu {
  loop {
    @has_gpu = await gpu.start()
    if @has_gpu == true {
      await gpu.lost()
      @has_gpu = none
    }

    await sleep(2s)
  }
}

task play {
  run while @has_gpu == true and @screen is some(canvas)

  var artist = Painter.new()
  var last_frame = await Window.next_frame(), unspent = step_seconds / 4.0
  loop {
    now = await Window.next_frame()
    graphics.resize_to_display(canvas, most_pixels: most_pixels)
    @view.aspect = F32(max(canvas.width, 1)) / F32(max(canvas.height, 1))
    if @followed is not none { find_clearing(canvas) }

    // Steps are all the same length. A hidden tab gets no frames, so the gap is limited.
    unspent += min((now - last_frame) / 1000.0, longest_frame)
    last_frame = now
    while unspent >= step_seconds {
      step()
      unspent -= step_seconds
    }

    artist.draw(canvas, @stream, @view)
  }
}

fn find_clearing(canvas: HTMLCanvasElement) {
  areas = panels.filter_map(selector => page.rect(selector)).map(box => {
    low = vec2(F32(box.x), F32(box.y))
    Area { low, high: low + vec2(F32(box.width), F32(box.height)) }
  })

  window = vec2(F32(max(canvas.client_width, 1)), F32(max(canvas.client_height, 1)))
  @tracking.clearing.fit(window, areas)
}

fn step() {
  match @pace {
    :paused => @stream.shift_stones(F32(step_seconds))
    :usual => @stream.step(F32(step_seconds))
    :hurried => @stream.step(F32(step_seconds * 4))
  }

  @tracking.step(edit @view, @stream.followed()?.mayfly.body.at, @touch)
}

// ## The pointer

var pointers = gestures.Pointers.new()
var touch = Touch.idle

pub var has_been_touched = false
pub var cursor: Literal = "pointer"

fn in_window(x: F64, y: F64, event: PointerEvent) -> Vec2 {
  vec2(F32(x / max(event.width, 1.0)), F32(y / max(event.height, 1.0)))
}

fn place_of(event: PointerEvent) -> Vec2 { @view.place_under(in_window(event.x, event.y, event)) }

pub fn press(event: PointerEvent) {
  if event.button != 0 { return }
  @has_been_touched = true
  @pointers.press(event)
  @stream.end_drag()
  @touch = if @pointers.count() == 1 { :pressed(place_of(event)) } else { :idle }
}

pub fn move(event: PointerEvent) {
  if @pointers.move(event) is some(motion) {
    if motion.pointer_count > 1 { pinch(motion, event) }
    if @touch is :pressed(at) {
      @stream.begin_drag(at)
      @touch = :dragging
    }

    if @touch is :dragging { @stream.drag(place_of(event)) }
  }

  @cursor = if @stream.habitat.bed.held is not none {
    "grabbing"
  } else if @stream.stone_to_lift(place_of(event)) is not none {
    "grab"
  } else {
    "pointer"
  }
}

pub fn turn_wheel(event: PointerEvent) {
  event.prevent_default()
  pinch(gestures.wheel(event, always_zooms: true), event)
}

fn pinch(motion: gestures.Motion, event: PointerEvent) {
  to = in_window(motion.x, motion.y, event)
  @tracking.pinch(edit @view, to - in_window(motion.dx, motion.dy, event), to, F32(motion.scale))
}

pub fn lift(event: PointerEvent) {
  // The view may have moved since the press, to keep up with a mayfly.
  if @pointers.lift(event) and @touch is :pressed(at) { @stream.tap(at) }
  let_go()
}

pub fn cancel(event: PointerEvent) {
  @pointers.cancel(event)
  let_go()
}

fn let_go() {
  @stream.end_drag()
  @touch = :idle
  @cursor = "pointer"
}
