// The page's state, which is the world and the view of it, and each way of changing them. The
// controls, pointer.stet and frames.stet call these.
import shading { Vec2 }
import ./panels/story { Story }
import ./picture/clearing { Area }
import ./picture/lens { Lens }
import ./picture/tracker { Touch, Tracker }
import ./stream/census { Census }
import ./stream/trout { TroutCount }
import ./stream/world { World }

pub const seed = 7
pub const step_seconds = 1.0 / 60.0

pub type Pace = paused | usual | hurried

pub var pace = Pace.usual
pub var stream = World.new(seed)
pub var view = Lens {}

var tracking = Tracker.new()

pub live time = @stream.habitat.time
pub live weather = @stream.habitat.weather
pub live counts = Census.of(@stream.mayflies)
pub live trout = @stream.habitat.shoal.wanted
pub live drift_log = @stream.habitat.drift_log
pub live followed = @stream.followed()
pub live story = @followed.map(one => Story.of(one, @stream.habitat))

// ## Time

pub fn step(touch: Touch) {
  match @pace {
    :paused => @stream.shift_stones(F32(step_seconds))
    :usual => @stream.step(F32(step_seconds))
    :hurried => @stream.step(F32(step_seconds * 4))
  }

  @tracking.step(edit @view, @stream.followed()?.mayfly.body.at, touch)
}

pub fn toggle_pace(chosen: Pace) {
  @pace = if @pace == chosen { :usual } else { chosen }
}

// ## The stream

pub fn set_trout(count: TroutCount) { @stream.set_trout(count) }

pub fn start_spate() { @stream.start_spate() }

pub fn tap(at: Vec2) { @stream.tap(at) }

pub fn begin_drag(at: Vec2) { @stream.begin_drag(at) }

pub fn drag(to: Vec2) { @stream.drag(to) }

pub fn end_drag() { @stream.end_drag() }

// `direction` is across and down the window.
pub fn nudge(direction: Vec2) { @stream.nudge(@view.turn(direction)) }

pub fn lift_or_put_down() {
  if @stream.habitat.bed.held is none { @stream.lift_by_dipper() } else { @stream.end_drag() }
}

// ## The view

pub fn set_aspect(aspect: F32) { @view.aspect = aspect }

pub fn fit_clearing(window: Vec2, panels: [Area]) { @tracking.clearing.fit(window, panels) }

pub fn pinch(from: Vec2, to: Vec2, scale: F32) { @tracking.pinch(edit @view, from, to, scale) }

// It closes in on the dipper, unless the view is already on a mayfly.
pub fn zoom_by(scale: F32) {
  @tracking.zoom_by(edit @view, scale)
  if @followed is none { @view.focus = @stream.habitat.dipper.at }
}

pub fn follow_a_nymph() {
  @stream.follow_one_near(@view.middle())
  if @stream.followed() is not none { @tracking.start_following(@view) }
}

pub fn show_whole_stream() {
  @stream.stop_following()
  @tracking.show_whole_stream()
}
