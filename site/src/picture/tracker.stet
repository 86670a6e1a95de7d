// How the view moves by itself, from one step to the next.
import shading { Vec2 }
import ./lens { Lens }

const following_zoom: F32 = 3.5

// A press isn't a drag until it has moved a little way.
pub type Touch = idle | pressed(at: Vec2) | dragging

// `wanted_zoom` is none once the viewer has chosen a zoom of their own.
pub data Tracker { wanted_zoom: F32? = none }

pub fn Tracker.start_following(edit self, view: Lens) {
  @wanted_zoom = max(view.zoom, following_zoom)
}

// `followed` is where the followed mayfly is, if there is one.
pub fn Tracker.step(edit self, edit view: Lens, followed: Vec2?, touch: Touch) {
  if @wanted_zoom is some(zoom) { view.ease_zoom(zoom, 0.07) }

  // The view holds still during a drag, or the stream would slide away under the pointer.
  if followed is some(at) and touch == :idle { view.focus = view.focus.mix(at, 0.08) }
}
