// How the view moves by itself, from one step to the next.
import shading { Vec2 }
import ./clearing { Clearing }
import ./lens { Lens }

pub const ring_radius: F32 = 1.9

// The ring is kept this many pixels from the panels and the window's edges.
const margin: F32 = 12

const following_zoom: F32 = 3.5

// From farther out than this, the view keeps to the stream even if that leaves the mayfly hidden.
const least_close_zoom: F32 = 3

// Zooming in takes under half a second, and then this leaves some of two seconds to spare.
const steps_to_arrive: F32 = 75

// The share of the way that the view goes in a step, toward a place and toward a zoom.
const place_easing: F32 = 0.08
const zoom_easing: F32 = 0.07

// A press isn't a drag until it has moved a little way.
pub type Touch = idle | pressed(at: Vec2) | dragging

// `wanted_zoom` is none once the viewer has chosen a zoom of their own. `arrival` runs from 0 to 1,
// and from then on the ring never leaves the clearing.
pub type Tracker {
  wanted_zoom: F32? = none,
  pub clearing: Clearing = Clearing {},
  arrival: F32 = 0,
}

pub fn Tracker.new() -> Tracker { Tracker {} }

pub fn Tracker.start_following(edit self, view: Lens) {
  (@wanted_zoom, @arrival) = (max(view.zoom, following_zoom), 0)
}

pub fn Tracker.show_whole_stream(edit self) { @wanted_zoom = 1 }

// The viewer zooms by these two, so that the tracker doesn't ease the view back again.
pub fn Tracker.zoom_by(edit self, edit view: Lens, scale: F32) {
  view.zoom_by(scale)
  @wanted_zoom = none
}

pub fn Tracker.pinch(edit self, edit view: Lens, from: Vec2, to: Vec2, scale: F32) {
  view.pinch(from, to, scale)
  @wanted_zoom = none
}

// `followed` is where the followed mayfly is, if there is one.
pub fn Tracker.step(edit self, edit view: Lens, followed: Vec2?, touch: Touch) {
  // The view holds still during a drag, or the stream would slide away under the pointer.
  claim if touch == :dragging { identical(view, old view) }

  if touch == :dragging {
    @arrival = 0
    return
  }

  if @wanted_zoom is some(zoom) { view.ease_zoom(zoom, zoom_easing) }

  // A press may be about to lift a stone, so then the view moves no more than it has to.
  if touch == :idle {
    view.ease_back(place_easing)
    if followed is some(at) { view.focus = view.focus.mix(at, place_easing) }
  }

  if followed is some(at) and view.zoom >= least_close_zoom {
    @arrival = min(@arrival + 1 / steps_to_arrive, 1)

    // Each step takes this share of the way that's left, so even a small one soon adds up. The cube
    // keeps it tiny at first, so that the view sets off gently, and is still 1 on arrival.
    view.aside += @way_to_clear(view, at) * @arrival.powi(3)
  } else {
    @arrival = 0
  }
}

// The least that the view can move to have the whole ring in the clearing.
fn Tracker.way_to_clear(self, view: Lens, at: Vec2) -> Vec2 {
  (camera, window) = (view.camera(), @clearing.window)
  pixels_in_a_unit = max(window.x, window.y) / camera.size.x
  shown = view.turn(at - camera.top_left) * pixels_in_a_unit
  clear = @clearing.nearest(shown, ring_radius * pixels_in_a_unit + margin)
  view.turn(shown - clear) / pixels_in_a_unit
}
