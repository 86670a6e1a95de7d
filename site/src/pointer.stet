// What the mouse, the wheel and fingers do on the stream.
import browser
import shading { Vec2, vec2 }
import extra/gestures
import ./picture/tracker { Touch }
import ./session

var pointers = gestures.Pointers.new()

pub var touch = Touch.idle
pub var has_been_touched = false
pub var cursor: Literal = "pointer"

fn in_window(x: F64, y: F64, event: PointerEvent) -> Vec2 {
  vec2(F32(x / max(event.width, 1.0)), F32(y / max(event.height, 1.0)))
}

fn place_of(event: PointerEvent) -> Vec2 {
  session.view.place_under(in_window(event.x, event.y, event))
}

// A second finger ends the first one's drag, and the two then pinch.
pub fn press(event: PointerEvent) {
  if event.button != 0 { return }
  @has_been_touched = true
  @pointers.press(event)
  session.end_drag()
  @touch = if @pointers.count() == 1 { :pressed(place_of(event)) } else { :idle }
}

pub fn move(event: PointerEvent) {
  if @pointers.move(event) is some(motion) {
    if motion.pointer_count > 1 { pinch(motion, event) }
    if @touch is :pressed(at) {
      session.begin_drag(at)
      @touch = :dragging
    }

    if @touch is :dragging { session.drag(place_of(event)) }
  }

  @cursor = if session.stream.habitat.bed.held is not none {
    "grabbing"
  } else if session.stream.stone_to_lift(place_of(event)) is not none {
    "grab"
  } else {
    "pointer"
  }
}

pub fn turn_wheel(event: PointerEvent) {
  event.prevent_default()
  pinch(gestures.wheel(event, always_zooms: true), event)
}

fn pinch(motion: gestures.Motion, event: PointerEvent) {
  to = in_window(motion.x, motion.y, event)
  session.pinch(to - in_window(motion.dx, motion.dy, event), to, F32(motion.scale))
}

pub fn release(event: PointerEvent) {
  is_tap = @pointers.lift(event)

  // The view may have moved since the press, to keep up with a mayfly.
  if is_tap and @touch is :pressed(at) { session.tap(at) }
  end_touch()
}

pub fn cancel(event: PointerEvent) {
  @pointers.cancel(event)
  end_touch()
}

fn end_touch() {
  session.end_drag()
  @touch = :idle
  @cursor = "pointer"
}
