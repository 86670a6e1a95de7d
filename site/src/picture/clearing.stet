// The part of the window that no panel covers, where the followed mayfly is kept.
import shading { Vec2, vec2 }

// A box in the window, in pixels, from its top left corner to its bottom right.
pub data Area { low: Vec2, high: Vec2 }

pub fn Area.overlaps(self, other: Area) -> Bool {
  @low.x < other.high.x
    and other.low.x < @high.x
    and @low.y < other.high.y
    and other.low.y < @high.y
}

// `window` is the width and the height that it was found for.
pub data Clearing {
  window: Vec2 = Vec2.zero(),
  area: Area = Area { low: Vec2.zero(), high: Vec2.zero() },
}

// It's kept for as long as it will do, so that the view doesn't jump when the card shrinks.
pub fn Clearing.fit(edit self, window: Vec2, panels: [Area]) {
  claim every panel in panels { not @area.overlaps(panel) }

  if @window == window and panels.all(panel => not @area.overlaps(panel)) { return }
  (@window, @area) = (window, Area { low: Vec2.zero(), high: window })
  for panel in panels { @area.avoid(panel, window / 2) }
}

// It stops at the side of the panel that leaves the most room round `middle`.
fn Area.avoid(edit self, panel: Area, middle: Vec2) {
  (before, after) = (panel.low - middle, middle - panel.high)
  most = max(max(before.x, before.y), max(after.x, after.y))
  if most == before.x {
    @high.x = min(@high.x, panel.low.x)
  } else if most == before.y {
    @high.y = min(@high.y, panel.low.y)
  } else if most == after.x {
    @low.x = max(@low.x, panel.high.x)
  } else {
    @low.y = max(@low.y, panel.high.y)
  }
}

// The nearest point that's at least `room` inside it.
pub fn Clearing.nearest(self, point: Vec2, room: F32) -> Vec2 {
  inset = vec2(room, room)
  point.max(@area.low + inset).min(@area.high - inset)
}
