// The page's state: the world, the viewer's hold on it, and the loop that moves and draws it.
import browser
import gpu
import graphics
import ./picture/lens { Lens }
import ./picture/painter { Painter }
import ./stream/world { World }

pub const seed = 7
pub const step_seconds = 1.0 / 60.0
const longest_frame = 0.25
const most_pixels = 2_600_000

pub var has_gpu: Bool? = none

var stream = World.new(seed)
var view = Lens {}
var screen: HTMLCanvasElement? = none

pub fn show_on(canvas: HTMLCanvasElement) { @screen = canvas }

// A browser may take its GPU away, as after a long sleep. The world waits until it's back.
task find_gpu {
  loop {
    @has_gpu = await gpu.start()
    if @has_gpu == true {
      await gpu.lost()
      @has_gpu = none
    }

    await sleep(2s)
  }
}

task play {
  run while @has_gpu == true and @screen is some(canvas)

  var artist = Painter.new()
  var last_frame = await Window.next_frame(), unspent = step_seconds / 4.0
  loop {
    now = await Window.next_frame()

    // Steps are all the same length. A hidden tab gets no frames, so the gap is limited.
    unspent += min((now - last_frame) / 1000.0, longest_frame)
    last_frame = now
    while unspent >= step_seconds {
      @stream.step(F32(step_seconds))
      unspent -= step_seconds
    }

    graphics.resize_to_display(canvas, most_pixels: most_pixels)
    @view.aspect = F32(max(canvas.width, 1)) / F32(max(canvas.height, 1))
    artist.draw(canvas, @stream, @view)
  }
}
