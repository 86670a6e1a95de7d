// The loop that steps the session and draws it, whenever there's a canvas and a GPU.
import browser
import gpu
import graphics
import page
import shading { vec2 }
import ./picture/clearing { Area }
import ./picture/painter { Painter }
import ./pointer
import ./session { step_seconds }

const longest_frame = 0.25
const most_pixels = 2_600_000

// These would hide the followed mayfly.
const panels: List<Text> = [".heading", ".controls", ".portrait", ".figures"]

pub var has_gpu: Bool? = none

var screen: HTMLCanvasElement? = none

pub fn show_on(canvas: HTMLCanvasElement) { @screen = canvas }

// A browser may take its GPU away, as after a long sleep. The world waits until it's back.
task find_gpu {
  loop {
    @has_gpu = await gpu.start()
    if @has_gpu == true {
      await gpu.lost()
      @has_gpu = none
    }

    await sleep(2s)
  }
}

task play {
  run while @has_gpu == true and @screen is some(canvas)

  var artist = Painter.new()
  var last_frame = await Window.next_frame(), unspent = step_seconds / 4.0
  loop {
    now = await Window.next_frame()
    graphics.resize_to_display(canvas, most_pixels: most_pixels)
    session.set_aspect(F32(max(canvas.width, 1)) / F32(max(canvas.height, 1)))
    if session.followed is not none { find_clearing(canvas) }

    // Steps are all the same length. A hidden tab gets no frames, so the gap is limited.
    unspent += min((now - last_frame) / 1000.0, longest_frame)
    last_frame = now
    while unspent >= step_seconds {
      session.step(pointer.touch)
      unspent -= step_seconds
    }

    artist.draw(canvas, session.stream, session.view)
  }
}

fn find_clearing(canvas: HTMLCanvasElement) {
  areas = panels.filter_map(selector => page.rect(selector)).map(box => {
    low = vec2(F32(box.x), F32(box.y))
    Area { low, high: low + vec2(F32(box.width), F32(box.height)) }
  })

  window = vec2(F32(max(canvas.client_width, 1)), F32(max(canvas.client_height, 1)))
  session.fit_clearing(window, areas)
}
