// The page: a canvas that fills the window.
import browser
import ./session

view Page() {
  <main>
    <canvas
      role="img"
      aria-label="A mountain stream from above, with mayfly nymphs grazing on its stones."
      style.cursor={session.cursor}
      on.mount={session.show_on(element)}
      on.pointerdown={session.press(event)}
      on.pointermove={session.move(event)}
      on.pointerup={session.lift(event)}
      on.pointercancel={session.cancel(event)}
    ></canvas>
    if session.has_gpu == false { <p class="notice">"This page needs WebGPU."</p> }
  </main>
}
