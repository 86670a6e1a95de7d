// The page: a canvas that fills the window.
import browser
import ./session

view Page() {
  <main>
    <canvas
      role="img"
      aria-label="A mountain stream from above, with mayfly nymphs grazing on its stones."
      on.mount={session.show_on(element)}
    ></canvas>
    if session.has_gpu == false { <p class="notice">"This page needs WebGPU."</p> }
  </main>
}
