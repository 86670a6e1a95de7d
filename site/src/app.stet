// The page: a canvas that fills the window, with a few panels over it.
import browser
import ./frames
import ./panels/controls { Controls }
import ./panels/drift_chart { DriftChart }
import ./panels/heading { Heading }
import ./panels/ledger { Ledger }
import ./panels/portrait { Portrait }
import ./pointer
import ./rules/colony { Colony }
import ./session
import ./stream/adult
import ./stream/bed { Bed }
import ./stream/current { Current }
import ./stream/dipper { Dipper }
import ./stream/habitat { Habitat }
import ./stream/trout { Shoal }
import ./stream/world { World }

// Whatever the viewer does, a mayfly is added, fed or set adrift only by these routes. Any new
// method that changes a Colony needs a line here too.
claim never uses Colony.undergo except [World.step_mayfly]
claim never uses Colony.add_nymph except [World.add_crowd]
claim never uses Colony.lay_egg except [adult.try_to_lay]

// Each of these three claims how it may move a mayfly.
claim never uses Colony.set_body except [World.step_mayfly, World.shift_stones, World.disturb]

// Each of these three claims that it counts a death under the right fate.
claim never uses Colony.remove except [Shoal.step, Dipper.step, World.end_life]

// Nothing in the stream feels the usual current in place of a spate's.
claim never uses Current.at except [Habitat.current_at]

// This one claims that it spares the film in shelter.
claim never uses Bed.scour except [Habitat.scour_film]

view Page() {
  <main class="dark" on.keydown={controls.press_key(event)}>
    <canvas
      role="img"
      aria-label="A mountain stream from above, with mayfly nymphs grazing on its stones."
      style.cursor={pointer.cursor}
      on.mount={frames.show_on(element)}
      on.pointerdown={pointer.press(event)}
      on.pointermove={pointer.move(event)}
      on.pointerup={pointer.release(event)}
      on.pointercancel={pointer.cancel(event)}
      on.wheel={pointer.turn_wheel(event)}
    ></canvas>
    <header class="top">
      <Heading
        time={session.time}
        weather={session.weather}
        counts={session.counts}
        trout={session.trout}
      />
      <Controls/>
    </header>
    <footer class="bottom">
      if session.followed is some(followed) and session.story is some(story) {
        <Portrait
          followed={followed}
          story={story}
          on.another={session.follow_a_nymph()}
          on.leave={session.show_whole_stream()}
        />
      } else if not pointer.has_been_touched {
        <p class="hint">"Tap to walk the dipper. Drag a stone to move it."</p>
      }
      <div class="panel figures">
        <Ledger counts={session.counts}/>
        <DriftChart log={session.drift_log}/>
      </div>
    </footer>
    if frames.has_gpu == false { <p class="notice">"This page needs WebGPU."</p> }
  </main>
}
