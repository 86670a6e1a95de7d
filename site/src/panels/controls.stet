// The buttons, the keys that do the same things, and the page of help.
import icons { Icon }
import shading { vec2 }
import widgets/dialog
import widgets/shortcuts { Command }
import widgets/tooltips
import /site/src/session
import /site/src/stream/trout { TroutCount }

type Deed = follow | rain | pause | hurry | help | lift | nudge(right: F32, down: F32) | zoom(F32)

const commands: List<Command<Deed>> = [
  Command { id: :nudge(-1, 0), label: "Move the dipper, or a lifted stone, left", keys: "left" },
  Command { id: :nudge(1, 0), label: "Move it right", keys: "right" },
  Command { id: :nudge(0, -1), label: "Move it up", keys: "up" },
  Command { id: :nudge(0, 1), label: "Move it down", keys: "down" },
  Command { id: :lift, label: "Lift the stone nearest the dipper, or put it down", keys: "s" },
  Command { id: :zoom(1.5), label: "Zoom in", keys: "i" },
  Command { id: :zoom(1 / 1.5), label: "Zoom out", keys: "o" },
  Command { id: :follow, label: "Follow a nymph", keys: "f" },
  Command { id: :rain, label: "Rain, which starts a spate", keys: "r" },
  Command { id: :pause, label: "Pause", keys: "p" },
  Command { id: :hurry, label: "Hurry", keys: "h" },
  Command { id: :help, label: "About this stream", keys: "?" },
]

var listener = shortcuts.Listener()
var shows_help = false

pub fn press_key(key: KeyEvent) {
  deed = @listener.press(key, commands) else return

  // A key that's held down keeps moving or zooming, and does anything else just once.
  if not key.repeat or deed is :nudge(_, _) | :zoom(_) { perform(deed) }
}

fn perform(deed: Deed) {
  match deed {
    :follow if session.followed is none => session.follow_a_nymph()
    :follow => session.show_whole_stream()
    :rain => session.start_spate()
    :pause => session.toggle_pace(:paused)
    :hurry => session.toggle_pace(:hurried)
    :help => @shows_help = true
    :lift => session.lift_or_put_down()
    :nudge(right, down) => session.nudge(vec2(right, down))
    :zoom(scale) => session.zoom_by(scale)
  }
}

pub view Controls() {
  <div class="panel controls">
    // The slider keeps its arrow keys from the dipper.
    <label on.keydown={if event.key.starts_with("Arrow") { event.stop_propagation() }}>
      "Trout"
      <input
        type="range"
        min="0"
        max="6"
        value={session.trout}
        on.input={session.set_trout(value)}
      />
    </label>
    <output aria-label="Trout in the stream">"{session.trout}"</output>
    <button
      class="ghost"
      aria-label="Follow a nymph"
      aria-pressed={session.followed is not none}
      on.click={perform(:follow)}
    >
      <Icon name={icons.scan_search}/>
      <span class="wide-only">"Follow a nymph"</span>
    </button>
    <Tool label="Rain" aria-pressed={session.weather.is_in_spate()} on.click={perform(:rain)}>
      <Icon name={icons.cloud_rain}/>
    </Tool>
    <Tool label="Pause" aria-pressed={session.pace == :paused} on.click={perform(:pause)}>
      <Icon name={icons.pause}/>
    </Tool>
    <Tool label="Hurry" aria-pressed={session.pace == :hurried} on.click={perform(:hurry)}>
      <Icon name={icons.fast_forward}/>
    </Tool>
    <Tool label="About this stream" on.click={perform(:help)}><Icon name={icons.info}/></Tool>
    <tooltips.Tooltips/>
    if @shows_help { <Help/> }
  </div>
}

view Tool(label: Str, children: view(), ...button) {
  <button class="ghost icon" aria-label={label} data-tip={label} ...>children()</button>
}

view Help() {
  <dialog.Dialog aria-label="About this stream" on.close={@shows_help = false}>
    // The button would take the focus otherwise, and scroll a short window to the end.
    <h2 tabindex="-1" autofocus>"A stream is always carrying its insects away"</h2>
    <p>
      "Mayfly nymphs graze the green film from the stones. One lets go only when its hunger or its "
      "alarm outweighs the risk that it senses, and the smell of trout makes daylight seem risky. "
      "Each evening the grown ones take wing, fly back as far as they drifted, and spend what they "
      "gathered on eggs. The yellow spot on a young nymph is its yolk, which it lives on for its "
      "first day."
    </p>
    <p class="muted">
      "Every few days, rain brings a spate. For eight hours the stream runs high and brown, and no "
      "nymph takes wing. Fast water, which is streaked white, scours the film and alarms the nymphs. "
      "Slack water is shelter, where a spate does neither. Look for it by the banks, and behind "
      "large stones."
    </p>
    <ul>
      <li>"Tap the stream to walk the dipper there, or drag it along."</li>
      <li>"Drag a stone to move it. Try a dam, or bring a green stone to a hungry crowd."</li>
      <li>"Press Rain to call up a spate. Drag stones into shelter before the next one."</li>
      <li>"Send the trout away, and see when the nymphs drift then."</li>
      <li>"Scroll or pinch to look closer, or follow one nymph and watch it choose."</li>
    </ul>
    <shortcuts.Sheet commands={commands}/>
    <footer>
      <button class="primary" on.click={@shows_help = false}>"Back to the stream"</button>
    </footer>
  </dialog.Dialog>
}
