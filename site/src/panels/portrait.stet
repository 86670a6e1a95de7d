// The card about the one mayfly that the viewer is following.
import /site/src/rules/life { Life, energy_for_wings }
import /site/src/rules/risk { Level }
import /site/src/stream/body { Mayfly }
import /site/src/stream/world { Followed }

pub view Portrait(followed: Followed, on.another, on.leave) {
  (mayfly, scales) = (followed.mayfly, followed.mayfly.life.scales)

  <section class="panel" aria-label="The mayfly that you're following">
    <h2>"Mayfly no. {(mayfly.id + 1).with_commas()}"</h2>
    <p>{story(followed)}</p>
    if followed.fate is none and mayfly.life.is_nymph() {
      <Gauge kind="hunger" label="Hunger" level={scales.hunger} risk={scales.risk}/>
      <Gauge kind="alarm" label="Alarm" level={scales.alarm} risk={scales.risk}/>
      <Gauge kind="risk" label="Risk" level={scales.risk} risk={scales.risk}/>
      <small>"{progress(mayfly.life)}% of the energy for wings"</small>
    }
    <div class="row">
      <button class="small" on.click={on.another()}>"Follow another"</button>
      <button class="small ghost" on.click={on.leave()}>"Whole stream"</button>
    </div>
  </section>
}

// Every gauge has a mark at the risk. The nymph lets go when a bar passes it.
view Gauge(kind: Literal, label: Str, level: Level, risk: Level) {
  <div class="gauge {kind}">
    <span>{label}</span>
    <span class="track"><i style.width="{level}%"></i><b style.left="{risk}%"></b></span>
    <span class="level">"{level}"</span>
  </div>
}

fn progress(life: Life) -> Int { min(life.energy * 100 / energy_for_wings, 100) }

fn story(followed: Followed) -> Text {
  eggs = followed.mayfly.life.eggs_laid
  match followed.fate {
    none => doing(followed.mayfly)
    some(:eaten) => "It has been eaten."
    some(:washed_out) => "It has been washed out of the valley."
    some(:finished) if eggs > 0 => "It laid {eggs.with_noun("egg", "eggs")}, and its life is over."
    some(:finished) => "It died without laying."
  }
}

fn doing(mayfly: Mayfly) -> Str {
  scales = mayfly.life.scales
  match mayfly.life.stage {
    :egg => "It's waiting to hatch."
    :drifting if scales.alarm > scales.risk => "It let go in alarm."
    :drifting => "It let go from hunger."
    :winged => "It's flying upstream to lay."
    :clinging if scales.alarm > 30 => "It's frightened, but holding on."
    :clinging if mayfly.life.is_ready_for_wings() => "It's grown, and waiting for evening."
    :clinging if mayfly.body.stone is none => "It's crawling to another stone."
    :clinging if scales.hunger > 55 => "It's hungry, but holding on."
    :clinging => "It's grazing."
  }
}
