// The card about the one mayfly that the viewer is following.
import /site/src/rules/life { Life, Scales, energy_for_wings }
import /site/src/rules/risk { Level }
import /site/src/stream/follower { Followed }
import ./story { Story }

pub view Portrait(followed: Followed, story: Story, on.another, on.leave) {
  mayfly = followed.mayfly

  <section class="panel portrait" aria-label="The mayfly that you're following">
    <h2>"Mayfly no. {(mayfly.id + 1).with_commas()}"</h2>
    <p>{story.line}</p>
    if followed.fate is none and mayfly.life.is_nymph() {
      // The key starts the bars afresh, or one would slide back from past the mark after a landing.
      <Gauges key={story.scales.outweigh_risk()} scales={story.scales}/>
      <small>"{progress(mayfly.life)}% of the energy for wings"</small>
    }
    <div class="row">
      <button class="small" on.click={on.another()}>"Follow another"</button>
      <button class="small ghost" on.click={on.leave()}>"Whole stream"</button>
    </div>
  </section>
}

view Gauges(scales: Scales) {
  <Gauge kind="hunger" label="Hunger" level={scales.hunger} risk={scales.risk}/>
  <Gauge kind="alarm" label="Alarm" level={scales.alarm} risk={scales.risk}/>
  <Gauge kind="risk" label="Risk" level={scales.risk} risk={scales.risk}/>
}

// Every gauge has a mark at the risk. The nymph lets go when a bar passes it.
view Gauge(kind: Literal, label: Str, level: Level, risk: Level) {
  <div class="gauge {kind}">
    <span>{label}</span>
    <span class="track"><i style.width="{level}%"></i><b style.left="{risk}%"></b></span>
    <span class="level">"{level}"</span>
  </div>
}

fn progress(life: Life) -> Int { min(life.energy * 100 / energy_for_wings, 100) }
