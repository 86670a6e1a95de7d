// The count of every mayfly that has ever lived in the stream.
import /site/src/stream/census { Census }

pub view Ledger(counts: Census) {
  <dl class="stages" aria-label="The living">
    <Figure kind="eggs" label="Eggs" count={counts.eggs}/>
    <Figure kind="clinging" label="Holding on" count={counts.clinging}/>
    <Figure kind="drifting" label="Adrift" count={counts.drifting}/>
    <Figure kind="winged" label="Winged" count={counts.winged}/>
  </dl>
  <dl class="fates" aria-label="Every mayfly so far">
    <Figure kind="living" label="Living" count={counts.living}/>
    <Figure kind="plus" label="Eaten" count={counts.eaten}/>
    <Figure kind="plus" label="Washed out" count={counts.washed_out}/>
    <Figure kind="plus" label="Finished" count={counts.finished}/>
    <Figure kind="total" label="Ever lived" count={counts.total}/>
  </dl>
}

view Figure(kind: Literal, label: Str, count: Int) {
  <div class={kind}><dt>{label}</dt><dd>{count.with_commas()}</dd></div>
}
