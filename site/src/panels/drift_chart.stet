// A bar for each hour, from noon to noon, so that the night is in the middle.
import /site/src/stream/drift_log { DriftLog }

const tallest_bar = 26

pub view DriftChart(log: DriftLog) {
  // A quiet day shouldn't be stretched to look like a busy one.
  scale = max(log.counts.max() else 0, 60)

  <figure>
    <svg
      viewBox="0 0 144 28"
      role="img"
      aria-label="Nymphs that let go in each hour, from noon to noon"
    >
      <rect class="night" x="48" y="0" width="58" height="28" rx="3"/>
      for column in 0..24 {
        hour = (column + 12) % 24
        height = 1 + log.counts[hour] * tallest_bar / scale
        <rect
          class="bar"
          class.now={hour == log.hour}
          x={column * 6 + 1}
          y={28 - height}
          width="4"
          height={height}
        />
      }
    </svg>
    <figcaption>"Letting go: day · night · day"</figcaption>
  </figure>
}
