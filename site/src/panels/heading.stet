// The title, the time of day, and a line about what's happening in the stream.
import icons { Icon }
import /site/src/stream/census { Census }
import /site/src/stream/daylight { Time }
import /site/src/stream/weather { Weather }

pub view Heading(time: Time, weather: Weather, counts: Census, trout: Int) {
  <hgroup class="heading">
    <h1>"Letting Go Downstream"</h1>
    <p>
      <Icon name={if time.light() > 0.5 { icons.sun } else { icons.moon }}/>
      <span class="clock">{clock(time)}</span>
      <span class="news">{news(time, weather, counts, trout)}</span>
    </p>
  </hgroup>
}

fn clock(time: Time) -> Text {
  quarters = (time.hour * 4).to_int_clamped(0, 95)
  "Day {time.day}, {(quarters / 4).zero_pad(2)}:{(quarters % 4 * 15).zero_pad(2)}"
}

expect clock(Time { day: 3, hour: 7.6 }) == "Day 3, 07:30"

fn news(time: Time, weather: Weather, counts: Census, trout: Int) -> Text {
  match weather.phase() {
    :rising => "The spate is rising, and the nymphs need shelter."
    :at_height => "The spate is at its height, and scouring the stones."
    :falling => "The spate is falling, and the water is starting to clear."
    :aftermath => "The spate washed {weather.toll.with_commas()} out of the valley."
    :calm => usual_news(time, counts, trout)
  }
}

fn usual_news(time: Time, counts: Census, trout: Int) -> Str {
  if counts.winged > 0 and time.is_evening() { return "The hatch is flying back up the valley." }
  if counts.winged >= 10 { return "The adults are spending what they gathered on eggs." }
  if trout == 0 { return "With no trout about, the hungry let go at any hour." }
  if time.light() > 0.5 { return "Trout can see by day, so even the hungry hold on." }
  "The trout can't see now, and the hungry are letting go."
}
