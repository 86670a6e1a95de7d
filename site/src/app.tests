import shading { vec2 }
import test_tabs { css, open_tab, wait }
import ./looking { brightness, color_of, is_blue, is_green, look, open_stream }
import ./stream/channel
import ./stream/world { World }

with test_tabs

test "a browser with no GPU is told so" {
  tab = open_tab("/")
  wait(100ms)
  expect tab.is_visible("This page needs WebGPU.")
}

test "the first picture has green stones in blue water, between mossy banks" {
  set_time_limit(2m)
  (tab, stream) = (open_stream(), World.new(session.seed))
  look(tab)
  expect not tab.is_visible("This page needs WebGPU.")
  expect stream.bed.stones[..10].all(stone => is_green(color_of(tab, stone.center)))

  gaps = List
    .filled_by(24, k => channel.place(F32(k) * 5 + 20, 0))
    .filter(at => stream.bed.stones.all(stone => stone.outwardness(at) > 1.2))
  expect gaps.size > 3 and gaps.all(at => is_blue(color_of(tab, at)))
  expect is_green(color_of(tab, vec2(80, 40)))
  expect tab.browser_messages() == []
}
