// Draws the world: first the bed, then the water over it, and then whatever is in the air.
import browser
import gpu
import graphics { Extent, Frame, RenderPass, Sampler, Texture }
import shading { Camera2d, Quad, Vec2, transparent }
import /site/src/stream/current { Current }
import /site/src/stream/world { World }
import ./adults
import ./banks { Banks }
import ./bird
import ./bubbles { Bubble }
import ./finish
import ./fish
import ./ground
import ./lens { Lens }
import ./light { Light }
import ./nymphs
import ./spate { Spate }
import ./stones
import ./tracker { ring_radius }
import ./water
import ./water_clock { WaterClock }

// All that lives on the GPU, and has to be made again if that's lost. The ground and the flow map
// are only drawn again when the view or the current has changed since they last were.
pub type Painter {
  scenery: Banks,
  bubbles: gpu.Buffer<Bubble>,
  ground: Texture,
  ground_camera: Camera2d? = none,
  flow_map: Texture,
  flow_map_revision: Int? = none,
  clock: WaterClock = WaterClock.new(),
}

pub fn Painter.new() -> Painter {
  Painter {
    scenery: Banks.new(),
    bubbles: bubbles.new(),
    ground: blank_texture(1, 1),
    flow_map: blank_texture(current.columns, current.rows),
  }
}

fn blank_texture(width: Extent, height: Extent) -> Texture {
  sampler = Sampler { repeats: false, mipmaps: false }
  graphics.create_texture_by_drawing(width, height, transparent, sampler: sampler, _ => {})
}

pub fn Painter.draw(edit self, canvas: HTMLCanvasElement, stream: World, view: Lens) {
  var frame = Frame.new(canvas)
  (width, height) = if view.is_upright() {
    (frame.height, frame.width)
  } else {
    (frame.width, frame.height)
  }

  camera = view.camera()
  weather = stream.habitat.weather
  lighting =
    Light.new(stream.habitat.time, weather.swell(), stream.seconds, camera.size.x / F32(width))
  @refresh_ground(width, height, camera, lighting)
  @refresh_flow_map(stream.habitat.current)
  water_seconds = @clock.catch_up(stream.seconds, weather.flow())
  bubbles.step(edit @bubbles, @flow_map, water_seconds)

  (spate, travel) = (Spate.new(weather), @clock.travel())
  ripples = water.surface(edit frame, (width, height), camera, @flow_map, lighting, spate, travel)

  bed = frame.render_to_texture(width, height, transparent, (edit pass) => {
    pass.camera = camera
    pass.fill(pixel => @ground.sample(pixel.uv).rgb())
    draw_bed(edit pass, stream, lighting)
  })

  scene = frame.render_to_texture(width, height, transparent, (edit pass) => {
    pass.camera = camera
    water.draw(edit pass, bed, ripples, lighting, spate)
    @draw_above_water(edit pass, stream, lighting)
  })

  finish.show(frame, scene, view)
}

fn Painter.refresh_ground(
  edit self,
  width: Extent,
  height: Extent,
  camera: Camera2d,
  lighting: Light,
) {
  if (@ground.width, @ground.height) != (width, height) {
    (@ground, @ground_camera) = (blank_texture(width, height), none)
  }

  if @ground_camera == camera { return }
  @ground_camera = camera
  @ground.redraw(none, (edit pass) => {
    pass.camera = camera
    pass.fill(pixel => ground.color_at(pixel.position_2d()))
    @scenery.draw_boulders(edit pass, lighting)
  })
}

fn Painter.refresh_flow_map(edit self, usual: Current) {
  if @flow_map_revision == usual.revision { return }
  @flow_map_revision = usual.revision
  water.draw_flow_map(@flow_map, usual)
}

fn Painter.draw_above_water(self, edit pass: RenderPass, stream: World, lighting: Light) {
  bubbles.draw(edit pass, @bubbles, @flow_map, lighting)
  water.draw_splashes(edit pass, stream.habitat.splashes, lighting)
  nymphs.draw_streaks(edit pass, stream.mayflies.insects, lighting)
  adults.draw_spent(edit pass, stream.habitat.spent, lighting)
  @scenery.draw_plants(edit pass, lighting)
  adults.draw(edit pass, stream.mayflies.insects, lighting)
  if stream.followed() is some(watched) and watched.fate is none {
    draw_ring(edit pass, watched.mayfly.body.at, lighting)
  }
}

// These are drawn in their own colors, and lit when the water is drawn over them.
fn draw_bed(edit pass: RenderPass, stream: World, lighting: Light) {
  bed = stream.habitat.bed
  film = gpu.Buffer.of(bed.film)
  stones.draw(edit pass, bed.stones, film, lighting, height: 0.22)
  nymphs.draw(edit pass, stream.mayflies.insects, lighting)
  adults.draw_eggs(edit pass, stream.mayflies.insects, lighting)
  bird.draw(edit pass, stream.habitat.dipper, lighting)
  fish.draw(edit pass, stream.habitat.shoal.fish, lighting)

  // A lifted stone is drawn again over everything else, with whatever is riding on it.
  if bed.held is some(held) {
    riders = stream.mayflies.insects.filter(one => one.body.stone == held.index)
    stones.draw(edit pass, [bed.stones[held.index]], film, lighting, height: 0.6)
    nymphs.draw(edit pass, riders, lighting)
    adults.draw_eggs(edit pass, riders, lighting)
  }
}

// Marks the mayfly that's being followed.
fn draw_ring(edit pass: RenderPass, around: Vec2, lighting: Light) {
  pass.draw_quads(
    gpu.Buffer.of([around]),
    :alpha,
    at => Quad.square(at, 3),
    (pixel, at) => {
      off_ring = ((pixel.position_2d() - at).length() - ring_radius).abs()
      shading.gray(2).with_alpha(lighting.coverage(off_ring - 0.025) * 0.6)
    },
  )
}
