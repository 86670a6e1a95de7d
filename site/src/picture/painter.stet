// Draws the world: first the bed, then the water over it, and then whatever is in the air.
import browser
import gpu
import graphics { Frame, RenderPass, Sampler, Texture }
import shading { Camera2d, Quad, Vec2, transparent }
import /site/src/stream/current { Current }
import /site/src/stream/world { World }
import ./adults
import ./banks { Banks }
import ./bird
import ./bubbles { Bubble }
import ./finish
import ./fish
import ./ground
import ./lens { Lens }
import ./light { Light }
import ./nymphs
import ./stones
import ./water

// All that lives on the GPU, and has to be made again if that's lost.
pub type Painter {
  scenery: Banks,
  bubbles: gpu.Buffer<Bubble>,
  backdrop: Backdrop? = none,
  flow: FlowMap? = none,
  last_seconds: F64 = 0.0,
}

// The current, as it was at this revision.
data FlowMap { texture: Texture, revision: Int }

// The ground, as it was last drawn.
data Backdrop { texture: Texture, camera: Camera2d }

pub fn Painter.new() -> Painter { Painter { scenery: Banks.new(), bubbles: bubbles.new() } }

pub fn Painter.draw(edit self, canvas: HTMLCanvasElement, stream: World, view: Lens) {
  var frame = Frame.new(canvas)
  (width, height) = if view.is_upright() {
    (frame.height, frame.width)
  } else {
    (frame.width, frame.height)
  }

  camera = view.camera()
  lighting = Light.new(stream.habitat.time, stream.seconds, camera.size.x / F32(width))
  backdrop = @ground(width, height, camera, lighting)
  flow = @flow_map(stream.habitat.current)
  bubbles.step(edit @bubbles, flow, F32(min(stream.seconds - @last_seconds, 0.25)))
  @last_seconds = stream.seconds
  ripples = water.surface(edit frame, (width, height), camera, flow, lighting)

  bed = frame.render_to_texture(width, height, transparent, (edit pass) => {
    pass.camera = camera
    pass.fill(pixel => backdrop.sample(pixel.uv).rgb())
    draw_bed(edit pass, stream, lighting)
  })

  scene = frame.render_to_texture(width, height, transparent, (edit pass) => {
    pass.camera = camera
    water.draw(edit pass, bed, ripples, lighting)
    bubbles.draw(edit pass, @bubbles, flow, lighting)
    water.draw_splashes(edit pass, stream.habitat.splashes, lighting)
    nymphs.draw_streaks(edit pass, stream.mayflies.insects, lighting)
    adults.draw_spent(edit pass, stream.habitat.spent, lighting)
    @scenery.draw_plants(edit pass, lighting)
    adults.draw(edit pass, stream.mayflies.insects, lighting)
    if stream.followed is some(watched) and watched.fate is none {
      draw_ring(edit pass, watched.mayfly.body.at, lighting)
    }
  })

  finish.show(frame, scene, view)
}

fn Painter.flow_map(edit self, flow: Current) -> Texture {
  if @flow is some(last) and last.revision == flow.revision { return last.texture }

  texture = water.flow_map(flow)
  @flow = FlowMap { texture, revision: flow.revision }
  texture
}

fn Painter.ground(
  edit self,
  width: Int,
  height: Int,
  camera: Camera2d,
  lighting: Light,
) -> Texture {
  if @backdrop is some(last) and last.camera == camera and last.texture.width == width {
    return last.texture
  }

  texture = graphics.create_texture_by_drawing(
    width,
    height,
    transparent,
    sampler: Sampler { repeats: false, mipmaps: false },
    (edit pass) => {
      pass.camera = camera
      pass.fill(pixel => ground.color_at(pixel.position_2d()))
      @scenery.draw_boulders(edit pass, lighting)
    },
  )

  @backdrop = Backdrop { texture, camera }
  texture
}

// These are drawn in their own colors, and lit when the water is drawn over them.
fn draw_bed(edit pass: RenderPass, stream: World, lighting: Light) {
  bed = stream.habitat.bed
  film = gpu.Buffer.of(bed.film)
  stones.draw(edit pass, bed.stones, film, lighting, height: 0.22)
  nymphs.draw(edit pass, stream.mayflies.insects, lighting)
  adults.draw_eggs(edit pass, stream.mayflies.insects, lighting)
  bird.draw(edit pass, stream.habitat.dipper, lighting)
  fish.draw(edit pass, stream.habitat.shoal.fish, lighting)

  // A lifted stone is drawn again over everything else, with whatever is riding on it.
  if bed.held is some(held) {
    riders = stream.mayflies.insects.filter(one => one.body.stone == held.index)
    stones.draw(edit pass, [bed.stones[held.index]], film, lighting, height: 0.6)
    nymphs.draw(edit pass, riders, lighting)
    adults.draw_eggs(edit pass, riders, lighting)
  }
}

// Marks the mayfly that's being followed.
fn draw_ring(edit pass: RenderPass, around: Vec2, lighting: Light) {
  pass.draw_quads(
    gpu.Buffer.of([around]),
    :alpha,
    at => Quad.square(at, 3),
    (pixel, at) => {
      off_ring = ((pixel.position_2d() - at).length() - 1.9).abs()
      shading.gray(2).with_alpha(lighting.coverage(off_ring - 0.025) * 0.6)
    },
  )
}
