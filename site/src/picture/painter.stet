// Draws the world: first the bed, then the water over it, and then whatever is in the air.
import browser
import gpu
import graphics { Frame, RenderPass, Sampler, Texture }
import shading { Camera2d, Quad, Rgb, Vec2, black, transparent, vec2 }
import /site/src/stream/world { World }
import ./adults
import ./banks { Banks }
import ./bird
import ./fish
import ./ground
import ./lens { Lens }
import ./light { Light }
import ./nymphs
import ./stones
import ./water

// All that lives on the GPU, and has to be made again if that's lost.
pub type Painter { scenery: Banks, backdrop: Backdrop? = none }

// The ground, as it was last drawn.
data Backdrop { texture: Texture, camera: Camera2d }

pub fn Painter.new() -> Painter { Painter { scenery: Banks.new() } }

pub fn Painter.draw(edit self, canvas: HTMLCanvasElement, stream: World, view: Lens) {
  var frame = Frame.new(canvas)
  (width, height) = if view.is_upright() {
    (frame.height, frame.width)
  } else {
    (frame.width, frame.height)
  }

  camera = view.camera()
  lighting = Light.new(stream.habitat.time, stream.seconds, camera.size.x / F32(width))
  backdrop = @ground(width, height, camera, lighting)
  flow = water.flow_map(edit frame, stream.habitat.current)
  ripples = water.surface(edit frame, (width, height), camera, flow, lighting)

  bed = frame.render_to_texture(width, height, transparent, (edit pass) => {
    pass.camera = camera
    pass.fill(pixel => backdrop.sample(pixel.uv).rgb())
    draw_bed(edit pass, stream, lighting)
  })

  scene = frame.render_to_texture(width, height, transparent, (edit pass) => {
    pass.camera = camera
    water.draw(edit pass, bed, ripples, lighting)
    water.draw_splashes(edit pass, stream.habitat.splashes, lighting)
    nymphs.draw_streaks(edit pass, stream.mayflies.insects, lighting)
    @scenery.draw_plants(edit pass, lighting)
    adults.draw(edit pass, stream.mayflies.insects, lighting)
    if stream.followed is some(watched) and watched.fate is none {
      draw_ring(edit pass, watched.mayfly.body.at, lighting)
    }
  })

  frame.render_to_screen(black, (edit pass) => pass.fill(pixel => {
    vignette = 1.1 - (pixel.uv - vec2(0.5, 0.5)).length_squared() * 0.7
    develop(scene.sample(view.turn(pixel.uv)).rgb() * vignette)
  }))
}

fn Painter.ground(
  edit self,
  width: Int,
  height: Int,
  camera: Camera2d,
  lighting: Light,
) -> Texture {
  if @backdrop is some(last) and last.camera == camera and last.texture.width == width {
    return last.texture
  }

  texture = graphics.create_texture_by_drawing(
    width,
    height,
    transparent,
    sampler: Sampler { repeats: false, mipmaps: false },
    (edit pass) => {
      pass.camera = camera
      pass.fill(pixel => ground.color_at(pixel.position_2d()))
      @scenery.draw_boulders(edit pass, lighting)
    },
  )

  @backdrop = Backdrop { texture, camera }
  texture
}

// These are drawn in their own colors, and lit when the water is drawn over them.
fn draw_bed(edit pass: RenderPass, stream: World, lighting: Light) {
  bed = stream.habitat.bed
  film = gpu.Buffer.of(bed.film)
  stones.draw(edit pass, bed.stones, film, lighting, height: 0.22)
  nymphs.draw(edit pass, stream.mayflies.insects, lighting)
  adults.draw_eggs(edit pass, stream.mayflies.insects, lighting)
  bird.draw(edit pass, stream.habitat.dipper, lighting)
  fish.draw(edit pass, stream.habitat.shoal.fish, lighting)

  // A lifted stone is drawn again over everything else, with whatever is riding on it.
  if bed.held is some(held) {
    riders = stream.mayflies.insects.filter(one => one.body.stone == held.index)
    stones.draw(edit pass, [bed.stones[held.index]], film, lighting, height: 0.6)
    nymphs.draw(edit pass, riders, lighting)
    adults.draw_eggs(edit pass, riders, lighting)
  }
}

// Marks the mayfly that's being followed.
fn draw_ring(edit pass: RenderPass, around: Vec2, lighting: Light) {
  pass.draw_quads(
    gpu.Buffer.of([around]),
    :alpha,
    at => Quad.square(at, 3),
    (pixel, at) => {
      off_ring = ((pixel.position_2d() - at).length() - 1.9).abs()
      shading.gray(2).with_alpha(lighting.coverage(off_ring - 0.025) * 0.6)
    },
  )
}

// Lets bright colors fade gently toward white, as film does.
fn develop(color: Rgb) -> Rgb { color.map(amount => (max(amount, 0) * 1.1).tanh()) }
