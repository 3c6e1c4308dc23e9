// Draws the picture, a layer at a time.
import browser
import gpu
import graphics { Frame, Sampler, Texture }
import shading { Camera2d, black, modulo, transparent }
import ../world { World }
import ./lens { Lens }
import ./pools { Pool, ease_pools }
import ./relief { Relief }
import ./terrain { ground_color }

const unrepeated = Sampler { repeats: false, mipmaps: false }

// All that's kept on the GPU. It can be made again at any time.
pub type Scene {
  relief: Relief,
  ground: Texture,
  painted_for: Camera2d? = none,
  pools: List<Pool> = [],
  seconds: F32 = 0,
}

pub fn Scene.new() -> Scene { Scene { relief: Relief(), ground: blank_texture(1, 1) } }

fn blank_texture(width: graphics.Extent, height: graphics.Extent) -> Texture {
  graphics.create_texture_by_drawing(
    width,
    height,
    transparent,
    sampler: unrepeated,
    (edit _) => {},
  )
}

// `elapsed` is the seconds since the last frame.
pub fn Scene.draw(edit self, canvas: HTMLCanvasElement, world: World, lens: Lens, elapsed: F32) {
  // An exhibit runs for days, and an F32 that counted them all would be too coarse.
  @seconds = modulo(@seconds + elapsed, 3600)
  ease_pools(edit @pools, world, elapsed)
  (pools, seconds, pixel_km) = (gpu.Buffer.of(@pools), @seconds, lens.km_per_pixel())

  graphics.resize_to_display(canvas)
  frame = Frame.new(canvas)
  @paint_ground(frame, lens.camera())
  frame.render_to_screen(black, (edit pass) => {
    pass.camera = lens.camera()
    pass.fill(pixel => @ground.sample(pixel.uv).rgb())
    pass.draw_quads(
      pools,
      :premultiplied,
      pool => pool.quad(),
      (pixel, pool) => pool.bed_color(pixel.position_2d(), seconds, pixel_km),
    )
    pass.draw_quads(
      pools,
      :premultiplied,
      pool => pool.quad(),
      (pixel, pool) => pool.ring_color(pixel.position_2d(), seconds, pixel_km),
    )
  })
}

// The ground is costly to paint, so that's only done when the view has changed.
fn Scene.paint_ground(edit self, frame: Frame, camera: Camera2d) {
  is_resized = @ground.width != frame.width or @ground.height != frame.height
  if @painted_for == camera and not is_resized { return }
  if is_resized { @ground = blank_texture(frame.width, frame.height) }

  @painted_for = camera
  pixel_km = camera.size.x / F32(frame.width)
  relief = @relief
  @ground.redraw(none, (edit pass) => {
    pass.camera = camera
    pass.fill_with_alpha(:replace, pixel => ground_color(relief, pixel.position_2d(), pixel_km))
  })
}
