// Draws the picture, a layer at a time.
import browser
import graphics { Frame, Sampler, Texture }
import shading { Camera2d, black, transparent }
import ./lens { Lens }
import ./relief { Relief }
import ./terrain { ground_color }

const unrepeated = Sampler { repeats: false, mipmaps: false }

// All that's kept on the GPU. It can be made again at any time.
pub type Scene { relief: Relief, ground: Texture, painted_for: Camera2d? = none }

pub fn Scene.new() -> Scene { Scene { relief: Relief(), ground: blank_texture(1, 1) } }

fn blank_texture(width: graphics.Extent, height: graphics.Extent) -> Texture {
  graphics.create_texture_by_drawing(
    width,
    height,
    transparent,
    sampler: unrepeated,
    (edit _) => {},
  )
}

pub fn Scene.draw(edit self, canvas: HTMLCanvasElement, lens: Lens) {
  graphics.resize_to_display(canvas)
  frame = Frame.new(canvas)
  @paint_ground(frame, lens.camera())
  frame.render_to_screen(black, (edit pass) => {
    pass.fill(pixel => @ground.sample(pixel.uv).rgb())
  })
}

// The ground is costly to paint, so that's only done when the view has changed.
fn Scene.paint_ground(edit self, frame: Frame, camera: Camera2d) {
  is_resized = @ground.width != frame.width or @ground.height != frame.height
  if @painted_for == camera and not is_resized { return }
  if is_resized { @ground = blank_texture(frame.width, frame.height) }

  @painted_for = camera
  pixel_km = camera.size.x / F32(frame.width)
  relief = @relief
  @ground.redraw(none, (edit pass) => {
    pass.camera = camera
    pass.fill_with_alpha(:replace, pixel => ground_color(relief, pixel.position_2d(), pixel_km))
  })
}
