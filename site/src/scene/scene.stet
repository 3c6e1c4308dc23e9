// Draws the picture, a layer at a time.
import browser
import gpu
import graphics { Frame, RenderPass, Sampler, Texture }
import math { tau }
import shading { Camera2d, Rgb, Rgba, Vec2, black, exp, modulo, transparent }
import ../guide { Guide }
import ../rules/species { Species }
import ../world { World }
import ./flock { Flock, closeness }
import ./lens { Lens }
import ./overlay { draw_bridge_sites, draw_hops, draw_range, draw_route }
import ./pools { Pool, draw_beds, draw_rings, ease_pools }
import ./relief { Relief }
import ./seasons { Season }
import ./terrain { ground_color }

const unrepeated = Sampler { repeats: false, mipmaps: false }

// A trail fades to about a third in this long.
const trail_hours = 4

// What the visitor is looking at. `guide` is for the species that's followed, or else for one
// that needs a new marsh. Its range is drawn around `pointer`.
pub data Focus { lens: Lens, followed: Species?, guide: Guide?, pointer: Vec2? }

// All that's kept from frame to frame. It can be made again at any time. `camera` and `hours` are
// the last frame's.
pub type Scene {
  relief: Relief,
  ground: Texture,
  flock: Flock,
  pools: List<Pool> = [],
  camera: Camera2d? = none,
  hours: F64,
  seconds: F32 = 0,
}

pub fn Scene.new(world: World) -> Scene {
  Scene { relief: Relief(), ground: blank_texture(1, 1), flock: Flock(world), hours: world.hours() }
}

fn blank_texture(width: graphics.Extent, height: graphics.Extent) -> Texture {
  graphics.create_texture_by_drawing(
    width,
    height,
    transparent,
    sampler: unrepeated,
    (edit _) => {},
  )
}

// `elapsed` is the seconds since the last frame.
pub fn Scene.draw(edit self, canvas: HTMLCanvasElement, world: World, focus: Focus, elapsed: F32) {
  // An exhibit runs for days, and an F32 that counted them all would be too coarse.
  @seconds = modulo(@seconds + elapsed, 3600)
  hours = F32(world.hours() - @hours)
  ease_pools(edit @pools, world, elapsed)
  pools = gpu.Buffer.of(@pools)
  @flock.follow(world, pools, hours, focus.followed)

  graphics.resize_to_display(canvas)
  var frame = Frame.new(canvas)
  camera = focus.lens.camera()
  @paint_ground(frame, camera)
  trails = @extend_trails(edit frame, camera, hours)
  frame.render_to_screen(black, (edit pass) => @draw_layers(edit pass, focus, pools, trails))
  (@camera, @hours) = (camera, world.hours())
}

// The ground is costly to paint, so that's only done when the view has changed.
fn Scene.paint_ground(edit self, frame: Frame, camera: Camera2d) {
  is_resized = @ground.width != frame.width or @ground.height != frame.height
  if @camera == camera and not is_resized { return }
  if is_resized { @ground = blank_texture(frame.width, frame.height) }

  pixel_km = camera.size.x / F32(frame.width)
  relief = @relief
  @ground.redraw(none, (edit pass) => {
    pass.camera = camera
    pass.fill_with_alpha(:replace, pixel => ground_color(relief, pixel.position_2d(), pixel_km))
  })
}

// The old trails are faded, and moved with the camera so that they stay on the map.
fn Scene.extend_trails(self, edit frame: Frame, camera: Camera2d, hours: F32) -> Texture {
  last = @camera else camera
  kept = if @camera is none { 0 } else { exp(-hours / trail_hours) }

  // Fewer birds cross a smaller pixel, so each has to leave more light in it.
  brightness = (1.1 * F32(frame.width) / camera.size.x).clamp(0.12, 0.3)
  frame.render_to_persistent_texture(0, frame.width, frame.height, (edit pass, before) => {
    pass.camera = camera
    pass.fill(pixel => {
      if last == camera { return before.load(pixel.column(), pixel.row()).rgb() * kept }
      uv = (pixel.position_2d() - last.top_left) / last.size
      if 0 < uv.x < 1 and 0 < uv.y < 1 { before.sample(uv).rgb() * kept } else { black }
    })

    @flock.draw_trails(edit pass, brightness)
  })
}

fn Scene.draw_layers(
  self,
  edit pass: RenderPass,
  focus: Focus,
  pools: gpu.Buffer<Pool>,
  trails: Texture,
) {
  pixel_km = focus.lens.km_per_pixel()
  pass.camera = focus.lens.camera()
  (season, seconds) = (Season.at(@hours), @seconds)
  pass.fill(pixel => season.dress(@ground.sample(pixel.uv), pixel.position_2d(), seconds))
  pass.fill_with_alpha(:premultiplied, pixel => trail_color(trails.sample(pixel.uv).rgb()))
  draw_beds(edit pass, pools, @seconds, pixel_km)
  wingbeat = F32(@hours * 2.0 % tau)
  @flock.draw_birds(edit pass, :travelers, pixel_km, wingbeat)
  @draw_guide(edit pass, focus)

  // From far off, a busy marsh would be lost under its own birds, so it shows through them.
  draw_beds(edit pass, pools, @seconds, pixel_km, opacity: 0.88 * (1 - closeness(pixel_km)))
  @flock.draw_birds(edit pass, :stranded, pixel_km, wingbeat)
  draw_rings(edit pass, pools, @seconds, pixel_km)
}

fn Scene.draw_guide(self, edit pass: RenderPass, focus: Focus) {
  guide = focus.guide else return
  pixel_km = focus.lens.km_per_pixel()
  draw_bridge_sites(edit pass, guide, @ground, pixel_km, @seconds)
  if focus.pointer is some(point) { draw_range(edit pass, guide, point, pixel_km) }
  if focus.followed is not none {
    draw_hops(edit pass, guide, pixel_km)
    draw_route(edit pass, guide, pixel_km, @seconds)
  }
}

// However many trails overlap, they keep their hue and never burn out to white.
fn trail_color(light: Rgb) -> Rgba {
  strongest = max(light.r, max(light.g, light.b))
  light.with_alpha(strongest) / (1.2 + strongest)
}
