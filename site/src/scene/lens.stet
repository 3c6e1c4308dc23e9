// Which part of the map the canvas shows. Zoomed out, that's all of the flyway's bounds.
import shading { Camera2d, Vec2, vec2 }
import extra/gestures { Motion }
import extra/zoomable/zoom { Extent, Zoom, point_at }
import ../bounds { corner, span }

pub const most_zoom = 8.0

// The width and height are the canvas's, in CSS pixels.
pub data Lens { width: F64 = 1280.0, height: F64 = 800.0, zoom: Zoom = Zoom.new() }

fn Lens.extents(self) -> (Extent, Extent) {
  scale = min(@width / F64(span.x), @height / F64(span.y))
  (Extent.new(@width, F64(span.x) * scale), Extent.new(@height, F64(span.y) * scale))
}

pub fn Lens.follow(edit self, motion: Motion) {
  (across, down) = @extents()
  @zoom.follow(motion, across, down, most_zoom)
}

// Pans a point to where it is when the whole map shows, and so clear of the panels.
pub fn Lens.bring_into_view(edit self, point: Vec2) {
  (x, y) = @pixel_of(point)
  (home_x, home_y) = Lens { width: @width, height: @height }.pixel_of(point)
  @follow(Motion { x: 0.0, y: 0.0, dx: home_x - x, dy: home_y - y })
}

// The point of the map that's under this pixel.
pub fn Lens.point_under(self, x: F64, y: F64) -> Vec2 {
  (across, down) = @extents()
  share = vec2(
    F32(point_at(x, @zoom.x, @zoom.scale, across)),
    F32(point_at(y, @zoom.y, @zoom.scale, down)),
  )
  corner + share * span
}

pub fn Lens.camera(self) -> Camera2d {
  top_left = @point_under(0.0, 0.0)
  Camera2d { top_left, size: @point_under(@width, @height) - top_left }
}

pub fn Lens.km_per_pixel(self) -> F32 { @camera().size.x / F32(@width) }

pub fn Lens.pixel_of(self, point: Vec2) -> (F64, F64) {
  pixel = (point - @camera().top_left) / @km_per_pixel()
  (F64(pixel.x), F64(pixel.y))
}

test "zooming in keeps the same point under the pointer" {
  var lens = Lens {}
  point = lens.point_under(700.0, 300.0)
  lens.follow(Motion { x: 700.0, y: 300.0, scale: 3.0 })
  (x, y) = lens.pixel_of(point)
  expect (x - 700.0).abs() < 0.1 and (y - 300.0).abs() < 0.1
  expect (lens.km_per_pixel() - 7350.0 / 800.0 / 3.0).abs() < 0.01
}
