// What a pointer or a finger is aimed at. Places and lengths here are in the canvas's CSS pixels.
import shading { Vec2 }
import ./atlas/geography { is_land, spot_at }
import ./report { Report }
import ./rules/flyway { Flyway, least_spacing }
import ./scene/lens { Lens, is_within_flyway }
import ./tags { PlacedTag }
import ./tools { Target, Tool, target_at }

const fingertip_pixels = 22

pub fn target_under(
  x: F64,
  y: F64,
  tool: Tool,
  lens: Lens,
  tags: [PlacedTag],
  report: Report,
) -> Target {
  (point, flyway) = (lens.point_under(x, y), report.flyway)
  if tool == :add { return target_for_add(point, flyway) }
  if tags.first_where(placed => placed.place.holds(x, y)) is some(placed) {
    return Target.marsh(placed.tag.marsh).on(flyway)
  }

  // On a small map, a near miss counts.
  target_at(point, max(F32(least_spacing), lens.km_per_pixel() * fingertip_pixels), flyway)
}

// A near miss refills a dry bed, and is too close to any other marsh, unless it's too far from the
// flyway as well.
fn target_for_add(point: Vec2, flyway: Flyway) -> Target {
  near = target_at(point, least_spacing, flyway)
  if near is :marsh(id) and not flyway.marshes[id].is_wet() { return near }
  if not is_within_flyway(spot_at(point)) and is_land(point) { :ground(point) } else { near }
}
