// What a pointer or a finger is aimed at. Places and lengths here are in the canvas's CSS pixels.
import ./report { Report }
import ./rules/flyway { least_spacing }
import ./scene/lens { Lens }
import ./tags { PlacedTag }
import ./tools { Target, Tool, target_at }

const fingertip_pixels = 22

pub fn target_under(x: F64, y: F64, tool: Tool, lens: Lens, tags: [PlacedTag], report: Report) -> Target {
  (point, flyway) = (lens.point_under(x, y), report.flyway)
  if tool == :add { return target_at(point, least_spacing, flyway) }
  if tags.first_where(placed => placed.place.holds(x, y)) is some(placed) {
    return Target.marsh(placed.tag.marsh).on(flyway)
  }

  // On a small map, a near miss counts.
  target_at(point, max(F32(least_spacing), lens.km_per_pixel() * fingertip_pixels), flyway)
}
