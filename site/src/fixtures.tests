// Windows, places and steps that several files' tests share.
import shading { Vec2 }
import ./aim { target_at }
import ./atlas/geography { is_land, project, spot_at }
import ./atlas/wetlands { starting_flyway }
import ./rules/marsh { MarshId }
import ./snapshot { Snapshot }
import ./tools { Tool }
import ./world { World }

// A window's width or height, in pixels.
pub type Side = Int where 280 <= it <= 2600

// A marsh can be dug at each of these, and the first 47 fill the map.
pub fn free_sites() -> List<Vec2> {
  flyway = starting_flyway()
  [49, 52, 55, 58, 61]
    .flat_map(north => List.filled_by(16, k => project(F32(north), F32(65 + 4 * k))))
    .filter(point => is_land(point) and flyway.has_room_at(spot_at(point)))
}

// Touches the map as the page does where there's no tag. At 9 km to a pixel, the whole map is about
// 1280 by 800.
pub fn use_tool(edit world: World, tool: Tool, point: Vec2, pixel_km: F32 = 9) {
  target = target_at(point, tool, pixel_km, Snapshot.of(world))
  if tool.change(target, world.migration.flyway) is some(change) { world.apply(change) }
}

pub fn advance_to(edit world: World, hour: Int) { world.advance(F64(hour - world.migration.hours)) }

// Whether the marsh has water on the visitor's flyway, and on the untouched one.
pub fn waters(world: World, id: MarshId) -> (Bool, Bool) {
  (world.migration.flyway.marshes[id].is_wet(), world.untouched().flyway.marshes[id].is_wet())
}
