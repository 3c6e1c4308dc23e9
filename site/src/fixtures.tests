// Windows and places that several files' tests share.
import shading { Vec2 }
import ./atlas/geography { is_land, project, spot_at }
import ./atlas/wetlands { starting_flyway }

// A window's width or height, in pixels.
pub type Side = Int where 280 <= it <= 2600

// A marsh can be dug at each of these, and the first 47 fill the map.
pub fn free_sites() -> List<Vec2> {
  flyway = starting_flyway()
  [49, 52, 55, 58, 61]
    .flat_map(north => List.filled_by(16, k => project(F32(north), F32(65 + 4 * k))))
    .filter(point => is_land(point) and flyway.has_room_at(spot_at(point)))
}
