// The flyway's bounds, outside which no marsh is dug. The lens shows all that's inside them in any
// window, so no marsh or stranded bird can be out of reach. They're in kilometers.
import shading { Vec2 }
import ./atlas/geography { point_of }
import ./rules/marsh { Spot }

const first_spot = Spot { x: 2700, y: 2890 }
const last_spot = Spot { x: 13_300, y: 10_240 }

pub const corner = point_of(first_spot)
pub const span = point_of(last_spot) - corner
pub const middle = corner + span * 0.5

pub fn is_in_bounds(spot: Spot) -> Bool {
  first_spot.x <= spot.x <= last_spot.x and first_spot.y <= spot.y <= last_spot.y
}

// This is negative inside them.
pub fn km_out_of_bounds(point: Vec2) -> F32 {
  beyond = (corner - point).max(point - corner - span)
  max(beyond.x, beyond.y)
}

pub fn clamp_to_bounds(point: Vec2) -> Vec2 { point.max(corner).min(corner + span) }
