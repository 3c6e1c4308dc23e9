// What a pointer or a finger is aimed at. `x` and `y` are in the canvas's CSS pixels, a point is in
// the map's kilometers, and `pixel_km` is the kilometers in a pixel.
import shading { Vec2 }
import ./atlas/geography { point_of }
import ./digging { Plot }
import ./rules/flyway { least_spacing }
import ./scene/lens { Lens }
import ./scene/pools { outer_radius_of }
import ./snapshot { MarshSnapshot, Snapshot }
import ./tags { PlacedTag }
import ./tools { Target, Tool }

const fingertip_pixels = 22
const half_ring_pixels = 2
const double_touch_ms = 500.0

pub fn target_under(
  x: F64,
  y: F64,
  tool: Tool,
  lens: Lens,
  tags: [PlacedTag],
  snapshot: Snapshot,
) -> Target {
  if tags.first_where(placed => placed.place.holds(x, y)) is some(placed) {
    tagged = Target.marsh(placed.tag.marsh).on(snapshot.flyway)

    // Add goes through every tag but a removed marsh's count.
    if tool != :add or tagged is :site(_) { return tagged }
  }

  target_at(lens.point_under(x, y), tool, lens.km_per_pixel(), snapshot)
}

// Where there's no tag, a touch is for the nearest marsh that the tool reaches, or else the ground.
pub fn target_at(point: Vec2, tool: Tool, pixel_km: F32, snapshot: Snapshot) -> Target {
  reached = snapshot.marshes.filter(row => reaches(tool, row, point, pixel_km))
  nearest = reached.min_by(row => km_from(row, point)) else return :ground(point)

  // Add refills a dry bed from out of bounds, but a wet marsh isn't what stops a dig there.
  if tool == :add and nearest.marsh.is_wet() and Plot.at(point) == :too_far {
    return :ground(point)
  }

  :marsh(nearest.id)
}

// Add reaches as far as a marsh leaves no room for another. The other tools reach as far as it's
// drawn, and on a small map a near miss counts.
fn reaches(tool: Tool, row: MarshSnapshot, point: Vec2, pixel_km: F32) -> Bool {
  if not row.marsh.is_on_map() { return false }
  if tool == :add { return km_from(row, point) < least_spacing }
  drawn = outer_radius_of(row.marsh, not row.dependents.is_empty()) + half_ring_pixels * pixel_km
  km_from(row, point) <= max(drawn, fingertip_pixels * pixel_km)
}

fn km_from(row: MarshSnapshot, point: Vec2) -> F32 { (point_of(row.marsh.spot) - point).length() }

// `time` is in milliseconds.
pub data Touch { tool: Tool, x: F64, y: F64, time: F64, target: Target }

// A touch can take away its marsh or its tag, and so leave another under the finger. Add only does
// that to a removed marsh's count, which it goes through once it has dug there.
fn Touch.strays_from(self, earlier: Touch) -> Bool {
  (across, down) = (@x - earlier.x, @y - earlier.y)
  @tool == earlier.tool
    and across * across + down * down <= fingertip_pixels * fingertip_pixels
    and (earlier.target is :site(_) or (earlier.target is :marsh(_) and @tool != :add))
    and @target != earlier.target
}

pub type RecentTouches { touches: List<Touch> = [] }

pub fn RecentTouches.new() -> RecentTouches { RecentTouches {} }

// Returns false if the touch is to be ignored. It's then remembered as one more try at the first
// one's marsh, so that a third can't stray either.
pub fn RecentTouches.admit(edit self, touch: Touch) -> Bool {
  @touches.retain(earlier => touch.time - earlier.time <= double_touch_ms)
  first_target = @touches.first_where(earlier => touch.strays_from(earlier))?.target
  @touches.push(Touch { ..touch, target: first_target else touch.target })
  first_target is none
}
