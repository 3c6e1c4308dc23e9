// What a pointer or a finger is aimed at. Places and lengths here are in the canvas's CSS pixels.
import shading { Vec2 }
import ./atlas/geography { point_of }
import ./digging { Plot }
import ./rules/flyway { Flyway, least_spacing }
import ./scene/lens { Lens }
import ./scene/pools { outer_radius_of }
import ./snapshot { MarshSnapshot, Snapshot }
import ./tags { PlacedTag }
import ./tools { Target, Tool, target_at }

const fingertip_pixels = 22
const half_ring_pixels = 2
const double_touch_ms = 500.0

pub fn target_under(
  x: F64,
  y: F64,
  tool: Tool,
  lens: Lens,
  tags: [PlacedTag],
  snapshot: Snapshot,
) -> Target {
  (point, flyway) = (lens.point_under(x, y), snapshot.flyway)
  if tags.first_where(placed => placed.place.holds(x, y)) is some(placed) {
    tagged = Target.marsh(placed.tag.marsh).on(flyway)

    // Add goes through every tag but a removed marsh's count.
    if tool != :add or tagged is :site(_) { return tagged }
  }

  if tool == :add { return target_for_add(point, flyway) }
  pixel_km = lens.km_per_pixel()
  touched = snapshot.marshes.filter(row => is_touched(row, point, pixel_km))
  if touched.min_by(row => km_from(row, point)) is some(row) {
    :marsh(row.id)
  } else {
    :ground(point)
  }
}

fn km_from(row: MarshSnapshot, point: Vec2) -> F32 { (point_of(row.marsh.spot) - point).length() }

// On a small map, a near miss counts.
fn is_touched(row: MarshSnapshot, point: Vec2, pixel_km: F32) -> Bool {
  drawn = outer_radius_of(row.marsh, not row.dependents.is_empty()) + half_ring_pixels * pixel_km
  row.marsh.is_on_map() and km_from(row, point) <= max(drawn, fingertip_pixels * pixel_km)
}

// A near miss refills a dry bed, and is too close to any other marsh, unless it's too far from the
// flyway as well.
fn target_for_add(point: Vec2, flyway: Flyway) -> Target {
  near = target_at(point, least_spacing, flyway)
  if near is :marsh(id) and not flyway.marshes[id].is_wet() { return near }
  if Plot.at(point) == :too_far { :ground(point) } else { near }
}

// `time` is in milliseconds.
pub data Touch { tool: Tool, x: F64, y: F64, time: F64, target: Target }

// A touch can take away its marsh or its tag, and so leave another under the finger. Add only does
// that to a removed marsh's count, which it goes through once it has dug there.
fn Touch.strays_from(self, earlier: Touch) -> Bool {
  (across, down) = (@x - earlier.x, @y - earlier.y)
  @tool == earlier.tool
    and across * across + down * down <= fingertip_pixels * fingertip_pixels
    and (earlier.target is :site(_) or (earlier.target is :marsh(_) and @tool != :add))
    and @target != earlier.target
}

pub type RecentTouches { touches: List<Touch> = [] }

pub fn RecentTouches.new() -> RecentTouches { RecentTouches {} }

// Returns false if the touch is to be ignored. It's then remembered as one more try at the first
// one's marsh, so that a third can't stray either.
pub fn RecentTouches.admit(edit self, touch: Touch) -> Bool {
  @touches.retain(earlier => touch.time - earlier.time <= double_touch_ms)
  first_target = @touches.first_where(earlier => touch.strays_from(earlier))?.target
  @touches.push(Touch { ..touch, target: first_target else touch.target })
  first_target is none
}
