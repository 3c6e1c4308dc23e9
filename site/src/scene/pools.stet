// How the marshes look.
import gpu
import graphics { RenderPass }
import math { tau }
import shading {
  Quad, Rgb, Rgba, Vec2, abs, black, exp, mix, noise, rgb, sin, smoothstep, sqrt, transparent, vec2,
}
import ../atlas/geography { point_of }
import ../rules/essential { is_essential }
import ../rules/larder { capacity }
import ../rules/marsh { Marsh, MarshId }
import ../rules/species { Species }
import ../world { World }

const deep_water = rgb(0.015, 0.15, 0.3)
const bright_water = rgb(0.12, 0.46, 0.6)
const lush_reeds = rgb(0.06, 0.27, 0.08)
const grazed_reeds = rgb(0.2, 0.15, 0.05)
const mud = rgb(0.27, 0.17, 0.1)
const essential_orange = rgb(1, 0.33, 0.03)
const protected_green = rgb(0.2, 0.95, 0.3)
const refuge_white = rgb(0.45, 0.52, 0.6)

// Each ring is this many kilometers outside its marsh's radius.
const essential_ring_km = 52
const refuge_ring_km = 30
const protected_ring_km = 20

// A marsh's bank fades out by this many times its radius.
const bank_edge = 1.2

// A marsh, as the shaders see it. `resting` and `stranded` count birds, and the fields after them
// run from 0 to 1.
pub data Pool {
  center: Vec2,
  radius: F32,
  resting: F32,
  stranded: F32,
  bed: F32,
  wet: F32,
  lush: F32,
  essential: F32,
  protected: F32,
  refuge: F32,
}

pub Pool is vector

// Marshes are drawn far larger than life, or nobody could see them.
pub fn radius_of(marsh: Marsh) -> F32 { 28 + sqrt(F32(marsh.places)) * 1.7 }

// How far out a marsh is drawn, with any ring that it has.
pub fn outer_radius_of(marsh: Marsh, is_marked: Bool) -> F32 {
  radius = radius_of(marsh)
  match marsh.status {
    _ if is_marked => radius + essential_ring_km
    :refuge => radius + refuge_ring_km
    :protected => radius + protected_ring_km
    :open | :drained => radius * bank_edge
  }
}

pub fn Pool.of(world: World, id: MarshId) -> Pool {
  // The shader is asked for an orange ring just where some species has no route without the marsh.
  spec flyway = world.migration.flyway
  spec is_needed = any species: Species { is_essential(id, flyway, species) }
  claim result.essential == if is_needed and flyway.marshes[id].status != :refuge { 1 } else { 0 }

  marsh = world.migration.flyway.marshes[id]
  Pool {
    center: point_of(marsh.spot),
    radius: radius_of(marsh),
    resting: F32(world.census.at(id).resting()),
    stranded: F32(world.census.at(id).stranded),
    bed: one_if(marsh.is_on_map()),
    wet: one_if(marsh.is_wet()),
    lush: F32(world.migration.larders[id].food) / F32(capacity(marsh)),
    essential: one_if(not world.dependents(id).is_empty()),
    protected: one_if(marsh.status == :protected),
    refuge: one_if(marsh.status == :refuge),
  }
}

fn one_if(condition: Bool) -> F32 {
  if condition { 1 } else { 0 }
}

// Moves the pools part of the way to how the marshes are, so that water ebbs and rings fade.
pub fn ease_pools(edit pools: List<Pool>, world: World, seconds: F32) {
  count = world.migration.flyway.marshes.size
  is_first_frame = pools.is_empty()
  for id in 0..count {
    goal = Pool.of(world, id)
    if id == pools.size {
      pools.push(if is_first_frame { goal } else { Pool { ..goal, wet: 0 } })
    } else if pools[id].center != goal.center {
      // A new marsh has a removed one's id, and mustn't slide over from there.
      pools[id] = Pool { ..goal, wet: 0 }
    }

    pools[id] += (goal - pools[id]) * (1 - exp(seconds * -5))
  }
}

pub fn draw_beds(
  edit pass: RenderPass,
  pools: gpu.Buffer<Pool>,
  seconds: F32,
  pixel_km: F32,
  opacity: F32 = 1,
) {
  pass.draw_quads(
    pools,
    :premultiplied,
    pool => pool.quad(),
    (pixel, pool) => pool.bed_color(pixel.position_2d(), seconds, pixel_km) * (pool.bed * opacity),
  )
}

pub fn draw_rings(edit pass: RenderPass, pools: gpu.Buffer<Pool>, seconds: F32, pixel_km: F32) {
  pass.draw_quads(
    pools,
    :premultiplied,
    pool => pool.quad(),
    (pixel, pool) => pool.ring_color(pixel.position_2d(), seconds, pixel_km),
  )
}

fn Pool.quad(self) -> Quad { Quad.square(@center, @radius + 130) }

// The colors here are premultiplied.
fn Pool.bed_color(self, point: Vec2, seconds: F32, pixel_km: F32) -> Rgba {
  out = (point - @center).length() / @radius
    + (noise(point / 48) - 0.5) * 0.42
    + (noise(point / 13) - 0.5) * 0.16
  blur = pixel_km / @radius

  cracks = smoothstep(0.1, 0, abs(noise(point / 15) - noise(point / 11 + 7)))
  reeds = grazed_reeds.mix(lush_reeds, @lush) * (0.55 + noise(point / vec2(2, 6)) * 0.9)
  bank = (mud * (1 - cracks * 0.7)).mix(reeds, @wet)

  islets = smoothstep(0.6, 0.9, noise(point / 17 + 3)) * 0.5
  depth = @wet * 1.1 - 0.32 - out - islets
  glints = noise(point / vec2(14, 3) + vec2(0, seconds)) * noise(point / 9 - seconds * 0.4)
  water = bright_water.mix(deep_water, smoothstep(0, 0.5, depth) * 0.9 - glints * 0.5)

  ground = over(transparent, bank, smoothstep(bank_edge, 0.95, out))
  over(ground, water, smoothstep(-blur, blur, depth))
}

// The rings that say what a marsh is. They're drawn over the birds, so that no crowd can hide them.
fn Pool.ring_color(self, point: Vec2, seconds: F32, pixel_km: F32) -> Rgba {
  offset = point - @center
  beyond = offset.length() - @radius
  dashes = smoothstep(-0.4, 0.4, sin(offset.y.atan2(offset.x) * 18))
  pulse = 1.15 + 0.25 * sin(seconds * tau / 3)

  var color = over(
    transparent,
    refuge_white,
    line(beyond - refuge_ring_km, pixel_km * 0.8) * dashes * @refuge,
  )

  // A dark edge keeps a ring clear against a bright crowd.
  color = over(color, black, line(beyond - essential_ring_km, pixel_km * 2.6) * @essential * 0.8)
  color =
    over(color, essential_orange, line(beyond - essential_ring_km, pixel_km * pulse) * @essential)
  over(color, protected_green, line(beyond - protected_ring_km, pixel_km * 1.3) * @protected)
}

fn line(km_away: F32, half_width: F32) -> F32 { smoothstep(1.4, 0.6, abs(km_away) / half_width) }

fn over(under: Rgba, color: Rgb, cover: F32) -> Rgba { under.mix(color.opaque(), cover) }
