// Draws a species' guide: its hops, its route, its range, and where a gap could be bridged.
import gpu
import graphics { RenderPass, Texture }
import shading { Quad, Vec2, abs, fract, sin, smoothstep, transparent, white }
import ../guide { Guide, km_beyond_sites }
import ./flock { color_of }

pub fn draw_hops(edit pass: RenderPass, guide: Guide, pixel_km: F32) {
  color = color_of(guide.species)
  pass.draw_quads(
    gpu.Buffer.of(guide.hops),
    :alpha,
    hop => Quad.stroke(hop.from, hop.to, pixel_km * 2),
    (pixel, hop) => color.with_alpha(stroke(hop.distance_to(pixel.position_2d()), pixel_km) * 0.09),
  )
}

// Its dashes run toward the goal.
pub fn draw_route(edit pass: RenderPass, guide: Guide, pixel_km: F32, seconds: F32) {
  pass.draw_quads(
    gpu.Buffer.of(guide.route),
    :alpha,
    leg => Quad.stroke(leg.from, leg.to, pixel_km * 3),
    (pixel, leg) => {
      point = pixel.position_2d()
      dash = smoothstep(
        0.38,
        0.28,
        abs(fract((point - leg.from).length() / pixel_km / 11 - seconds * 2) - 0.5),
      )
      white.with_alpha(stroke(leg.distance_to(point), pixel_km * 1.7) * dash)
    },
  )
}

pub fn draw_range(edit pass: RenderPass, guide: Guide, around: Vec2, pixel_km: F32) {
  (color, range) = (color_of(guide.species), F32(guide.species.range))
  pass.draw_quads(
    gpu.Buffer.of([around]),
    :alpha,
    center => Quad.square(center, range + pixel_km * 2),
    (pixel, center) => {
      beyond = (pixel.position_2d() - center).length() - range
      glow = if beyond < 0 { smoothstep(-300, 0, beyond) * 0.04 } else { 0 }
      color.with_alpha(stroke(beyond, pixel_km * 1.3) * 0.7 + glow)
    },
  )
}

// Hatches free land that's in range of both sides of a gap, where one new marsh would close it.
pub fn draw_bridge_sites(
  edit pass: RenderPass,
  guide: Guide,
  ground: Texture,
  pixel_km: F32,
  seconds: F32,
) {
  if guide.near_side.is_empty() { return }
  (near, far) = (gpu.Buffer.of(guide.near_side), gpu.Buffer.of(guide.far_side))
  taken = gpu.Buffer.of(guide.taken)
  (color, range) = (color_of(guide.species), F32(guide.species.range))
  pass.fill_with_alpha(:alpha, pixel => {
    // Only land has any alpha.
    if ground.sample(pixel.uv).a == 0 { return transparent }
    point = pixel.position_2d()
    beyond = km_beyond_sites(point, near.items(), far.items(), taken.items(), range)
    stripes = smoothstep(0.2, 0.9, sin((point.x + point.y) / pixel_km * 0.7 - seconds * 3))
    color.with_alpha(
      if beyond < 0 {
        max(0.03 + stripes * 0.16, stroke(beyond, pixel_km * 2) * 0.6)
      } else {
        0
      }
    )
  })
}

fn stroke(km_away: F32, reach: F32) -> F32 { smoothstep(reach, reach * 0.3, abs(km_away)) }
