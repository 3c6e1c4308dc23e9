// Turns the atlas's lines into a texture that says how far each point is from a shore or a ridge.
import gpu
import graphics { Sampler, Texture }
import shading { Camera2d, Quad, Vec2, modulo, rgb, rgba, saturate, transparent, vec2 }
import ../atlas/geography { Segment, ridges, shores }
import ../rules/marsh { map_km }

const pixels = 1280
const sampler = Sampler { repeats: false, mipmaps: false }

// Distances are only measured this far, in kilometers.
const shore_reach: F32 = 600
const ridge_reach: F32 = 380

pub type Relief { texture: Texture }

pub fn Relief.new() -> Relief {
  survey = survey_map()
  texture = graphics.create_texture_by_drawing(
    pixels,
    pixels,
    transparent,
    sampler: sampler,
    (edit pass) => {
      pass.fill(pixel => {
        measured = survey.load(pixel.column(), pixel.row())
        side = modulo(measured.b, 2) * 2 - 1
        rgb((1 - measured.r) * side, measured.g, 0)
      })
    },
  )

  Relief { texture }
}

// This is negative at sea.
pub fn Relief.km_inland(self, point: Vec2) -> F32 {
  @texture.sample(point / map_km).r * shore_reach
}

// This goes from 0 on the plains to 1 along a ridge.
pub fn Relief.upland(self, point: Vec2) -> F32 { @texture.sample(point / map_km).g }

// Red is nearness to a shore, green is nearness to a ridge, and blue counts the shores above. Each
// line only paints the pixels that it affects, which is far quicker than each pixel trying them
// all.
fn survey_map() -> Texture {
  shore_lines = gpu.Buffer.of(shores)
  graphics.create_texture_by_drawing(pixels, pixels, transparent, sampler: sampler, (edit pass) => {
    pass.camera = Camera2d { top_left: Vec2.zero(), size: vec2(map_km, map_km) }
    pass.draw_quads(
      shore_lines,
      :max,
      shore => Quad.stroke(shore.from, shore.to, shore_reach),
      (pixel, shore) => rgba(nearness(shore, pixel.position_2d(), shore_reach), 0, 0, 0),
    )
    pass.draw_quads(
      gpu.Buffer.of(ridges),
      :max,
      ridge => Quad.stroke(ridge.from, ridge.to, ridge_reach),
      (pixel, ridge) => rgba(0, nearness(ridge, pixel.position_2d(), ridge_reach), 0, 0),
    )
    pass.draw_quads(
      shore_lines,
      :sum,
      shore => column_below(shore),
      (pixel, shore) => {
        // Two shores that meet have to agree exactly on where the pixel is.
        point = vec2(pixel.x, pixel.y) * (F32(map_km) / pixels)
        if shore.is_above(point) { rgba(0, 0, 1, 0) } else { none }
      },
    )
  })
}

fn nearness(line: Segment, point: Vec2, reach: F32) -> F32 {
  saturate(1 - line.distance_to(point) / reach)
}

fn column_below(shore: Segment) -> Quad {
  top_left = shore.from.min(shore.to) - 20
  bottom_right = vec2(max(shore.from.x, shore.to.x) + 20, map_km)
  Quad.rectangle(top_left.mix(bottom_right, 0.5), bottom_right - top_left, 0)
}
