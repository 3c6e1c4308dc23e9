// Paints the land and the sea at dusk. They're kept dark, so that the birds shine over them.
import shading {
  Rgb, Rgba, Vec2, abs, direction, exp, fract, noise, rgb, saturate, smoothstep, sqrt, vec2,
}
import ../atlas/geography { beach_km, fray, project, rough }
import ./relief { Relief }

const deep_sea = rgb(0.002, 0.005, 0.014)
const shallows = rgb(0.006, 0.024, 0.044)
const surf = rgb(0.1, 0.17, 0.19)
const tundra = rgb(0.052, 0.052, 0.062)
const spruce = rgb(0.011, 0.033, 0.033)
const prairie = rgb(0.036, 0.047, 0.027)
const desert = rgb(0.088, 0.052, 0.034)
const jungle = rgb(0.008, 0.039, 0.024)
const rock = rgb(0.07, 0.06, 0.07)
const afterglow = rgb(1.75, 1.35, 1.1)
const shadow = rgb(0.25, 0.36, 0.6)

const pole = project(90, 100)
const heart_of_desert = project(33, 110)

// `pixel_km` is the width of a pixel. The alpha is how cold the land is, for the snow to go by.
pub fn ground_color(relief: Relief, point: Vec2, pixel_km: F32) -> Rgba {
  frayed = fray(point)
  inland = relief.km_inland(frayed) + beach_km
  shoreline = surf * exp(-abs(inland) / (pixel_km * 0.9)) * 0.5
  sea = sea_color(point, max(-inland, 0), pixel_km)
  if inland < -pixel_km { return (sea + shoreline).with_alpha(0) }

  upland = smoothstep(0, 1, relief.upland(frayed))
  height = height_at(point, upland)
  sunward = vec2(-7, -4)
  slope = height - height_at(point + sunward, smoothstep(0, 1, relief.upland(frayed + sunward)))
  north = latitude_at(point) + (rough(point / 520) - 0.5) * 13
  land = plant_cover(point, north).mix(rock, saturate(height * 1.1 - 0.2))
    * shadow.mix(afterglow, saturate(0.36 + slope * 6))
  cover = smoothstep(-pixel_km, pixel_km, inland)
  (sea.mix(land, cover) + shoreline).with_alpha((north + height * 17) * cover)
}

// This is only right down the middle of the map, but it's good enough for a climate.
fn latitude_at(point: Vec2) -> F32 { 90 - (point - pole).length() / 110 }

fn plant_cover(point: Vec2, north: F32) -> Rgb {
  green = jungle
    .mix(prairie, smoothstep(22, 38, north))
    .mix(spruce, smoothstep(45, 54, north))
    .mix(tundra, smoothstep(59, 68, north))
  from_desert = (point - heart_of_desert).length() + (rough(point / 400 + 9) - 0.5) * 1300
  green.mix(desert, smoothstep(1750, 450, from_desert)) * (0.72 + rough(point / 60) * 0.56)
}

// Lines follow the shore, closer together as they near it, as on an engraved chart.
fn sea_color(point: Vec2, offshore: F32, pixel_km: F32) -> Rgb {
  root = sqrt(offshore + 1)
  km_to_line = abs(fract(root / 3.6 + 0.5) - 0.5) * 7.2 * root
  line = smoothstep(pixel_km, 0, km_to_line) * smoothstep(420, 0, offshore)
  shelf = smoothstep(600, 0, offshore).powi(3) * (0.5 + noise(point / 700) * 0.5)
  deep_sea.mix(shallows, shelf + line * 0.3 + noise(point / 1900) * 0.1)
}

// Folding the noise about its middle gives it sharp crests.
fn height_at(point: Vec2, upland: F32) -> F32 {
  var sum: F32 = 0, weight: F32 = 0.5, at = point / 190
  for _ in 0..5 {
    sum += (1 - abs(noise(at) * 2 - 1)) * weight
    (at, weight) = (at.rotate(direction(0.9)) * 2.1, weight * 0.5)
  }

  sum * (0.13 + upland * 0.87)
}
