// Draws every bird, and the trail that it leaves.
import gpu
import graphics { RenderPass }
import shading { Quad, Rgb, Rgba, Vec2, abs, exp, mix, sin, smoothstep, sqrt, srgb, vec2 }
import ../rules/species { Species }
import ../world { World }
import ./formations { Clock, Pose, Quirks, Sighting }
import ./pools { Pool }

// style.css has these colors too.
table plumage(species: Species) -> u32 {
  :sora      => 0xffdc5e
  :teal      => 0x45e6cf
  :sandpiper => 0x86a8ff
  :knot      => 0xf58fe8
  :goose     => 0xf2f4f8
}

const plumages: List<Rgb> = Species.all.map(species => srgb(plumage(species)))
const stranded_red = srgb(0xff3b30)

pub fn color_of(species: Species) -> Rgb { plumages[Int(species)] }

// How much a bird stands out in each pose. The crowds on the ground would otherwise hide the
// marshes.
table boldness(pose: Pose) -> F32 {
  :stranded            => 0.8
  :flying              => 0.34
  :queuing             => 0.3
  :feeding or :resting => 0.12
}

// A bird as it's drawn. It glides toward its place in its formation, and so never jumps.
data Glider {
  quirks: Quirks,
  at: Vec2 = Vec2.zero(),
  was_at: Vec2 = Vec2.zero(),
  facing: Vec2 = vec2(0, 1),
  color: Rgb = shading.black,
  pose: Pose = :resting,
  emphasis: F32 = 1,
}

// `seen_at` is the hour of the sightings.
pub type Flock {
  gliders: gpu.Buffer<Glider>,
  sightings: Sightings,
  seen_at: Int,
  is_placed: Bool = false,
}

pub fn Flock.new(world: World) -> Flock {
  gliders =
    gpu.Buffer.filled_by(world.migration.birds.size, number => Glider { quirks: Quirks.of(number) })
  Flock { gliders, sightings: sightings_of(world), seen_at: world.migration.hours }
}

// These go as plain numbers, since a browser is slow to make 100,000 records every hour.
data Sightings { codes: gpu.Buffer<u32>, origins: gpu.Buffer<u32>, places: gpu.Buffer<F32> }

fn sightings_of(world: World) -> Sightings {
  birds = world.migration.birds
  var codes = List.filled(birds.size, u32(0)), origins = List.filled(birds.size, u32(0))
  var places = List.filled(birds.size, F32(0))
  for number, bird in birds {
    seen = Sighting.of(bird, world.migration)
    (codes[number], origins[number], places[number]) = (seen.code(), seen.from, seen.place)
  }

  Sightings {
    codes: gpu.Buffer.of(codes),
    origins: gpu.Buffer.of(origins),
    places: gpu.Buffer.of(places),
  }
}

fn Flock.catch_up(edit self, world: World) {
  // Once an hour's birds have been counted, they're the ones that are drawn.
  claim if world.counted_at == world.migration.hours { @seen_at == world.migration.hours }

  // New sightings wait until a quarter past, since the frame that's on the hour is busy enough.
  // In a pause that never comes, but the count does.
  is_behind_count = @seen_at != world.counted_at and world.counted_at == world.migration.hours
  if is_behind_count or world.hours() >= F64(@seen_at) + 1.25 {
    (@sightings, @seen_at) = (sightings_of(world), world.migration.hours)
  }
}

// `hours` is how long it's been since the last frame, in the world's time. While a species is
// followed the others are dimmed, but never a bird that's stranded.
pub fn Flock.follow(
  edit self,
  world: World,
  pools: gpu.Buffer<Pool>,
  hours: F32,
  followed: Species?,
) {
  @catch_up(world)
  clock = Clock { hour: u16.wrap(@seen_at), part_hour: F32(world.hours() - F64(@seen_at)) }
  is_placed = replace(edit @is_placed, true)
  pull = 1 - exp(hours * -0.9)
  @gliders.each((number, edit glider) => {
    seen = Sighting.from_code(
      @sightings.codes.items()[number],
      @sightings.origins.items()[number],
      @sightings.places.items()[number],
    )
    goal = seen.point(glider.quirks, pools.items()[seen.from], pools.items()[seen.marsh], clock)
    glider.was_at = if is_placed { glider.at } else { goal }
    glider.at = glider.was_at.mix(goal, pull)
    glider.facing = (goal - glider.was_at).normalize() else glider.facing
    glider.color = if seen.pose == :stranded { stranded_red } else { plumages[Int(seen.species)] }
    glider.pose = seen.pose
    is_dimmed = (followed else seen.species) != seen.species and seen.pose != :stranded
    glider.emphasis = if is_dimmed { 0.03 } else { 1 }
  })
}

fn Glider.is_aloft(self) -> Bool { @pose is :flying | :queuing }

// A line lights each pixel that a bird crosses just once, whatever the frame rate.
pub fn Flock.draw_trails(self, edit pass: RenderPass, brightness: F32) {
  camera = pass.camera
  pass.draw(
    :lines,
    2 * @gliders.size,
    1,
    :add,
    (end, _) => {
      glider = @gliders.items()[end / 2]
      if not glider.is_aloft() { return none }
      point = if end % 2 == 0 { glider.was_at } else { glider.at }

      // A queue goes over the same ground again and again, so its trails are fainter.
      strength: F32 = if glider.pose == :flying { 0.36 } else { 0.08 }
      (camera.project(point), glider.color.with_alpha(brightness * strength * glider.emphasis))
    },
    (_, color, _) => color,
  )
}

// From far off a bird is a speck, and it only gets its wings when there's room for them. This goes
// from 0 to 1 as it does.
pub fn closeness(pixel_km: F32) -> F32 { smoothstep(4.5, 1.2, pixel_km) }

// Each bird is cut from one triangle, which is far less work than a hundred thousand quads.
const triangle = [vec2(2, 0), vec2(-1, 1.74), vec2(-1, -1.74)]

// Stranded birds have a layer of their own, so that no others can hide them.
pub type Layer = travelers | stranded

pub fn Flock.draw_birds(self, edit pass: RenderPass, layer: Layer, pixel_km: F32, wingbeat: F32) {
  (camera, detail) = (pass.camera, closeness(pixel_km))
  pass.draw(
    :triangles,
    3 * @gliders.size,
    1,
    :alpha,
    (number, _) => {
      (glider, at) = (@gliders.items()[number / 3], triangle[number % 3])
      if (glider.pose == :stranded) != (layer == :stranded) { return none }
      point = glider.at + at.rotate(glider.facing) * glider.radius(pixel_km)
      (camera.project(point), glider.corner(at, wingbeat))
    },
    (_, corner, _) => corner.color_at(detail),
  )
}

// A stranded bird is never smaller than a few pixels, however small the map is.
fn Glider.radius(self, pixel_km: F32) -> F32 {
  if @pose == :stranded { max(5, pixel_km * 1.25) } else { 4.2 + pixel_km * 0.5 }
}

// `at` runs from -1 to 1 across the bird, whose beak is at (1, 0). `spread` is 0 for folded wings.
data Corner { at: Vec2, color: Rgba, spread: F32, sweep: F32 }

fn Glider.corner(self, at: Vec2, wingbeat: F32) -> Corner {
  Corner {
    at,
    color: @color.with_alpha(boldness(@pose) * @emphasis),
    spread: if @is_aloft() { 1 } else { 0 },
    sweep: 0.45 + sin(wingbeat + @quirks.side * 20) * 0.45,
  }
}

fn Corner.color_at(self, detail: F32) -> Rgba {
  speck = smoothstep(1, 0.2, @at.length()) * @color.a
  body = smoothstep(0.75, 0.4, (@at * vec2(1, 2.6)).length())
  out = abs(@at.y)
  wings = smoothstep(0.34, 0.08, abs(@at.x - 0.15 + @sweep * out * out) + out * 0.12)
    * smoothstep(1, 0.85, out)
  @color.rgb().with_alpha(mix(speck, max(body, wings * @spread) * sqrt(@color.a), detail))
}
