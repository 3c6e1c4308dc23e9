// Where to draw a bird. The rules only say which marsh it's at, or how far along a hop it is.
import math { pi, tau }
import shading { Vec2, abs, direction, noise, random, saturate, sin, sqrt, vec2 }
import ../rules/bird { Bird }
import ../rules/marsh { MarshId }
import ../rules/migration { Migration }
import ../rules/species { Species }
import ./pools { Pool }

pub type Pose = resting | queuing | feeding | flying | stranded

// What the GPU is told of a bird each hour. `place` is the kilometers that it has flown, or the
// number of tickets ahead of its own in the queue.
pub data Sighting { species: Species, pose: Pose, marsh: u32, from: u32, place: F32 }

pub fn Sighting.of(bird: Bird, migration: Migration) -> Sighting {
  // The GPU is told that a bird is stranded just when it is, and where.
  claim (result.pose == :stranded) == (bird.activity is :stranded)
  claim result.marsh == bird.marsh and result.species == bird.species

  var seen = Sighting {
    species: bird.species,
    pose: :queuing,
    marsh: u32(bird.marsh),
    from: u32(bird.marsh),
    place: 0,
  }

  match bird.activity {
    :resting => seen.pose = :resting
    :feeding => seen.pose = :feeding
    :stranded => seen.pose = :stranded
    :landed => seen.place = F32(migration.queues[bird.marsh].waiting())
    :queuing(ticket) => seen.place = F32(ticket - migration.queues[bird.marsh].called)
    :flying(flight) => (seen.pose, seen.from, seen.place) =
      (:flying, u32(flight.from), F32(flight.length - flight.left))
  }

  seen
}

// A sighting's species and pose, with four bits each, and its marsh.
pub fn Sighting.code(self) -> u32 { u32(Int(@species)) | (u32(Int(@pose)) << 4) | (@marsh << 8) }

pub fn Sighting.from_code(code: u32, from: u32, place: F32) -> Sighting {
  Sighting {
    species: Species.all[code & 15],
    pose: Pose.all[(code >> 4) & 15],
    marsh: code >> 8,
    from,
    place,
  }
}

test "a sighting reads back from its code" (
  species: Species,
  pose: Pose,
  marsh: MarshId,
  from: MarshId,
) {
  seen = Sighting { species, pose, marsh: u32(marsh), from: u32(from), place: 120 }
  expect Sighting.from_code(seen.code(), seen.from, seen.place) == seen
}

// The hour is kept whole, so that a skein can be known by when it left.
pub data Clock { hour: u16, part_hour: F32 }

fn Clock.hours(self) -> F32 { F32(@hour) + @part_hour }

// Three numbers from 0 to 1 that are a bird's own.
pub data Quirks { side: F32, reach: F32, company: F32 }

pub fn Quirks.of(number: Int) -> Quirks {
  Quirks {
    side: random(number *% 3),
    reach: random(number *% 3 +% 1),
    company: random(number *% 3 +% 2),
  }
}

// `pool` is where the bird is or is going, and `origin` is where it took off.
pub fn Sighting.point(self, quirks: Quirks, origin: Pool, pool: Pool, clock: Clock) -> Vec2 {
  match @pose {
    :flying => @in_skein(quirks, origin.center, pool.center, clock)
    :queuing => pool.center + in_gyre(quirks, pool.radius, @place, clock)
    :feeding => pool.center + in_crowd(quirks, pool.radius * 0.4, pool.radius * 1.1, clock)
    :resting => pool.center + in_crowd(quirks, pool.radius * 0.6, roost_radius(pool), clock)
    :stranded => pool.center + in_pile(quirks, pool, clock)
  }
}

fn roost_radius(pool: Pool) -> F32 { pool.radius + sqrt(pool.resting) * 1.5 }

// A pile's inner and outer radius. It keeps clear of an essential marsh's ring, and stops spreading
// before it spills off the map. The arguments are as a Pool has them.
pub fn pile_radii(radius: F32, essential: F32, stranded: F32) -> (F32, F32) {
  inner = radius + 30 + essential * 45
  (inner, inner + 10 + min(sqrt(stranded) * 3.8, 450))
}

fn in_pile(quirks: Quirks, pool: Pool, clock: Clock) -> Vec2 {
  (inner, outer) = pile_radii(pool.radius, pool.essential, pool.stranded)
  in_crowd(quirks, inner, outer, clock)
}

// Birds that leave together fly in a few Vs. The Vs fan out from the straight line and gather
// again, which gives each hop the shape of a feather.
fn Sighting.in_skein(self, quirks: Quirks, start: Vec2, end: Vec2, clock: Clock) -> Vec2 {
  (length, speed) = ((end - start).length(), F32(@species.speed))
  forward = (end - start).normalize_or_zero()
  hop = (@from *% 128 +% @marsh) *% 8 +% u32(Int(@species))
  left_at = clock.hour -% u16((@place / speed).round().to_int_clamped(0, 1000))
  skein = (hop *% 65_536 +% u32(left_at)) *% 4 +% u32((quirks.company * 3).to_int_clamped(0, 2))

  // The lead is nothing at either end, so that no V leaves early or overshoots.
  share = saturate((@place + speed * clock.part_hour) / length)
  bulge = sin(share * pi)
  lead = (random(~skein) - 0.5) * speed * bulge
  vane = (random(skein) - 0.5) * sin(share * sqrt(share) * pi) * (0.2 + 110 / length)
  meander = (noise(vec2(F32(left_at) * 0.06, F32(hop % 251))) - 0.5) * 0.14
  bow = (F32(Int(@species)) - 1.6) * 0.045
  rank = (quirks.side * 2 - 1) * (8 + bulge * 26)
  start
    + forward * (share * length + lead - abs(rank) * 1.2 + quirks.reach * 2)
    + forward.perpendicular() * ((vane + (meander + bow) * bulge) * length + rank)
}

// A queue wheels over its marsh in a spiral, and a bird works its way in from the outside.
fn in_gyre(quirks: Quirks, inner: F32, birds_ahead: F32, clock: Clock) -> Vec2 {
  radius = sqrt(inner * inner + birds_ahead * 17) + quirks.reach * 30
  arm = (quirks.company * 3).floor() / 3
  scatter = (quirks.side - 0.5) * abs(quirks.side - 0.5) * 3
  direction(arm * tau + scatter + clock.hours() * 0.09 - radius * 0.016) * radius
}

// Birds on the ground mill about in a ring, which thins toward its outside.
fn in_crowd(quirks: Quirks, inner: F32, outer: F32, clock: Clock) -> Vec2 {
  stroll = sin(clock.hours() * 0.08 + quirks.company * tau) * 0.12
  direction(quirks.side * tau + stroll) * (outer + (inner - outer) * quirks.reach.pow(0.35))
}
