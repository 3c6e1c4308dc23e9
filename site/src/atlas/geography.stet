// A rough map of the Americas.
import math { tau }
import shading { Vec2, cos, direction, noise, sin, sqrt, vec2 }
import ../rules/marsh { Spot, map_km }

// In these files, each paragraph is a name and then points, as degrees north and degrees west.
const shores_file: Str = embed "shores.txt"
const ranges_file: Str = embed "ranges.txt"

pub data Segment { from: Vec2, to: Vec2 }

pub const shores: List<Segment> =
  read_lines(shores_file).flat_map(line => segments(line + [line[0]]))

pub const ridges: List<Segment> = read_lines(ranges_file).flat_map(line => segments(line))

// Lambert's equal-area projection about the middle of North America, in kilometers. It's turned a
// little, so that the flyways run across a wide screen.
pub fn project(north: F32, west: F32) -> Vec2 {
  (latitude, longitude, middle) = (radians(north), radians(100 - west), radians(40))
  nearness = sin(middle) * sin(latitude) + cos(middle) * cos(latitude) * cos(longitude)
  east = cos(latitude) * sin(longitude)
  south = sin(middle) * cos(latitude) * cos(longitude) - cos(middle) * sin(latitude)
  from_middle = vec2(east, south) * (earth_radius * sqrt(2 / (1 + nearness)))
  from_middle.rotate(direction(radians(-12))) + vec2(7000, 7000)
}

const earth_radius: F32 = 6371

fn radians(degrees: F32) -> F32 { degrees * tau / 360 }

pub fn point_of(spot: Spot) -> Vec2 { vec2(F32(spot.x), F32(spot.y)) }

pub fn spot_at(point: Vec2) -> Spot {
  Spot {
    x: point.x.round().to_int_clamped(0, map_km),
    y: point.y.round().to_int_clamped(0, map_km),
  }
}

// The land goes on this far beyond a shore's line.
pub const beach_km = 10

// A point is on land if an odd number of shores lie straight above it, which allows for lakes too.
// This goes by the coast as it's drawn.
pub fn is_land(point: Vec2) -> Bool {
  frayed = fray(point)
  shores.count(shore => shore.is_above(frayed)) % 2 == 1
    or shores.any(shore => shore.distance_to(frayed) < beach_km)
}

// Looking a little to one side frays the atlas's straight shores into bays and capes.
pub fn fray(point: Vec2) -> Vec2 {
  point + (vec2(rough(point / 110), rough(point / 110 + 40)) - 0.5) * 85
}

// Noise that has detail at several scales, from 0 to 1.
pub fn rough(point: Vec2) -> F32 {
  turned = point.rotate(direction(0.7))
  noise(turned) * 0.52
    + noise(point * 2.3) * 0.27
    + noise(turned * 5.1) * 0.14
    + noise(point * 11) * 0.07
}

pub fn Segment.is_above(self, point: Vec2) -> Bool {
  (@from.x <= point.x) != (@to.x <= point.x)
    and @from.y + (point.x - @from.x) / (@to.x - @from.x) * (@to.y - @from.y) < point.y
}

pub fn Segment.distance_to(self, point: Vec2) -> F32 {
  along = ((point - @from).dot(@to - @from) / (@to - @from).length_squared()).clamp(0, 1)
  (point - @from.mix(@to, along)).length()
}

fn segments(line: [Vec2]) -> List<Segment> {
  List.filled_by(line.size - 1, at => Segment { from: line[at], to: line[at + 1] })
}

fn read_lines(file: Str) -> List<List<Vec2>> {
  file.split_text("\n\n").map(paragraph => {
    (_, some(points)) = paragraph.cut('\n') else panic("a name has no points")
    points.words().list().map(word => read_point(word) else panic("a point is mistyped"))
  })
}

fn read_point(word: Str) -> Vec2? {
  (north, some(west)) = word.cut(',') else return none
  project(F32(try north.to_float()), F32(try west.to_float()))
}
