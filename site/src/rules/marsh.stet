// One wetland, and how far it is from another.
import ./species { Km }

// The map is this many kilometers on each side.
pub const map_km = 16_000
pub const most_marshes = 96

// A marsh that's removed has to keep its id while any bird is at it, or flying to or from it. This
// leaves two ids for each of a million birds, so they never run out.
pub const most_ids = most_marshes + 2_000_000

pub type MarshId = Int where 0 <= it < most_ids
pub type Coordinate = Int where 0 <= it <= map_km

// A place on the map, in kilometers from its top left corner.
pub data Spot { x: Coordinate, y: Coordinate }

// How many birds can feed at once.
pub type Places = Int where 1 <= it <= 10_000

// A refuge is a breeding or wintering ground, which nobody can change.
pub type Status = open | protected | refuge | drained

// A dug marsh that's been removed is plain land to a visitor. To the birds it's one more dry bed.
pub type History = original | dug | removed

pub data Marsh {
  name: Text,
  spot: Spot,
  places: Places,
  status: Status = :open,
  history: History = :original,
}

pub fn Marsh.is_on_map(self) -> Bool { @history != :removed }

pub fn Marsh.is_wet(self) -> Bool { @status != :drained }

// The straight line between two spots. It's rounded up, so that no hop is longer than it seems.
pub fn distance(a: Spot, b: Spot) -> Km {
  spec exact_square = (a.x - b.x) * (a.x - b.x) + (a.y - b.y) * (a.y - b.y)
  claim result * result >= exact_square
  claim result == 0 or (result - 1) * (result - 1) < exact_square

  (across, down) = (Int(a.x) - b.x, Int(a.y) - b.y)
  square = across * across + down * down
  root = square.isqrt()
  if root * root == square { root } else { root + 1 }
}

// This needs no square root, and so is quicker than measuring the distance.
pub fn is_within(range: Km, a: Spot, b: Spot) -> Bool {
  claim result == (distance(a, b) <= range)

  (across, down) = (Int(a.x) - b.x, Int(a.y) - b.y)
  across * across + down * down <= Int(range) * range
}
