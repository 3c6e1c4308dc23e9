// The birds that use the flyway. They're real species, but their figures are made up to suit the
// map. Distances are in kilometers, times are in hours, and food and fat are in milligrams.

pub type Km = Int where 0 <= it <= 30_000
pub type Milligrams = Int where 0 <= it <= 1_000_000_000
pub type KmPerHour = Int where 1 <= it <= 100
pub type MilligramsPerKm = Int where 1 <= it <= 100

// `range` is how far a bird can fly on all the fat that it can carry.
pub table Species | title: Str | plural: Str | range: Km | speed: KmPerHour
    | burn: MilligramsPerKm {
  sora      | "Sora"       | "soras"      | 850  | 42 | 14
  teal      | "Teal"       | "teal"       | 1100 | 50 | 18
  sandpiper | "Sandpiper"  | "sandpipers" | 1400 | 66 | 11
  knot      | "Red knot"   | "red knots"  | 1600 | 56 | 15
  goose     | "Snow goose" | "snow geese" | 1900 | 48 | 24
}

// The fat that it takes to fly this far.
pub fn Species.fat_for(self, distance: Km) -> Milligrams { Int(distance) * @burn }
