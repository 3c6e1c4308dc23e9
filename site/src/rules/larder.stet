// The food in one marsh.
import ./marsh { Marsh }
import ./routes { Ration }
import ./species { Milligrams }

// These are for each feeding place. A marsh that's grazed bare gives just what grows in the hour.
pub const hourly_growth = 1000
pub const full_stock = 90_000
pub const lush_ration = 2200

// All that has ever grown is still here, or was eaten, or withered when the marsh was drained.
pub type Larder {
  pub readonly food: Milligrams,
  pub readonly ration: Ration = lush_ration,
  pub readonly eaten: Int = 0,
  grown: Int,
  withered: Int = 0,
}
  claim @grown == @food + @eaten + @withered

pub fn Larder.new(marsh: Marsh) -> Larder {
  food = if marsh.is_wet() { capacity(marsh) } else { 0 }
  Larder { food, grown: food }
}

// For a new marsh that takes over from a removed one. What was eaten there is still fat on the
// birds.
pub fn Larder.restock(edit self, marsh: Marsh) {
  claim @eaten == old @eaten

  @withered += @food
  (@food, @ration) = (capacity(marsh), lush_ration)
  @grown += @food
}

pub fn capacity(marsh: Marsh) -> Milligrams { Int(marsh.places) * full_stock }

// Grows an hour's food, and shares it out so that there's some for each feeding place.
pub fn Larder.grow(edit self, marsh: Marsh) {
  claim @eaten == old @eaten
  claim if marsh.is_wet() { @ration * marsh.places <= @food } else { @food == 0 }

  if not marsh.is_wet() {
    @withered += @food
    @food = 0
    return
  }

  growth = min(Int(marsh.places) * hourly_growth, Int(capacity(marsh)) - @food)
  @food += growth
  @grown += growth

  // The more food there is, the quicker it is to find.
  stock = Int(@food) / marsh.places
  @ration = min(stock, hourly_growth + (lush_ration - hourly_growth) * stock / full_stock)
}

// Takes out what one bird eats in an hour.
pub fn Larder.serve(edit self, wanted: Milligrams) -> Milligrams {
  claim result == min(wanted, min(old @ration, old @food))
  claim @food == old @food - result and @eaten == old @eaten + result

  meal = min(wanted, min(Milligrams(@ration), @food))
  @food -= meal
  @eaten += meal
  meal
}
