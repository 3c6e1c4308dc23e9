// Which ground can be dug, and what a new marsh is called. The flyway decides if there's room.
import shading { Vec2 }
import ./atlas/geography { is_land, spot_at }
import ./bounds { is_in_bounds }
import ./rules/flyway { Change, Flyway }
import ./rules/marsh { Spot }

// What a spade would find. Only land is ever too far.
pub type Plot = sea | too_far | diggable(Spot)

pub fn Plot.at(point: Vec2) -> Plot {
  if is_land(point) { Plot.on_land(spot_at(point)) } else { :sea }
}

// A removed marsh was dug on land, though rounding may have put its spot just off the shore.
pub fn Plot.on_land(spot: Spot) -> Plot {
  if is_in_bounds(spot) { :diggable(spot) } else { :too_far }
}

pub data NotOnLand {}
pub data TooFar {}

pub fn Plot.dig(self, flyway: Flyway) -> Change {
  match self {
    :sea => fail NotOnLand {}
    :too_far => fail TooFar {}
    :diggable(spot) => :dig(spot, new_name(free_number(flyway)))
  }
}

pub fn can_dig_again(site: Spot, flyway: Flyway) -> Bool {
  dig = Plot.on_land(site).dig(flyway) catch _ { return false }
  flyway.refusal_of(dig) is none
}

fn new_name(number: Int) -> Text { "New Marsh {number}" }

fn is_taken(number: Int, flyway: Flyway) -> Bool {
  name = new_name(number)
  flyway.marshes.any(marsh => marsh.is_on_map() and marsh.name == name)
}

fn free_number(flyway: Flyway) -> Int {
  claim result >= 1 and not is_taken(result, flyway)
  claim every lower in 1..result { is_taken(lower, flyway) }

  var number = 1
  while is_taken(number, flyway) { number += 1 }
  number
}
