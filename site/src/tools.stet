// What a visitor's touch does to the flyway.
import shading { Vec2 }
import ./atlas/geography { point_of }
import ./digging { Plot }
import ./rules/flyway { Change, Flyway, Refusal }
import ./rules/marsh { MarshId, Spot }

pub table Tool | label: Str | hint: Str {
  look         | "Look"     | "Touch a marsh to see who's there."
  drain        | "Drain"    | "Touch a marsh to drain it, and again to refill it."
  add          | "Add"      | "Touch land to dig a marsh, or a dry bed to refill it."
  protect      | "Protect"  | "Touch a marsh to protect it."
  remove       | "Remove"   | "Touch a marsh that you dug to remove it."
}

// A site is the very spot where a marsh was removed.
pub type Target = marsh(MarshId) | site(Spot) | ground(Vec2)

pub fn Target.point(self, flyway: Flyway) -> Vec2 {
  match self {
    :marsh(id) => point_of(flyway.marshes[id].spot)
    :site(spot) => point_of(spot)
    :ground(point) => point
  }
}

// A marsh can be removed while it's pointed at, or while a second touch on it waits its turn.
pub fn Target.on(self, flyway: Flyway) -> Target {
  if self is :marsh(id) and not flyway.marshes[id].is_on_map() {
    :site(flyway.marshes[id].spot)
  } else {
    self
  }
}

// Returns none if the touch has nothing to change.
pub fn Tool.change(self, target: Target, flyway: Flyway) -> Change? {
  // No marsh is dug outside the flyway's bounds.
  claim if succeeds and result is some(:dig(spot, _)) {
    2700 <= spot.x <= 13_300 and 2890 <= spot.y <= 10_240
  }

  match target.on(flyway) {
    :marsh(id) => match (self, flyway.marshes[id].status) {
      (:look, _) => none
      (:drain | :add, :drained) => :refill(id)
      (:drain, _) => :drain(id)
      (:add, _) => fail Refusal.too_close
      (:protect, :protected) => :unprotect(id)
      (:protect, _) => :protect(id)
      (:remove, _) => :remove(id)
    }
    _ if self != :add => none
    :site(spot) => Plot.on_land(spot).dig(flyway)
    :ground(point) => Plot.at(point).dig(flyway)
  }
}
