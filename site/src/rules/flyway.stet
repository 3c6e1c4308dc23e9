// The network of wetlands, and the changes that people can make to it.
import ./marsh { Marsh, MarshId, Places, Spot, Status, distance, most_marshes }
import ./species { Species }

pub const most_protected = 5

// A new marsh has to be this many kilometers from every other, so that each can be told apart.
pub const least_spacing = 200
const dug_places: Places = 700

pub type Heading = south | north

pub data Grounds { breeding: MarshId, wintering: MarshId }

pub fn Grounds.start(self, heading: Heading) -> MarshId {
  if heading == :south { @breeding } else { @wintering }
}

pub fn Grounds.goal(self, heading: Heading) -> MarshId {
  if heading == :south { @wintering } else { @breeding }
}

pub type Change =
  | dig(spot: Spot, name: Text)
  | drain(MarshId)
  | refill(MarshId)
  | protect(MarshId)
  | unprotect(MarshId)

// Birds only notice where there's water, and know nothing of protection.
pub fn Change.moves_water(self) -> Bool { self is :dig(_, _) | :drain(_) | :refill(_) }

pub type Refusal = too_close | map_full | is_protected | is_refuge | is_dry | no_protection_left

// Marshes are never removed or moved, so an id stays good. A drained one leaves its dry bed.
pub type Flyway { pub readonly marshes: List<Marsh>, all_grounds: List<Grounds> }
  where marshes.size <= most_marshes and all_grounds.size == Species.all.size
  // Every breeding or wintering ground is a refuge, and so has water, whatever has been done.
  claim every grounds in @all_grounds {
    grounds.breeding < @marshes.size
      and grounds.wintering < @marshes.size
      and @marshes[grounds.breeding].status == :refuge
      and @marshes[grounds.wintering].status == :refuge
  }
  claim @marshes.count(marsh => marsh.status == :protected) <= 5

// `all_grounds` has an entry for each species, in order.
pub fn Flyway.new(take marshes: List<Marsh>, take all_grounds: List<Grounds>) -> Flyway {
  require all_grounds.all(grounds => marshes.get(grounds.breeding)?.status == :refuge)
  require all_grounds.all(grounds => marshes.get(grounds.wintering)?.status == :refuge)
  require marshes.count(marsh => marsh.status == :protected) <= most_protected

  Flyway { marshes, all_grounds }
}

pub fn Flyway.grounds(self, species: Species) -> Grounds { @all_grounds[Int(species)] }

pub fn Flyway.km_between(self, from: MarshId, to: MarshId) -> species.Km {
  distance(@marshes[from].spot, @marshes[to].spot)
}

pub fn Flyway.protections_left(self) -> Int {
  most_protected - @marshes.count(marsh => marsh.status == :protected)
}

pub fn Flyway.has_room_at(self, spot: Spot) -> Bool {
  @marshes.all(marsh => distance(marsh.spot, spot) >= least_spacing)
}

pub spec fn allows(marshes: [Marsh], change: Change) -> Bool {
  match change {
    :dig(spot, _) => marshes.size < 96
      and every marsh in marshes { distance(marsh.spot, spot) >= 200 }
    :drain(id) => marshes[id].status is :open | :drained
    :protect(id) => marshes[id].status == :protected
      or (marshes[id].status == :open and marshes.count(marsh => marsh.status == :protected) < 5)
    :refill(_) | :unprotect(_) => true
  }
}

// What a change that's allowed makes of the marsh with this id and status.
spec fn status_after(change: Change, id: Int, status: Status) -> Status {
  match (change, status) {
    (:drain(target), :open) if target == id => :drained
    (:protect(target), :open) if target == id => :protected
    (:refill(target), :drained) if target == id => :open
    (:unprotect(target), :protected) if target == id => :open
    else => status
  }
}

// The change has been made, and nothing else about any marsh is different.
pub spec fn is_changed_by(change: Change, before: [Marsh], after: [Marsh]) -> Bool {
  after.size == before.size + (if change is :dig(_, _) { 1 } else { 0 })
    and (if change is :dig(spot, _) {
      after[before.size].spot == spot and after[before.size].status == :open
    })
    and every id, marsh in before {
      after[id] == Marsh { ..marsh, status: status_after(change, id, marsh.status) }
    }
}

pub fn Flyway.apply(edit self, change: Change) fails Refusal {
  claim succeeds == allows(old @marshes, change)
  claim if succeeds { is_changed_by(change, old @marshes, @marshes) }
  claim @all_grounds == old @all_grounds
  claim if fails { identical(self, old self) }
  claim @marshes.size == old @marshes.size + (if succeeds and change is :dig(_, _) { 1 } else { 0 })
  claim every id, before in old @marshes { @marshes[id].spot == before.spot }

  // A marsh only dries up if it's the one that's drained, and never if it's under protection.
  claim every id, before in old @marshes {
    if before.status != :drained and @marshes[id].status == :drained {
      before.status == :open and change is :drain(target) and target == id
    }
  }

  match change {
    :dig(spot, name) => {
      if @marshes.size == most_marshes { fail Refusal.map_full }
      if not @has_room_at(spot) { fail Refusal.too_close }
      @marshes.push(Marsh { name, spot, places: dug_places })
    }
    :drain(id) => match @marshes[id].status {
      :protected => fail Refusal.is_protected
      :refuge => fail Refusal.is_refuge
      :open | :drained => @marshes[id].status = :drained
    }
    :protect(id) => match @marshes[id].status {
      :drained => fail Refusal.is_dry
      :refuge => fail Refusal.is_refuge
      :open if @protections_left() <= 0 => fail Refusal.no_protection_left
      :open | :protected => @marshes[id].status = :protected
    }
    :refill(id) => if @marshes[id].status == :drained { @marshes[id].status = :open }
    :unprotect(id) => if @marshes[id].status == :protected { @marshes[id].status = :open }
  }
}
