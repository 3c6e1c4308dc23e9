// The network of wetlands, and the changes that people can make to it.
import ./marsh { Marsh, MarshId, Places, Spot, distance, most_ids, most_marshes }
import ./species { Species }

pub const most_protected = 5

// A new marsh has to be this many kilometers from every other, so that each can be told apart.
pub const least_spacing = 200
const dug_places: Places = 700

pub type Heading = south | north

pub data Grounds { breeding: MarshId, wintering: MarshId }

pub fn Grounds.start(self, heading: Heading) -> MarshId {
  if heading == :south { @breeding } else { @wintering }
}

pub fn Grounds.goal(self, heading: Heading) -> MarshId {
  if heading == :south { @wintering } else { @breeding }
}

pub type Change =
  | dig(spot: Spot, name: Text)
  | drain(MarshId)
  | refill(MarshId)
  | protect(MarshId)
  | unprotect(MarshId)
  | remove(MarshId)

// Birds only notice where there's water, and know nothing of protection.
pub fn Change.moves_water(self) -> Bool { self is :dig(_, _) | :drain(_) | :refill(_) | :remove(_) }

pub type Refusal =
  | too_close
  | map_full
  | is_protected
  | is_refuge
  | is_dry
  | no_protection_left
  | not_dug

// A drained marsh leaves its dry bed. A removed one stays in the list until a new one is given its
// id, so no other's id ever changes.
pub type Flyway { pub readonly marshes: List<Marsh>, all_grounds: List<Grounds> }
  where marshes.size <= most_ids and all_grounds.size == Species.all.size
  // Every breeding or wintering ground is a refuge, and so has water, whatever has been done.
  claim every grounds in @all_grounds {
    grounds.breeding < @marshes.size
      and grounds.wintering < @marshes.size
      and @marshes[grounds.breeding].status == :refuge
      and @marshes[grounds.wintering].status == :refuge
  }
  claim @marshes.count(marsh => marsh.status == :protected) <= 5
  claim @marshes.count(marsh => marsh.history != :removed) <= 96
  // No water is left where a marsh was removed.
  claim every marsh in @marshes {
    if marsh.history == :removed { marsh.status == :drained }
  }

// `all_grounds` has an entry for each species, in order.
pub fn Flyway.new(take marshes: List<Marsh>, take all_grounds: List<Grounds>) -> Flyway {
  require all_grounds.all(grounds => marshes.get(grounds.breeding)?.status == :refuge)
  require all_grounds.all(grounds => marshes.get(grounds.wintering)?.status == :refuge)
  require marshes.count(marsh => marsh.status == :protected) <= most_protected
  require marshes.size <= most_marshes and marshes.all(marsh => marsh.history == :original)

  Flyway { marshes, all_grounds }
}

pub fn Flyway.grounds(self, species: Species) -> Grounds { @all_grounds[Int(species)] }

pub fn Flyway.km_between(self, from: MarshId, to: MarshId) -> species.Km {
  distance(@marshes[from].spot, @marshes[to].spot)
}

pub fn Flyway.protections_left(self) -> Int {
  most_protected - @marshes.count(marsh => marsh.status == :protected)
}

pub fn Flyway.is_full(self) -> Bool { @marshes.count(marsh => marsh.is_on_map()) == most_marshes }

pub fn Flyway.has_room_at(self, spot: Spot) -> Bool {
  @marshes.all(marsh => not marsh.is_on_map() or distance(marsh.spot, spot) >= least_spacing)
}

pub spec fn allows(marshes: [Marsh], change: Change) -> Bool {
  match change {
    :dig(spot, _) => marshes.count(marsh => marsh.history != :removed) < 96
      and every marsh in marshes {
        marsh.history == :removed or distance(marsh.spot, spot) >= 200
      }
    :drain(id) => marshes[id].status is :open | :drained
    :protect(id) => marshes[id].status == :protected
      or (marshes[id].status == :open and marshes.count(marsh => marsh.status == :protected) < 5)
    :refill(_) | :unprotect(_) => true
    :remove(id) => marshes[id].history != :original and marshes[id].status is :open | :drained
  }
}

// Why the change can't be made, or none if it can.
pub fn Flyway.refusal_of(self, change: Change) -> Refusal? {
  claim (result is none) == allows(@marshes, change)

  match change {
    :dig(_, _) if @is_full() => :map_full
    :dig(spot, _) if not @has_room_at(spot) => :too_close
    :drain(id) => match @marshes[id].status {
      :protected => :is_protected
      :refuge => :is_refuge
      :open | :drained => none
    }
    :protect(id) => match @marshes[id].status {
      :drained => :is_dry
      :refuge => :is_refuge
      :open if @protections_left() <= 0 => :no_protection_left
      :open | :protected => none
    }
    :remove(id) if @marshes[id].history == :original => :not_dug
    :remove(id) if @marshes[id].status is :protected | :refuge => :is_protected
    :dig(_, _) | :remove(_) | :refill(_) | :unprotect(_) => none
  }
}

// What a change that's allowed makes of the marsh with this id.
spec fn marsh_after(change: Change, id: Int, marsh: Marsh) -> Marsh {
  match (change, marsh.status) {
    _ if marsh.history == :removed => marsh
    (:drain(target), :open) if target == id => Marsh { ..marsh, status: :drained }
    (:protect(target), :open) if target == id => Marsh { ..marsh, status: :protected }
    (:refill(target), :drained) if target == id => Marsh { ..marsh, status: :open }
    (:unprotect(target), :protected) if target == id => Marsh { ..marsh, status: :open }
    (:remove(target), _) if target == id => Marsh { ..marsh, status: :drained, history: :removed }
    else => marsh
  }
}

// The new marsh has this id, which is the next, or else that of one that was removed.
spec fn is_dug_as(
  new_id: MarshId,
  spot: Spot,
  name: Text,
  before: [Marsh],
  after: [Marsh],
) -> Bool {
  (new_id == before.size or (new_id < before.size and before[new_id].history == :removed))
    and after.size == max(before.size, new_id + 1)
    and after[new_id] == Marsh { name, spot, places: dug_places, status: :open, history: :dug }
    and every id, marsh in before { id == new_id or after[id] == marsh }
}

// The change has been made, and nothing else about any marsh is different.
pub spec fn is_changed_by(change: Change, before: [Marsh], after: [Marsh]) -> Bool {
  if change is :dig(spot, name) {
    any id: MarshId { is_dug_as(id, spot, name, before, after) }
  } else {
    after.size == before.size
      and every id, marsh in before { after[id] == marsh_after(change, id, marsh) }
  }
}

// A new marsh takes `reused_id`, if there is one.
pub fn Flyway.apply(edit self, change: Change, reused_id: MarshId? = none) fails Refusal {
  proved require if reused_id is some(id) {
    id < @marshes.size and @marshes[id].history == :removed
  }

  claim succeeds == allows(old @marshes, change)
  claim if succeeds { is_changed_by(change, old @marshes, @marshes) }
  claim @all_grounds == old @all_grounds
  claim if fails { identical(self, old self) }
  claim @marshes.size
    == old @marshes.size
      + (if succeeds and change is :dig(_, _) and reused_id is none { 1 } else { 0 })
  claim every id, before in old @marshes {
    @marshes[id].spot == before.spot
      or (change is :dig(_, _) and reused_id is some(reused) and reused == id)
  }

  // A marsh only leaves the map if it's the one that's removed, and never if it's protected or was
  // there from the first.
  claim every id, before in old @marshes {
    if before.history != :removed and @marshes[id].history != before.history {
      before.history == :dug
        and before.status != :protected
        and change is :remove(target)
        and target == id
    }
  }

  // A marsh only dries up if it's the one that's drained or removed, and never if it's under
  // protection.
  claim every id, before in old @marshes {
    if before.status != :drained and @marshes[id].status == :drained {
      before.status == :open and change is :drain(target) | :remove(target) and target == id
    }
  }

  if @refusal_of(change) is some(refusal) { fail refusal }
  match change {
    :dig(spot, name) => {
      dug = Marsh { name, spot, places: dug_places, history: :dug }
      if reused_id is some(id) { @marshes[id] = dug } else { @marshes.push(dug) }
    }
    :drain(id) => @marshes[id].status = :drained
    :protect(id) => @marshes[id].status = :protected
    :refill(id) => if @marshes[id].status == :drained and @marshes[id].is_on_map() {
      @marshes[id].status = :open
    }
    :unprotect(id) => if @marshes[id].status == :protected { @marshes[id].status = :open }
    :remove(id) => (@marshes[id].status, @marshes[id].history) = (:drained, :removed)
  }
}
