// Finds each tag a place on the map that no other has. Everything here is in whole CSS pixels.
import ./area { Area }
import ./rim { Corner, Rim }

// The space that's left between tags.
const gap = 2

// A marsh's first tag is the companion of its others. Around the marsh, places are either half a
// line apart, or a pixel.
type Region = beside_companion | around_in_steps | around_by_pixel

// What a tag won't cover, as well as other tags.
table Avoiding      | has_marshes: Bool | has_piles: Bool {
  nothing           | false             | false
  marshes           | true              | false
  piles             | false             | true
  marshes_and_piles | true              | true
}

// A tag goes by the first of these that has a free place in sight. If none has, a name gives way,
// and any other tag stands off from its marsh.
const usual_order: List<(Region, Avoiding)> = [
  (:beside_companion, :marshes),
  (:beside_companion, :nothing),
  (:around_in_steps, :marshes),
  (:around_in_steps, :nothing),
]

// On another marsh's pile, a tag would be read as that one's. So if that's where its usual place
// is, it goes by the first of these that has a better one.
const order_off_piles: List<(Region, Avoiding)> = [
  (:beside_companion, :marshes_and_piles),
  (:around_by_pixel, :marshes_and_piles),
  (:beside_companion, :piles),
  (:around_by_pixel, :piles),
]

// A tag of this size, for the marsh that's drawn in that area.
pub data Wish { marsh: Area, width: Int, height: Int, gives_way: Bool }

fn Wish.place_at(self, corner: Corner) -> Area {
  Area { x: corner.0, y: corner.1, width: @width, height: @height }
}

// The margin is between the tag and its marsh.
fn Wish.rim(self, margin: Int = 0) -> Rim { Rim.around(@marsh.grown(margin), @width, @height) }

// The stranded birds that are drawn around a marsh, in a circle that fills `bounds`.
pub type Pile { marsh: Area, bounds: Area }

pub fn Pile.new(marsh: Area, radius: Int) -> Pile {
  Pile { marsh, bounds: marsh.middle().grown(radius + gap) }
}

fn Pile.is_under(self, place: Area) -> Bool {
  if not @bounds.overlaps(place) { return false }
  (middle, radius) = (@bounds.middle(), @bounds.width / 2)
  across = max(max(place.x - middle.right(), middle.x - place.right()), 0)
  down = max(max(place.y - middle.bottom(), middle.y - place.bottom()), 0)
  across * across + down * down < radius * radius
}

// The canvas, and the panels that lie over it.
pub data Room { canvas: Area, panels: List<Area> = [] }

// A tag keeps out of whatever would hide it, unless that hides all of its marsh too.
fn Room.shows(self, place: Area, marsh: Area) -> Bool {
  if not @canvas.overlaps(marsh) { return true }
  @canvas.encloses(place)
    and @panels.all(panel => not panel.overlaps(place) or panel.encloses(marsh))
}

spec fn are_apart(a: Area, b: Area) -> Bool {
  a.x + a.width <= b.x or b.x + b.width <= a.x or a.y + a.height <= b.y or b.y + b.height <= a.y
}

spec fn are_all_apart(places: [Area?]) -> Bool {
  every later in 0..places.size {
    every earlier in 0..later {
      if places[earlier] is some(a) and places[later] is some(b) { are_apart(a, b) }
    }
  }
}

// A tag has all the room that it asked for, and only goes without if it's one that gives way.
spec fn is_granted(wish: Wish, place: Area?) -> Bool {
  match place {
    some(area) => area.width == wish.width and area.height == wish.height
    none => wish.gives_way
  }
}

// Gives a place for each wish, or none if it had to give way. The earlier ones get the better
// places.
pub fn arrange(wishes: [Wish], marshes: [Area], room: Room, piles: [Pile] = []) -> List<Area?> {
  claim result.size == wishes.size
  claim every at, wish in wishes { is_granted(wish, result[at]) }
  claim are_all_apart(result)

  middles = marshes.map(marsh => marsh.middle())
  var places = List<Area?>()
  for at, wish in wishes {
    first = wishes[..at].find_where(other => other.marsh == wish.marsh)
    companion = if first is some(other) { places[other] } else { none }
    place = Search { wish, companion, taken: places, middles, piles, room }.best_place()
    places.push(place)
  }

  places
}

// The search for one tag's place. `middles` are those of all the marshes.
data Search {
  wish: Wish,
  companion: Area?,
  taken: [Area?],
  middles: [Area],
  piles: [Pile],
  room: read Room,
}

fn Search.best_place(self) -> Area? {
  claim is_granted(@wish, result)
  claim if result is some(found) { is_free(found, @taken) }

  usual = @first_place(usual_order) else try @stand_off()
  if @is_on_wrong_pile(usual) { @first_place(order_off_piles) else usual } else { usual }
}

fn Search.first_place(self, order: [(Region, Avoiding)]) -> Area? {
  claim if result is some(found) { is_granted(@wish, found) and is_free(found, @taken) }

  for (region, avoiding) in order {
    for corner in @corners_in(region, avoiding) {
      place = @wish.place_at(corner)
      if not @room.shows(place, @wish.marsh) or not @is_vacant(place) { continue }
      if avoiding.has_piles and @is_on_wrong_pile(place) { continue }
      if avoiding.has_marshes and @middles.any(middle => middle.overlaps(place)) { continue }
      return place
    }
  }

  none
}

// This goes out from the marsh a line at a time, unless the tag is one that gives way.
fn Search.stand_off(self) -> Area? {
  claim is_granted(@wish, result)
  claim if result is some(found) { is_free(found, @taken) }

  if @wish.gives_way { return none }
  var margin = 0
  loop {
    margin += @wish.height + gap

    // If the whole canvas is taken, a place out of sight is all that's left.
    is_desperate = margin > max(@room.canvas.width, @room.canvas.height)
    for corner in corners_in_steps(@wish, margin: margin) {
      place = @wish.place_at(corner)
      if (is_desperate or @room.shows(place, @wish.marsh)) and @is_vacant(place) { return place }
    }
  }
}

fn Search.is_vacant(self, place: Area) -> Bool {
  not place.overlaps(@wish.marsh) and is_free(place, @taken)
}

fn is_free(place: Area, taken: [Area?]) -> Bool {
  padded = place.grown(gap)
  not taken.any(other => other is some(area) and area.overlaps(padded))
}

fn Search.is_on_wrong_pile(self, place: Area) -> Bool {
  @piles.any(pile => pile.is_under(place) and pile.marsh != @wish.marsh)
}

// The corners to try, best first.
fn Search.corners_in(self, region: Region, avoiding: Avoiding) -> List<Corner> {
  match region {
    :beside_companion => if @companion is some(first) { corners_beside(first, @wish) } else { [] }
    :around_in_steps => corners_in_steps(@wish)
    :around_by_pixel => @surroundings(avoiding).open_corners()
  }
}

// Over or under another tag and in line with one of its ends, or else next to it.
fn corners_beside(tag: Area, wish: Wish) -> List<Corner> {
  (over, under, flush_right) =
    (tag.y - gap - wish.height, tag.bottom() + gap, tag.right() - wish.width)
  (near, far) = if tag.x < wish.marsh.x { (flush_right, tag.x) } else { (tag.x, flush_right) }
  [
    (near, over),
    (near, under),
    (far, over),
    (far, under),
    (tag.x - gap - wish.width, tag.y),
    (tag.right() + gap, tag.y),
  ]
}

fn corners_in_steps(wish: Wish, margin: Int = 0) -> List<Corner> {
  wish.rim(margin: margin).in_steps(wish.height / 2 + gap)
}

// What's in the way of the places that touch a marsh. There are too many of those to try each one
// against everything, so this leaves out all that's too far to matter.
data Surroundings { wish: Wish, piles: List<Pile>, areas: List<Area>, room: read Room }

fn Search.surroundings(self, avoiding: Avoiding) -> Surroundings {
  near = @wish.marsh.grown_by(@wish.width, @wish.height)
  padded = near.grown(gap)
  var areas = List<Area>()
  for other in @taken {
    if other is some(tag) and tag.overlaps(padded) { areas.push(tag.grown(gap)) }
  }

  if avoiding.has_marshes {
    areas.extend(@middles.filter(middle => middle.overlaps(near)))
  }

  piles =
    @piles.filter(pile => avoiding.has_piles and pile.is_under(near) and pile.marsh != @wish.marsh)
  Surroundings { wish: @wish, piles, areas, room: @room }
}

// The first open corner each way from the middle of each side. Those that are least far along come
// first.
fn Surroundings.open_corners(self) -> List<Corner> {
  rim = @wish.rim()
  rim.half_sides()
    .filter_map(((start, end)) => @first_open(@wish.place_at(start), @wish.place_at(end)))
    .map(place => (place.x, place.y))
    .sorted_by(corner => rim.slide_of(corner))
}

// This searches a row or a column of places. Whatever is in the way of both its ends is in the way
// of all that's between, so a crowded one is ruled out in a few steps.
fn Surroundings.first_open(self, start: Area, end: Area) -> Area? {
  if @areas.any(area => area.overlaps(start) and area.overlaps(end)) { return none }
  if @piles.any(pile => pile.is_under(start) and pile.is_under(end)) { return none }
  if start == end {
    return if @room.shows(start, @wish.marsh) { start } else { none }
  }

  (across, down) = (half_of(end.x - start.x), half_of(end.y - start.y))
  @first_open(start, Area { ..end, x: end.x - across, y: end.y - down })
    else @first_open(Area { ..start, x: start.x + across, y: start.y + down }, end)
}

// This rounds away from zero.
fn half_of(length: Int) -> Int { length - length / 2 }
