// Finds each tag a place on the map that no other has. Everything here is in whole CSS pixels.

// The space that's left between tags.
const gap = 2

pub data Area { x: Int, y: Int, width: Int, height: Int }

pub fn Area.right(self) -> Int { @x + @width }

pub fn Area.bottom(self) -> Int { @y + @height }

pub fn Area.middle(self) -> Area {
  Area { x: @x + @width / 2, y: @y + @height / 2, width: 1, height: 1 }
}

pub fn Area.grown(self, margin: Int) -> Area {
  Area { x: @x - margin, y: @y - margin, width: @width + 2 * margin, height: @height + 2 * margin }
}

pub fn Area.overlaps(self, other: Area) -> Bool {
  @x < other.right() and other.x < @right() and @y < other.bottom() and other.y < @bottom()
}

pub fn Area.holds(self, x: F64, y: F64) -> Bool {
  F64(@x) <= x < F64(@right()) and F64(@y) <= y < F64(@bottom())
}

fn Area.encloses(self, other: Area) -> Bool {
  @x <= other.x and other.right() <= @right() and @y <= other.y and other.bottom() <= @bottom()
}

// A tag of this size, for the marsh that's drawn in that area.
pub data Wish { marsh: Area, width: Int, height: Int, gives_way: Bool }

// The stranded birds that are drawn around a marsh.
pub data Pile { marsh: Area, radius: Int }

fn Pile.is_under(self, place: Area) -> Bool {
  (middle, reach) = (@marsh.middle(), @radius + gap)
  across = max(max(place.x - middle.right(), middle.x - place.right()), 0)
  down = max(max(place.y - middle.bottom(), middle.y - place.bottom()), 0)
  across * across + down * down < reach * reach
}

// The canvas, and the panels that lie over it.
pub data Room { canvas: Area, panels: List<Area> = [] }

// A tag keeps out of whatever would hide it, unless that hides all of its marsh too.
fn Room.shows(self, place: Area, marsh: Area) -> Bool {
  (@canvas.encloses(place) or not @canvas.overlaps(marsh))
    and @panels.all(panel => not panel.overlaps(place) or panel.encloses(marsh))
}

spec fn are_apart(a: Area, b: Area) -> Bool {
  a.x + a.width <= b.x or b.x + b.width <= a.x or a.y + a.height <= b.y or b.y + b.height <= a.y
}

spec fn are_all_apart(places: [Area?]) -> Bool {
  every later in 0..places.size {
    every earlier in 0..later {
      if places[earlier] is some(a) and places[later] is some(b) { are_apart(a, b) }
    }
  }
}

// A tag has all the room that it asked for, and only goes without if it's one that gives way.
spec fn is_granted(wish: Wish, place: Area?) -> Bool {
  match place {
    some(area) => area.width == wish.width and area.height == wish.height
    none => wish.gives_way
  }
}

// Gives a place for each wish, or none if it had to give way. The earlier ones get the better
// places.
pub fn arrange(wishes: [Wish], marshes: [Area], room: Room, piles: [Pile] = []) -> List<Area?> {
  claim result.size == wishes.size
  claim every at, wish in wishes { is_granted(wish, result[at]) }
  claim are_all_apart(result)

  middles = marshes.map(marsh => marsh.middle())
  var places = List<Area?>()
  for at, wish in wishes {
    first = wishes[..at].find_where(other => other.marsh == wish.marsh)
    companion = if first is some(other) { places[other] } else { none }
    var place = find_place(wish, companion, places, middles, room)

    // On another marsh's pile, a tag would be read as that one's.
    others = piles.filter(pile => pile.marsh != wish.marsh)
    if place is some(usual) and others.any(pile => pile.is_under(usual)) {
      place = find_place_off(others, wish, companion, places, middles, room) else usual
    }

    places.push(place)
  }

  places
}

// `companion` is where the same marsh's first tag is, and `middles` are those of all the marshes.
fn find_place(wish: Wish, companion: Area?, taken: [Area?], middles: [Area], room: Room) -> Area? {
  claim is_granted(wish, result)
  claim if result is some(found) { is_free(found, taken) }

  beside = if companion is some(first) { corners_beside(first, wish) } else { [] }
  for corners in [beside, corners_around(wish.marsh, wish)] {
    free = free_places(corners, wish, taken).filter(place => room.shows(place, wish.marsh))
    if best_of(free, middles) is some(place) { return place }
  }

  if wish.gives_way { return none }
  var reach = 0
  loop {
    reach += wish.height + gap

    // If the whole canvas is taken, a place out of sight is all that's left.
    is_desperate = reach > max(room.canvas.width, room.canvas.height)
    for place in free_places(corners_around(wish.marsh.grown(reach), wish), wish, taken) {
      if is_desperate or room.shows(place, wish.marsh) { return place }
    }
  }
}

// A free place beside the marsh that's on none of these piles, if there is one.
fn find_place_off(
  piles: [Pile],
  wish: Wish,
  companion: Area?,
  taken: [Area?],
  middles: [Area],
  room: Room,
) -> Area? {
  claim if result is some(found) { is_granted(wish, found) and is_free(found, taken) }

  beside = if companion is some(first) { corners_beside(first, wish) } else { [] }
  corners = (
    beside + corners_around(wish.marsh, wish) + all_corners_around(wish.marsh, wish)
  ).filter(((x, y)) => not piles.any(pile => pile.is_under(Area {
    x,
    y,
    width: wish.width,
    height: wish.height,
  })))

  best_of(free_places(corners, wish, taken).filter(place => room.shows(place, wish.marsh)), middles)
}

// A tag only hides another marsh if it has to.
fn best_of(places: [Area], middles: [Area]) -> Area? {
  places.first_where(place => not middles.any(middle => middle.overlaps(place))) else places.first()
}

fn free_places(corners: [(Int, Int)], wish: Wish, taken: [Area?]) -> List<Area> {
  corners
    .map(((x, y)) => Area { x, y, width: wish.width, height: wish.height })
    .filter(place => not place.overlaps(wish.marsh) and is_free(place, taken))
}

fn is_free(place: Area, taken: [Area?]) -> Bool {
  padded = place.grown(gap)
  not taken.any(other => other is some(area) and area.overlaps(padded))
}

// The top left corners of the places that touch an area. The middle of its left side comes first,
// then those of its other sides, and then the places that are farther along them.
fn corners_around(area: Area, wish: Wish) -> List<(Int, Int)> {
  (left, top) = (area.x - wish.width, area.y - wish.height)
  (x, y) = ((left + area.right()) / 2, (top + area.bottom()) / 2)
  var corners: List<(Int, Int)> = [(left, y), (area.right(), y), (x, top), (x, area.bottom())]
  step = wish.height / 2 + gap
  var along = step
  while along <= y - top {
    for slide in [-along, along] {
      corners.extend([
        (left, y + slide),
        (area.right(), y + slide),
        (x + slide, top),
        (x + slide, area.bottom()),
      ])
    }

    along += step
  }

  corners
}

// The same for every place that touches it, a pixel at a time and out to its corners.
fn all_corners_around(area: Area, wish: Wish) -> List<(Int, Int)> {
  (left, top) = (area.x - wish.width, area.y - wish.height)
  var corners = List<(Int, Int)>()
  for slide in 0..=(max(area.right() - left, area.bottom() - top) + 1) / 2 {
    for along in [-slide, slide] {
      (x, y) = ((left + area.right()) / 2 + along, (top + area.bottom()) / 2 + along)
      if top <= y <= area.bottom() { corners.extend([(left, y), (area.right(), y)]) }
      if left <= x <= area.right() { corners.extend([(x, top), (x, area.bottom())]) }
    }
  }

  corners
}

// Over or under another tag and in line with one of its ends, or else next to it.
fn corners_beside(tag: Area, wish: Wish) -> List<(Int, Int)> {
  (over, under, flush_right) =
    (tag.y - gap - wish.height, tag.bottom() + gap, tag.right() - wish.width)
  (near, far) = if tag.x < wish.marsh.x { (flush_right, tag.x) } else { (tag.x, flush_right) }
  [
    (near, over),
    (near, under),
    (far, over),
    (far, under),
    (tag.x - gap - wish.width, tag.y),
    (tag.right() + gap, tag.y),
  ]
}
