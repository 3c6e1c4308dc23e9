// Finds each tag a place on the map that no other has. Everything here is in whole CSS pixels.
import ./area { Area }

// The space that's left between tags.
const gap = 2

// A tag of this size, for the marsh that's drawn in that area.
pub data Wish { marsh: Area, width: Int, height: Int, gives_way: Bool }

// The stranded birds that are drawn around a marsh, in a circle that fills `bounds`.
pub type Pile { marsh: Area, bounds: Area }

pub fn Pile.new(marsh: Area, radius: Int) -> Pile {
  Pile { marsh, bounds: marsh.middle().grown(radius + gap) }
}

fn Pile.is_under(self, place: Area) -> Bool {
  if not @bounds.overlaps(place) { return false }
  (middle, radius) = (@bounds.middle(), @bounds.width / 2)
  across = max(max(place.x - middle.right(), middle.x - place.right()), 0)
  down = max(max(place.y - middle.bottom(), middle.y - place.bottom()), 0)
  across * across + down * down < radius * radius
}

// The canvas, and the panels that lie over it.
pub data Room { canvas: Area, panels: List<Area> = [] }

// A tag keeps out of whatever would hide it, unless that hides all of its marsh too.
fn Room.shows(self, place: Area, marsh: Area) -> Bool {
  if not @canvas.overlaps(marsh) { return true }
  @canvas.encloses(place)
    and @panels.all(panel => not panel.overlaps(place) or panel.encloses(marsh))
}

spec fn are_apart(a: Area, b: Area) -> Bool {
  a.x + a.width <= b.x or b.x + b.width <= a.x or a.y + a.height <= b.y or b.y + b.height <= a.y
}

spec fn are_all_apart(places: [Area?]) -> Bool {
  every later in 0..places.size {
    every earlier in 0..later {
      if places[earlier] is some(a) and places[later] is some(b) { are_apart(a, b) }
    }
  }
}

// A tag has all the room that it asked for, and only goes without if it's one that gives way.
spec fn is_granted(wish: Wish, place: Area?) -> Bool {
  match place {
    some(area) => area.width == wish.width and area.height == wish.height
    none => wish.gives_way
  }
}

// Gives a place for each wish, or none if it had to give way. The earlier ones get the better
// places.
pub fn arrange(wishes: [Wish], marshes: [Area], room: Room, piles: [Pile] = []) -> List<Area?> {
  claim result.size == wishes.size
  claim every at, wish in wishes { is_granted(wish, result[at]) }
  claim are_all_apart(result)

  middles = marshes.map(marsh => marsh.middle())
  var places = List<Area?>()
  for at, wish in wishes {
    first = wishes[..at].find_where(other => other.marsh == wish.marsh)
    companion = if first is some(other) { places[other] } else { none }
    var place = find_place(wish, companion, places, middles, room)

    // On another marsh's pile, a tag would be read as that one's.
    if place is some(usual) and is_on_wrong_pile(usual, wish, piles) {
      place = find_place_off(piles, wish, companion, places, middles, room) else usual
    }

    places.push(place)
  }

  places
}

// `companion` is where the same marsh's first tag is, and `middles` are those of all the marshes.
fn find_place(wish: Wish, companion: Area?, taken: [Area?], middles: [Area], room: Room) -> Area? {
  claim is_granted(wish, result)
  claim if result is some(found) { is_free(found, taken) }

  beside = if companion is some(first) { corners_beside(first, wish) } else { [] }
  for corners in [beside, corners_around(wish.marsh, wish)] {
    // It only hides another marsh if it has to.
    free = free_places(corners, wish, taken).filter(place => room.shows(place, wish.marsh))
    clear = free.first_where(place => not hides_a_marsh(place, middles))
    if (clear else free.first()) is some(place) { return place }
  }

  if wish.gives_way { return none }
  var reach = 0
  loop {
    reach += wish.height + gap

    // If the whole canvas is taken, a place out of sight is all that's left.
    is_desperate = reach > max(room.canvas.width, room.canvas.height)
    for place in free_places(corners_around(wish.marsh.grown(reach), wish), wish, taken) {
      if is_desperate or room.shows(place, wish.marsh) { return place }
    }
  }
}

// A free place beside the marsh that's on no other's pile, if there is one. It only hides another
// marsh if it has to.
fn find_place_off(
  piles: [Pile],
  wish: Wish,
  companion: Area?,
  taken: [Area?],
  middles: [Area],
  room: Room,
) -> Area? {
  claim if result is some(found) { is_granted(wish, found) and is_free(found, taken) }

  for avoided in [middles, []] {
    beside = if companion is some(first) { corners_beside(first, wish) } else { [] }
    corners = beside + open_corners_around(wish, piles, taken, avoided, room)
    for place in free_places(corners, wish, taken) {
      if is_on_wrong_pile(place, wish, piles) or hides_a_marsh(place, avoided) { continue }
      if room.shows(place, wish.marsh) { return place }
    }
  }

  none
}

fn is_on_wrong_pile(place: Area, wish: Wish, piles: [Pile]) -> Bool {
  piles.any(pile => pile.is_under(place) and pile.marsh != wish.marsh)
}

fn hides_a_marsh(place: Area, middles: [Area]) -> Bool {
  middles.any(middle => middle.overlaps(place))
}

fn free_places(corners: [(Int, Int)], wish: Wish, taken: [Area?]) -> List<Area> {
  corners
    .map(((x, y)) => Area { x, y, width: wish.width, height: wish.height })
    .filter(place => not place.overlaps(wish.marsh) and is_free(place, taken))
}

fn is_free(place: Area, taken: [Area?]) -> Bool {
  padded = place.grown(gap)
  not taken.any(other => other is some(area) and area.overlaps(padded))
}

// The top left corners of the places that touch an area. The middle of its left side comes first,
// then those of its other sides, and then the places that are farther along them.
fn corners_around(area: Area, wish: Wish) -> List<(Int, Int)> {
  (left, top) = (area.x - wish.width, area.y - wish.height)
  (x, y) = ((left + area.right()) / 2, (top + area.bottom()) / 2)
  var corners: List<(Int, Int)> = [(left, y), (area.right(), y), (x, top), (x, area.bottom())]
  step = wish.height / 2 + gap
  var along = step
  while along <= y - top {
    for slide in [-along, along] {
      corners.extend([
        (left, y + slide),
        (area.right(), y + slide),
        (x + slide, top),
        (x + slide, area.bottom()),
      ])
    }

    along += step
  }

  corners
}

// What's in the way of the places that touch a marsh. It leaves out all that's too far to matter.
data Surroundings { marsh: Area, piles: List<Pile>, areas: List<Area>, room: read Room }

// The corner of the first open place each way from the middle of each side of the marsh, to the
// pixel. Those that are least far along come first.
fn open_corners_around(
  wish: Wish,
  piles: [Pile],
  taken: [Area?],
  avoided: [Area],
  room: Room,
) -> List<(Int, Int)> {
  (marsh, width, height) = (wish.marsh, wish.width, wish.height)
  (left, top, right, bottom) = (marsh.x - width, marsh.y - height, marsh.right(), marsh.bottom())
  near = Area { x: left, y: top, width: marsh.width + 2 * width, height: marsh.height + 2 * height }
  padded = near.grown(gap)
  surroundings = Surroundings {
    marsh,
    piles: piles.filter(pile => pile.is_under(near) and pile.marsh != marsh),
    areas: avoided.filter(area => area.overlaps(near))
      + taken.filter_map(other => if other is some(tag) and tag.overlaps(padded) {
        tag.grown(gap)
      } else {
        none
      }),
    room,
  }

  (middle_x, middle_y) = ((left + right) / 2, (top + bottom) / 2)
  var found = List<Area>()
  for (x, y) in [(left, top), (left, bottom), (right, top), (right, bottom)] {
    end = Area { x, y, width, height }
    for start in [Area { ..end, y: middle_y }, Area { ..end, x: middle_x }] {
      if surroundings.first_open(start, end) is some(place) { found.push(place) }
    }
  }

  found.sort_by(place => min((place.x - middle_x).abs(), (place.y - middle_y).abs()))
  found.map(place => (place.x, place.y))
}

// This searches a row or a column of places. Whatever is in the way of both its ends is in the way
// of all that's between, so a crowded one is ruled out in a few steps.
fn Surroundings.first_open(self, start: Area, end: Area) -> Area? {
  if @areas.any(area => area.overlaps(start) and area.overlaps(end)) { return none }
  if @piles.any(pile => pile.is_under(start) and pile.is_under(end)) { return none }
  if start == end {
    return if @room.shows(start, @marsh) { start } else { none }
  }

  (across, down) = (half_of(end.x - start.x), half_of(end.y - start.y))
  @first_open(start, Area { ..end, x: end.x - across, y: end.y - down })
    else @first_open(Area { ..start, x: start.x + across, y: start.y + down }, end)
}

// This rounds away from zero.
fn half_of(length: Int) -> Int { length - length / 2 }

// Over or under another tag and in line with one of its ends, or else next to it.
fn corners_beside(tag: Area, wish: Wish) -> List<(Int, Int)> {
  (over, under, flush_right) =
    (tag.y - gap - wish.height, tag.bottom() + gap, tag.right() - wish.width)
  (near, far) = if tag.x < wish.marsh.x { (flush_right, tag.x) } else { (tag.x, flush_right) }
  [
    (near, over),
    (near, under),
    (far, over),
    (far, under),
    (tag.x - gap - wish.width, tag.y),
    (tag.right() + gap, tag.y),
  ]
}
