// What the tags on the map say, and how much room each one needs.
import ./atlas/geography { point_of }
import ./layout/area { Area, whole_pixels }
import ./layout/arrangement { Pile, Wish }
import ./rules/marsh { Marsh, MarshId }
import ./rules/species { Species }
import ./scene/formations { pile_radii }
import ./scene/lens { Lens }
import ./scene/pools { radius_of }
import ./snapshot { MarshSnapshot, Snapshot }

// These are in the order that they get their places. The last three are a marsh's name, as one of
// the followed species' grounds, as an essential marsh, or to go with a stranded count.
pub table TagKind | is_name: Bool {
  stranded        | false
  weather         | false
  ground          | true
  essential       | true
  place           | true
}

pub data Tag { marsh: MarshId, kind: TagKind, text: Text }

pub data PlacedTag { tag: Tag, place: Area }

// The window's size, and that of the tags' letters, in CSS pixels.
pub data Lettering { window: (Int, Int) = (1280, 800), font_size: F64 = 11.2 }

// That's whichever way up it's held.
fn Lettering.is_on_phone(self) -> Bool { min(@window.0, @window.1) < 500 }

fn Lettering.is_wide(self) -> Bool { @window.0 > 768 }

pub fn tags_of(snapshot: Snapshot, followed: Species?, lettering: Lettering) -> List<Tag> {
  var tags = List<Tag>()
  for kind in TagKind.all {
    for row in snapshot.marshes {
      text = match kind {
        :stranded => stranded_text(row, lettering)
        :weather => weather_text(row, snapshot)
        else => if name_kind(row, snapshot, followed, lettering) == kind {
          row.marsh.name
        } else {
          none
        }
      }

      if text is some(words) { tags.push(Tag { marsh: row.id, kind, text: words }) }
    }
  }

  tags
}

fn stranded_text(row: MarshSnapshot, lettering: Lettering) -> Text? {
  if row.birds.stranded == 0 { return none }
  "{row.birds.stranded.with_commas()}{if lettering.is_wide() { " stranded" } else { "" }}"
}

fn weather_text(row: MarshSnapshot, snapshot: Snapshot) -> Text? {
  if snapshot.threatened() == row.id { return "Drought in {snapshot.drought.days_left()}" }
  if snapshot.drought.weather != :parched(row.id) or row.marsh.is_wet() { return none }
  "Rain in {snapshot.drought.days_left()}"
}

// Why the marsh is named, if it is.
fn name_kind(
  row: MarshSnapshot,
  snapshot: Snapshot,
  followed: Species?,
  lettering: Lettering,
) -> TagKind? {
  // A removed marsh's name may already be another's.
  if not row.marsh.is_on_map() { return none }
  if followed is some(species) {
    grounds = snapshot.flyway.grounds(species)
    if row.id == grounds.breeding or row.id == grounds.wintering { return :ground }
  }

  if not row.dependents.is_empty() { return :essential }
  if row.birds.stranded > 0 and not lettering.is_on_phone() { :place } else { none }
}

// A marker is the square that's a marsh's button, and that its tags keep out of. It goes this far
// beyond the marsh's radius, which clears the widest ring. It isn't `outer_radius_of`, which is how
// far the marsh is drawn just now, or the tags would jump whenever a ring came or went.
const marker_margin_km = 70

// This is in pixels.
pub fn marker_width(marsh: Marsh, lens: Lens) -> F32 {
  2 * (radius_of(marsh) + marker_margin_km) / lens.km_per_pixel()
}

pub fn marker_area(marsh: Marsh, lens: Lens) -> Area {
  ((x, y), side) = (lens.pixel_of(point_of(marsh.spot)), F64(marker_width(marsh, lens)))
  Area.rounded(x - side / 2.0, y - side / 2.0, side, side)
}

pub fn piles_of(snapshot: Snapshot, lens: Lens) -> List<Pile> {
  snapshot.marshes.filter(row => row.birds.stranded > 0).map(row => {
    essential: F32 = if row.dependents.is_empty() { 0 } else { 1 }
    (_, outer) = pile_radii(radius_of(row.marsh), essential, F32(row.birds.stranded))
    Pile(marker_area(row.marsh, lens), whole_pixels(F64(outer / lens.km_per_pixel())))
  })
}

pub fn Tag.wish(self, marsh: Area, lettering: Lettering) -> Wish {
  // Only a name ever gives way.
  claim if @kind is :stranded | :weather { not result.gives_way }

  boldness = if @kind.is_name { 1.0 } else { 1.06 }
  Wish {
    marsh,
    width: whole_pixels((@text.chars.list().sum(ems_of) * boldness + 0.8) * lettering.font_size),
    height: whole_pixels(1.4 * lettering.font_size),
    gives_way: @kind.is_name,
  }
}

// This leaves out those that had to give way.
pub fn place_tags(tags: [Tag], places: [Area?]) -> List<PlacedTag> {
  var placed = List<PlacedTag>()
  for at, tag in tags {
    if places[at] is some(place) { placed.push(PlacedTag { tag, place }) }
  }

  placed
}

// Roughly how wide a letter is in Arial, which style.css gives the tags.
table ems_of(letter: Char) -> F64 {
  'i' or 'í' or 'j' or 'l' or 't' or 'f' or 'I' or ' ' or ',' => 0.28
  'r' or '-'        => 0.34
  'm' or 'M' or 'W' => 0.87
  'w' or 'A'..='Z'  => 0.72
  else              => 0.56
}
