// Where the tags are on the canvas, and the measurements of the page that decide it.
import browser
import page
import ../layout/area { Area }
import ../layout/arrangement { Room, arrange }
import ../tags { Lettering, marker_area, piles_of, place_tags, tags_of }
import ./choices
import ./shown

var room = Room { canvas: Area { x: 0, y: 0, width: 1280, height: 800 } }
var lettering = Lettering {}

live tags = if shown.snapshot is some(latest) {
  tags_of(latest, choices.followed, @lettering)
} else {
  []
}

// The counts change every hour, but seldom need more room, so their places are worked out apart.
live marshes = if shown.snapshot is some(latest) { latest.flyway.marshes } else { [] }
live wishes = @tags.map(tag => tag.wish(marker_area(@marshes[tag.marsh], choices.lens), @lettering))

live beds =
  @marshes.filter(marsh => marsh.is_on_map()).map(marsh => marker_area(marsh, choices.lens))

live piles = if shown.snapshot is some(latest) { piles_of(latest, choices.lens) } else { [] }
live places = arrange(@wishes, @beds, @room, piles: @piles)
pub live placed_tags = place_tags(@tags, @places)

// The style sheet decides how large the tags' letters are, and where the panels lie.
pub fn measure(canvas: HTMLCanvasElement) {
  font_size = window.get_computed_style(canvas).get_property_value("font-size")
  letters = Lettering {
    window: Window.size(),
    font_size: font_size.strip_suffix("px")?.to_float() else @lettering.font_size,
  }

  // A panel's edges can fall between pixels, so it gets a margin.
  origin = canvas.get_bounding_client_rect()
  panels = [".controls", ".board", ".season-report", ".zoomable-buttons"]
    .filter_map(selector => page.rect(selector))
    .map(box => Area.rounded(box.x - origin.x, box.y - origin.y, box.width, box.height).grown(2))

  space = Room { canvas: Area.rounded(0.0, 0.0, choices.lens.width, choices.lens.height), panels }
  if (letters, space) != (@lettering, @room) { (@lettering, @room) = (letters, space) }
}
