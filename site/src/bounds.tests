import random
import extra/gestures { Motion }
import ./fixtures { Side }
import ./layout/area { Area }
import ./layout/arrangement { Room, arrange }
import ./rules/marsh { Marsh }
import ./rules/samples { chain }
import ./scene/lens { Lens, most_zoom }
import ./scene/pools { radius_of }
import ./tags { Lettering, Tag, marker_area }
import ./tools { Tool }

// Whether the marsh's middle and a count of its stranded birds are on the canvas. The zoom buttons
// in its corner mustn't cover any of the count, or all of the marsh.
fn is_in_view(marsh: Marsh, lens: Lens) -> Bool {
  buttons = Area.rounded(lens.width - 112.0, lens.height - 40.0, 104.0, 32.0)
  room = Room {
    canvas: Area.rounded(0.0, 0.0, lens.width, lens.height),
    panels: [buttons.grown(2)],
  }

  count = Tag { marsh: 0, kind: :stranded, text: "4,276 stranded" }
  place =
    arrange([count.wish(marker_area(marsh, lens), Lettering {})], [], room)[0] else return false
  (x, y) = lens.pixel_of(point_of(marsh.spot))
  radius = F64(radius_of(marsh) / lens.km_per_pixel())
  -0.01 < x < lens.width + 0.01
    and -0.01 < y < lens.height + 0.01
    and not (buttons.holds(x - radius, y - radius) and buttons.holds(x + radius, y + radius))
    and 0 <= place.x
    and place.right() <= room.canvas.width
    and 0 <= place.y
    and place.bottom() <= room.canvas.height
    and not place.overlaps(buttons)
}

test "a marsh that's dug in one window, and its count, can be brought into view in any other" (
  first: (Side, Side),
  second: (Side, Side),
  seed: u64,
) {
  set_time_limit(2m)
  (before, after) = (
    Lens { width: F64(first.0), height: F64(first.1) },
    Lens { width: F64(second.0), height: F64(second.1) },
  )

  var dice = random.new(seed)
  for _ in 0..60 {
    // Many of these are at the canvas's very edge.
    (across, down) =
      ((dice.float() * 1.4 - 0.2).clamp(0.0, 1.0), (dice.float() * 1.4 - 0.2).clamp(0.0, 1.0))
    point = before.point_under(across * before.width, down * before.height)
    change = Tool.add.change(:ground(point), chain([0, 500])) catch _ { continue }
    some(:dig(spot, name)) = change else panic("Add didn't dig")
    marsh = Marsh { name, spot, places: 700 }
    var close_up = copy after
    close_up.follow(Motion { x: 0.0, y: 0.0, scale: most_zoom })
    (x, y) = close_up.pixel_of(point)
    close_up.follow(Motion { x, y, dx: after.width / 2.0 - x, dy: after.height / 2.0 - y })
    expect is_in_view(marsh, after) or is_in_view(marsh, close_up)
  }
}
