import random
import extra/gestures { Motion }
import ./atlas/geography { project, spot_at }
import ./atlas/wetlands { starting_flyway }
import ./digging { NotOnLand }
import ./fixtures { Side, use_tool }
import ./layout/area { Area }
import ./layout/arrangement { Room, arrange }
import ./rules/marsh { Marsh, most_marshes }
import ./rules/samples { chain }
import ./scene/lens { Lens, most_zoom }
import ./scene/pools { radius_of }
import ./snapshot { Snapshot }
import ./tags { Lettering, Tag, marker_area }
import ./world { World }

test "a second touch undoes a draining or a protection" {
  var flyway = chain([0, 500, 1000])
  tool = each(Tool.drain, Tool.protect)
  for is_undone in [false, true] {
    flyway.apply(tool.change(:marsh(1), flyway) else panic("nothing changed"))
    expect (flyway.marshes[1].status == :open) == is_undone
  }
}

test "only Add digs, and only on land" {
  (flyway, ohio) = (starting_flyway(), project(40, 83))
  expect Tool.add.change(:ground(ohio), flyway) == some(:dig(spot_at(ohio), "New Marsh 1"))
  expect Tool.drain.change(:ground(ohio), flyway) is none
  expect Tool.add.change(:ground(project(30, 135)), flyway) fails NotOnLand {}
}

test "after a day of careless visitors and droughts, refilling every marsh frees every bird" {
  set_time_limit(5m)
  var world = World(bird_count: 300), dice = random.new(7), most_stranded = 0
  world.has_droughts = true
  while world.migration.flyway.marshes.size < most_marshes {
    point = project(F32(10 + dice.below(60)), F32(70 + dice.below(60)))
    tool = [Tool.drain, :drain, :add, :protect][dice.below(4)]

    // On so small a map, a fingertip reaches 900 km. A touch that's refused changes nothing.
    use_tool(edit world, tool, point, pixel_km: 900.0 / 22.0) catch _ {}
    world.advance(2)
    most_stranded = max(most_stranded, Snapshot.of(world).birds.stranded)
  }

  world.has_droughts = false
  for id in 0..most_marshes { world.apply(:refill(id)) }
  world.advance(2)
  expect most_stranded > 100 and world.census.all.stranded == 0
}

// Whether the marsh's middle and a count of its stranded birds are on the canvas. The zoom buttons
// in its corner mustn't cover any of the count, or all of the marsh.
fn is_in_view(marsh: Marsh, lens: Lens) -> Bool {
  buttons = Area.rounded(lens.width - 112.0, lens.height - 40.0, 104.0, 32.0)
  room = Room {
    canvas: Area.rounded(0.0, 0.0, lens.width, lens.height),
    panels: [buttons.grown(2)],
  }

  count = Tag { marsh: 0, kind: :stranded, text: "4,276 stranded" }
  place =
    arrange([count.wish(marker_area(marsh, lens), Lettering {})], [], room)[0] else return false
  (x, y) = lens.pixel_of(point_of(marsh.spot))
  radius = F64(radius_of(marsh) / lens.km_per_pixel())
  -0.01 < x < lens.width + 0.01
    and -0.01 < y < lens.height + 0.01
    and not (buttons.holds(x - radius, y - radius) and buttons.holds(x + radius, y + radius))
    and 0 <= place.x
    and place.right() <= room.canvas.width
    and 0 <= place.y
    and place.bottom() <= room.canvas.height
    and not place.overlaps(buttons)
}

test "a marsh that's dug in one window, and its count, can be brought into view in any other" (
  first: (Side, Side),
  second: (Side, Side),
  seed: u64,
) {
  set_time_limit(2m)
  (before, after) = (
    Lens { width: F64(first.0), height: F64(first.1) },
    Lens { width: F64(second.0), height: F64(second.1) },
  )

  var dice = random.new(seed)
  for _ in 0..60 {
    // Many of these are at the canvas's very edge.
    (across, down) =
      ((dice.float() * 1.4 - 0.2).clamp(0.0, 1.0), (dice.float() * 1.4 - 0.2).clamp(0.0, 1.0))
    point = before.point_under(across * before.width, down * before.height)
    change = Tool.add.change(:ground(point), chain([0, 500])) catch _ { continue }
    some(:dig(spot, name)) = change else panic("Add didn't dig")
    marsh = Marsh { name, spot, places: 700 }
    var close_up = copy after
    close_up.follow(Motion { x: 0.0, y: 0.0, scale: most_zoom })
    (x, y) = close_up.pixel_of(point)
    close_up.follow(Motion { x, y, dx: after.width / 2.0 - x, dy: after.height / 2.0 - y })
    expect is_in_view(marsh, after) or is_in_view(marsh, close_up)
  }
}
