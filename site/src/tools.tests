import random
import shading { vec2 }
import extra/gestures { Motion }
import ./arrangement { Area, Room, arrange }
import ./atlas/geography { project }
import ./atlas/wetlands { starting_flyway }
import ./report { Report }
import ./rules/marsh { Marsh, most_marshes }
import ./rules/samples { chain }
import ./scene/lens { Lens, most_zoom }
import ./scene/pools { radius_of }
import ./tags { Lettering, Tag, area_of, ringed_area, tags_of }
import ./world { World }
import ./fixtures { Side, free_sites }

test "a touch goes to the nearest marsh that's in reach" {
  flyway = chain([0, 300, 1000])
  expect target_at(vec2(0, 140), 200, flyway) == :marsh(0)
  expect target_at(vec2(0, 160), 200, flyway) == :marsh(1)
  expect target_at(vec2(0, 600), 200, flyway) == :ground(vec2(0, 600))
}

test "a second touch undoes a draining or a protection" {
  var flyway = chain([0, 500, 1000])
  tool = each(Tool.drain, Tool.protect)
  for is_undone in [false, true] {
    flyway.apply(tool.change(:marsh(1), flyway) else panic("nothing changed"))
    expect (flyway.marshes[1].status == :open) == is_undone
  }
}

test "only Add digs, and only on land" {
  (flyway, ohio) = (starting_flyway(), project(40, 83))
  expect Tool.add.change(:ground(ohio), flyway) == some(:dig(spot_at(ohio), "New Marsh 1"))
  expect Tool.drain.change(:ground(ohio), flyway) is none
  expect Tool.add.change(:ground(project(30, 135)), flyway) fails NotOnLand {}
}

test "after a day of careless visitors and droughts, refilling every marsh frees every bird" {
  set_time_limit(5m)
  var world = World(bird_count: 300), dice = random.new(7), most_stranded = 0
  world.has_droughts = true
  while world.migration.flyway.marshes.size < most_marshes {
    point = project(F32(10 + dice.below(60)), F32(70 + dice.below(60)))
    tool = [Tool.drain, :drain, :add, :protect][dice.below(4)]
    target = target_at(point, if tool == :add { 200 } else { 900 }, world.migration.flyway)

    // A touch that's refused changes nothing.
    {
      if tool.change(target, world.migration.flyway) is some(change) { world.apply(change) }
    } catch _ {}

    world.advance(2)
    most_stranded = max(most_stranded, Report.of(world).birds.stranded)
  }

  world.has_droughts = false
  for id in 0..most_marshes { world.apply(:refill(id)) }
  world.advance(2)
  expect most_stranded > 100 and world.census.all.stranded == 0
}

fn use(edit world: World, tool: Tool, point: Vec2) {
  target = target_at(point, 200, world.migration.flyway)
  if tool.change(target, world.migration.flyway) is some(change) { world.apply(change) }
}

test "a marsh on a full map can be removed and dug again 200 times running, there or elsewhere" {
  set_time_limit(5m)
  var world = World(bird_count: 300)
  sites = free_sites()
  for site in sites[..47] { use(edit world, :add, site) }
  others = each([sites[19], sites[19]], [sites[19], sites[47]])
  for turn in 0..200 {
    use(edit world, :remove, others[turn % 2])
    use(edit world, :add, others[(turn + 1) % 2])
    marshes = world.migration.flyway.marshes
    expect marshes.size == 96 and marshes[49 + 19].name == "New Marsh 20"
    expect use(edit world, :add, sites[48]) fails Refusal.map_full
    expect not can_dig_again(spot_at(sites[48]), world.migration.flyway)
  }
}

test "a second touch on a marsh that has just been removed is a touch on land" {
  var flyway = starting_flyway()
  spot = spot_at(project(40, 83))
  flyway.apply(:dig(spot, "New Marsh 1"))
  flyway.apply(:remove(49))
  expect each(Tool.remove, :drain, :protect).change(:marsh(49), flyway) is none
  expect Tool.add.change(:marsh(49), flyway) == some(:dig(spot, "New Marsh 1"))
}

test "however many marshes are removed from under birds, every stranded one is in a count" {
  set_time_limit(10m)
  var world = World(bird_count: 4000), dice = random.new(11)
  world.has_droughts = true

  // This goes on until the piles need more ids than a byte has.
  while world.migration.flyway.marshes.size <= 260 {
    for _ in 0..30 {
      use(edit world, :add, project(F32(25 + dice.below(40)), F32(75 + dice.below(50)))) catch _ {}
    }

    names =
      world.migration.flyway.marshes.filter(marsh => marsh.is_on_map()).map(marsh => marsh.name)
    expect Set.of(names).size == names.size
    world.advance(10)
    remove_all_dug(edit world)
    counts = tags_of(Report.of(world), none, Lettering {}).filter(tag => tag.kind == :stranded)
    expect counts.sum(tag => tag.text.cut(' ').0.replace(",", "").to_int() else panic("no number"))
      == world.migration.birds.count(bird => bird.activity is :stranded)
  }

  world.has_droughts = false
  world.advance(48)
  id = world.census.by_marsh.find_last_where(birds => birds.stranded > 0) else panic("no pile")
  expect id > most_marshes
  world.apply(:dig(world.migration.flyway.marshes[id].spot, "Relief"))
  world.advance(1)
  expect world.census.at(id).stranded == 0 and world.migration.birds.size == 4000
}

fn remove_all_dug(edit world: World) {
  for id in 49..world.migration.flyway.marshes.size {
    if Tool.remove.change(:marsh(id), world.migration.flyway) is some(change) {
      world.apply(change)
    }
  }
}

// Whether the marsh's middle and a count of its stranded birds are on the canvas. The zoom buttons
// in its corner mustn't cover any of the count, or all of the marsh.
fn is_in_view(marsh: Marsh, lens: Lens) -> Bool {
  buttons = area_of(lens.width - 112.0, lens.height - 40.0, 104.0, 32.0)
  room = Room { canvas: area_of(0.0, 0.0, lens.width, lens.height), panels: [buttons.grown(2)] }
  count = Tag { marsh: 0, kind: :stranded, text: "4,276 stranded" }
  place =
    arrange([count.wish(ringed_area(marsh, lens), Lettering {})], [], room)[0] else return false
  (x, y) = lens.pixel_of(point_of(marsh.spot))
  radius = F64(radius_of(marsh) / lens.km_per_pixel())
  -0.01 < x < lens.width + 0.01
    and -0.01 < y < lens.height + 0.01
    and not (buttons.holds(x - radius, y - radius) and buttons.holds(x + radius, y + radius))
    and 0 <= place.x
    and place.right() <= room.canvas.width
    and 0 <= place.y
    and place.bottom() <= room.canvas.height
    and not place.overlaps(buttons)
}

test "a marsh that's dug in one window, and its count, can be brought into view in any other" (
  first: (Side, Side),
  second: (Side, Side),
  seed: u64,
) {
  set_time_limit(2m)
  (before, after) = (
    Lens { width: F64(first.0), height: F64(first.1) },
    Lens { width: F64(second.0), height: F64(second.1) },
  )

  var dice = random.new(seed)
  for _ in 0..60 {
    // Many of these are at the canvas's very edge.
    (across, down) =
      ((dice.float() * 1.4 - 0.2).clamp(0.0, 1.0), (dice.float() * 1.4 - 0.2).clamp(0.0, 1.0))
    point = before.point_under(across * before.width, down * before.height)
    change = Tool.add.change(:ground(point), chain([0, 500])) catch _ { continue }
    some(:dig(spot, name)) = change else panic("Add didn't dig")
    marsh = Marsh { name, spot, places: 700 }
    var close_up = copy after
    close_up.follow(Motion { x: 0.0, y: 0.0, scale: most_zoom })
    (x, y) = close_up.pixel_of(point)
    close_up.follow(Motion { x, y, dx: after.width / 2.0 - x, dy: after.height / 2.0 - y })
    expect is_in_view(marsh, after) or is_in_view(marsh, close_up)
  }
}

test "a marsh that was dug at the water's edge can be dug again, though its spot is just at sea" {
  shore = List
      .filled_by(20_000, at => vec2(10_900.4 + F32(at / 100), 8700.4 + F32(at % 100) * 4))
      .first_where(point => is_land(point) and not is_land(point_of(spot_at(point))))
    else panic("no such point")

  var world = World(bird_count: 0)
  use(edit world, :add, shore)
  use(edit world, :remove, shore)
  expect can_dig_again(spot_at(shore), world.migration.flyway)
  expect Tool.add.change(:marsh(49), world.migration.flyway)
    == some(:dig(spot_at(shore), "New Marsh 1"))
}
