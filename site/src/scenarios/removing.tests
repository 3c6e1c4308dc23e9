// Removing a marsh that was dug, and what becomes of its birds.
import random
import shading { vec2 }
import test_tabs { BrowserTab, css, wait }
import ../atlas/geography { is_land, point_of, project, spot_at }
import ../atlas/wetlands { Wetland, starting_flyway }
import ../digging { can_dig_again }
import ../fixtures { free_sites, use_tool }
import ../rules/flyway { Refusal }
import ../rules/marsh { most_marshes }
import ../snapshot { Snapshot }
import ../tags { Lettering, tags_of }
import ../tools { Tool }
import ../visits {
  advice, are_soras_cut_off, board_counts, card, has_ring, has_said, hover, marker, numbers_in,
  open_exhibit, pass_hours, place_of, stranded, touch,
}
import ../world { World }

const not_dug = "Only a marsh that you dug can be removed."

fn protections_left(tab: BrowserTab) -> Text {
  tab.click("Protect")
  tab.texts(css(".hint"))[0].replace("Touch a marsh to protect it. ", "")
}

test "a removed marsh leaves no card or marker, and its dig is still a change for the report"
    with test_tabs {
  set_time_limit(10m)
  (tab, site) = (open_exhibit(), project(41.5, 96))
  touch(tab, site, tool: "Add")
  expect not has_ring(tab, "Platte River")
  tab.click("Remove")
  hover(tab, site)
  expect card(tab) == "New Marsh 1"
  touch(tab, site)
  expect tab.count(css(".marsh-card, .on-marsh")) == 0 and tab.count(marker("New Marsh 1")) == 0
  expect tab.count(css(".marker")) == 49 and has_ring(tab, "Platte River")
  hover(tab, project(41.5, 95.5))
  expect tab.count(css(".marsh-card")) == 0

  pass_hours(tab, 576 - 270)
  expect tab.texts(css(".season-report > p"))
    == ["Your changes made little difference to how many birds arrived."]
  expect tab.texts(css(".scores tbody tr:last-child td:nth-child(3)")) == ["67,462"]
}

test "a marsh that misses the gap can be removed, and dug in a better place" with test_tabs {
  set_time_limit(10m)
  (tab, wrong, right) = (open_exhibit(), project(41.5, 92.5), project(41.5, 94.5))
  touch(tab, place_of(:platte))
  touch(tab, wrong, tool: "Add")
  touch(tab, right)
  expect are_soras_cut_off(tab) and tab.is_visible("That's too close to another marsh.")
  touch(tab, wrong, tool: "Remove")
  touch(tab, right, tool: "Add")
  expect has_ring(tab, "New Marsh 1") and not are_soras_cut_off(tab)
  tab.focus(marker("New Marsh 1"))
  expect tab.texts(css(".role")) == ["Essential: without it, soras have no route."]
  touch(tab, right, tool: "Remove")
  expect are_soras_cut_off(tab)
}

test "other marshes keep their names and places, and a new one takes the lowest free number"
    with test_tabs {
  set_time_limit(10m)
  tab = open_exhibit()
  for site in [project(55, 70), project(50, 70), project(41.5, 96)] {
    touch(tab, site, tool: "Add")
  }

  touch(tab, project(41.5, 96), tool: "Protect")
  boxes = [2, 3].map(number => tab.bounding_box(marker("New Marsh {number}")))
  touch(tab, project(55, 70), tool: "Remove")
  expect [2, 3].map(number => tab.bounding_box(marker("New Marsh {number}"))) == boxes
  hover(tab, project(41.5, 96))
  expect tab.texts(css(".marsh-card :is(h2, .protected)")) == ["New Marsh 3", "Protected."]
  expect protections_left(tab) == "You have 4 left."
  for (site, name) in [(project(65, 155), "New Marsh 1"), (project(45, 117), "New Marsh 4")] {
    touch(tab, site, tool: "Add")
    hover(tab, site)
    expect card(tab) == name
  }
}

test "Remove refuses the first marshes, ignores land and sea, and so changes nothing"
    with test_tabs {
  set_time_limit(10m)
  tab = open_exhibit()
  for wetland in [Wetland.platte, :centla] {
    touch(tab, place_of(wetland), tool: "Remove")
    expect has_said(tab, not_dug)
  }

  hover(tab, project(50, 70))
  before = tab.screen()
  for point in [project(50, 70), project(18, 113)] {
    touch(tab, point)
    expect tab.screen() == before
  }

  pass_hours(tab, 576 - 270)
  expect tab.texts(css(".season-report > p")) == ["You left the flyway as it was."]

  tab.click("Start over")
  tab.click("Pause")
  wait(250ms)
  touch(tab, place_of(:platte), tool: "Protect")
  touch(tab, place_of(:platte), tool: "Remove")
  expect tab.is_visible("Protected.") and has_said(tab, not_dug)
  for tool in ["Protect", "Drain", "Remove"] { touch(tab, place_of(:platte), tool: tool) }
  expect are_soras_cut_off(tab) and has_said(tab, not_dug) and tab.count(css(".marker")) == 49
}

test "a dug marsh can't be removed while it's protected, but its dry bed can" with test_tabs {
  set_time_limit(10m)
  (tab, site) = (open_exhibit(), project(50, 70))
  for tool in ["Add", "Protect", "Remove"] { touch(tab, site, tool: tool) }
  expect tab.is_visible("That marsh is protected.") and tab.count(css(".marker")) == 50
  for tool in ["Protect", "Drain"] { touch(tab, site, tool: tool) }
  expect tab.texts(css(".role")) == ["Drained. There's nothing to eat here."]
  touch(tab, site, tool: "Remove")
  expect tab.count(css(".marker")) == 49 and protections_left(tab) == "You have 5 left."
}

test "the keyboard removes a marsh while the birds fly, and Tab still goes to all the others"
    with test_tabs {
  set_time_limit(10m)
  tab = open_exhibit()
  touch(tab, project(50, 70), tool: "Add")
  pass_hours(tab, 100)
  tab.click("Pause")
  tab.press("r")
  expect tab.texts(css(".hint")) == ["Touch a marsh that you dug to remove it."]
  tab.focus(marker("Orinoco Delta"))
  tab.press("tab")
  expect tab.is_focused(marker("New Marsh 1"))
  tab.press("enter")
  wait(250ms)
  expect tab.count(marker("New Marsh 1")) == 0 and tab.count(css(".marsh-card")) == 0

  // That's enough presses to go once round the page, from wherever the focus is.
  var visited = Set<Text>()
  for _ in 0..75 {
    tab.press("tab")
    if tab.count(css(".marker :focus")) == 1 { visited.add(tab.name_of(css(".marker :focus"))) }
  }

  expect visited.size == 49 and Wetland.all.all(wetland => visited.has(wetland.title))
}

test "birds that a removed marsh leaves stranded are counted there, until it's dug again"
    with test_tabs {
  set_time_limit(10m)
  (tab, site) = (open_exhibit(), project(41.5, 96))
  touch(tab, site, tool: "Add")
  pass_hours(tab, 60)
  expect tab.count(css(".tag.stranded")) == 0
  touch(tab, site, tool: "Remove")
  pass_hours(tab, 30)
  expect stranded(tab) > 100
    and board_counts(tab).sum() == 100_000
    and tab.count(css(".marker")) == 49
  expect numbers_in(tab, css(".tag.stranded")) == [stranded(tab)]
    and tab.count(css(".tag.place")) == 0
  expect advice(tab)
    == "Birds are stranded where a marsh was removed. Choose Add, and touch their count."

  // A marsh that's dug elsewhere has the name, and none of the birds.
  tag = tab.bounding_box(css(".tag.stranded"))
  touch(tab, project(55, 70), tool: "Add")
  expect tab.count(marker("New Marsh 1")) == 1 and tab.bounding_box(css(".tag.stranded")) == tag
  touch(tab, site)
  pass_hours(tab, 1)
  expect stranded(tab) == 0 and tab.count(css(".tag.stranded")) == 0
}

test "a full map says to remove a marsh or start over, and either makes room" with test_tabs {
  set_time_limit(10m)
  (tab, sites) = (open_exhibit(), free_sites())
  refusal = "The map has no room for more marshes. Remove one of yours, or start over."
  tab.click("Add")
  for site in sites[..47] { touch(tab, site) }
  expect tab.count(css(".marker")) == 96 and not tab.is_visible(refusal)
  touch(tab, sites[47])
  expect tab.count(css(".marker")) == 96 and tab.is_visible(refusal)

  twentieth = marker("New Marsh 20")
  touch(tab, sites[19], tool: "Remove")
  expect tab.count(css(".marker")) == 95 and tab.count(twentieth) == 0
  touch(tab, sites[19], tool: "Add")
  touch(tab, sites[47])
  expect tab.count(css(".marker")) == 96 and tab.count(twentieth) == 1
  tab.click("Start over")
  wait(500ms)
  expect tab.count(css(".marker")) == 49 and tab.count(css("dialog")) == 0
}

test "a marsh on a full map can be removed and dug again 200 times running, there or elsewhere" {
  set_time_limit(5m)
  var world = World(bird_count: 300)
  sites = free_sites()
  for site in sites[..47] { use_tool(edit world, :add, site) }
  others = each([sites[19], sites[19]], [sites[19], sites[47]])
  for turn in 0..200 {
    use_tool(edit world, :remove, others[turn % 2])
    use_tool(edit world, :add, others[(turn + 1) % 2])
    marshes = world.migration.flyway.marshes
    expect marshes.size == 96 and marshes[49 + 19].name == "New Marsh 20"
    expect use_tool(edit world, :add, sites[48]) fails Refusal.map_full
    expect not can_dig_again(spot_at(sites[48]), world.migration.flyway)
  }
}

test "a second touch on a marsh that has just been removed is a touch on land" {
  var flyway = starting_flyway()
  spot = spot_at(project(40, 83))
  flyway.apply(:dig(spot, "New Marsh 1"))
  flyway.apply(:remove(49))
  expect each(Tool.remove, :drain, :protect).change(:marsh(49), flyway) is none
  expect Tool.add.change(:marsh(49), flyway) == some(:dig(spot, "New Marsh 1"))
}

test "a marsh that was dug at the water's edge can be dug again, though its spot is just at sea" {
  shore = List
      .filled_by(20_000, at => vec2(10_900.4 + F32(at / 100), 8700.4 + F32(at % 100) * 4))
      .first_where(point => is_land(point) and not is_land(point_of(spot_at(point))))
    else panic("no such point")

  var world = World(bird_count: 0)
  use_tool(edit world, :add, shore)
  use_tool(edit world, :remove, shore)
  expect can_dig_again(spot_at(shore), world.migration.flyway)
  expect Tool.add.change(:marsh(49), world.migration.flyway)
    == some(:dig(spot_at(shore), "New Marsh 1"))
}

test "however many marshes are removed from under birds, every stranded one is in a count" {
  set_time_limit(10m)
  var world = World(bird_count: 4000), dice = random.new(11)
  world.has_droughts = true

  // This goes on until the piles need more ids than a byte has.
  while world.migration.flyway.marshes.size <= 260 {
    for _ in 0..30 {
      use_tool(
        edit world,
        :add,
        project(F32(25 + dice.below(40)), F32(75 + dice.below(50))),
      ) catch _ {}
    }

    names =
      world.migration.flyway.marshes.filter(marsh => marsh.is_on_map()).map(marsh => marsh.name)
    expect Set.of(names).size == names.size
    world.advance(10)
    remove_all_dug(edit world)
    counts = tags_of(Snapshot.of(world), none, Lettering {}).filter(tag => tag.kind == :stranded)
    expect counts.sum(tag => tag.text.cut(' ').0.replace(",", "").to_int() else panic("no number"))
      == world.migration.birds.count(bird => bird.activity is :stranded)
  }

  world.has_droughts = false
  world.advance(48)
  id = world.census.by_marsh.find_last_where(birds => birds.stranded > 0) else panic("no pile")
  expect id > most_marshes
  world.apply(:dig(world.migration.flyway.marshes[id].spot, "Relief"))
  world.advance(1)
  expect world.census.at(id).stranded == 0 and world.migration.birds.size == 4000
}

fn remove_all_dug(edit world: World) {
  for id in 49..world.migration.flyway.marshes.size {
    if Tool.remove.change(:marsh(id), world.migration.flyway) is some(change) {
      world.apply(change)
    }
  }
}
