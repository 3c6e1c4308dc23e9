import test_tabs { BrowserTab, css, wait }
import ../atlas/geography { project }
import ../atlas/wetlands { Wetland }
import ../visits {
  advice, are_soras_cut_off, board_counts, card, has_ring, has_said, hover, marker, numbers_in,
  open_exhibit, pass_hours, place_of, stranded, touch,
}

with test_tabs

const not_dug = "Only a marsh that you dug can be removed."

fn protections_left(tab: BrowserTab) -> Text {
  tab.click("Protect")
  tab.texts(css(".hint"))[0].replace("Touch a marsh to protect it. ", "")
}

test "a removed marsh leaves no card or marker, and its dig is still a change for the report" {
  set_time_limit(10m)
  (tab, site) = (open_exhibit(), project(41.5, 96))
  touch(tab, site, tool: "Add")
  expect not has_ring(tab, "Platte River")
  tab.click("Remove")
  hover(tab, site)
  expect card(tab) == "New Marsh 1"
  touch(tab, site)
  expect tab.count(css(".marsh-card, .on-marsh")) == 0 and tab.count(marker("New Marsh 1")) == 0
  expect tab.count(css(".marker")) == 49 and has_ring(tab, "Platte River")
  hover(tab, project(41.5, 95.5))
  expect tab.count(css(".marsh-card")) == 0

  pass_hours(tab, 576 - 270)
  expect tab.texts(css(".season-report > p"))
    == ["Your changes made little difference to how many birds arrived."]
  expect tab.texts(css(".scores tbody tr:last-child td:nth-child(3)")) == ["67,462"]
}

test "a marsh that misses the gap can be removed, and dug in a better place" {
  set_time_limit(10m)
  (tab, wrong, right) = (open_exhibit(), project(41.5, 92.5), project(41.5, 94.5))
  touch(tab, place_of(:platte))
  touch(tab, wrong, tool: "Add")
  touch(tab, right)
  expect are_soras_cut_off(tab) and tab.is_visible("That's too close to another marsh.")
  touch(tab, wrong, tool: "Remove")
  touch(tab, right, tool: "Add")
  expect has_ring(tab, "New Marsh 1") and not are_soras_cut_off(tab)
  tab.focus(marker("New Marsh 1"))
  expect tab.texts(css(".role")) == ["Essential: without it, soras have no route."]
  touch(tab, right, tool: "Remove")
  expect are_soras_cut_off(tab)
}

test "other marshes keep their names and places, and a new one takes the lowest free number" {
  set_time_limit(10m)
  tab = open_exhibit()
  for site in [project(55, 70), project(50, 70), project(41.5, 96)] {
    touch(tab, site, tool: "Add")
  }

  touch(tab, project(41.5, 96), tool: "Protect")
  boxes = [2, 3].map(number => tab.bounding_box(marker("New Marsh {number}")))
  touch(tab, project(55, 70), tool: "Remove")
  expect [2, 3].map(number => tab.bounding_box(marker("New Marsh {number}"))) == boxes
  hover(tab, project(41.5, 96))
  expect tab.texts(css(".marsh-card :is(h2, .protected)")) == ["New Marsh 3", "Protected."]
  expect protections_left(tab) == "You have 4 left."
  for (site, name) in [(project(65, 155), "New Marsh 1"), (project(45, 117), "New Marsh 4")] {
    touch(tab, site, tool: "Add")
    hover(tab, site)
    expect card(tab) == name
  }
}

test "Remove refuses the first marshes, ignores land and sea, and so changes nothing" {
  set_time_limit(10m)
  tab = open_exhibit()
  for wetland in [Wetland.platte, :centla] {
    touch(tab, place_of(wetland), tool: "Remove")
    expect has_said(tab, not_dug)
  }

  hover(tab, project(50, 70))
  before = tab.screen()
  for point in [project(50, 70), project(18, 113)] {
    touch(tab, point)
    expect tab.screen() == before
  }

  pass_hours(tab, 576 - 270)
  expect tab.texts(css(".season-report > p")) == ["You left the flyway as it was."]

  tab.click("Start over")
  tab.click("Pause")
  wait(250ms)
  touch(tab, place_of(:platte), tool: "Protect")
  touch(tab, place_of(:platte), tool: "Remove")
  expect tab.is_visible("Protected.") and has_said(tab, not_dug)
  for tool in ["Protect", "Drain", "Remove"] { touch(tab, place_of(:platte), tool: tool) }
  expect are_soras_cut_off(tab) and has_said(tab, not_dug) and tab.count(css(".marker")) == 49
}

test "a dug marsh can't be removed while it's protected, but its dry bed can" {
  set_time_limit(10m)
  (tab, site) = (open_exhibit(), project(50, 70))
  for tool in ["Add", "Protect", "Remove"] { touch(tab, site, tool: tool) }
  expect tab.is_visible("That marsh is protected.") and tab.count(css(".marker")) == 50
  for tool in ["Protect", "Drain"] { touch(tab, site, tool: tool) }
  expect tab.texts(css(".role")) == ["Drained. There's nothing to eat here."]
  touch(tab, site, tool: "Remove")
  expect tab.count(css(".marker")) == 49 and protections_left(tab) == "You have 5 left."
}

test "the keyboard removes a marsh while the birds fly, and Tab still goes to all the others" {
  set_time_limit(10m)
  tab = open_exhibit()
  touch(tab, project(50, 70), tool: "Add")
  pass_hours(tab, 100)
  tab.click("Pause")
  tab.press("r")
  expect tab.texts(css(".hint")) == ["Touch a marsh that you dug to remove it."]
  tab.focus(marker("Orinoco Delta"))
  tab.press("tab")
  expect tab.is_focused(marker("New Marsh 1"))
  tab.press("enter")
  wait(250ms)
  expect tab.count(marker("New Marsh 1")) == 0 and tab.count(css(".marsh-card")) == 0

  // That's enough presses to go once round the page, from wherever the focus is.
  var visited = Set<Text>()
  for _ in 0..75 {
    tab.press("tab")
    if tab.count(css(".marker :focus")) == 1 { visited.add(tab.name_of(css(".marker :focus"))) }
  }

  expect visited.size == 49 and Wetland.all.all(wetland => visited.has(wetland.title))
}

test "all five tools fit, in one row" {
  set_time_limit(5m)
  tab = open_exhibit()
  expect tab.texts(css(".tools button")) == ["Look", "Drain", "Add", "Protect", "Remove"]
  for width in [1280, 390, 320] {
    tab.resize(width, 800)
    wait(250ms)
    boxes = tab.bounding_boxes(css(".tools button"))
    for at, box in boxes {
      expect box.y == boxes[0].y and box.x >= 0.0 and box.x + box.width <= F64(width)
      expect box.width >= 44.0 and not boxes[..at].any(other => other.overlaps(box))
      expect not tab.overflows_horizontally(css(".tools button:nth-child({at + 1})"))
    }

    expect not tab.overflows_horizontally(css("html"))
  }
}

test "birds that a removed marsh leaves stranded are counted there, until it's dug again" {
  set_time_limit(10m)
  (tab, site) = (open_exhibit(), project(41.5, 96))
  touch(tab, site, tool: "Add")
  pass_hours(tab, 60)
  expect tab.count(css(".tag.stranded")) == 0
  touch(tab, site, tool: "Remove")
  pass_hours(tab, 30)
  expect stranded(tab) > 100
    and board_counts(tab).sum() == 100_000
    and tab.count(css(".marker")) == 49
  expect numbers_in(tab, css(".tag.stranded")) == [stranded(tab)]
    and tab.count(css(".tag.place")) == 0
  expect advice(tab)
    == "Birds are stranded where a marsh was removed. Choose Add, and touch their count."

  // A marsh that's dug elsewhere has the name, and none of the birds.
  tag = tab.bounding_box(css(".tag.stranded"))
  touch(tab, project(55, 70), tool: "Add")
  expect tab.count(marker("New Marsh 1")) == 1 and tab.bounding_box(css(".tag.stranded")) == tag
  touch(tab, site)
  pass_hours(tab, 1)
  expect stranded(tab) == 0 and tab.count(css(".tag.stranded")) == 0
}
