import test_tabs { BoundingBox, BrowserTab, css, wait }
import ../atlas/geography { is_land }
import ../atlas/wetlands { Wetland }
import ../scene/lens { Lens }
import ../visits { board_counts, marker, open_exhibit, pass_hours, place_of, touch }

with test_tabs

// The heading and the sentence.
fn lead(tab: BrowserTab) -> List<Text> { tab.texts(css(".season-report :is(h2, p)")) }

const plain_autumn: List<Text> = [
  "Sora 11,915 11,915 0 0",
  "Teal 5,624 5,624 0 0",
  "Sandpiper 19,537 19,537 0 0",
  "Red knot 16,513 16,513 0 0",
  "Snow goose 13,873 13,873 0 0",
  "All birds 67,462 67,462 0 0",
]

test "a report comes when the season turns, and has the figures for its last hour" {
  set_time_limit(10m)
  tab = open_exhibit()
  pass_hours(tab, 575 - 270)
  expect board_counts(tab)[..2] == [67_462, 0]
  expect lead(tab).is_empty() and tab.texts(css(".announcement[role=status]")) == [""]

  pass_hours(tab, 1)
  expect board_counts(tab)[..2] == [0, 67_676]
  expect lead(tab) == ["Autumn of year 1", "You left the flyway as it was."]
  expect tab.texts(css(".scores th"))
    == ["Species", "Arrived", "Untouched", "Difference", "Stranded"]
  expect tab.texts(css(".scores tbody tr")) == plain_autumn
  expect tab.texts(css(".announcement[role=status]"))
    == ["Autumn of year 1. You left the flyway as it was."]
}

test "protecting is a change and a refused touch isn't, and Start over begins afresh" {
  set_time_limit(10m)
  tab = open_exhibit()
  touch(tab, place_of(:platte), tool: "Protect")
  pass_hours(tab, 130)
  touch(tab, place_of(:platte))
  pass_hours(tab, 180)
  expect lead(tab)[1] == "Your changes made little difference to how many birds arrived."
  expect tab.texts(css(".scores tbody tr")) == plain_autumn

  // The second time, the same season's report has been closed, and this flyway has been drained.
  for _ in 0..2 {
    tab.click("Start over")
    wait(250ms)
    expect lead(tab).is_empty()
    tab.click("Drain")
    touch(tab, place_of(:centla))
    expect tab.is_visible("Breeding and wintering grounds are always protected.")
    tab.click("Fast forward")
    wait(15s)
    expect lead(tab) == ["Autumn of year 1", "You left the flyway as it was."]
    expect tab.texts(css(".scores tbody tr")) == plain_autumn
    tab.click("Close the report")
    touch(tab, place_of(:platte))
  }
}

test "a report stays as it is while the birds fly on, and the next comes even if it's closed" {
  set_time_limit(10m)
  tab = open_exhibit()
  touch(tab, place_of(:platte))
  tab.click("Fast forward")
  for _ in 0..2 {
    wait(if lead(tab).is_empty() { 15s } else { 2s })
    expect lead(tab)[1] == "With your changes, 6,806 fewer soras and 1,667 more snow geese arrived."
    expect tab.texts(css(".scores tbody tr")) == [
      "Sora 5,109 11,915 −6,806 14,891",
      "Teal 5,566 5,624 −58 0",
      "Sandpiper 19,595 19,537 +58 0",
      "Red knot 16,490 16,513 −23 0",
      "Snow goose 15,540 13,873 +1,667 0",
      "All birds 62,300 67,462 −5,162 14,891",
    ]
  }

  expect tab.is_focused("Fast forward")
  expect tab.texts(css(".board h2"))[0] == "Spring of year 1, day 3"

  // All the bars start in line, and are on the scale of the longest.
  bars = tab.bounding_boxes(css(".bars > *"))
  for at, birds in [5109, 11_915, 5566, 5624, 19_595, 19_537, 16_490, 16_513, 15_540, 13_873] {
    expect (bars[at].width - bars[4].width * F64(birds) / 19_595.0).abs() < 0.1
    expect bars[at].x == bars[0].x and bars[4].width > 100.0
  }

  tab.click("Close the report")
  wait(24s)
  expect lead(tab).is_empty()
  wait(2s)
  expect lead(tab) == [
    "Spring of year 1",
    "With your changes, 11,084 fewer soras, 1,287 more snow geese and 1,179 more teal arrived.",
  ]
}

// A marsh that's dug on the shore reaches this many pixels out to sea, with its rings.
const marsh_pixels = 16.0

fn is_out_at_sea(box: BoundingBox) -> Bool {
  var y = box.y - marsh_pixels
  while y <= box.y + box.height + marsh_pixels {
    for x in 0..=(box.x + box.width + marsh_pixels).to_int_clamped(0, 1280) by 3 {
      if is_land(Lens {}.point_under(F64(x), y)) { return false }
    }

    y += 3.0
  }

  true
}

test "the longest report shows in full, and covers no marsh, tool, count or card" {
  set_time_limit(10m)
  tab = open_exhibit()

  // This cuts off every species, so that the advice is at its longest too.
  for wetland in Wetland.all {
    if 30 < wetland.north < 45 { tab.press_in(marker(wetland.title), "enter") }
  }

  pass_hours(tab, 310)
  expect lead(tab)[1].split_text("fewer").size == 6
  expect tab.count(css(".species-table .alarm", text: "No route")) == 5
  expect is_out_at_sea(tab.bounding_box(css(".season-report")))
  for width in [1280, 390, 320] {
    tab.resize(width, 800)
    wait(500ms)
    tab.focus(marker("Lake Chapala"))
    report = tab.bounding_box(css(".season-report"))
    others = tab.bounding_boxes(css(".marker, .tag, .controls, .board, .marsh-card, h1"))
    expect tab.is_visible(css(".marsh-card")) and not others.any(box => box.overlaps(report))
    last_row = tab.bounding_box(css(".scores tbody tr:last-child"))
    expect last_row.y + last_row.height <= report.y + report.height
    expect not tab.overflows_horizontally(css("html"))
    expect not tab.overflows_horizontally(css(".scores"))
    for column in 2..=5 {
      expect not tab.overflows_horizontally(css(".scores th:nth-child({column})"))
      expect not tab.overflows_horizontally(css(".scores tr:last-child td:nth-child({column})"))
    }
  }
}

test "on a tablet the heading and the sentence show without scrolling, and nothing is covered" {
  set_time_limit(10m)
  tab = open_exhibit()
  (width, height) = each((1180, 820), (1024, 768))
  tab.resize(width, height)
  wait(250ms)
  tools = tab.bounding_box(css(".tools"))
  tab.press_in(marker("Platte River"), "enter")
  pass_hours(tab, 576 - 270)
  expect lead(tab) == [
    "Autumn of year 1",
    "With your changes, 6,806 fewer soras and 1,667 more snow geese arrived.",
  ]

  // The page hasn't scrolled, and the tools are in sight where they were.
  expect tab.bounding_box(css("canvas")).y == 0.0 and tab.bounding_box(css(".tools")) == tools
  for box in tab.bounding_boxes(css(".season-report :is(h2, p), .tools")) {
    expect box.x >= 0.0 and box.x + box.width <= F64(width)
    expect box.y >= 0.0 and box.y + box.height <= F64(height)
  }

  // It's clear of the whole canvas, and so of any marsh that could be dug, at any zoom.
  tab.focus(marker("Lake Chapala"))
  report = tab.bounding_box(css(".season-report"))
  others = tab.bounding_boxes(css("canvas, .marker, .tag, .controls, .board, .marsh-card"))
  expect tab.is_visible(css(".marsh-card")) and not others.any(box => box.overlaps(report))
  expect not tab.overflows_horizontally(css("html"))
}

test "a report can say that there was little difference while a species is cut off" {
  set_time_limit(10m)
  tab = open_exhibit(gpu: :idle)
  pass_hours(tab, 550 - 270)
  touch(tab, place_of(:fonseca))
  pass_hours(tab, 576 - 550)
  expect tab.texts(css(".species-table tbody tr"))[1].starts_with("Teal 1,100 km No route")
  expect lead(tab)[1] == "Your changes made little difference to how many birds arrived."
  rows = tab.texts(css(".scores tbody tr"))
  expect rows[1] == "Teal 5,624 5,624 0 6,309" and rows[5] == "All birds 67,423 67,462 −39 6,575"
}
