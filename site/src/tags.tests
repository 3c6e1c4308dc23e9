import random
import test_tabs { BoundingBox, BrowserTab, css, wait }
import ./atlas/geography { project }
import ./atlas/wetlands { Wetland, starting_flyway }
import ./scene/pools { radius_of }
import ./visits {
  has_ring, marker, numbers_in, open_exhibit, pass_hours, place_of, stranded, tag_with, tags_at,
  touch,
}

with test_tabs

// Every tag has room for its words, and lies on the canvas, clear of the others and of the panels.
fn expect_legible_tags(tab: BrowserTab) {
  (boxes, canvas) = (tab.bounding_boxes(css(".tag")), tab.bounding_box(css("canvas")))
  panels = tab.bounding_boxes(css(".controls, .board, .season-report, .zoomable-buttons"))
  for at, box in boxes {
    expect not boxes[..at].any(other => other.overlaps(box))
    expect not panels.any(panel => panel.overlaps(box))
    expect canvas.x <= box.x and box.x + box.width <= canvas.x + canvas.width
    expect canvas.y <= box.y and box.y + box.height <= canvas.y + canvas.height
  }

  for name in tab.texts(css(".tag:is(.essential, .ground, .place)")) {
    expect not tab.overflows_horizontally(css(".tag", text: name))
  }
}

test "a stranded count has its marsh's name with it, except on a phone" {
  set_time_limit(10m)
  tab = open_exhibit()
  touch(tab, place_of(:platte))
  pass_hours(tab, 575 - 270)
  expect tab.texts(tags_at("Great Salt Lake")) == ["Great Salt Lake", "8,882 stranded"]
  expect tab.texts(tags_at("Platte River")) == ["Platte River", "6,009 stranded"]
  expect_legible_tags(tab)
  for (width, height, platte) in [
    (390, 800, "6,009"), (844, 390, "6,009 stranded"), (768, 1024, "Platte River 6,009"),
  ] {
    tab.resize(width, height)
    wait(500ms)
    expect tab.texts(tags_at("Platte River")).join(" ") == platte
    expect_legible_tags(tab)
  }
}

test "a new marsh's name and the count beside it can both be read, and so can a species' grounds" {
  set_time_limit(10m)
  tab = open_exhibit()
  touch(tab, place_of(:platte))
  pass_hours(tab, 140)
  touch(tab, project(41.5, 96), tool: "Add")
  expect tab.texts(tags_at("New Marsh 1")) == ["New Marsh 1"]
  expect tab.texts(tags_at("Platte River")) == ["Platte River", "6,009 stranded"]
  expect tab.count(css(".tag.ground")) == 0
  expect_legible_tags(tab)

  tab.click("Sora")
  expect tab.texts(css(".tag.ground")) == ["Hay-Zama Lakes", "Centla Marshes"]
  expect_legible_tags(tab)
  tab.click("Teal")
  expect tab.texts(css(".tag.ground")) == ["Old Crow Flats", "Ciénaga Grande"]
  tab.click("Teal")
  expect tab.count(css(".tag.ground")) == 0
}

test "with every marsh drained, each stranded bird is still in a count that can be read" {
  set_time_limit(10m)
  tab = open_exhibit()
  for wetland in Wetland.all[10..] { tab.press_in(marker(wetland.title), "enter") }

  pass_hours(tab, 310)
  tab.click("Sandpiper")
  expect tab.is_visible(css(".season-report")) and tab.count(css(".tag.stranded")) > 35
  for width in [1280, 390, 320] {
    tab.resize(width, 800)
    wait(500ms)
    expect numbers_in(tab, css(".tag.stranded")).sum() == stranded(tab)
    expect_legible_tags(tab)
  }

  // Some counts have had to stand off from their marshes, and lines show which is whose.
  expect tab.count(css(".leader")) > 0
}

// The circle that a marsh's stranded birds are drawn in, in the window's pixels.
data Crowd { wetland: Wetland, x: F64, y: F64, radius: F64 }

fn crowd_at(tab: BrowserTab, wetland: Wetland) -> Crowd? {
  birds = try numbers_in(tab, tags_at(wetland.title, class: "stranded")).first()
  ring = if has_ring(tab, wetland.title) { 45.0 } else { 0.0 }
  km = F64(radius_of(starting_flyway().marshes[wetland.id()]))
  box = tab.bounding_box(marker(wetland.title))
  Crowd {
    wetland,
    x: box.x + box.width / 2.0,
    y: box.y + box.height / 2.0,
    radius: (km + ring + 40.0 + min(F64(birds).sqrt() * 3.8, 450.0)) * box.width
      / (2.0 * (km + 70.0)),
  }
}

// How many pixels a box keeps from the crowd, which is negative if it lies on it.
fn Crowd.clearance(self, box: BoundingBox) -> F64 {
  across = @x.clamp(box.x, box.x + box.width) - @x
  down = @y.clamp(box.y, box.y + box.height) - @y
  (across * across + down * down).sqrt() - @radius
}

test "on a tablet, neither the Platte's tags nor Great Salt Lake's lie on the other's pile" {
  set_time_limit(10m)
  tab = open_exhibit()
  touch(tab, place_of(:platte))
  pass_hours(tab, 600 - 270)
  for (width, height) in [(1024, 768), (1180, 820)] {
    tab.resize(width, height)
    wait(500ms)
    for (words, other) in [
      ("Great Salt Lake", Wetland.platte),
      ("8,882 stranded", :platte),
      ("Platte River", :salt_lake),
      ("6,009 stranded", :salt_lake),
    ] {
      crowd = crowd_at(tab, other) else panic("there's no pile")
      expect crowd.clearance(tab.bounding_box(tag_with(words))) > 0.0
    }

    expect_legible_tags(tab)
  }
}

fn grown(box: BoundingBox, margin: F64) -> BoundingBox {
  BoundingBox {
    x: box.x - margin,
    y: box.y - margin,
    width: box.width + 2.0 * margin,
    height: box.height + 2.0 * margin,
  }
}

// Whether the tag could be somewhere along a side of its marsh, with a few pixels to spare.
fn has_free_place(
  tag: BoundingBox,
  marsh: BoundingBox,
  canvas: BoundingBox,
  taken: [BoundingBox],
  crowds: [Crowd],
) -> Bool {
  (left, top) = (marsh.x - tag.width, marsh.y - tag.height)
  (right, bottom) = (marsh.x + marsh.width, marsh.y + marsh.height)
  for step in 0..=100 {
    (x, y) = (left + (right - left) * F64(step) / 100.0, top + (bottom - top) * F64(step) / 100.0)
    for corner in [(x, top), (x, bottom), (left, y), (right, y)] {
      place = grown(BoundingBox { ..tag, x: corner.0, y: corner.1 }, 4.0)
      is_on_canvas = canvas.x <= place.x
        and place.x + place.width <= canvas.x + canvas.width
        and canvas.y <= place.y
        and place.y + place.height <= canvas.y + canvas.height
      if is_on_canvas
          and not taken.any(box => box.overlaps(place))
          and crowds.all(crowd => crowd.clearance(place) > 0.0) {
        return true
      }
    }
  }

  false
}

test "whichever marshes are drained, a tag only lies on another's pile if it has nowhere else" {
  set_time_limit(20m)
  tab = open_exhibit()
  var dice = random.new(5), tags_on_piles = 0
  for _ in 0..3 {
    for _ in 0..6 {
      tab.press_in(marker(Wetland.all[10 + dice.below(39)].title), "enter")
    }

    pass_hours(tab, 70)
    for (width, height) in [(1280, 800), (1024, 768), (390, 844)] {
      tab.resize(width, height)
      wait(500ms)
      canvas = tab.bounding_box(css("canvas"))
      boxes = tab.bounding_boxes(css(".tag, .controls, .board, .zoomable-buttons"))
      tagged = Wetland.all.filter(wetland => tab.count(tags_at(wetland.title)) > 0)
      crowds = tagged.filter_map(wetland => crowd_at(tab, wetland))
      for wetland in tagged {
        others = crowds.filter(crowd => crowd.wetland != wetland)
        for tag in tab.bounding_boxes(tags_at(wetland.title)) {
          if others.all(crowd => crowd.clearance(tag) >= 0.0) { continue }
          tags_on_piles += 1
          marsh = tab.bounding_box(marker(wetland.title))
          expect not has_free_place(tag, marsh, canvas, boxes.filter(box => box != tag), others)
        }
      }
    }
  }

  // The map has been crowded enough to put the rule to the test.
  expect tags_on_piles > 0
}
