import test_tabs { BoundingBox, BrowserTab, css, wait }
import ../scene/lens { Lens }
import ../visits { crosshair, marker, middle_of, open_exhibit, touch }

with test_tabs

// Whether the target is in the window, and its middle is clear of the panels.
fn is_in_sight(tab: BrowserTab, target: Str) -> Bool {
  box = tab.bounding_box(target)
  middle = BoundingBox {
    x: box.x + box.width / 2.0,
    y: box.y + box.height / 2.0,
    width: 1.0,
    height: 1.0,
  }

  middle.y >= 0.0
    and middle.overlaps(tab.bounding_box(css("canvas")))
    and not tab.bounding_boxes(css(".controls, .board")).any(panel => panel.overlaps(middle))
}

test "the keyboard can see the Orinoco Delta from close up" {
  set_time_limit(5m)
  tab = open_exhibit(is_running: true)
  tab.press_in("Zoom in", "enter")
  orinoco = marker("Orinoco Delta")
  tab.focus(orinoco)
  expect is_in_sight(tab, orinoco)
}

test "whichever marsh has the focus is in sight, at any zoom and on any screen" {
  set_time_limit(10m)
  tab = open_exhibit(is_running: true)
  (width, height) = each((1280, 800), (390, 800))
  tab.resize(width, height)
  tab.press("k")
  wait(250ms)
  for _ in 0..3 {
    tab.press_in("Zoom in", "enter")
    tab.focus(marker("Yukon Delta"))
    for _ in 0..tab.count(css(".marker")) {
      expect is_in_sight(tab, css(".marker :focus"))
      tab.press("tab")
    }
  }
}

test "the keyboard alone can bridge a gap with a new marsh" {
  set_time_limit(5m)
  tab = open_exhibit(is_running: true)
  tab.press_in(marker("Platte River"), "enter")
  wait(250ms)
  expect tab.has_text(css("tbody"), "No route")
  tab.press("a")
  for _ in 0..7 { tab.press_in(crosshair, "left") }
  tab.press("enter")
  wait(250ms)
  expect tab.is_visible(css(".tag.essential", text: "New Marsh 1"))
  expect not tab.has_text(css("tbody"), "No route")
}

test "each tool does the same from the keyboard as from a pointer, on land, sea or marsh" {
  set_time_limit(10m)
  (by_keys, by_pointer) = (open_exhibit(is_running: true), open_exhibit(is_running: true))
  for tab in [by_keys, by_pointer] {
    tab.click("Start over")
    tab.press("k")
  }

  // From the middle of the map, these go to the Atlantic, to Virginia and to Reelfoot Lake.
  var x = 640, y = 400
  for (across, down) in [(20, 2), (-12, 0), (-8, 4)] {
    for _ in 0..across.abs() {
      by_keys.press_in(crosshair, if across < 0 { "left" } else { "right" })
    }

    for _ in 0..down { by_keys.press("down") }
    (x, y) = (x + 10 * across, y + 10 * down)
    for key in ["l", "a", "d", "a", "p", "d"] {
      for tab in [by_keys, by_pointer] { tab.press(key) }
      by_keys.press("enter")
      touch(by_pointer, Lens {}.point_under(F64(x), F64(y)))
      expect by_keys.screen() == by_pointer.screen()
    }
  }

  expect by_keys.count(css(".marker")) == 50
  expect by_keys.texts(css(".marsh-card :is(h2, .protected)")) == ["Reelfoot Lake", "Protected."]
}

test "the crosshair stops at the corner of the flyway's bounds" {
  set_time_limit(5m)
  tab = open_exhibit()
  tab.focus(crosshair)
  for _ in 0..80 { tab.press("left") }
  for _ in 0..50 { tab.press("up") }
  (x, y) = middle_of(tab, crosshair)
  expect (x - 63.0).abs() < 0.5 and y.abs() < 0.5
}
